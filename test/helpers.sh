# What the scripts about large inputs share. It copies their tables into the working folder.
cp "$(dirname "$0")/ten.csv" "$(dirname "$0")/residues.csv" .

# run SECONDS CODE ARGUMENT...
# Runs the program, saves what it prints in the file out, and checks its time and its exit code. If
# CODE is "either", that has to be 1 if the report says that a search was cut short, and 0 if not.
run() {
  seconds=$1 expected=$2
  shift 2
  code=0
  timeout "$seconds" "$PROGRAM" "$@" > out || code=$?
  [ "$code" != 124 ] || { echo "$*: took more than $seconds seconds"; exit 1; }
  if [ "$expected" = either ]; then
    if grep -q '^CUT SHORT' out; then expected=1; else expected=0; fi
  fi
  [ "$code" = "$expected" ] || { echo "$*: expected exit code $expected, but got $code"; exit 1; }
}
