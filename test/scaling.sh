#!/bin/sh
# Checks that comparing formulas with fragments takes the built program, $PROGRAM, only a few times
# as long as listing them. Trying each formula on each piece takes up to some hundred times as long.
set -eu
. "$(dirname "$0")/helpers.sh"

# With the bonding checks off, every formula is compared. Any search may be cut short.
run_without_bonding() {
  limit=$1
  shift
  run "$limit" either -e "$table" --max-formulas 150000 \
    --skip parity --skip connected --skip partners "$@"
}

# The time limit comes from listing each mass by itself, so it suits a slow machine too.
compare() {
  mass=$1 fragment=$2 tolerance=$3
  shift 3
  start=$(date +%s%N)
  run_without_bonding 60 "$mass" -t "$tolerance"
  run_without_bonding 60 "$fragment" -t "$tolerance"
  listing=$(($(date +%s%N) - start))
  run_without_bonding $((25 * listing / 1000000000 + 5)) "$mass" "$fragment" -t "$tolerance" "$@"
}

table=ten.csv
compare 610.153385 592.14282 10ppm                      # Few formulas contain the fragment.
compare 610.153385 464.095476 0.02Da                    # Many do.
compare 610.153385 610.153385 10ppm                     # Each contains only itself.
compare 610.153385 610.1 10ppm --min-fragments 1        # None does, and each says what it lacks.
compare 2000.5 1900.4 5ppm                              # Both searches are cut short.

# Fragments of each size, from half of the molecule to nearly all. They have its mass defect, so that
# many pieces fit.
sweep() {
  table=$1
  for percent in 50 70 80 90 97; do
    compare "$2" "$(awk "BEGIN { printf \"%.4f\", int($2 * $percent / 100) * $2 / int($2) }")" "$3"
  done
}

sweep ten.csv 853.330955 2ppm
sweep residues.csv 1551.659 5ppm

# The widest and the narrowest: 100 elements with a few atoms of each, and two with very many.
awk 'BEGIN {
  print "symbol,mass,valence,min,max"
  for (i = 0; i < 100; i++) printf "%c%c,%d,2,0,9\n", 65 + i % 26, 97 + int(i / 26), 100 + i
}' > wide.csv
sweep wide.csv 700 0.5Da

printf '%s\n' symbol,mass,valence,min,max A,0.001,2,0,1000000 B,0.002,2,0,1000000 > narrow.csv
sweep narrow.csv 250 0Da
