#!/bin/sh
# Runs the built program, $PROGRAM, on the largest inputs. It starts in an empty folder.
set -eu
. "$(dirname "$0")/helpers.sh"

has() {
  grep -qE -- "$1" out || { echo "expected '$1', but got:"; head out; exit 1; }
}

header=symbol,mass,valence,min,max

# Rutin is found among ten elements, with all three of its fragments.
run 60 0 610.153385 464.095476 302.042653 152.010959 -e ten.csv -t 1ppm
has ' C27H30O16 .* 3 of 3 +C21H20O12 +C15H10O7 +C7H4O4$'

# Paclitaxel's searches are complete once the limit is raised, with some 400,000 formulas in each.
run 60 0 853.330955 835.320391 793.309826 775.299261 -e ten.csv -t 2ppm --max-formulas 1000000
has ' C47H51NO14 .* 3 of 3 '

# A search with millions of answers stops at the default limit.
run 60 1 2000.5 -e ten.csv -t 5ppm
has '^CUT SHORT at --max-formulas 100000'

# The largest mass, tolerance, count and valence, with the lightest and heaviest atoms.
printf '%s\n' $header A,0.000000000001,255,0,1000000000 B,1000000,255,0,1000000000 > ends.csv
run 60 1 1000000 1000000 0.000000000001 -e ends.csv -t 1000000ppm --max-formulas 1000
has '^CUT SHORT'
run 60 0 1000000 -e ends.csv -t 0Da --skip parity --skip partners
has '^ +1 +B +1000000.000000 '
run 60 0 0.001 -e ends.csv -t 0Da
has '^ +1 +A1000000000 '

# Every symbol there can be. The masses are even and the total is odd, so the steps run out.
awk -v header=$header 'BEGIN {
  print header
  for (i = 0; i < 702; i++) {
    symbol = sprintf("%c", 65 + i % 26) (i < 26 ? "" : sprintf("%c", 96 + int(i / 26)))
    printf "%s,%d.%011d2,2,0,1000000000\n", symbol, i + 1, i * 2000003
  }
}' > all.csv
run 60 1 5000.001000000001 -e all.csv -t 0Da --max-steps 100000000
has '^CUT SHORT at --max-steps'

# A billion atoms of every symbol, with the largest shares. M+2 takes more than 128 bits to work out.
awk -v header=$header 'BEGIN {
  print header ",plus1,plus2"
  for (i = 0; i < 702; i++) {
    symbol = sprintf("%c", 65 + i % 26) (i < 26 ? "" : sprintf("%c", 96 + int(i / 26)))
    print symbol ",0.000000000001,2,1000000000,1000000000,1000,1000"
  }
}' > rich.csv
exactly="0.702 -e rich.csv -t 0Da --isotope-tolerance 0 --isotope-floor 0"
run 60 0 $exactly --isotopes 0.000001,7020000
has '^ +1 +C1000000000H1000000000A.* 702000000000000.00$'
run 60 0 $exactly --isotopes 0.000001,7020000.000001
has 'isotopes: M\+1 would be 702000000000000.00%, not 702000000000100.00%$'
run 60 0 0.702 -e rich.csv -t 0Da --isotope-tolerance 100 --isotope-floor 100 \
  --isotopes 0.000001,1000000000000,1000000000000
has '^Isotope M\+2 100000000000000000000.00%, within 100000000000000000000.00 points.$'
has 'isotopes: M\+2 would be 2464019999997192000000000000.00%, not 100000000000000000000.00%$'

# With the bonding checks off, some 400,000 formulas are tried on paclitaxel's isotope peaks.
run 60 0 853.330955 -e ten.csv -t 2ppm --max-formulas 1000000 --isotopes 100,52.3,16.3 \
  --skip parity --skip connected --skip partners
has '^ +1 +C47H51NO14 '

# The widest floor keeps 192,680 of them, which are ranked by their misses.
run 60 0 853.330955 -e ten.csv -t 2ppm --max-formulas 1000000 --isotopes 100,52.3,16.3 \
  --skip parity --skip connected --skip partners --isotope-floor 100 --rank-isotopes
awk '$1 ~ /^[0-9]+$/ { print $8 }' out > misses
[ "$(wc -l < misses)" -eq 192680 ] || { echo "expected 192,680 ranked formulas"; exit 1; }
LC_ALL=C sort -c -n misses

# The heights are the largest, and the misses are near 10^20 points and differ in the sixth place.
printf '%s\n' $header,plus1,plus2 A,20,2,0,2,1000,999.999999 D,20.002,2,0,2,1000,1000 > close.csv
run 60 0 40 -e close.csv -t 0.01Da --isotope-tolerance 100 --rank-isotopes \
  --isotopes 0.000001,1000000000000,1000000000000
has '^ +1 +D2 .* 199999999999999986000.00$'
has '^ +3 +A2 .* 199999999999999986000.00$'
