#!/bin/sh
# Checks that the built program, $PROGRAM, compares large lists of formulas and pieces in seconds.
# Each report has to have the checksum that it had with a simpler and much slower comparison.
set -eu
. "$(dirname "$0")/helpers.sh"

# The time limits are multiples of this, so they suit a slow machine too.
start=$(date +%s%N)
run 60 1 853.330955 -e ten.csv -t 5ppm --max-formulas 1000000
listing=$(($(date +%s%N) - start))

# The molecule's search is cut short in each of these runs.
check() {
  name=$1 limit=$(($2 * listing / 1000000000 + 5)) checksum=$3
  shift 3
  run "$limit" 1 -t 5ppm "$@"
  [ "$(cksum < out)" = "$checksum" ] || { echo "$name: the report has changed"; exit 1; }
}

check "paclitaxel with 200 fragments" 15 "522781204 45604267" 853.330955 -e ten.csv \
  $(awk 'BEGIN { for (c = 15; c < 35; c++)
    for (o = 1; o < 11; o++) printf "%.4f ", 13.007825 * c + 15.994915 * o }')

check "a peptide with twelve fragments" 6 "1615832037 22855841" 1551.659 -e residues.csv \
  1422.6164 1365.5949 1266.5265 1152.4836 1037.4567 923.4137 794.3711 \
  1395.5579 1324.5208 1237.4887 1090.4203 943.3519

check "a million formulas with six fragments" 35 "5107637 155231082" 853.330955 -e ten.csv \
  835.320391 793.309826 775.299261 568.230848 508.209718 285.100108 \
  --max-formulas 1000000 --skip connected
