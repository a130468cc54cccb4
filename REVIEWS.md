# Reviews

## 2027-01-08, at cdf4039
**No bug found.**

### What was tried
- About 4,400 random runs matched, word for word, a separate brute-force model that uses exact fractions.
  They had real and made-up elements, masses on and just past the tolerance's edge, ties, fragments, each
  bonding check, isotope peaks and `--rank-isotopes`. None of those searches was cut short.
- Odd command lines: exponents, commas in numbers, repeated options, limits of 0 and far too large, and
  `--max-formulas` at just the number that fit.
- Odd tables: cut off, two joined into one, reached by a link or a pipe, other line endings and separators,
  ditto marks, notes, and the program's own output.
- Large runs, both complete and cut short: 5,000 fragments, insulin, and a million formulas of ten elements.

### Gaps for the owner to decide
README.md or NOTES.md names each of these, or the rule behind it, so none is counted as a bug.

1. **One stray fragment overrules `--rank-isotopes`** (the open question in NOTES.md). Add the fragment
   `85.0528` to the README's last rutin example. C28H26N4O12, with a miss of 2.48, goes back above rutin,
   with 0.05, because only it has the nitrogen for C4H7NO. The ticket says that the smaller miss ranks
   higher, and SPEC.md that fragments do.
2. **Lighter isotopes can get the true formula rejected.** Add `Se,79.9165218,2,0,2,0,17.5973` to
   examples/chnops.csv, and run `313.9113 -t 1ppm --isotopes 100,13,30.5`. Those are the peaks that natural
   abundances give diphenyl diselenide, but C12H10Se2 is rejected: "M+2 would be 35.98%, not 30.50%". A
   selenium-78 with a selenium-82 adds to M, and the table has no way to say so.
3. **`--skip connected` alone can turn seconds into minutes.** With test/run.sh's ten.csv, run
   `853.330955 835.320391 793.309826 775.299261 568.230848 508.209718 285.100108 -t 5ppm --max-formulas 1000000`.
   That took 10 s, and 333 s with `--skip connected`, which keeps 18 times as many formulas. With all three
   checks off, it was stopped after 500 s, having printed nothing. `--max-steps` doesn't limit the comparing.
4. **A mistyped fragment can switch off `--min-fragments`.** With ten.csv,
   `194.0804 1940.804 -t 3ppm --min-fragments 1` keeps five formulas, each marked `?`, and says that they
   "may contain this fragment", which is ten times their mass. It does say `CUT SHORT`, and exits with 1.
5. **Ditto marks still hide a row that follows a bare CR.** Take a table with LF endings and a last column of
   notes, in which the notes of N and of O are each `"`, and only N's line ends in a CR. O is left out with
   no warning, so caffeine gets "0 formulas kept" and exit code 0. That takes mixed line endings, since a
   file with only CRs is refused.

## 2027-01-08, at ad4d52f
**One bug found, in speed.** No answer was wrong.

### The bug: fragments can take minutes at the default limits, with every check on
Unlike gap 3 above, this needs neither `--skip` nor a higher `--max-formulas`.

- **A long list of peaks.** This is paclitaxel's mass with 200 made-up CHO fragments, and test/run.sh's ten.csv:

      tmp/formulas 853.330955 -e ten.csv -t 5ppm $(awk 'BEGIN { for (c = 15; c < 35; c++)
        for (o = 1; o < 11; o++) printf "%.4f ", 13.007825 * c + 15.994915 * o }')

  It took **116 s**, though only 8,744 formulas were kept.
- **A wide table.** This is the peptide EGVNDNEEGFFSAR, less its water, with twelve of its fragments. The
  table's rows are amino acid residues, which stretches "elements", but README.md's rules allow it:

      echo symbol,mass,valence,min,max > residues.csv
      printf '%s,%s,2,0,20\n' G 57.02146 A 71.03711 S 87.03203 P 97.05276 V 99.06841 T 101.04768 \
        C 103.00918 L 113.08406 N 114.04293 D 115.02694 Q 128.05858 K 128.09496 E 129.04259 \
        M 131.04049 H 137.05891 F 147.06841 R 156.10111 Y 163.06333 W 186.07931 >> residues.csv
      tmp/formulas 1551.659 1422.6164 1365.5949 1266.5265 1152.4836 1037.4567 923.4137 794.3711 \
        1395.5579 1324.5208 1237.4887 1090.4203 943.3519 -e residues.csv -t 5ppm

  It took **177 s**. With just the first fragment it took 13 s, though either mass by itself takes 0.2 s.
  That's 100,000 formulas against 83,236 pieces, for which README.md gives "about half a second, or 3 with the
  bonding checks off".

**The right answer** is the same report, in seconds. A throwaway C++ program, on one core of the same machine,
found the same kept formulas with the same piece under each fragment in 4.2 s and 4.6 s, searches included.

### What was tried
- Searches that are cut short, which the last review's model left out. Of 2,950 random runs against a separate
  brute-force model, 1,625 were cut short by one limit or the other. All agreed with it on the formulas met,
  the pieces, each `?`, `--min-fragments`, the ranking, the limit that's named and the exit code.
- About 100 odd tables: byte-order marks, UTF-16, NULs, short and long rows, blank and repeated headings, stray
  quotes, and numbers with signs, exponents, separators or too many digits. None was misread. A cell may have
  a negative exponent, as in `1.15E-02`, but `1.08E+00` is refused.
- Other spellings of options, such as `-t3ppm`, `3mDa` and `--rank-isotopes=no`, and arguments that aren't UTF-8.
- Times with 15 real elements, with isotope labels or an electron as rows, and with all the steps used up (2 s).

### More gaps for the owner to decide
NOTES.md names the rule behind each, so neither is counted as a bug. Both use examples/chnops.csv.

6. **One peak that's read twice counts as two fragments.** `194.0804 137.0589 90.0503 -t 3ppm` ranks caffeine
   first. Add `90.0504`, which is within the tolerance of 90.0503, and C8H18OS2 goes above it with "2 of 3",
   both by the piece C4H10S. Only masses that are exactly equal count once.
7. **A peak list in rising order is answered for its lightest peak.** `109.064 137.0589 194.0804 -t 3ppm` ranks
   C5H7N3 first with "0 of 2", and exits with 0. Nothing points out that both fragments outweigh the molecule.
