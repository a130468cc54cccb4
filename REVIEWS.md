# Reviews

## 2027-01-08, at cdf4039
**No bug found.**

### What was tried
- About 4,400 random runs matched, word for word, a separate brute-force model that uses exact fractions.
  They had real and made-up elements, masses on and just past the tolerance's edge, ties, fragments, each
  bonding check, isotope peaks and `--rank-isotopes`. None of those searches was cut short.
- Odd command lines: exponents, commas in numbers, repeated options, limits of 0 and far too large, and
  `--max-formulas` at just the number that fit.
- Odd tables: cut off, two joined into one, reached by a link or a pipe, other line endings and separators,
  ditto marks, notes, and the program's own output.
- Large runs, both complete and cut short: 5,000 fragments, insulin, and a million formulas of ten elements.

### Gaps for the owner to decide
README.md or NOTES.md names each of these, or the rule behind it, so none is counted as a bug.

1. **One stray fragment overrules `--rank-isotopes`** (the open question in NOTES.md). Add the fragment
   `85.0528` to the README's last rutin example. C28H26N4O12, with a miss of 2.48, goes back above rutin,
   with 0.05, because only it has the nitrogen for C4H7NO. The ticket says that the smaller miss ranks
   higher, and SPEC.md that fragments do.
2. **Lighter isotopes can get the true formula rejected.** Add `Se,79.9165218,2,0,2,0,17.5973` to
   examples/chnops.csv, and run `313.9113 -t 1ppm --isotopes 100,13,30.5`. Those are the peaks that natural
   abundances give diphenyl diselenide, but C12H10Se2 is rejected: "M+2 would be 35.98%, not 30.50%". A
   selenium-78 with a selenium-82 adds to M, and the table has no way to say so.
3. **`--skip connected` alone can turn seconds into minutes.** With test/run.sh's ten.csv, run
   `853.330955 835.320391 793.309826 775.299261 568.230848 508.209718 285.100108 -t 5ppm --max-formulas 1000000`.
   That took 10 s, and 333 s with `--skip connected`, which keeps 18 times as many formulas. With all three
   checks off, it was stopped after 500 s, having printed nothing. `--max-steps` doesn't limit the comparing.
4. **A mistyped fragment can switch off `--min-fragments`.** With ten.csv,
   `194.0804 1940.804 -t 3ppm --min-fragments 1` keeps five formulas, each marked `?`, and says that they
   "may contain this fragment", which is ten times their mass. It does say `CUT SHORT`, and exits with 1.
5. **Ditto marks still hide a row that follows a bare CR.** Take a table with LF endings and a last column of
   notes, in which the notes of N and of O are each `"`, and only N's line ends in a CR. O is left out with
   no warning, so caffeine gets "0 formulas kept" and exit code 0. That takes mixed line endings, since a
   file with only CRs is refused.
