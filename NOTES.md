# Notes

## Rules that must always hold
1. Every formula within my limits and tolerance is found, unless the output says it was cut short.
2. Every formula that's listed is within my limits and tolerance, and is listed once.
3. Masses, isotope predictions and misses are worked out and compared exactly. Rounding and overflow never
   decide whether a formula fits, whether its isotopes reject it, or which miss is smaller.
4. A fragment supports a formula only if it needs no more of any element than that formula has.
5. A formula is rejected only for a check that it really fails, and I'm told which. It's rejected for its
   isotopes just when it passes the bonding checks and a prediction is outside what's allowed.
6. A formula that contains more of my fragments is never ranked below one that contains fewer, unless
   the output says that a fragment's search was cut short.
7. Isotope peaks only move formulas from kept to rejected, and `--rank-isotopes` only reorders the kept ones:
   of two with equally many fragments, the one with the smaller miss ranks higher. Otherwise the kept
   formulas stay in the same order. The switch changes no piece, reason or summary, and not the order of the
   rejected formulas.
8. No fragment counts if it's within the tolerance of an earlier one that counts. Every other mass that I
   give as a fragment counts, unless the run is refused.
9. A fragment is refused as too heavy only if no formula that fits my molecule could contain it.
10. No row of my table is left out without my being told.

## Other rules
**The command line**
- If an option other than `--skip` is given twice, the last counts. Two tables aren't merged.
- A number with too many decimal places is refused, and not rounded. A tolerance in ppm may have 6.
- Spaces around a height are ignored. An empty height, as in `100,10,`, is refused.
- A `--min-dbe` above `--max-dbe` is refused. So is an `--isotope-tolerance` or `--isotope-floor` that's out
  of range, even without `--isotopes`.
- A fragment that's too heavy is refused before `--min-fragments` is checked or the table is read. The masses
  that are compared for that have 12 decimal places, as every formula's mass does.

**The table**
- It has to be UTF-8, with no heading used twice. An empty line is skipped, but a row of empty cells is
  refused.
- A symbol is a capital and at most one small letter, and may be in the table once. Other columns are
  ignored, and so are spaces around cells and the case of the headings.
- With `--isotopes`, a row needs both abundances even if M+2 is left off or the row's `max` is 0.
- A quote is taken to hide a row if one cell has a line break (LF, CR LF or CR) and four or more commas. So it
  is if a row has a line break, four commas in its cells together, and a symbol and four numbers besides its
  own.

**The search and the checks**
- A mass that's exactly on the edge of the tolerance fits. Parts per million are of the measured mass.
- A formula has at least one atom. A fragment may have fewer atoms than the table's `min`, and may be the
  whole molecule.
- Rejected formulas count toward `--max-formulas`, including those that isotopes reject.
- A search that's cut short lists the formulas it met first, which have the fewest of the heavy elements.
- The bonding checks are Senior's, with one valence for an element, and don't apply to fragments.
  `--min-dbe` and `--max-dbe` are bonding checks too.
- A formula that fails a bonding check is listed with each one that it fails, and isn't tried on fragments
  or isotopes.
- A formula that isotopes reject has a line for each peak that doesn't fit, M+1 first. It's still tried on
  the fragments, and if it also fails `--min-fragments`, those lines follow.
- With `--rank-isotopes`, more fragments come before a smaller miss even if a fragment's search was cut short.

**The report**
- Of two pieces that are equally close, the one with fewer of the heavy elements is shown.
- Masses are printed to 6 places, and errors and isotope figures to 2. A half goes to the even digit. So the
  figures of a formula that isotopes narrowly reject may look as if they fit.
- An error is positive if the measured mass is above the formula's.
- The lines for masses that are left out follow the other lines about fragments, and come before those about
  isotopes. Each names the first earlier mass that counts and is close enough, which may not be the closest.
- If the output's reader stops early, as `head` does, there's no message, though the exit code is 3.
