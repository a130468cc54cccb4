# Notes

## Open questions about the spec
None.

## Rules that must always hold
1. Every formula within my limits and tolerance is found, unless the output says it was cut short.
2. Every formula that's listed is within my limits and tolerance, and is listed once.
3. Masses are added and compared exactly, so rounding never decides whether a formula fits.
4. A fragment supports a formula only if it needs no more of any element than that formula has.
5. A formula is rejected only for a check that it really fails, and I'm told which.
6. A formula that contains more of my fragments is never ranked below one that contains fewer, unless
   the output says that a fragment's search was cut short.
7. A formula is rejected for its isotopes just when it passes the bonding checks and a prediction is
   outside what's allowed. Rounding and overflow never decide that.
8. Giving isotope peaks only moves formulas from kept to rejected. None disappears, and without
   `--rank-isotopes` those still kept stay in the same order.
9. Without `--isotopes`, the table's `plus1` and `plus2` and the other isotope options change no answer.
10. With `--rank-isotopes`, of two kept formulas with equally many fragments, the one with the smaller miss
    ranks higher. Those with equal misses are in the order that they have without the switch.
11. Misses are compared exactly. Rounding and overflow never decide which is smaller.
12. `--rank-isotopes` keeps and rejects the same formulas, with the same pieces and the same reasons. It
    changes neither the summary nor the order of the rejected formulas.
13. No fragment counts if it's within the tolerance of an earlier one that counts. Every other mass that I
    give as a fragment counts, unless the run is refused.
14. A fragment is refused as too heavy only if no formula that fits my molecule could contain it.
15. No row of my table is left out without my being told.

## Other rules
- The bonding checks are Senior's, with one valence for an element, and don't apply to fragments.
- A fragment that's too heavy is refused before `--min-fragments` is checked or the table is read. The masses
  that are compared for that have 12 decimal places, as every formula's mass does.
- Rejected formulas count toward `--max-formulas`, including those that isotopes reject.
- A mass that's exactly on the edge of the tolerance fits.
- Parts per million are of the measured mass. An error is positive if that's above the formula's mass.
- A number with too many decimal places is refused, and not rounded. A tolerance in ppm may have 6.
- Printed masses are rounded to 6 places, and errors to 2. A half goes to the even digit.
- A formula has at least one atom, and is written in Hill order. Ties are ranked by that text.
- If an option other than `--skip` is given twice, the last counts. Two tables aren't merged.
- The lines for masses that are left out follow the other lines about fragments, and come before those about
  isotopes. Each names the first earlier mass that counts and is close enough, which may not be the closest.
- Of two pieces that are equally close, the one with fewer of the heavy elements is shown.
- A fragment may have fewer atoms than the table's `min`, and may be the whole molecule.
- A fragment marked `?` doesn't raise a formula's rank, but does count toward `--min-fragments`.
- `--min-fragments` above the number of fragments that count is refused, as is `--min-dbe` above
  `--max-dbe`.
- A formula that fails a bonding check is listed with each one that it fails, and isn't tried on fragments
  or isotopes. `--min-dbe` and `--max-dbe` are bonding checks too.
- A formula that isotopes reject has a line for each peak that doesn't fit, M+1 first. It's still tried on
  the fragments, and if it also fails `--min-fragments`, those lines follow.
- Isotope figures are printed to 2 places, a half to the even digit, but compared exactly. So the figures
  of a narrow miss may look as if they fit.
- With `--isotopes`, every row needs `plus1` and `plus2`, even if M+2 is left off or the row's `max` is 0.
- Spaces around a height are ignored. An empty height, as in `100,10,`, is refused.
- An `--isotope-tolerance` or `--isotope-floor` that isn't from 0 to 100 is refused, even without
  `--isotopes`.
- With `--rank-isotopes`, more fragments come before a smaller miss, even if a fragment's search was cut short.
- Rejected formulas are in order of fragments, and then of error, even with `--rank-isotopes`.
- A search that's cut short lists the formulas it met first, which have the fewest of the heavy elements.
- If the output's reader stops early, as `head` does, the exit code is 3 and there's no message.
- A symbol is a capital and at most one small letter, and may be in the table once. Other columns are
  ignored, and so are spaces around cells and the case of the headings.
- The table has to be UTF-8, with no heading used twice. An empty line is skipped, but a row of empty
  cells is refused.
- A table is refused if a quoted cell has a line break (LF, CR LF or CR) and four or more commas, since it may
  be hiding a row. Ditto marks (`"`) on two rows make such a cell.
- Ditto marks in several columns can spread those commas over a row's cells. So a row is also refused if it has
  a line break, four commas in its cells together, and a symbol and four numbers besides its own.
