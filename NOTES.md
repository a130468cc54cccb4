# Notes

## Open questions about the spec
- **Are the masses those of neutral molecules, or of ions?** The spec says "molecular mass", so every
  mass is taken as neutral, the fragments' too. The user takes off the proton of an [M+H]+ peak.
- **Which bonding checks are "hers"?** The program has Senior's three rules, each of which she can turn
  off, and a range of rings and double bonds that she can set.
- **May an element have several bonding capacities,** as sulfur has 2, 4 and 6? The table has one.
- **Do fragments rule formulas out, or only rank them?** A peak may be noise, so they only rank, unless
  she says how many of them a formula has to contain.
- **Do the bonding checks apply to fragments?** They don't, since a fragment has broken bonds.
- **Should rejected formulas count toward `--max-formulas`?** They do, since each one is explained. With
  ten elements, nine in ten are rejected, so rutin at 5 ppm is cut short with only 8,559 kept. Counting
  just the kept ones would finish such searches, but with a longer report or some rejections left out.
- **Should a fragment that's heavier than the molecule be refused?** It may mean that the masses are in
  the wrong order, or may be noise. It's searched like any other, and if that's cut short, it gets a `?`.

## Rules that must always hold
1. Every formula within my limits and tolerance is found, unless the output says it was cut short.
2. Every formula that's listed is within my limits and tolerance, and is listed once.
3. Masses are added and compared exactly, so rounding never decides whether a formula fits.
4. A fragment supports a formula only if it needs no more of any element than that formula has.
5. A formula is rejected only for a check that it really fails, and I'm told which.
6. A formula that contains more of my fragments is never ranked below one that contains fewer, unless
   the output says that a fragment's search was cut short.

## Other rules
- A mass that's exactly on the edge of the tolerance fits.
- Parts per million are of the measured mass. An error is positive if that's above the formula's mass.
- A number with too many decimal places is refused, and not rounded. A tolerance in ppm may have 6.
- Printed masses are rounded to 6 places, and errors to 2. A half goes to the even digit.
- A formula has at least one atom, and is written in Hill order. Ties are ranked by that text.
- If an option other than `--skip` is given twice, the last counts. Two tables aren't merged.
- A fragment mass that's given twice counts once.
- Of two pieces that are equally close, the one with fewer of the heavy elements is shown.
- A fragment may have fewer atoms than the table's `min`, and may be the whole molecule.
- A fragment marked `?` doesn't raise a formula's rank, but does count toward `--min-fragments`.
- `--min-fragments` above the number of fragments is refused, as is `--min-dbe` above `--max-dbe`.
- A formula that fails a bonding check is listed with each one that it fails, and isn't tried on fragments.
- Rejected formulas are in the same order as ranked ones: by fragments, and then by error.
- A search that's cut short lists the formulas it met first, which have the fewest of the heavy elements.
- If the output's reader stops early, as `head` does, the exit code is 3 and there's no message.
- A symbol is a capital and at most one small letter, and may be in the table once. Other columns are
  ignored, and so are spaces around cells and the case of the headings.
- The table has to be UTF-8, with no heading used twice. An empty line is skipped, but a row of empty
  cells is refused.
- A table is refused if a quoted cell has a line break and four or more commas, since it may be hiding
  a row. Ditto marks (`"`) on two rows make such a cell.
