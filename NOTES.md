# Notes

## Open questions about the spec
- **Are the masses those of neutral molecules, or of ions?** The spec says "molecular mass", so every
  mass is taken as neutral, the fragments' too. The user takes off the proton of an [M+H]+ peak.
- **Which bonding checks are "hers"?** The program has Senior's three rules, each of which she can turn
  off, and a range of rings and double bonds that she can set.
- **May an element have several bonding capacities,** as sulfur has 2, 4 and 6? The table has one.
- **Do fragments rule formulas out, or only rank them?** A peak may be noise, so they only rank, unless
  she says how many of them a formula has to contain.
- **Do the bonding checks apply to fragments?** They don't, since a fragment has broken bonds.

## Rules that must always hold
1. Every formula within my limits and tolerance is found, unless the output says it was cut short.
2. Every formula that's listed is within my limits and tolerance, and is listed once.
3. Masses are added and compared exactly, so rounding never decides whether a formula fits.
4. A fragment supports a formula only if it needs no more of any element than that formula has.
5. A formula is rejected only for a check that it really fails, and I'm told which.
6. A formula that contains more of my fragments is never ranked below one that contains fewer.
