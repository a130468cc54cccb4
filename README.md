# Formulas From a Mass

`formulas` finds the whole numbers of atoms that could add up to a measured molecular mass. It applies
your bonding checks, ranks the formulas by the fragments they can contain, and explains each rejection.

Build it with `stet build -o tmp/formulas`. Then give it the molecule's mass, any fragments' masses, a
table of elements and a tolerance. This is caffeine:

    $ tmp/formulas 194.0804 137.0589 109.064 --elements examples/chnops.csv --tolerance 3ppm
    Mass 194.0804 Da, within 3 ppm: 2 formulas kept, 2 rejected.
    Fragment 137.0589 Da, within 3 ppm: 3 formulas.
    Fragment 109.064 Da, within 3 ppm: 2 formulas.

    Rank  Formula          Mass  Error/ppm  DBE  Fragments  137.0589  109.064
       1  C8H10N4O2  194.080376      +0.13    6  2 of 2     C6H7N3O   C5H7N3
       2  C8H18OS2   194.079908      +2.54    0  0 of 2     -         -

    Rejected          Mass  Error/ppm  Why
    C4H21NOPS2  194.080219      +0.93  parity: the valences add up to 49, which is odd
                                       connected: 30 atoms need 29 bonds but can form 24
    C4H13N5O2P  194.080687      -1.48  parity: the valences add up to 51, which is odd

More fragments rank higher, and then a closer mass does. DBE is the number of rings and double bonds.
Under each fragment is the closest piece of the formula that has its mass. `-` means that there's none,
and `?` that none was found before the search was cut short.

## What you give it
**Masses** are in daltons, with up to 12 decimal places, and at most 1,000,000. They're all neutral
masses, so take 1.007276 off the m/z of an [M+H]+ peak, and add it to that of an [M-H]- peak.

**The table** is a CSV file like [examples/chnops.csv](examples/chnops.csv). Each row has an element's
`symbol`, the `mass` of one atom, its `valence` (the bonds it forms, 1 to 255), and the `min` and `max`
number of its atoms in the molecule (up to a billion).

| Option | What it does |
|-|-|
| `-e`, `--elements FILE` | Names the table. |
| `-t`, `--tolerance AMOUNT` | Says how far off a mass may be, as in `5ppm` or `0.002Da`. |
| `--fragment-tolerance AMOUNT` | Gives the fragments a tolerance of their own. |
| `--min-fragments N` | Rejects a formula that contains fewer of the fragments, and says what it lacks. |
| `--min-dbe N`, `--max-dbe N` | Rejects a formula whose DBE is outside this range. |
| `--skip parity` | Allows the valences to add up to an odd number, as a radical's do. |
| `--skip connected` | Allows too few bonds to hold the atoms together, as in a salt or a hydrate. |
| `--skip partners` | Allows an atom more bonds than all the others can take, as in carbon monoxide. |
| `--max-formulas N` | Cuts a search short if it finds more than this (100,000). |
| `--max-steps N` | Cuts a search short after trying this many atom counts (a billion, or a few seconds). |

The molecule and each fragment have a search of their own. One that's cut short prints a line that starts
with `CUT SHORT`. Most runs take under a second. When the molecule and a fragment each have 100,000
formulas, comparing them takes about 3 seconds, or 40 with the bonding checks off.

It exits with 0 after a complete search (even if nothing fits), 1 if one was cut short, 2 for bad input,
and 3 if the output couldn't be written.

## What's proved
These hold for the answer that's worked out from any table, masses and options:
- Every formula within the limits and the tolerance is either ranked or rejected, unless the answer is
  marked as cut short. The remainder tables never skip one.
- No other formula is listed, and none is listed twice. Whether one fits is decided by its exact mass.
- A fragment supports a formula only by a piece that has the fragment's mass and needs no more of any
  element than the formula has. A formula is said to lack a fragment only if no such piece exists.
- A formula is rejected just when it fails one of your checks, and it does fail each check that's named.
  For `--min-fragments`, a fragment marked `?` counts in its favor.
- A formula that's found to contain more fragments ranks higher, and among equals the closer mass does.

## What's only tested
- Reading the command line and the table, and printing the answer, including the formulas' names, the
  `CUT SHORT` lines and the exit code.
- That a search isn't cut short before its limit, and that the remainder tables save work.
- That the piece which is shown is the closest one.
- That the three bonding rules pass just the formulas that can be drawn as a molecule, on small formulas.
- That a run ends without a crash. Overflow and indexes that aren't proved safe are checked at run time.
