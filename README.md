# Formulas From a Mass

`formulas` finds the whole numbers of atoms that could add up to a measured molecular mass. It applies
your bonding checks and any isotope peaks, ranks the formulas by the fragments they can contain, and
explains each rejection.

Build it with `stet build -o tmp/formulas`. Then give it the molecule's mass, any fragments' masses, a
table of elements and a tolerance. This is caffeine:

    $ tmp/formulas 194.0804 137.0589 109.064 --elements examples/chnops.csv --tolerance 3ppm
    Mass 194.0804 Da, within 3 ppm: 2 formulas kept, 2 rejected.
    Fragment 137.0589 Da, within 3 ppm: 3 formulas.
    Fragment 109.064 Da, within 3 ppm: 2 formulas.

    Rank  Formula          Mass  Error/ppm  DBE  Fragments  137.0589  109.064
       1  C8H10N4O2  194.080376      +0.13    6  2 of 2     C6H7N3O   C5H7N3
       2  C8H18OS2   194.079908      +2.54    0  0 of 2     -         -

    Rejected          Mass  Error/ppm  Why
    C4H21NOPS2  194.080219      +0.93  parity: the valences add up to 49, which is odd
                                       connected: 30 atoms need 29 bonds but can form 24
    C4H13N5O2P  194.080687      -1.48  parity: the valences add up to 51, which is odd

More fragments rank higher, and then a closer mass does. DBE is the number of rings and double bonds.
Under each fragment is the closest piece of the formula that was found to have its mass. `-` means that
there's none, and `?` that none was found before the search was cut short. A `?` doesn't raise a formula's
rank, so a complete search may rank it higher.

## A peak that's read twice
Fragments are taken in the order given. One that's within the fragment tolerance of an earlier one that
counts is left out. The edge is within, and ppm are of the earlier mass. So `90.0503 90.0504` gives:

    Fragment 90.0504 Da is left out: it's within 3 ppm of 90.0503.

That mass has no search or column, and counts neither in the ranking nor toward `--min-fragments`. The exit
code is the same as without it. An exact repeat of any earlier fragment is dropped with no line.

The rule has a limit: readings of one peak that are further apart than the tolerance still count twice, and
real peaks that are closer than the tolerance count once.

## Isotope peaks
Above 350 Da, many formulas contain every fragment. The peaks one and two daltons above the molecule's, M+1
and M+2, help to tell them apart. Here rutin, C27H30O16, was measured 1.2 ppm too high, and by its mass and
fragments it's 11th of 26. The heights of M, M+1 and M+2 leave it one of two:

    $ tmp/formulas 610.1541 464.0955 302.0427 -e examples/chnops.csv -t 2ppm --isotopes 184000,55500,14200
    Mass 610.1541 Da, within 2 ppm: 2 formulas kept, 98 rejected.
    Fragment 464.0955 Da, within 2 ppm: 62 formulas.
    Fragment 302.0427 Da, within 2 ppm: 17 formulas.
    Isotope M+1 30.16%, within 3.02 points.
    Isotope M+2 7.72%, within 0.77 points.

    Rank  Formula            Mass  Error/ppm  DBE  M+1/%  M+2/%  Fragments  464.0955   302.0427
       1  C28H26N4O12  610.154722      -1.02   18  32.50   7.58  2 of 2     C21H20O12  C15H10O7
       2  C27H30O16    610.153385      +1.17   13  30.16   7.68  2 of 2     C21H20O12  C15H10O7

    Rejected               Mass  Error/ppm  Why
    C20H30N6O14S     610.154071      +0.05  isotopes: M+1 would be 25.49%, not 30.16%
                                            isotopes: M+2 would be 10.48%, not 7.72%
    C25H28N10O3P2S   610.154180      -0.13  isotopes: M+2 would be 10.03%, not 7.72%
    ...

- A peak's measured value is its height in percent of M's. For M+1, 55,500 is 30.16% of 184,000.
- A formula's M+1 is the sum of the table's `plus1` over its atoms. Rutin's is
  27 × 1.0816 + 30 × 0.0115 + 16 × 0.0381 = 30.16.
- Its M+2 is the sum of `plus2` over its atoms, plus, for each pair of its atoms, the product of their
  `plus1` divided by 100. Rutin's is 3.29 + 4.39 = 7.68.
- A prediction may be off by 10% of the measured value or by 0.5 points, whichever is more, and the edge
  fits. For M+1 that's 3.02 points. With `--isotope-tolerance 5` it's 1.51, and only rutin is kept.

By themselves the peaks only reject formulas, and don't change the order of those that are kept. So rutin is
second, though it matches them better. Add `--rank-isotopes` to put the best match first:

    $ tmp/formulas 610.1541 464.0955 302.0427 -e examples/chnops.csv -t 2ppm --isotopes 184000,55500,14200 \
        --rank-isotopes
    ...
    Rank  Formula            Mass  Error/ppm  DBE  M+1/%  M+2/%  Miss  Fragments  464.0955   302.0427
       1  C27H30O16    610.153385      +1.17   13  30.16   7.68  0.05  2 of 2     C21H20O12  C15H10O7
       2  C28H26N4O12  610.154722      -1.02   18  32.50   7.58  2.48  2 of 2     C21H20O12  C15H10O7
    ...

- A formula's miss is how far its M+1 is from the measured value, in points, whether above or below. If you
  gave M+2, its distance is added.
- More fragments still rank higher. Then a smaller miss does, and then a closer mass.
- Misses are compared exactly, and shown to 2 places, with a half going to the even digit. So a miss may
  differ a little from what the printed figures suggest.
- The summary and the rejected formulas are the same as without the switch.

Isotope peaks have two limits:
- Each height has to cover all that's at that whole mass. If your instrument splits M+2 into several peaks,
  such as one for sulfur-34 and one for two carbon-13 atoms, add them up.
- Isotopes lighter than the listed one, as boron has, aren't counted.

## What you give it
**Masses** are in daltons, with up to 12 decimal places, and at most 1,000,000. They're all neutral
masses, so take 1.007276 off the m/z of an [M+H]+ peak, and add it to that of an [M-H]- peak.
The molecule's mass comes first. A fragment is refused as too heavy if every mass that fits it is above every
mass that fits the molecule, each by its own tolerance. That goes for one that would be left out, too.

**The table** is a CSV file like [examples/chnops.csv](examples/chnops.csv). Each row has an element's
`symbol`, the `mass` of one atom, its `valence` (the bonds it forms, 1 to 255), and the `min` and `max`
number of its atoms in the molecule (up to a billion). With `--isotopes`, each row also needs `plus1` and
`plus2`: how common the element's isotopes one and two daltons heavier are, in percent of the listed one,
from 0 to 1,000. An empty cell isn't 0. Without `--isotopes`, those columns change no answer, and nor do
`--isotope-tolerance` and `--isotope-floor`.

**Heights** are in any one unit, from 0 to 10^12, and M's is above 0. They may have up to 6 decimal places,
as may `plus1`, `plus2` and the other two isotope options.

| Option | What it does |
|-|-|
| `-e`, `--elements FILE` | Names the table. |
| `-t`, `--tolerance AMOUNT` | Says how far off a mass may be, as in `5ppm` or `0.002Da`. |
| `--fragment-tolerance AMOUNT` | Gives the fragments a tolerance of their own. |
| `--min-fragments N` | Rejects a formula that contains fewer of the fragments, and says what it lacks. |
| `--isotopes M,M+1,M+2` | Gives the peaks' heights, and rejects a formula that doesn't fit them. M+2 may be left off. |
| `--isotope-tolerance PERCENT` | Says how far off a prediction may be, in percent of the measured value, from 0 to 100 (10). |
| `--isotope-floor POINTS` | Allows this many points if that's more, from 0 to 100 (0.5). |
| `--rank-isotopes` | Ranks formulas with equally many fragments by their miss, and shows it. It needs `--isotopes`. |
| `--min-dbe N`, `--max-dbe N` | Rejects a formula whose DBE is outside this range. |
| `--skip parity` | Allows the valences to add up to an odd number, as a radical's do. |
| `--skip connected` | Allows too few bonds to hold the atoms together, as in a salt or a hydrate. |
| `--skip partners` | Allows an atom more bonds than all the others can take, as in carbon monoxide. |
| `--max-formulas N` | Cuts a search short if it finds more than this (100,000). |
| `--max-steps N` | Cuts a search short after trying this many atom counts (a billion, or a few seconds). |

The molecule and each fragment have a search of their own. One that's cut short prints a line that starts
with `CUT SHORT`. Most runs take under a second. These large ones were measured on one core:

| Run | Seconds | Memory |
|-|-:|-:|
| A molecule and a fragment with 100,000 formulas each, with or without the bonding checks | 0.4 | 0.1 GB |
| A peptide with 100,000 formulas of 19 residues, and twelve fragments | 1.3 | 0.3 GB |
| Paclitaxel with 100,000 formulas of ten elements, and 200 fragments | 4.5 | 1.1 GB |
| Paclitaxel with a million formulas, and six fragments | 6 | 1.3 GB |
| The same with `--skip connected` | 11 | 1.7 GB |
| The same with every bonding check off, depending on the fragments | 15 to 25 | 2.5 GB |

Isotope peaks add about 2 seconds for each million formulas that pass the bonding checks, and
`--rank-isotopes` about 3 for each million that are kept.

It exits with 0 after a complete search (even if nothing fits), 1 if one was cut short, 2 for bad input,
and 3 if its output couldn't be written in full. A crash gives 101, or 102 if memory ran out.

## What's proved
These hold for any table, masses and options, in each run that ends without a crash. They start from what
the command has read. That it reads each row and each number as you wrote it is only tested.

**The answer**
- Every formula within the limits and the tolerance is either ranked or rejected, unless the answer is
  marked as cut short. The remainder tables never skip one.
- No other formula is listed, and none is listed twice. Whether one fits is decided by its exact mass.
- A search stops at `--max-formulas` only if it has that many and another one fits. It stops at
  `--max-steps` only when it has used them all, and never if they'd be enough without the remainder tables.
- A fragment supports a formula only by a piece that has the fragment's mass and needs no more of any
  element than the formula has. It's the closest such piece that was found.
- A formula is said to lack a fragment only if no such piece exists. It gets a `?` only if that fragment's
  search was cut short and none of the pieces that were found fits it.
- A formula is rejected just when it fails one of your checks, and it does fail each check that's named.
  For `--min-fragments`, a fragment marked `?` counts in its favor.
- A formula is rejected for its isotopes just when it passes the bonding checks and a prediction is outside
  what's allowed. Just the peaks that don't fit are named. The predictions are exactly the sums given under
  "Isotope peaks".
- Giving isotope peaks only moves formulas from kept to rejected. None disappears or is added, and those
  still kept have the same pieces and, without `--rank-isotopes`, stay in the same order. Without the peaks,
  none is rejected for isotopes.
- Formulas are in order of most fragments found, then closest mass, and then name. So are the rejected ones,
  where one that fails a bonding check counts as having no fragments.
- With `--rank-isotopes`, the kept formulas are in order of most fragments found, and then smallest exact
  miss. Those that tie on both are in the order that they have without the switch.
- That switch keeps and rejects the same formulas, with the same pieces and the same reasons, and leaves the
  rejected ones in the same order.

**The report**
- The ranking has a row for each kept formula, in order, with its own name, count of fragments and pieces.
- Each rejected formula is listed, in order, with a row for each reason. A row names a bonding check that it
  fails, an isotope peak that it doesn't fit, or `min-fragments` and then each fragment that it lacks.
- Predictions and misses are rounded from their exact values to 2 places, with a half going to the even digit.
- Both tables are in the report. That each cell shows the right figure is only tested, and so is working out
  `Error/ppm`. The same goes for how a formula is spelled, the rest of a reason's words and the layout.

**The command,** once it has read your command line
- It answers, or else it exits with 2 because the table couldn't be read or was refused, because a fragment
  is too heavy, or because `--min-fragments` is above the number of fragments that count. Which tables are
  refused is only tested.
- It never answers if a fragment is too heavy, and no formula that fits the molecule could contain such a
  fragment. Which one the message names is only tested.
- It answers for the masses, the options and the table that it read. The table comes from the file that you
  named. So do `plus1` and `plus2`, which are read only with `--isotopes`.
- No fragment counts if it's within the tolerance of an earlier one that counts. Every other mass that you
  give as a fragment counts, in the order given. The lines for those that are left out are only tested.
- When it answers, it prints all of the report, or else the writing failed and it exits with 3.
- If the report was written and any search was cut short, it has a line that starts with `CUT SHORT`, and
  the exit code is 1. If none was cut short, the exit code is 0.

## What's only tested
The command's whole output and exit code are compared with those of a plain model, which weighs every
formula of a small table. That test draws each option. The model is told where `--max-steps` stopped a search.
- Reading the command line and the table, with every row and every digit of a mass, a height or an
  abundance, and refusing bad input. That includes a table in which ditto marks would hide a row.
- Hill order, the rounding of masses, errors and measured peaks, the report's wording and its layout.
- The counts and the isotope lines at the top of the report, and that just the searches which were cut
  short each have a `CUT SHORT` line that names the right limit.
- That `--rank-isotopes` leaves the summary as it is, and that nothing in the report changes without it.
- Which formulas a search that's cut short has met, and which of two equally close pieces is shown.
- That a full disk or a closed pipe is noticed, and so gives exit code 3.
- That the remainder tables save work, and that comparing formulas with fragments is quick.
- That the three bonding rules pass just the formulas that can be drawn as a molecule, on small formulas.
- That a run ends without a crash. Overflow and indexes that aren't proved safe are checked at run time.
