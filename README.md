# Formulas From a Mass

`formulas` helps you identify a compound from its measured mass. It finds the whole numbers of atoms that
could add up to that mass, and rejects the formulas that couldn't be bonded into a molecule, with a reason
for each. It ranks the rest by how many of your measured fragments they can contain.

## Running it
Build it with `stet build -o tmp/formulas`. Then give it three things:

- **The masses.** The molecule's mass comes first, and any fragments' masses follow. They're in daltons, with
  up to 12 decimal places, and at most 1,000,000. They're all neutral masses, so take 1.007276 off the m/z of
  an [M+H]+ ion, and add it to that of an [M-H]- ion.
- **A table of elements.** This is a CSV file like [examples/chnops.csv](examples/chnops.csv). Each row has an
  element's `symbol`, the `mass` of one atom, its `valence` (the bonds it forms, 1 to 255), and the `min` and
  `max` number of its atoms in the molecule (up to a billion).
- **A tolerance.** This says how far off a mass may be, as in `3ppm` or `0.002Da`.

This is caffeine, with two of its fragments:

    $ tmp/formulas 194.0804 137.0589 109.064 --elements examples/chnops.csv --tolerance 3ppm
    Mass 194.0804 Da, within 3 ppm: 2 formulas kept, 2 rejected.
    Fragment 137.0589 Da, within 3 ppm: 3 formulas.
    Fragment 109.064 Da, within 3 ppm: 2 formulas.

    Rank  Formula          Mass  Error/ppm  DBE  Fragments  137.0589  109.064
       1  C8H10N4O2  194.080376      +0.13    6  2 of 2     C6H7N3O   C5H7N3
       2  C8H18OS2   194.079908      +2.54    0  0 of 2     -         -

    Rejected          Mass  Error/ppm  Why
    C4H21NOPS2  194.080219      +0.93  parity: the valences add up to 49, which is odd
                                       connected: 30 atoms need 29 bonds but can form 24
    C4H13N5O2P  194.080687      -1.48  parity: the valences add up to 51, which is odd

More fragments rank higher, then a closer mass does, and ties go by the formula's name, which is in Hill order.
The rejected formulas are in that order too, where one that fails a bonding check counts as having no
fragments. DBE is the number of rings and double bonds.

Under each fragment is the closest piece of the formula that was found to have its mass. `-` means that
there's none, and `?` that none was found before the search was cut short. A `?` counts toward
`--min-fragments` but doesn't raise a formula's rank, so a complete search may rank that formula higher.

The command exits with 0 after a complete search (even if nothing fits), 1 if one was cut short, 2 for bad
input, and 3 if its output couldn't be written in full. A crash gives 101, or 102 if memory ran out.

## Options
| Option | What it does |
|-|-|
| `-e`, `--elements FILE` | Names the table. |
| `-t`, `--tolerance AMOUNT` | Says how far off a mass may be, as in `5ppm` or `0.002Da`. |
| `--fragment-tolerance AMOUNT` | Gives the fragments a tolerance of their own. |
| `--min-fragments N` | Rejects a formula that contains fewer of the fragments, and says what it lacks. N can't be above the number of fragments that count. |
| `--isotopes M,M+1,M+2` | Gives the peaks' heights, and rejects a formula that doesn't fit them. M+2 may be left off. |
| `--isotope-tolerance PERCENT` | Says how far off a prediction may be, in percent of the measured value, from 0 to 100 (10). |
| `--isotope-floor POINTS` | Allows this many points if that's more, from 0 to 100 (0.5). |
| `--rank-isotopes` | Ranks formulas with equally many fragments by their miss, and shows it. It needs `--isotopes`. |
| `--min-dbe N`, `--max-dbe N` | Rejects a formula whose DBE is outside this range. |
| `--skip parity` | Allows the valences to add up to an odd number, as a radical's do. |
| `--skip connected` | Allows too few bonds to hold the atoms together, as in a salt or a hydrate. |
| `--skip partners` | Allows an atom more bonds than all the others can take, as in carbon monoxide. |
| `--max-formulas N` | Cuts a search short if it finds more than this (100,000). |
| `--max-steps N` | Cuts a search short after trying this many atom counts (a billion, or a few seconds). |

## Isotope peaks
Above 350 Da, many formulas contain every fragment. The peaks one and two daltons above the molecule's, M+1
and M+2, help to tell them apart. Here rutin, C27H30O16, was measured 1.2 ppm too high, and by its mass and
fragments it's 11th of 26. The heights of M, M+1 and M+2 leave it one of two:

    $ tmp/formulas 610.1541 464.0955 302.0427 -e examples/chnops.csv -t 2ppm --isotopes 184000,55500,14200
    Mass 610.1541 Da, within 2 ppm: 2 formulas kept, 98 rejected.
    Fragment 464.0955 Da, within 2 ppm: 62 formulas.
    Fragment 302.0427 Da, within 2 ppm: 17 formulas.
    Isotope M+1 30.16%, within 3.02 points.
    Isotope M+2 7.72%, within 0.77 points.

    Rank  Formula            Mass  Error/ppm  DBE  M+1/%  M+2/%  Fragments  464.0955   302.0427
       1  C28H26N4O12  610.154722      -1.02   18  32.50   7.58  2 of 2     C21H20O12  C15H10O7
       2  C27H30O16    610.153385      +1.17   13  30.16   7.68  2 of 2     C21H20O12  C15H10O7

    Rejected               Mass  Error/ppm  Why
    C20H30N6O14S     610.154071      +0.05  isotopes: M+1 would be 25.49%, not 30.16%
                                            isotopes: M+2 would be 10.48%, not 7.72%
    C25H28N10O3P2S   610.154180      -0.13  isotopes: M+2 would be 10.03%, not 7.72%
    ...

The heights are in any one unit, from 0 to 10^12, and M's is above 0. Each row of the table also needs `plus1`
and `plus2`, which say how common the element's isotopes one and two daltons heavier are, in percent of the
listed one, from 0 to 1,000. An empty cell isn't 0. The heights, those columns, `--isotope-tolerance` and
`--isotope-floor` may have up to 6 decimal places. Without `--isotopes`, the columns and those two options
change no answer.

- A peak's measured value is its height in percent of M's. For M+1, 55,500 is 30.16% of 184,000.
- A formula's M+1 is the sum of the table's `plus1` over its atoms. Rutin's is
  27 × 1.0816 + 30 × 0.0115 + 16 × 0.0381 = 30.16.
- Its M+2 is the sum of `plus2` over its atoms, plus, for each pair of its atoms, the product of their
  `plus1` divided by 100. Rutin's is 3.29 + 4.39 = 7.68.
- A prediction may be off by 10% of the measured value or by 0.5 points, whichever is more, and the edge
  fits. For M+1 that's 3.02 points. With `--isotope-tolerance 5` it's 1.51, and only rutin is kept.

By themselves the peaks only reject formulas, and don't change the order of those that are kept. So rutin is
second, though it matches them better. Add `--rank-isotopes` to put the best match first:

    $ tmp/formulas 610.1541 464.0955 302.0427 -e examples/chnops.csv -t 2ppm --isotopes 184000,55500,14200 \
        --rank-isotopes
    ...
    Rank  Formula            Mass  Error/ppm  DBE  M+1/%  M+2/%  Miss  Fragments  464.0955   302.0427
       1  C27H30O16    610.153385      +1.17   13  30.16   7.68  0.05  2 of 2     C21H20O12  C15H10O7
       2  C28H26N4O12  610.154722      -1.02   18  32.50   7.58  2.48  2 of 2     C21H20O12  C15H10O7
    ...

- A formula's miss is how far its M+1 is from the measured value, in points, whether above or below. If you
  gave M+2, its distance is added.
- More fragments still rank higher. Then a smaller miss does, and then a closer mass.
- Misses are compared exactly, and shown to 2 places, with a half going to the even digit. So a miss may
  differ a little from what the printed figures suggest.
- The summary and the rejected formulas are the same as without the switch.

Isotope peaks have two limits:
- Each height has to cover all that's at that whole mass. If your instrument splits M+2 into several peaks,
  such as one for sulfur-34 and one for two carbon-13 atoms, add them up.
- Isotopes lighter than the listed one, as boron has, aren't counted.

## If your input is refused or left out
**"A quote hides the rows after it."** In a CSV file, everything from one quote mark (`"`) to the next is a
single cell, even across lines. So if you use `"` as a ditto mark on two rows, as here, the row for N becomes
part of H's note, and the search would run without nitrogen. The table is refused instead.

    symbol,mass,valence,min,max,source
    C,12,4,1,80,NIST
    H,1.00782503223,1,0,160,"
    N,14.00307400443,3,0,10,"

Go to the line that the message names, and replace the ditto marks on it and below it with the words that they
stand for. An honest note can be refused too, if it has several lines and it or its row has four or more
commas. Put such a note on one line.

**A fragment "is heavier than the molecule".** Check that the molecule's mass comes first. A fragment is too
heavy if every mass that fits it is above every mass that fits the molecule, each by its own tolerance. That
goes for one that would be left out, too.

**A fragment "is left out".** A fragment that was read twice counts once. Fragments are taken in the order
given, and one is left out if it's within the fragment tolerance of an earlier one that counts. The edge is
within, and ppm are of the earlier mass. So at 3 ppm, `90.0503 90.0504` gives:

    Fragment 90.0504 Da is left out: it's within 3 ppm of 90.0503.

That mass has no search or column, and counts neither in the ranking nor toward `--min-fragments`. The exit
code is the same as without it. An exact repeat of any earlier fragment is dropped with no line.

The rule has a limit: readings of one fragment that are further apart than the tolerance still count twice,
and real fragments that are closer than the tolerance count once.

## Large searches
The molecule and each fragment have a search of their own. One that reaches `--max-formulas` or `--max-steps`
is cut short, and prints a line that starts with `CUT SHORT`. Most runs take under a second. These large ones
were measured on one core:

| Run | Seconds | Memory |
|-|-:|-:|
| A molecule and a fragment with 100,000 formulas each, with or without the bonding checks | 0.4 | 0.1 GB |
| A peptide with 100,000 formulas of 19 residues, and twelve fragments | 1.3 | 0.3 GB |
| Paclitaxel with 100,000 formulas of ten elements, and 200 fragments | 4.5 | 1.1 GB |
| Paclitaxel with a million formulas, and six fragments | 6 | 1.3 GB |
| The same with `--skip connected` | 11 | 1.7 GB |
| The same with every bonding check off, depending on the fragments | 15 to 25 | 2.5 GB |

Isotope peaks add about 2 seconds for each million formulas that pass the bonding checks, and
`--rank-isotopes` about 3 for each million that are kept.

## What's proved
These hold for any table, masses and options, in each run that ends without a crash. They start from what
the command has read.

- **Nothing is missed.** Unless a search was cut short, the formulas listed are just those within your limits
  and tolerance, judged by their exact masses. No other is ever listed, and none is listed twice.
- **A cut is reported.** A search is cut short only at one of your two limits. A report that's written in
  full then says `CUT SHORT`, and the exit code is 1. If no search was cut short, it's 0.
- **A fragment needs a real piece.** The piece has the fragment's mass, and needs no more of any element than
  the formula has. A formula is said to lack a fragment only if no such piece exists.
- **Each rejection has its reasons.** A formula is rejected just when it fails one of your checks, and it does
  fail each check that's named. Isotope predictions and misses are exactly the sums given above.
- **The order is as described,** with and without `--rank-isotopes`.
- **Isotopes change no more than they should.** The peaks only move formulas from kept to rejected, and
  `--rank-isotopes` only reorders those that are kept.
- **The right fragments count.** A fragment counts just when it isn't within the tolerance of an earlier one
  that counts. No formula that fits the molecule could contain one that's too heavy, and a run with such a
  fragment is never answered.
- **It answers what you asked.** Once it has read your command line, it refuses only a table that's bad or
  unreadable, a heavy fragment or too high a `--min-fragments`. Otherwise it prints the whole report for your
  masses, options and table, with a row for each kept formula and each reason, or else it exits with 3.

## What's only tested
The command's whole output and exit code are compared with those of a plain model, which weighs every
formula of a small table. That test draws each option, and tells the model where `--max-steps` stopped a
search. These things rest on that test and others, and aren't proved:

- The command line and the table are read as you wrote them, with every row and every digit. Bad input is
  refused with the right message, including a table in which a quote would hide a row.
- The report has the right words, layout and figures, and spells each formula in Hill order. That includes the
  lines at its top, which say what was counted, left out or cut short, and which `--rank-isotopes` leaves alone.
- The formulas with the fewest heavy elements come first, both when a search is cut short and when two pieces
  are equally close.
- The three bonding rules pass just the formulas that can be drawn as a molecule. That's tried on small ones.
- A full disk or a closed pipe is noticed, and so gives exit code 3.
- The search skips most of the counts, and comparing formulas with fragments is quick.
- A run ends without a crash. Overflow and indexes that aren't proved safe are checked at run time.
