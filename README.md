# Printer's Flower Cases

`fleurons` is for a letterpress printer who owns some metal ornaments, and wants to set them in a
symmetrical panel around a title. You describe your *case*, which is all the metal that you own, in a
text file. The program finds where each ornament's strokes reach the edges of its block, and searches
for arrangements in which they continue from block to block. It never mirrors a block or asks for more
than you own, and it fills the rest of the panel with blank spacers.

## Composing a panel

Run these commands from this folder. They build the program, and compose a panel of 192 by 264 points
from the sample case, with 96 by 120 points left for the title. The search takes a few seconds.

    stet build -o tmp/fleurons
    tmp/fleurons compose examples/vine.case --panel 192x264 --title 96x120 \
      --text "The Garden" --text "of Cyrus" --out tmp/garden

It saves four designs in tmp/garden, and prints this report, with the best first:

    Design 1: four-way, score 23389 (proof-1.svg, setting-1.svg, plan-1.txt)
      64 ornaments and 26 spacers, 4 vines, 112 of 112 tips joined, continuity 97%
    Design 2: half-turn, score 22760 (proof-2.svg, setting-2.svg, plan-2.txt)
      64 ornaments and 21 spacers, 2 vines, 116 of 116 tips joined, continuity 94%
    Design 3: left-right, score 21336 (proof-3.svg, setting-3.svg, plan-3.txt)
      60 ornaments and 17 spacers, 2 vines, 108 of 108 tips joined, continuity 95%
    Design 4: top-bottom, score 21138 (proof-4.svg, setting-4.svg, plan-4.txt)
      58 ornaments and 20 spacers, 1 vine, 106 of 106 tips joined, continuity 94%

Design 1 is *four-way*, so its left half mirrors its right, and its top mirrors its bottom. It takes 64
ornaments and 26 spacers to set. The rest of its report says how well it hangs together:
- A *tip* is a place where a stem or a leaf reaches the edge of its block. All 112 of these meet a tip
  on a neighboring block, so none is left loose.
- A *vine* is a group of ornaments that are connected by joined tips, and this design has four. An
  ornament whose tips are all loose is a vine by itself, and one with no tips isn't in any.
- *Continuity* says how smoothly the tips continue, on average, where 100% is perfect.
- The *score* ranks the designs, and higher is better. "The score" below says what goes into it.

Each design has three files:
- **proof-1.svg** shows the panel as it will print, at true size.
- **setting-1.svg** is the diagram to set it from. It shows the metal face up, so it's the mirror image
  of the proof, and it includes every spacer.
- **plan-1.txt** lists where the ornaments go, so that you can alter the design.

A *sort* is one kind of block in your case, such as the `bud` ornament or the 12x6 spacer, of which you
may own many. The *pick list*, at the side of the diagram, says how many of each sort to take from the
case: "bud: 6 of 8" means six of the eight that you own. Each ornament in the diagram has its sort's
number, or *key*, which the pick list shows too. It also has a red *foot mark*, along the side that was
at the bottom when you described the block, so that you can see which way to turn it.

### Options

| Option | What it does, and its default |
|-|-|
| `--symmetry KIND` | `left-right`, `top-bottom`, `four-way` (both), `half-turn`, or in a square `pinwheel` or `eight-way`. Without it, all that suit the panel are tried |
| `--title-top N` | starts the title N points down, in place of centering it |
| `--designs N` | how many designs to look for (4) |
| `--seed N` | another seed gives other designs (1) |
| `--effort N` | how long to search (50). Time grows with this, and with the number of pieces |
| `--keep PLAN` | composes around a plan |
| `--only` | with `--keep`, adds just the images that the symmetry needs, and spacers |
| `--copies N` | how many of the panel you'll lock up and print together, from 1 to 64 (1) |

The exit code is 1 if no design was found, 2 for a mistake in the case, the plan or the options, and 3
if the files couldn't be saved.

## Altering a design

The run above saved its best design's plan in tmp/garden/plan-1.txt. The first line is a comment with
the options that go with it, and then there's a line for each ornament.

1. Copy the plan and edit it. This lifts out the florets:

       grep -v floret tmp/garden/plan-1.txt > tmp/mine.txt

2. Give it back with `--only` and the options in its comment. You get a new proof, diagram and plan,
   with spacers where the florets were:

       tmp/fleurons compose examples/vine.case --panel 192x264 --title 96x120 --symmetry four-way \
         --keep tmp/mine.txt --only --out tmp/altered

3. Or leave out `--only`, and the search goes on around what you kept. If nothing improves on that,
   it comes back as it is.

To lift out or move an ornament, delete the lines of its images too, or the symmetry will put it back.
A run that would replace the plan or the case that it's reading is refused, and saves nothing.

You can also write a plan of your own. This one places the corners and leaves room for an imprint:

    set bend at 168 0 turn 90   # a comment
    blank 96x24 at 48 228

A place is in whole points across and down from the panel's top left, **as it prints**, to the top
left of the block as it lies. The turn is 0, 90, 180 or 270, clockwise, and is 0 if left out. Only
spacers may cover a `blank`, and they may run past its edges. Blanks may overlap each other and the
title. The search uses the room that they leave, wherever it starts, so a plan may be all blanks.

Each line takes a block of the very sort that it names. The images that a symmetry needs are added
from your stock, and a symmetry is passed over if one lacks a pair, stock or room. If none is left,
you're told a line at fault for each.

## Printing several copies

With `--copies 2`, you get designs that your case can set twice over, piece for piece. Each copy has an
equal share of each ornament and spacer, so if you own 5 of a sort, a panel uses 2 at most. More copies
may therefore give barer designs, or none.

The proof, the diagram, the plan and the score are those of one panel, so a design scores the same for
any number of copies. The pick list counts for all the copies, and the report gives its totals:

    2 copies take 20 ornaments and 0 spacers

A plan that you keep describes one panel too, and is refused if you can't set its lines in every copy.

## Describing a case

Lengths are in points. Draw each block **as it prints**, from its top left corner.

    # A comment.
    ornament curl-left 24x24 quantity 4
      stem 1.3 M 0 12 C 8 12 20 20 20 10 Q 20 4 13 6   # a line: its weight and path
      leaf M 5 13 Q 5 22 14 22 Q 12 15 5 13 Z          # a solid shape
      dot 13 7 2                                       # center and radius
    ornament curl-right 24x24 quantity 4
      mirror of curl-left                              # saves drawing a block that you own
    spacer 24x12 quantity 40
    spacer 6x6 quantity plenty

Paths are SVG's, with M, L, H, V, Q, C and Z in either case, and each place in one is rounded to a
thousandth of a point. If you list no spacers, you're taken to have plenty of every size whose sides
are 1, 2, 3, 6, 12, 18, 24, 36 or 48 points.

To check what you've described, run `inspect`. It lists each ornament's tips, and the sort that's its
mirror image, if you own one:

    tmp/fleurons inspect examples/vine.case

A traced path needn't be exact. The limit is **a hundredth of a point**:
- A leaf's outline lies along an edge, and has a tip there, if it's that close to it, inside or outside.
  Leaves of one ornament that lie along the very same stretch of an edge make one tip.
- A control point that's that close to a stem's end, both across and down, counts as being at that end.

## The score

A tip earns up to 100 for meeting a neighbor's in place, direction, weight and curl, and the average
is reported as *continuity*. A loose tip costs 250, and each separate vine after the first costs 400.
A design also gains for the area that it covers, for lining the title and the panel's edge, and for
a richer symmetry, and loses for being lopsided.

## Limits

- If a plan has no blanks, a pocket between its ornaments may go unused if it's off the usual grid. That
  grid lines blocks up with the edges of the panel and the title, and with the panel's middle.
- A leaf within a hundredth of a point of its edge counts as on it, so a join may show 1.01 points of
  paper.
- A run deletes nothing, so higher-numbered files from an earlier run stay in the folder. A later run
  can replace a plan that you edited in place, so edit a copy. Two runs at once into one folder can mix
  their files.
- Sorts that print alike don't pool their leftovers among copies. If you own 3 each of two such sorts,
  each of 2 copies gets 2 blocks, and not 3.
- A bare CR (carriage return) doesn't end a plan's line. Save a plan with LF or CR LF line endings.
- Panels far larger than a poster can take minutes, even with `--only`.

### What may be missed

Spacers are fitted by trial, largest first. If that gets stuck, it's tried again in other orders and
with some sizes left in the case, so mixes of 6-, 12- and 18-point spacers work, and a spare size can
stay unused. But not every packing is tried, so you may be told that there's no design or no fill, or
get a barer design, when one exists:
- **Spacers are scarce,** so that the ornaments have to cover most of the panel, or the few that you
  have of one size have to go in just the right places.
- **The sizes have to interlock in one particular way.** That's likeliest with no thin spacer, as with
  just 12x12 and 18x18. Such a search can also take two or three times as long.
- **You list more than six sizes.** Every choice is tried only among the six that you have the most
  metal in, starting from the smallest that you have plenty of. The rest are tried all together, and in
  sets whose sides have a common factor.
- **Separate holes need different sizes.** `--only` can give each hole its own, but a search tries only
  a few choices on each layout, for the whole panel at once.

With plenty of a square spacer that divides every length and place in the job, such as 6x6, no fill is
missed. The search can still miss the best design, so try another `--seed` or more `--effort`.

## What's proved

What's proved starts from the case, the plan and the options as they were read, and stops before the
files and the report are written.

**Stock and fit** (src/forme.stet). Proved of every design:
- It has the panel, the title area and the number of copies that were asked for.
- All its copies together use no more of any ornament or spacer than the case has.
- Each piece has the size of its block, upright or on its side. It prints that block's strokes,
  turned, and turning never changes a curl's hand.
- No piece overlaps another or the title, or leaves the panel.

**Plans** (src/compose.stet). Proved of every design:
- It has each of the plan's ornaments, of that sort, in that place and turned that way.
- None of its ornaments covers any part of a blank.

A design from a plan is covered by all the other proofs and checks here too.

**Fill and symmetry** (src/forme.stet). Both are checked on every design before it's drawn, and the
program stops if a check fails. It's proved that the checks can't be fooled:
- If a design passes the one for gaps, its pieces and title cover each spot of the panel exactly once.
- If it passes the one for symmetry, then mirroring or turning the whole panel, as the symmetry's name
  says, lays each ornament on an ornament, and each of its stems, leaves and dots on one with the same
  curves, weight or radius.

**The setting diagram** (src/chase.stet). Proved of the blocks that are handed over to be drawn:
- Each ornament and spacer is there once, in the mirror position, with its face mirrored stroke for
  stroke. The picture in proof-N.svg gets each ornament once too.
- Each ornament's key is its number among the case's ornaments, so no two sorts share a key.
- The pick list has each sort that's used, once. Its count is the number in one panel times the number
  of copies, and is never more than the case has.
- The totals for "2 copies take …" in the report are the pick list's totals.

**Joins** (src/tips.stet, src/layout.stet). Proved of every layout that the search scores:
- A tip is on its block's edge. It's within half a point of the ink at a stem's end, both across and
  down, or else it's between two corners of a leaf, give or take a hundredth of a point. Each tip that
  was found is counted once.
- A tip counts as joined, and earns points, only if it meets a tip of another block. Each has to lie
  on the other's block, and their ends have to overlap as seen along the way that they run. At most a
  point of paper may separate their ink, as it prints when it's cut off at the edges of its block. A
  leaf that stops within a hundredth of a point of its edge is taken to reach it.

## What's only tested

- **Reading and writing.** Reading the case, the plan and the options is only tested, and so is writing
  the files and the report. Tests check that the report describes the design that was saved, and that a
  run never replaces its plan or case.
- **The search.** It isn't proved that a design is found whenever there is one (see "What may be
  missed"). Generated tests check that one more size of spacer doesn't spoil the fill of a panel's
  margins, and that any room among blanks is used.
- **The score.** What a join earns, how many vines there are and the rest of the score are only tested.
  So is the rule that a design scores the same for several copies as for one.
- **Plans.** It's only tested that a saved plan gives the same ornaments and score again, that a
  symmetry is passed over only when it has to be, and that `--only` adds nothing else.
- **Fill and symmetry.** It's only tested that a good design passes both checks, and that a true pair is
  always recognized. If a leaf draws the same outline more than once, it's only tested that its image
  does so as many times.
- **The setting diagram.** The foot marks, the labels, the notes, the title's area and the layout of the
  pick list are only tested.
- **Joins.** Working out which way a stroke runs is only tested, with the hundredth of a point for its
  control points. It's also only tested that no tip or join is missed, that a stroke's end or a shared
  stretch counts as just one tip, and that a leaf has ink between the two corners around its tip.

The scripts in test/ run the built program on sample and made-up cases, and check the rules again from
the files that it saves. They share no code with it. These commands run the proofs and all the tests:

    stet prove --thorough
    stet test --thorough --scripts
