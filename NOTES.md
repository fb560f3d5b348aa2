# Notes

## Open questions
None.

## Rules that must always hold
1. No design asks for more of a block than I own, counting all its copies together.
2. Ornaments, spacers and the title area fill my panel exactly: no gap, no overlap, nothing outside.
3. A block may be turned, but it is never mirrored or resized.
4. A design has the symmetry that it names, stroke for stroke, so a reflection uses a true pair.
5. The setting diagram is the mirror image of the proof, and shows every spacer.
6. A stem counts as continuing only where it really meets a stem on a neighboring block.
7. Every ornament that I keep is in every design, of that sort, in that place and turned that way. No
   ornament lies on a blank, and no plan gets me a design that breaks another rule.
8. A saved plan, given back with `--only`, the same case and the options in its comment, gives the same
   ornaments and score again.
9. Copies multiply the metal, but never change a design's score. For each ornament and spacer, the pick
   list gives exactly `--copies` times the number that the diagram shows. For several copies, the
   report's third line gives the pick list's totals. For one, the report and files say nothing of copies.

## Other rules
- Sides of blocks, panels and titles are whole points, from 1 to 10,000.
- The title is centered from side to side, and is refused if centering it would take half a point.
- A symmetrical block is its own pair, and may straddle an axis. Sorts that print alike share a stock.
- A pair's strokes mirror each other curve for curve, in any order or direction. A line that's drawn
  in two parts doesn't match one that's drawn whole.
- Listed spacers are stock, and needn't be set symmetrically.
- A stem's center line has to stay on its block. Ink that spreads past the edge is cut off.
- A stem has a tip where it ends with its ink within half a point of an edge, unless it meets that
  edge at under about 10 degrees, or another runs on from there within about 25 degrees. Stems of one
  weight that end together, going the same way, make one tip. The point of a V is two tips.
  A curl that starts and ends on one spot, with its control points within a hundredth of it, has none.
- A leaf has a tip for each unbroken stretch where whole lines or curves of its outline lie along an
  edge, apart from any that a hole takes out of it. The middle of the stretch has to lie on a block to
  join it. Dots have none.
- A stretch that's no longer than a hundredth of a point makes a tip only if it's exactly on the edge,
  so a pointed leaf doesn't get one from rounding.
- Tips join only if their blocks touch, at a side or a corner, and the strokes' ends overlap as seen
  along the way that they run. No more than one point of paper may show between the strokes as they
  print, on a way that crosses that side or corner. So stems that each stop half a point short meet.
- Every design has at least one ornament. Loose tips lower its score, but don't rule it out.
- The best design of each symmetry is offered before a second of any. One that's only another turned
  or mirrored is left out. There may be fewer than were asked for, if searches fail or repeat.
- The same case, plan, options and seed give the same designs.
- A blank has to be inside the panel, and doesn't change the score. It needn't be symmetrical, but its
  images stay bare too, since an ornament there would have an image on the blank.
- An image is already there if a kept ornament prints it, whatever its sort or turn. One that's added
  may be of any sort that prints it, once the kept ornaments have been taken from the stock.
- The line at fault for a symmetry is the first whose images can't be added. An ornament that overlaps
  its own image lacks room.
- A saved plan lists its blanks top to bottom and then left to right too. It leaves out `turn 0`, and
  gives `--title-top` only if the title isn't centered.
- Covered area is scored against the average ornament in the whole case. Each turn that prints
  differently counts once in that average, however many blocks or sorts can print it. A sort that's too
  scarce to give each copy a block counts too, but one whose quantity is 0 doesn't.
- For several copies, the diagram's last note is "Set N copies.", and a saved plan's comment ends with
  `--copies N`. A kept plan has a mistake (exit 2) at the first line that goes over one copy's share of
  a sort. If only its images go over, that symmetry lacks stock.
- The report's counts of metal have commas in their thousands, but the pick list's don't.
- A run replaces its files one at a time, so a failed save may leave old files beside new. It may save
  in the same folder as its case or plan, so long as it replaces neither.
