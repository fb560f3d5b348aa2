# Notes

## Open questions
- Are spacers part of her limited stock? The spec doesn't say. If the case lists spacers, only those
  are used, in the quantities given. If it lists none, she is taken to have plenty of the usual sizes.
- Must the spacers be symmetrical too? They don't print, so they needn't be.
- How alike must a left and a right be? Once rounded to a thousandth of a point, their strokes have
  to mirror each other exactly, curve for curve, in any order or direction. So a line that's drawn in
  two parts doesn't match one that's drawn whole, or split elsewhere, though they print alike.
  `inspect` shows which blocks were paired.
- Do two stems "really meet" if each stops half a point short of its edge? That much is allowed for a
  block's shoulder, so they count as joined, though the proof shows a point of paper between them.
- Is a sharp corner at an edge a stroke that "reaches" it? Each curve of a stem ends by itself, so the
  point of a V there is two tips, which are loose unless they're met. It could count as none.
- Should a run clear an earlier run's pictures from its folder? It deletes nothing, so old designs can
  lie beside new ones. If saving fails partway (exit code 3), a new proof can lie beside an old diagram.

## Rules that must always hold
1. No design asks for more of a block than I own.
2. Ornaments, spacers and the title area fill my panel exactly: no gap, no overlap, nothing outside.
3. A block may be turned, but it is never mirrored or resized.
4. A design has the symmetry that it names, stroke for stroke, so a reflection uses a true pair.
5. The setting diagram is the mirror image of the proof, and shows every spacer.
6. A stem counts as continuing only where it really meets a stem on a neighboring block.

## Other rules
- Sides of blocks, panels and titles are whole points, from 1 to 10,000.
- The title is centered from side to side, and is refused if centering it would take half a point.
- A symmetrical block is its own pair, and may straddle an axis. Sorts that print alike share a stock.
- A stem's center line has to stay on its block. Ink that spreads past the edge is cut off.
- A stem has a tip where it ends with its ink within half a point of an edge, unless it meets that
  edge at under about 10 degrees, or another runs on from there within about 25 degrees. Stems of one
  weight that end together, going the same way, make one tip.
- A leaf has a tip for each unbroken stretch where its outline lies along an edge, apart from any that
  a hole takes out of it. The middle of the stretch has to lie on a block to join it. Dots have none.
- Tips join only if their blocks touch, at a side or a corner, and the strokes' ends overlap as seen
  along the way that they run. No more than one point of paper may show between the strokes as they
  print, on a way that crosses that side or corner.
- Every design has at least one ornament. Loose tips lower its score, but don't rule it out.
- The best design of each symmetry is offered before a second of any. One that's only another turned
  or mirrored is left out. There may be fewer than were asked for, if searches fail or repeat.
- The same case, options and seed give the same designs.
- A run replaces the pictures that it names in its report, one at a time, and leaves other files in
  the folder alone, including higher-numbered pictures from an earlier run.
