# Notes

## Open questions
- Are spacers part of her limited stock? The spec doesn't say. If the case lists spacers, only those
  are used, in the quantities given. If it lists none, she is taken to have plenty of the usual sizes.
- Must the spacers be symmetrical too? They don't print, so they needn't be.

## Rules that must always hold
1. No design asks for more of a block than I own.
2. Ornaments, spacers and the title area fill my panel exactly: no gap, no overlap, nothing outside.
3. A block may be turned, but it is never mirrored or resized.
4. A design has the symmetry that it names, stroke for stroke, so a reflection uses a true pair.
5. The setting diagram is the mirror image of the proof, and shows every spacer.
6. A stem counts as continuing only where it really meets a stem on a neighboring block.
