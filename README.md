# Printer's Flower Cases

`fleurons` composes symmetrical panels around a title, from the metal ornaments that you own. It
finds where their strokes reach the edges of the blocks, and searches for arrangements in which those
continue. Each design comes as an SVG proof at true size, and a mirrored setting diagram with every
spacer and a list of what to pick.

    stet build -o tmp/fleurons
    tmp/fleurons inspect examples/vine.case
    tmp/fleurons compose examples/vine.case --panel 192x264 --title 96x120 \
      --text "The Garden" --text "of Cyrus" --out tmp/garden

`inspect` lists each ornament's *tips*, where its strokes reach an edge, and its mirror partner.
`compose` saves proof-1.svg, setting-1.svg and so on, best first, in a few seconds.

| Option | |
|-|-|
| `--symmetry KIND` | `left-right`, `top-bottom`, `four-way` (both), `half-turn`, or in a square `pinwheel` or `eight-way`. Without it, all that suit the panel are tried |
| `--title-top N` | starts the title N points down, in place of centering it |
| `--designs N` | how many designs to look for (4) |
| `--seed N` | another seed gives other designs (1) |
| `--effort N` | how long to search (50). Time grows with this, and with the number of pieces |

The exit code is 1 if no design was found, 2 for a mistake in the case or the options, and 3 if the
pictures couldn't be saved.

## Describing a case

Lengths are in points. Draw each block **as it prints**, from its top left corner.

    # A comment.
    ornament curl-left 24x24 quantity 4
      stem 1.3 M 0 12 C 8 12 20 20 20 10 Q 20 4 13 6   # a line: its weight and path
      leaf M 5 13 Q 5 22 14 22 Q 12 15 5 13 Z          # a solid shape
      dot 13 7 2                                       # center and radius
    ornament curl-right 24x24 quantity 4
      mirror of curl-left                              # saves drawing a block that you own
    spacer 24x12 quantity 40
    spacer 6x6 quantity plenty

Paths are SVG's, with M, L, H, V, Q, C and Z in either case. If you list no spacers, you're taken to
have plenty of every size whose sides are 1, 2, 3, 6, 12, 18, 24, 36 or 48 points.

## The score

A tip earns up to 100 for meeting a neighbor's in place, direction, weight and curl, and the average
is reported as *continuity*. A loose tip costs 250, and each separate vine after the first costs 400.
A design also gains for the area that it covers, for lining the title and the panel's edge, and for
a richer symmetry, and loses for being lopsided.

## What's proved, and what isn't

Proved of every design (src/forme.stet):
- It uses no more of any ornament or spacer than the case has.
- Each piece has the size of its block, upright or on its side.
- No piece overlaps another or the title, or leaves the panel.
- If it passes the test for gaps, the pieces and the title cover each spot of the panel exactly once.

It's also proved that turning never changes a curl's hand, and that the function which places metal
in the diagram gives the exact mirror position. A piece has no way to record a reflection.

Checked on every design before it's drawn: that it has no gaps, and that it has its symmetry, stroke
for stroke.

Only tested: reading the case, finding tips and pairs, the score, the search, and the SVG itself.
test/pictures.py checks stock, fill, symmetry and mirroring again from the saved files. The search
isn't exhaustive, so it can miss the best design, or miss them all if spacers are very scarce.
