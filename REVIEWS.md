# Reviews

Bugs 1 to 5 below have since been mended. What's listed for the owner to decide still stands.

## 2027-01-08, after `--copies`

Tried: the sample case for 1 to 64 copies, and bad numbers of copies; 200 new untidy jobs for 1 to 5
copies, checking each design with test/rules.py and giving each saved plan back; some 20 sets of
spacers, with ornaments lifted out of the plans; panels up to 1200x1800, 500 designs and huge
quantities; empty, cut-short, CR LF and piped files; a run that would replace its plan through a link
or standard input; and odd title text. No design broke a rule of stock, fit, symmetry or the pick
list, and nothing panicked.

### Bug 1. Owning one more spacer can leave no design at all, though spacers are plentiful

    grep -v '^spacer' examples/vine.case > tmp/a.case
    printf 'spacer 12x12 quantity plenty\nspacer 12x6 quantity plenty\n' >> tmp/a.case
    (cat tmp/a.case; echo 'spacer 18x18 quantity 1') > tmp/b.case
    echo 'set bend at 0 0' > tmp/corners.txt

    tmp/main compose tmp/b.case --panel 612x792 --title 432x612 --out tmp/o
    tmp/main compose tmp/b.case --panel 192x264 --title 108x144 --keep tmp/corners.txt --only --out tmp/o

**Right:** designs from both runs. With a.case each gives four, and b.case can set them all by leaving
the 18x18 unused. README.md allowed for finding nothing only if spacers are scarce, and
test/spare_spacers.py says that owning more spacers rules out no design.

**Seen:** both exit 1. The first says "found no design" after 30 s, where a.case takes 4 s. The second
says "found no way to fill the rest of the plan's panel with the case's spacers", and does so with
plenty of 18x18 too. A search of `--panel 432x648 --title 276x420` finds nothing with 1 or 25 of the
18x18, but four designs with 0, 20 or plenty.

It also breaks altering a design. Add plenty of 18x18 and of 36x18 to a.case, compose
`--panel 192x264 --title 96x120`, lift out the bends with `grep -v bend`, and give the plan back with
`--only`. All four plans are refused, though four 12x12 spacers fill each hole.

### Bug 2. The same panel's score changes with `--copies`

    tmp/main compose examples/vine.case --panel 192x264 --title 96x120 --symmetry four-way \
      --keep tmp/corners.txt --only --copies 3 --out tmp/o

**Right:** score -175, as with `--copies 1` or `2`. The case and the four ornaments are the same, and
both the ticket and README.md say that the score is that of one panel.

**Seen:** score -156. Likewise the best design that a search of this panel finds with `--copies 4`
scores 4094, but its plan scores 4037 when it's given back with `--only` for 1 or 2 copies.

### For the owner to decide

These are as NOTES.md describes, but could hurt.
- Files from an earlier run stay. After a run of four designs, `--copies 2 --designs 1` into the same
  folder leaves diagrams 2 to 4, which the case can't set twice, beside the new one. Nothing warns of it.
- A plan-1.txt that was edited in place is replaced without warning by the next run into that folder,
  unless it's that run's `--keep`.
- Sorts that print alike don't pool their leftovers. With 3 of one and 5 of the other, each of 2 copies
  gets 3 blocks and not 4, so neither can have four corners.

## 2027-01-08, a second look

Tried what the review above didn't: plans of blanks alone; borders whose best design is known; cases
with few or no spacers, or with ornaments on 8- to 18-point bodies; traced and many-stemmed ornaments;
odd paths, names and seeds; a failed save, two runs at once, and one core against four; the largest
panels; and how the pictures look in a browser. On 120 panels of odd sizes with random blanks, all 702
designs passed test/rules.py, and their plans came back the same. Nothing panicked. The code hasn't
changed, so bugs 1 and 2 still stand.

### Bug 3. Blanks can leave no design, though there's room, stock and plenty of spacers

This plan leaves a 12-point band at the head and another at the foot, each 6 points in from the edge.

    printf 'blank 192x6 at 0 0\nblank 192x228 at 0 18\nblank 192x6 at 0 258\n' > tmp/bands.txt
    tmp/main compose examples/vine.case --panel 192x264 --title 96x120 --keep tmp/bands.txt --out tmp/o

**Right:** designs, since the links, buds and florets fit the bands. Add `set link at 84 6` to the plan,
which only asks for more, and it gives four. The best has 12 ornaments, with 20 of 20 tips joined.
README.md says that missing every design is meant to happen only if spacers are scarce.

**Seen:** exit 1, "found no design", and the same with `--effort 2000 --seed 7`. Unlike bug 1, this is
with the sample case as it comes. With the bands 12 points in, it gives four designs.

It can also give a poor answer without warning. These blanks leave a 12-point lane all the way round.

    printf 'ornament corner 12x12 quantity 4\nstem 1 M 6 12 V 6 H 12\n' > tmp/ring.case
    printf 'ornament bar 12x12 quantity 200\nstem 1 M 0 6 H 12\n' >> tmp/ring.case
    printf 'blank 138x3 at 0 0\nblank 3x186 at 0 0\nblank 108x156 at 15 15\n' > tmp/lane.txt
    tmp/main compose tmp/ring.case --panel 138x186 --title 102x150 --keep tmp/lane.txt --out tmp/o

The best design is an open border that scores 8001, and `--symmetry four-way` finds none. Add
`set corner at 3 3`, and it gives the closed four-way border, which scores 16400.

### Bug 4. A leaf that ends a thousandth of a point past its block's edge loses its tip there

Three rounded steps of 6.667 cross a 20-point block, and end at 20.001.

    echo 'ornament ribbon 20x20 quantity 8' > tmp/leaf.case
    echo 'leaf m 0 9 l 6.667 -2 6.667 0 6.667 2 v 2 l -6.667 2 -6.667 0 -6.667 -2 z' >> tmp/leaf.case
    printf 'set ribbon at %s 0\n' 0 20 40 60 > tmp/row.txt
    tmp/main inspect tmp/leaf.case
    tmp/main compose tmp/leaf.case --panel 80x60 --title 40x20 --keep tmp/row.txt --only --out tmp/o

**Right:** "reaches left at 10, right at 10", and "2 vines, 12 of 16 tips joined", as it says if the two
steps beside that edge are 6.666. The case is accepted, the leaf is cut off at both edges, and each row
prints unbroken. Refusing the path for leaving its block would be fair too.

**Seen:** "reaches left at 10", and "8 vines, 0 of 8 tips joined". The score is 571, and not 5171.

### Bug 5. A stem that runs straight across its block can have no tips

Its control points are a thousandth of a point from its ends, as rounding may leave them.

    printf 'ornament bar 20x20 quantity 8\nstem 1 M 0 10 C 0 10.001 20 10.001 20 10\n' > tmp/stem.case
    tmp/main inspect tmp/stem.case

**Right:** "reaches left at 10, right at 10", as with 10 for 10.001. It prints as a level line that
meets both edges squarely, so NOTES.md's exception for under 10 degrees shouldn't apply.

**Seen:** "reaches no edge", and `compose` reports a row of them "with no stems to continue".

### For the owner to decide

- README.md allows for missing every design if spacers are scarce, and that can happen in an easy job.
  Take 200 of a 12x12 ornament with `stem 1 M 2 12 L 6 5` and `dot 6 5 2`, and 20 spacers of 12x12.
  `--panel 240x360 --title 216x336` finds nothing, though 96 of the ornaments fill that border.
- A saved plan whose line ends have become bare CRs is read as one comment, so `--keep` keeps nothing,
  without warning.
- Two runs at once into one folder can leave one's proof beside the other's diagram (1 try in 30).
- The sample case on a 9996x9996 panel hadn't finished after 4 minutes, even with `--only`. No press is
  that large, and a 24 by 36 inch poster takes 4 s.
