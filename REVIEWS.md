# Reviews

## 2027-01-08, after `--copies`

Tried: the sample case for 1 to 64 copies, and bad numbers of copies; 200 new untidy jobs for 1 to 5
copies, checking each design with test/rules.py and giving each saved plan back; some 20 sets of
spacers, with ornaments lifted out of the plans; panels up to 1200x1800, 500 designs and huge
quantities; empty, cut-short, CR LF and piped files; a run that would replace its plan through a link
or standard input; and odd title text. No design broke a rule of stock, fit, symmetry or the pick
list, and nothing panicked.

### Bug 1. Owning one more spacer can leave no design at all, though spacers are plentiful

    grep -v '^spacer' examples/vine.case > tmp/a.case
    printf 'spacer 12x12 quantity plenty\nspacer 12x6 quantity plenty\n' >> tmp/a.case
    (cat tmp/a.case; echo 'spacer 18x18 quantity 1') > tmp/b.case
    echo 'set bend at 0 0' > tmp/corners.txt

    tmp/main compose tmp/b.case --panel 612x792 --title 432x612 --out tmp/o
    tmp/main compose tmp/b.case --panel 192x264 --title 108x144 --keep tmp/corners.txt --only --out tmp/o

**Right:** designs from both runs. With a.case each gives four, and b.case can set them all by leaving
the 18x18 unused. README.md allowed for finding nothing only if spacers are scarce, and
test/spare_spacers.py says that owning more spacers rules out no design.

**Seen:** both exit 1. The first says "found no design" after 30 s, where a.case takes 4 s. The second
says "found no way to fill the rest of the plan's panel with the case's spacers", and does so with
plenty of 18x18 too. A search of `--panel 432x648 --title 276x420` finds nothing with 1 or 25 of the
18x18, but four designs with 0, 20 or plenty.

It also breaks altering a design. Add plenty of 18x18 and of 36x18 to a.case, compose
`--panel 192x264 --title 96x120`, lift out the bends with `grep -v bend`, and give the plan back with
`--only`. All four plans are refused, though four 12x12 spacers fill each hole.

### Bug 2. The same panel's score changes with `--copies`

    tmp/main compose examples/vine.case --panel 192x264 --title 96x120 --symmetry four-way \
      --keep tmp/corners.txt --only --copies 3 --out tmp/o

**Right:** score -175, as with `--copies 1` or `2`. The case and the four ornaments are the same, and
both the ticket and README.md say that the score is that of one panel.

**Seen:** score -156. Likewise the best design that a search of this panel finds with `--copies 4`
scores 4094, but its plan scores 4037 when it's given back with `--only` for 1 or 2 copies.

### For the owner to decide

These are as NOTES.md describes, but could hurt.
- Files from an earlier run stay. After a run of four designs, `--copies 2 --designs 1` into the same
  folder leaves diagrams 2 to 4, which the case can't set twice, beside the new one. Nothing warns of it.
- A plan-1.txt that was edited in place is replaced without warning by the next run into that folder,
  unless it's that run's `--keep`.
- Sorts that print alike don't pool their leftovers. With 3 of one and 5 of the other, each of 2 copies
  gets 3 blocks and not 4, so neither can have four corners.
