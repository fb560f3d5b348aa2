#!/usr/bin/env python3
"""Composes from the sample ornaments with mixes of 6-, 12- and 18-point spacers."""
import re
from pathlib import Path

from rules import check

VINE = (Path(__file__).parent.parent / "examples" / "vine.case").read_text()


def case(*spacers):
    lines = [f"spacer {size} quantity {quantity}" for size, quantity in spacers]
    return re.sub(r"(?m)^spacer.*", "", VINE) + "\n".join(lines)


def plenty(*sizes):
    return [(size, "plenty") for size in sizes]


# Margins of 90 and 78 points need the 12x6s, and leave no place for one 18x18.
assert len(check(case(*plenty("12x12", "12x6"), ("18x18", 1)), (612, 792), (432, 612), "--effort 1")) == 4
assert len(check(case(*plenty("12x12", "12x6"), ("18x18", 25)), (432, 648), (276, 420), "--effort 1")) == 4

# Four 12x12s fill the hole that a bend leaves.
mixed = case(*plenty("12x12", "12x6", "18x18", "36x18"))
assert len(check(mixed, (192, 264), (96, 120), "--effort 5")) == 4
for plan in [Path(f"out/plan-{number}.txt").read_text() for number in range(1, 5)]:
    Path("mine.txt").write_text(re.sub(r"set bend .*\n", "", plan))
    symmetry = re.search(r"--symmetry \S+", plan)[0]
    check(mixed, (192, 264), (96, 120), f"{symmetry} --keep mine.txt --only")
