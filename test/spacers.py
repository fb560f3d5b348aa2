#!/usr/bin/env python3
"""Composes from the sample ornaments with awkward mixes of spacers, and with sizes to spare."""
import re
from pathlib import Path

from cases import vine_with_spacers
from rules import check

EM_QUADS = {"12x12": "plenty"}
EMS_AND_ENS = EM_QUADS | {"12x6": "plenty"}

# Margins of 90 and 78 points need the 12x6s, and leave no place for one 18x18.
for count, panel, title in [(1, (612, 792), (432, 612)), (25, (432, 648), (276, 420))]:
    case = vine_with_spacers(EMS_AND_ENS | {"18x18": count})
    assert len(check(case, panel, title, "--effort 1")) == 4

# Four 12x12s fill the hole that a bend leaves.
mixed = vine_with_spacers(EMS_AND_ENS | {"18x18": "plenty", "36x18": "plenty"})
designs = check(mixed, (192, 264), (96, 120), "--effort 5")
assert len(designs) == 4
for design in designs:
    Path("mine.txt").write_text(re.sub(r"set bend .*\n", "", design.plan))
    check(mixed, (192, 264), (96, 120), f"--symmetry {design.symmetry} --keep mine.txt --only")


def score_with(spacers, kind):
    options = f"--symmetry {kind} --designs 1 --effort 10"
    [best] = check(vine_with_spacers(spacers), (288, 432), (144, 144), options)
    return best.score


# Owning more spacers rules out no design, so it mustn't leave her with a much worse one. Each of these
# lets blocks be staggered more finely than she can fill.
SPARES = {"6x6": 1, "12x3": 4, "14x14": 10, "18x18": "plenty", "72x2": "plenty"}
for kind in ["half-turn", "left-right"]:
    plain = score_with(EM_QUADS, kind)
    scores = {size: score_with(EM_QUADS | {size: quantity}, kind) for size, quantity in SPARES.items()}
    assert min(scores.values()) >= 0.75 * plain, f"{kind} falls from {plain} to {scores}"
