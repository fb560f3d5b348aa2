#!/usr/bin/env python3
"""Owning more spacers rules out no design, so it mustn't leave her with a much worse one."""
import re
from pathlib import Path

from rules import check

VINE = (Path(__file__).parent.parent / "examples" / "vine.case").read_text()
EM_QUADS = re.sub(r"(?m)^spacer.*", "", VINE) + "spacer 12x12 quantity plenty\n"


def score(case, kind):
    options = f"--symmetry {kind} --designs 1 --effort 10"
    [(_, report)] = check(case, (288, 432), (144, 144), options)
    return int(re.search(r"score (\S+)", report)[1])


# Each of these lets blocks be staggered more finely than she can fill.
SPARES = ["6x6 quantity 1", "12x3 quantity 4", "14x14 quantity 10", "18x18 quantity plenty", "72x2 quantity plenty"]
for kind in ["half-turn", "left-right"]:
    plain = score(EM_QUADS, kind)
    scores = {spare: score(f"{EM_QUADS}spacer {spare}", kind) for spare in SPARES}
    assert min(scores.values()) >= 0.75 * plain, f"{kind} falls from {plain} to {scores}"
