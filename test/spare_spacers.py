#!/usr/bin/env python3
"""Owning more spacers rules out no design, so it mustn't leave her with a much worse one."""
import re
from pathlib import Path

from rules import check

VINE = (Path(__file__).parent.parent / "examples" / "vine.case").read_text()
EM_QUADS = re.sub(r"(?m)^spacer.*", "", VINE) + "spacer 12x12 quantity plenty\n"


def score(case, kind):
    options = f"--symmetry {kind} --designs 1 --effort 10"
    [(_, report)] = check(case, (288, 432), (144, 144), options)
    return int(re.search(r"score (\S+)", report)[1])


plain, richer = score(EM_QUADS, "half-turn"), score(f"{EM_QUADS}spacer 6x6 quantity 1", "half-turn")
assert richer >= 0.75 * plain, f"one more spacer takes the score from {plain} to {richer}"
