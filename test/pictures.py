#!/usr/bin/env python3
"""Checks the rules on the sample case's pictures, and on a poster's."""
import re
from pathlib import Path

from rules import check

VINE = (Path(__file__).parent.parent / "examples" / "vine.case").read_text()

for kind in ["left-right", "top-bottom", "four-way", "half-turn", "pinwheel", "eight-way"]:
    options = f"--symmetry {kind} --designs 1 --effort 5"
    [(ornaments, summary)] = check(VINE, (216, 216), (72, 72), options)
    assert kind in summary
    assert ornaments >= 40 and re.search(r" (\d+) of \1 tips joined", summary), summary

check(VINE, (192, 264), (96, 72), "--designs 2 --effort 1", title_top=48)

# A poster of odd measures, from 1,500 ornaments and the usual spacers.
foundry = re.sub(r"quantity \d+", "quantity 100", re.sub(r"(?m)^spacer.*", "", VINE))
options = "--symmetry four-way --designs 1 --effort 1"
[(ornaments, summary)] = check(foundry, (865, 1151), (289, 287), options)
assert ornaments >= 600 and "four-way" in summary, summary
