#!/usr/bin/env python3
"""Checks the rules on the sample case's pictures, and on a poster's."""
import re

from cases import VINE, vine_foundry
from rules import check

for kind in ["left-right", "top-bottom", "four-way", "half-turn", "pinwheel", "eight-way"]:
    options = f"--symmetry {kind} --designs 1 --effort 5"
    [design] = check(VINE, (216, 216), (72, 72), options)
    assert kind in design.report
    assert design.ornaments >= 40 and re.search(r" (\d+) of \1 tips joined", design.report), design.report

check(VINE, (192, 264), (96, 72), "--designs 2 --effort 1", title_top=48)

# A poster of odd measures, from 1,500 ornaments and the usual spacers.
options = "--symmetry four-way --designs 1 --effort 1"
[design] = check(vine_foundry(100), (865, 1151), (289, 287), options)
assert design.ornaments >= 600 and "four-way" in design.report, design.report
