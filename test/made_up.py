#!/usr/bin/env python3
"""Checks the rules on untidy cases, with false pairs and with stems that only nearly meet."""
from random import Random

from cases import UNTIDY_PANELS, traced_case, untidy_case
from rules import check

for seed in range(40):
    panel, title, title_top = UNTIDY_PANELS[seed % len(UNTIDY_PANELS)]
    options = f"--designs 6 --effort 1 --seed {seed}"
    check(untidy_case(Random(seed)), panel, title, options, title_top)
for seed in range(5):
    check(traced_case(Random(seed)), (72, 48), (24, 12), f"--effort 1 --seed {seed}")
