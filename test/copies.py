#!/usr/bin/env python3
"""Checks the rules on a few copies from the sample case, and on the most copies of a poster."""
from cases import VINE, vine_foundry
from rules import check

for copies in [2, 3, 4]:
    check(VINE, (144, 192), (96, 96), "--effort 1", copies=copies)


def poster(quantity, copies):
    options = "--symmetry four-way --designs 1 --effort 1"
    [design] = check(vine_foundry(quantity), (433, 575), (145, 143), options, copies=copies)
    return design.report


# Each copy gets 20 of a sort, with 63 left over, so the design is the one that 20 would give.
assert poster(64 * 20 + 63, copies=64).startswith(poster(20, copies=1))
