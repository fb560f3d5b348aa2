#!/usr/bin/env python3
"""Gives saved plans back, as they are and altered, and checks the rules on what comes of them."""
import re
from pathlib import Path
from random import Random

from blocks import read_case
from cases import UNTIDY_PANELS, untidy_case
from rules import check, compose, read_plan


def check_same_again(case, plan, report):
    Path("mine.txt").write_text(plan)
    options = plan.splitlines()[0].removeprefix("#")
    again = compose(case, f"{options} --keep mine.txt --only --out again")
    assert again == re.sub(r"(Design |proof-|setting-|plan-)\d+", r"\g<1>1", report), (report, again)
    assert Path("again/plan-1.txt").read_text() == plan


def rect_of(ornament, owned):
    name, left, top, degrees = ornament
    return owned[name].turned(degrees // 90).at(left, top).rect


def overlap(a, b):
    return a.left < b.right and b.left < a.right and a.top < b.bottom and b.top < a.bottom


def altered(plan, owned, panel, rng):
    """Lifts out most ornaments, and adds blanks on bare ground, so that its symmetry still suits."""
    taken = [rect_of(each, owned) for each in read_plan(plan)[0]]
    lines = rng.sample(plan.splitlines()[1:], 1 + len(taken) // 6)
    for _ in range(6):
        blank = f"blank 5x2 at {rng.randint(0, panel[0] - 5)} {rng.randint(0, panel[1] - 2)}"
        if not any(overlap(read_plan(blank)[1][0], rect) for rect in taken):
            lines.append(blank)
    rng.shuffle(lines)
    return "\n".join(lines)


def check_kept(mine, plan, owned):
    (kept, blanks), (ornaments, saved_blanks) = read_plan(mine), read_plan(plan)
    assert set(kept) <= set(ornaments) and sorted(blanks) == sorted(saved_blanks)
    assert not any(overlap(rect_of(each, owned), blank) for each in ornaments for blank in blanks)


for seed, copies in enumerate([1] * 20 + [2, 3] * 5):
    rng = Random(seed)
    case = untidy_case(rng)
    panel, title, title_top = UNTIDY_PANELS[seed % len(UNTIDY_PANELS)]
    owned = read_case(case)

    def check_job(options, mine=""):
        Path("mine.txt").write_text(mine)
        designs = check(case, panel, title, f"--effort 1 --seed {seed} {options}", title_top, copies)
        for design in designs:
            check_kept(mine, design.plan, owned)
            check_same_again(case, design.plan, design.report)
        return designs

    mine = altered(rng.choice(check_job("")).plan, owned, panel, rng)
    completed = check_job("--keep mine.txt --only", mine)
    assert check_job("--keep mine.txt", mine)[0].score >= completed[0].score

# A quarter of a poster that's solid with 9,996 ornaments.
places = [(x, y) for x in range(0, 600, 12) for y in range(0, 600, 12)][:-1]
Path("mine.txt").write_text("".join(f"set dot at {x} {y}\n" for x, y in places))
dots = "ornament dot 12x12 quantity 9996\ndot 6 6 2"
report = compose(dots, "--panel 1200x1200 --title 24x24 --keep mine.txt --only --designs 1 --out out")
assert "eight-way" in report and "9,996 ornaments and 0 spacers" in report, report
check_same_again(dots, Path("out/plan-1.txt").read_text(), report)
