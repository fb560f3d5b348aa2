#!/usr/bin/env python3
"""Runs the built program, and checks the rules on nothing but the case and what the run gives her."""
import os
import re
import subprocess
from collections import Counter
from pathlib import Path
from xml.etree import ElementTree

from blocks import SVG, read_blocks, read_case

VINE = (Path(__file__).parent.parent / "examples" / "vine.case").read_text()


def box(element):
    return tuple(int(element.get(name)) for name in ("x", "y", "width", "height"))


def moved(blocks, move):
    return sorted(block.moved(move) for block in blocks)


def check_symmetry(printed, symmetry, right, bottom):
    mirror = lambda x, y: (right - x, y)
    flip = lambda x, y: (x, bottom - y)
    quarter_turn = lambda x, y: (bottom - y, x)
    moves = {
        "left-right": [mirror],
        "top-bottom": [flip],
        "four-way": [mirror, flip],
        "half-turn": [lambda x, y: (right - x, bottom - y)],
        "pinwheel": [quarter_turn],
        "eight-way": [mirror, quarter_turn],
    }
    assert printed and all(moved(printed, move) == sorted(printed) for move in moves[symmetry])


def check_fill(setting, width, height):
    layers = Counter()
    for rect in setting.iter(SVG + "rect"):
        left, top, across, down = box(rect)
        if rect.get("class") and left < width:
            layers.update((x, y) for x in range(left, left + across) for y in range(top, top + down))
    assert layers == {(x, y): 1 for x in range(width) for y in range(height)}


def check_stock(case, setting, printed):
    """Each block in the proof is a turn of one in her case, and she owns enough of those."""
    owned = dict(re.findall(r"^ornament (\S+) \S+ quantity (\d+)", case, re.M))
    owned.update(re.findall(r"^(spacer \S+) quantity (\d+)", case, re.M))
    notes = "\n".join(text.text for text in setting.iter(SVG + "text"))
    listed = {name: int(count) for name, count in re.findall(r"(.+): (\d+) of ", notes)}
    names = {
        repr(block.turned(quarters).at(0, 0)): name
        for name, block in read_case(case).items()
        for quarters in range(4)
    }
    used = Counter(names[repr(block.at(0, 0))] for block in printed)
    for rect in setting.iter(SVG + "rect"):
        if rect.get("class") == "spacer":
            used[f"spacer {max(box(rect)[2:])}x{min(box(rect)[2:])}"] += 1
    assert used == listed
    assert all(used[name] <= int(quantity) for name, quantity in owned.items())


def check(case, width, height, title, symmetry, *options):
    Path("job.case").write_text(case)
    command = f"compose job.case --panel {width}x{height} --title {title} --designs 1 --out out"
    report = subprocess.check_output(
        [os.environ["PROGRAM"], *command.split(), "--symmetry", symmetry, *options], text=True
    )
    right, bottom = 1000 * width, 1000 * height
    printed = read_blocks(ElementTree.parse("out/proof-1.svg").getroot())
    setting = ElementTree.parse("out/setting-1.svg").getroot()
    in_chase = [block for block in read_blocks(setting) if block.rect.left < right]

    check_symmetry(printed, symmetry, right, bottom)
    assert sorted(in_chase) == moved(printed, lambda x, y: (right - x, y))
    check_fill(setting, width, height)
    check_stock(case, setting, printed)
    return len(in_chase), report


for kind in ["left-right", "top-bottom", "four-way", "half-turn", "pinwheel", "eight-way"]:
    ornaments, summary = check(VINE, 216, 216, "72x72", kind, "--effort", "5")
    assert ornaments >= 40 and re.search(r" (\d+) of \1 tips joined", summary), summary

# A poster of odd measures, from 1,500 ornaments and the usual spacers.
foundry = re.sub(r"quantity \d+", "quantity 100", re.sub(r"(?m)^spacer.*", "", VINE))
ornaments, summary = check(foundry, 865, 1151, "289x287", "four-way", "--effort", "1")
assert ornaments >= 600, summary
