#!/usr/bin/env python3
"""Runs the built program, and checks the rules on nothing but the SVG files that it saves."""
import os
import re
import subprocess
from collections import Counter
from pathlib import Path
from xml.etree import ElementTree

SVG = "{http://www.w3.org/2000/svg}"
VINE = (Path(__file__).parent.parent / "examples" / "vine.case").read_text()


def box(element):
    return tuple(int(element.get(name)) for name in ("x", "y", "width", "height"))


def ink(block):
    """The control points and dots of one block, in thousandths of a point from its corner."""
    numbers = []
    for mark in block:
        text = mark.get("d") or f"{mark.get('cx')} {mark.get('cy')}"
        numbers += [round(1000 * float(word)) for word in re.findall(r"[-\d.]+", text)]
    return set(zip(numbers[::2], numbers[1::2]))


def blocks(root):
    return [block for block in root.iter(SVG + "svg") if block is not root]


def ink_on_panel(panel_blocks):
    return {
        (1000 * box(block)[0] + x, 1000 * box(block)[1] + y)
        for block in panel_blocks
        for x, y in ink(block)
    }


def turns(block):
    points, (_, _, width, height) = ink(block), box(block)
    for _ in range(4):
        yield frozenset(points)
        points, width, height = {(1000 * height - y, x) for x, y in points}, height, width


def check_fill(setting, width, height):
    layers = Counter()
    for rect in setting.iter(SVG + "rect"):
        left, top, across, down = box(rect)
        if rect.get("class") and left < width:
            layers.update((x, y) for x in range(left, left + across) for y in range(top, top + down))
    assert layers == {(x, y): 1 for x in range(width) for y in range(height)}


def check_stock(case, setting, in_chase, in_pick_list):
    """Each block in the chase is a turn of one in the pick list, and she owns enough of those."""
    owned = dict(re.findall(r"^ornament (\S+) \S+ quantity (\d+)", case, re.M))
    owned.update(re.findall(r"^(spacer \S+) quantity (\d+)", case, re.M))
    notes = "\n".join(text.text for text in setting.iter(SVG + "text"))
    listed = {name: int(count) for name, count in re.findall(r"(.+): (\d+) of ", notes)}
    names = {turn: name for name, block in zip(listed, in_pick_list) for turn in turns(block)}
    used = Counter(names[frozenset(ink(block))] for block in in_chase)
    for rect in setting.iter(SVG + "rect"):
        if rect.get("class") == "spacer":
            used[f"spacer {max(box(rect)[2:])}x{min(box(rect)[2:])}"] += 1
    assert used == listed
    assert all(used[name] <= int(quantity) for name, quantity in owned.items())


def check(case, width, height, title, symmetry, *options):
    Path("job.case").write_text(case)
    command = f"compose job.case --panel {width}x{height} --title {title} --designs 1 --out out"
    report = subprocess.check_output(
        [os.environ["PROGRAM"], *command.split(), "--symmetry", symmetry, *options], text=True
    )
    printed = ink_on_panel(blocks(ElementTree.parse("out/proof-1.svg").getroot()))
    setting = ElementTree.parse("out/setting-1.svg").getroot()
    in_chase = [block for block in blocks(setting) if box(block)[0] < width]

    right, bottom = 1000 * width, 1000 * height
    mirrored = {(right - x, y) for x, y in printed}
    flipped = {(x, bottom - y) for x, y in printed}
    turned = {(bottom - y, x) for x, y in printed}
    images = {
        "left-right": [mirrored],
        "top-bottom": [flipped],
        "four-way": [mirrored, flipped],
        "half-turn": [{(right - x, y) for x, y in flipped}],
        "pinwheel": [turned],
        "eight-way": [mirrored, turned],
    }
    assert printed and all(image == printed for image in images[symmetry])
    assert ink_on_panel(in_chase) == mirrored
    check_fill(setting, width, height)
    check_stock(case, setting, in_chase, blocks(setting)[len(in_chase):])
    return len(in_chase), report


for kind in ["left-right", "top-bottom", "four-way", "half-turn", "pinwheel", "eight-way"]:
    ornaments, summary = check(VINE, 216, 216, "72x72", kind, "--effort", "5")
    assert ornaments >= 40 and re.search(r" (\d+) of \1 tips joined", summary), summary

# A poster of odd measures, from 1,500 ornaments and the usual spacers.
foundry = re.sub(r"quantity \d+", "quantity 100", re.sub(r"(?m)^spacer.*", "", VINE))
ornaments, summary = check(foundry, 865, 1151, "289x287", "four-way", "--effort", "1")
assert ornaments >= 600, summary
