"""Runs the built program, and checks the rules on nothing but the case and what the run gives her."""
import os
import re
import subprocess
from collections import Counter
from itertools import product
from pathlib import Path
from typing import NamedTuple
from xml.etree import ElementTree

import joins
from blocks import Rect, fine, read_blocks, read_case
from diagram import Diagram

USUAL_SIDES = [1, 2, 3, 6, 12, 18, 24, 36, 48]
USUAL_SPACERS = {f"spacer {long}x{short}": "plenty" for long, short in product(USUAL_SIDES, repeat=2)}
DESIGN = re.compile(
    r"Design \d+: (?P<symmetry>\S+), score (?P<score>\S+) "
    r"\((?P<proof>\S+), (?P<setting>\S+), (?P<plan>\S+)\)\n"
    r"  (?P<summary>.*)\n"
    r"(  (?P<totals>.*)\n)?"
)


class Design(NamedTuple):
    """A design that has passed the checks."""

    symmetry: str
    score: int
    ornaments: int
    report: str  # its own lines of the report
    plan: str  # the text of its saved plan


def compose(case, options):
    """Runs the program on the text of a case, and returns its report unchecked."""
    command = f"compose job.case {options}"
    print(command)
    Path("job.case").write_text(case)
    return subprocess.check_output([os.environ["PROGRAM"], *command.split()], text=True)


def moved(blocks, move):
    return sorted(block.moved(move) for block in blocks)


def check_symmetry(printed, symmetry, right, bottom):
    mirror = lambda x, y: (right - x, y)
    flip = lambda x, y: (x, bottom - y)
    quarter_turn = lambda x, y: (bottom - y, x)
    moves = {
        "left-right": [mirror],
        "top-bottom": [flip],
        "four-way": [mirror, flip],
        "half-turn": [lambda x, y: (right - x, bottom - y)],
        "pinwheel": [quarter_turn],
        "eight-way": [mirror, quarter_turn],
    }
    assert printed and all(moved(printed, move) == sorted(printed) for move in moves[symmetry])


def check_fill(diagram, width, height):
    layers = Counter()
    for _, (left, top, right, bottom) in diagram.bodies:
        layers.update(product(range(left, right, 1000), range(top, bottom, 1000)))
    assert layers == {(1000 * x, 1000 * y): 1 for x in range(width) for y in range(height)}
    assert diagram.rects("ornament") == sorted(each.metal.rect for each in diagram.in_chase)
    for rect in diagram.rects("spacer"):
        sides = [rect.right - rect.left, rect.bottom - rect.top]
        assert sorted(map(fine, diagram.label(rect).split("x"))) == sorted(sides)


def check_keys(case, diagram, printed, right):
    """If she picks each block by its key number and turns it by its foot, it prints the proof."""
    owned, names = read_case(case), diagram.names_by_key()
    assert all(list(owned).index(name) + 1 == key for key, name in names.items())
    for metal, key, quarters in diagram.in_pick_list:
        assert quarters == 0 and metal.moved(lambda x, y: (-x, y)).at(0, 0) == owned[names[key]]
    assert sorted(printed) == sorted(
        owned[names[key]].turned(quarters).at(right - metal.rect.right, metal.rect.top)
        for metal, key, quarters in diagram.in_chase
    )


def check_stock(case, diagram, copies):
    """The pick list counts what's in the chase once for each copy, and she owns that many."""
    owned = dict(re.findall(r"^ornament (\S+) \S+ quantity (\d+)", case, re.M))
    owned.update(re.findall(r"^(spacer \S+) quantity (\w+)", case, re.M) or USUAL_SPACERS)
    used = {name: copies * count for name, count in diagram.sorts_in_chase().items()}
    assert sorted(line[1:] for line in diagram.lines) == sorted(
        (name, str(count), owned[name]) for name, count in used.items()
    )
    assert all(owned[name] == "plenty" or count <= int(owned[name]) for name, count in used.items())


def check_copies(totals, diagram, plan, copies):
    """Several copies are named in each place, and the report adds up the pick list."""
    comment = plan.splitlines()[0]
    notes = [text for (_, y), text in diagram.texts.items() if y < 0]
    if copies == 1:
        assert totals is None and not any("copies" in text for text in [comment, *notes])
        return
    picked = Counter()
    for _, name, count, _ in diagram.lines:
        picked["spacer" if name.startswith("spacer ") else "ornament"] += int(count)
    ornaments, spacers = (joins.with_noun(picked[kind], kind) for kind in ["ornament", "spacer"])
    assert totals == f"{copies} copies take {ornaments} and {spacers}"
    assert f"Set {copies} copies." in notes and comment.endswith(f" --copies {copies}")


def read_plan(text):
    """Returns its ornaments as (name, left, top, degrees), and its blanks as rectangles."""
    ornaments, blanks = [], []
    for line in text.splitlines():
        match line.split("#")[0].split():
            case ["set", name, "at", left, top]:
                ornaments.append((name, fine(left), fine(top), 0))
            case ["set", name, "at", left, top, "turn", degrees]:
                ornaments.append((name, fine(left), fine(top), int(degrees)))
            case ["blank", size, "at", left, top]:
                left, top, width, height = map(fine, [left, top, *size.split("x")])
                blanks.append(Rect(left, top, left + width, top + height))
            case words:
                assert not words, line
    return ornaments, blanks


def check_plan(plan, diagram, right):
    """It lists the diagram's ornaments as they print, in reading order."""
    names = diagram.names_by_key()
    shown = [
        (names[key], right - metal.rect.right, metal.rect.top, 90 * quarters)
        for metal, key, quarters in diagram.in_chase
    ]
    assert read_plan(plan)[0] == sorted(shown, key=lambda each: (each[2], each[1]))


def check_design(case, width, height, title, entry, copies):
    """Checks the files that an entry of the report names, and returns its Design."""
    right, bottom = 1000 * width, 1000 * height
    printed = read_blocks(ElementTree.parse(f"out/{entry['proof']}").getroot())
    diagram = Diagram(ElementTree.parse(f"out/{entry['setting']}").getroot(), right)
    in_chase = sorted(ornament.metal for ornament in diagram.in_chase)

    check_symmetry(printed, entry["symmetry"], right, bottom)
    assert in_chase == moved(printed, lambda x, y: (right - x, y))
    assert diagram.rects("title") == [title]
    check_fill(diagram, width, height)
    check_keys(case, diagram, printed, right)
    check_stock(case, diagram, copies)
    plan = Path("out", entry["plan"]).read_text()
    check_plan(plan, diagram, right)
    check_copies(entry["totals"], diagram, plan, copies)
    ornaments = joins.with_noun(len(printed), "ornament")
    spacers = joins.with_noun(len(diagram.rects("spacer")), "spacer")
    recount = f"{ornaments} and {spacers}, {joins.summary(printed)}"
    assert entry["summary"] == recount, f"{entry[0]}but its proof has {recount}"
    return Design(entry["symmetry"], int(entry["score"]), len(printed), entry[0], plan)


def check(case, panel, title, options, title_top=None, copies=1):
    """Checks every design of a run, and returns them best first."""
    (width, height), (across, down) = panel, title
    options = f"--panel {width}x{height} --title {across}x{down} --out out {options}"
    left, top = (width - across) // 2, (height - down) // 2
    if title_top is not None:
        options, top = f"{options} --title-top {title_top}", title_top
    if copies > 1:
        options += f" --copies {copies}"
    title_area = Rect(*map(fine, (left, top, left + across, top + down)))

    report = compose(case, options)
    entries = list(DESIGN.finditer(report))
    assert entries and "".join(entry[0] for entry in entries) == report
    return [check_design(case, width, height, title_area, entry, copies) for entry in entries]
