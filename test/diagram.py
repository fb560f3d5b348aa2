"""Reads a setting diagram as the printer would: by what's drawn where, and not by its order."""
import re
from collections import Counter
from typing import NamedTuple

from blocks import SVG, Block, fine, read_blocks, read_path, read_rect


class Ornament(NamedTuple):
    metal: Block
    key: int
    quarters: int  # how far it prints turned clockwise, going by its foot


def only(items):
    [item] = items
    return item


def is_inside(point, rect):
    return rect.left < point[0] < rect.right and rect.top < point[1] < rect.bottom


def center(rect):
    return (rect.left + rect.right) // 2, (rect.top + rect.bottom) // 2


def quarters_turned(foot, rect):
    """A quarter turn prints the foot on the left, so in the chase it lies on the right."""
    (x, y), (other_x, _) = foot
    if x == other_x:
        return 1 if x > center(rect)[0] else 3
    return 0 if y > center(rect)[1] else 2


class Diagram:
    def __init__(self, root, right):
        """`right` is the panel's right edge. The pick list is beyond it."""
        self.texts = {}
        for text in root.iter(SVG + "text"):
            label = re.match(r"translate\((\S+) (\S+)\)", text.get("transform", ""))
            place = tuple(map(fine, label.groups() if label else (text.get("x"), text.get("y"))))
            assert place not in self.texts
            self.texts[place] = text.text

        marked = [(each.get("class"), each) for each in root.iter() if each.get("class")]
        feet = [only(read_path(path.get("d"))) for kind, path in marked if kind == "foot"]
        bodies = [(kind, read_rect(rect)) for kind, rect in marked if kind != "foot"]
        self.bodies = [(kind, rect) for kind, rect in bodies if rect.left < right]
        self.in_chase, self.in_pick_list = [], []
        for block in read_blocks(root):
            foot = only(foot for foot in feet if is_inside(foot[0], block.rect))
            key = int(self.texts[center(block.rect)])
            ornament = Ornament(block, key, quarters_turned(foot, block.rect))
            (self.in_chase if block.rect.left < right else self.in_pick_list).append(ornament)

        # The pick list's lines, as (baseline, name, count, quantity owned).
        self.lines = [
            (y, *line.groups())
            for (x, y), text in self.texts.items()
            if x > right and (line := re.fullmatch(r"(.+): (\d+) of (\w+)", text))
        ]

    def rects(self, kind):
        return sorted(rect for each, rect in self.bodies if each == kind)

    def label(self, rect):
        return self.texts[center(rect)]

    def name_beside(self, ornament):
        rect = ornament.metal.rect
        return only(name for y, name, _, _ in self.lines if abs(y - center(rect)[1] - 2500) <= 2000)

    def names_by_key(self):
        names = {ornament.key: self.name_beside(ornament) for ornament in self.in_pick_list}
        assert len(names) == len(self.in_pick_list)
        return names

    def sorts_in_chase(self):
        names = self.names_by_key()
        spacers = [f"spacer {self.label(rect)}" for rect in self.rects("spacer")]
        return Counter([names[ornament.key] for ornament in self.in_chase] + spacers)
