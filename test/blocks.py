"""Reads blocks from a case or a picture, stroke for stroke. It shares no code with the program.

All lengths are in thousandths of a point.
"""
import re
from typing import NamedTuple

SVG = "{http://www.w3.org/2000/svg}"


class Rect(NamedTuple):
    left: int
    top: int
    right: int
    bottom: int

    def moved(self, move):
        xs, ys = zip(move(self.left, self.top), move(self.right, self.bottom))
        return Rect(min(xs), min(ys), max(xs), max(ys))


class Stroke(NamedTuple):
    kind: str
    thickness: int  # a stem's weight or a dot's radius
    curves: tuple  # the control points of each, or a dot's center


def stroke(kind, thickness, curves):
    """Equal for the same curves, in any order or direction."""
    return Stroke(kind, thickness, tuple(sorted(tuple(min(c, c[::-1])) for c in curves)))


class Block(NamedTuple):
    rect: Rect
    strokes: list  # sorted, and measured from the same origin as the rectangle

    def moved(self, move):
        strokes = [
            stroke(kind, thickness, [[move(*point) for point in curve] for curve in curves])
            for kind, thickness, curves in self.strokes
        ]
        return Block(self.rect.moved(move), sorted(strokes))

    def at(self, left, top):
        return self.moved(lambda x, y: (x - self.rect.left + left, y - self.rect.top + top))

    def turned(self, quarters):
        """Turns it clockwise about the origin."""
        return self.moved(lambda x, y: (-y, x)).turned(quarters - 1) if quarters else self


def fine(text):
    return round(1000 * float(text))


def read_path(text):
    """Reads absolute commands, with a space between every two words."""
    curves = []
    for command, arguments in re.findall(r"([A-Za-z])([^A-Za-z]*)", text):
        assert command in "MLHVQCZ", text
        numbers = [fine(word) for word in arguments.split()]
        if command == "M":
            pen = first = tuple(numbers)
            continue
        numbers = {"H": [*numbers, pen[1]], "V": [pen[0], *numbers], "Z": first}.get(command, numbers)
        curves.append((pen, *zip(numbers[::2], numbers[1::2])))
        pen = curves[-1][-1]
    return [curve for curve in curves if len(set(curve)) > 1]


def read_case(text):
    """Returns each ornament's block by name, in the order listed."""
    ornaments = {}
    for line in text.splitlines():
        match line.split("#")[0].split():
            case ["ornament", name, size, *_]:
                block = ornaments[name] = Block(Rect(0, 0, *map(fine, size.split("x"))), [])
            case ["stem", weight, *path]:
                curves = read_path(" ".join(path))
                block.strokes.extend(stroke("stem", fine(weight), [curve]) for curve in curves)
            case ["leaf", *path]:
                block.strokes.append(stroke("leaf", 0, read_path(" ".join(path))))
            case ["dot", x, y, radius]:
                block.strokes.append(stroke("dot", fine(radius), [[(fine(x), fine(y))]]))
            case ["mirror", "of", other]:
                block.strokes.extend(ornaments[other].moved(lambda x, y: (-x, y)).at(0, 0).strokes)
    return {name: Block(block.rect, sorted(block.strokes)) for name, block in ornaments.items()}


def read_rect(element):
    x, y, width, height = (fine(element.get(name)) for name in ("x", "y", "width", "height"))
    return Rect(x, y, x + width, y + height)


def read_stroke(mark):
    if mark.tag == SVG + "circle":
        return stroke("dot", fine(mark.get("r")), [[(fine(mark.get("cx")), fine(mark.get("cy")))]])
    if mark.get("fill") == "none":
        return stroke("stem", fine(mark.get("stroke-width")), read_path(mark.get("d")))
    return stroke("leaf", 0, read_path(mark.get("d")))


def read_blocks(root):
    """Returns every face that a picture shows, in its place there."""
    # Otherwise the same numbers would draw something else.
    assert (root.get("fill-rule"), root.get("stroke-linecap")) == ("evenodd", "round")
    assert all(each.tag == SVG + "text" for each in root.iter() if each.get("transform"))
    found = []
    for face in root.findall(f".//{SVG}svg"):
        assert sorted(face.keys()) == ["height", "width", "x", "y"]
        left, top, right, bottom = read_rect(face)
        strokes = [read_stroke(mark) for mark in face]
        found.append(Block(Rect(0, 0, right - left, bottom - top), strokes).at(left, top))
    return found
