"""Counts a proof's tips, joins and vines by NOTES.md and README.md, looking at every pair."""
from itertools import chain, combinations, groupby
from math import comb, gcd
from statistics import mean
from typing import NamedTuple

SHOULDER = 500
HUNDREDTH = 10


class Tip(NamedTuple):
    """Places and headings are complex numbers."""

    at: complex
    heading: complex
    weight: int
    bend: float
    line: tuple  # the ink is all that's within `radius` of this
    radius: float


def settled(points):
    """Puts each control point that's within a hundredth of a point of an end at that end."""
    first, *controls, last = points
    is_close = lambda a, b: abs(a[0] - b[0]) <= HUNDREDTH and abs(a[1] - b[1]) <= HUNDREDTH
    return [first, *(next(at for at in (first, last, each) if is_close(at, each)) for each in controls), last]


def stem_end(points, weight):
    points = [complex(*point) for i, point in enumerate(points) if i == 0 or point != points[i - 1]]
    degree = len(points) - 1
    velocity = degree * (points[0] - points[1])
    acceleration = degree * (degree - 1) * (points[0] - 2 * points[1] + points[2]) if degree > 1 else 0
    bend = 1000 * (velocity.conjugate() * acceleration).imag / abs(velocity) ** 3
    heading = velocity / gcd(int(velocity.real), int(velocity.imag))
    return Tip(points[0], heading / abs(heading), weight, bend, (points[0],) * 2, weight / 2)


def edge_reached(place, heading, low, high, radius):
    edge = high if heading > 0 else low
    return edge if abs(heading) > 0.17 and abs(edge - place) - radius <= SHOULDER else None


def stem_tips(block):
    left, top, right, bottom = block.rect
    stems = [(curves[0], weight) for kind, weight, curves in block.strokes if kind == "stem"]
    ways = [(settled(points[::way]), weight) for points, weight in stems for way in (1, -1)]
    ends = [stem_end(points, weight) for points, weight in ways if len(set(points)) > 1]
    found = set()
    for end in ends:
        here = [other for other in ends if other.at == end.at]
        x = edge_reached(end.at.real, end.heading.real, left, right, end.radius)
        y = edge_reached(end.at.imag, end.heading.imag, top, bottom, end.radius)
        runs_on = any((other.heading / end.heading).real < -0.9 for other in here)
        if (x, y) != (None, None) and not runs_on:
            merged = [each for each in here if (each.heading, each.weight) == (end.heading, end.weight)]
            at = complex(end.at.real if x is None else x, end.at.imag if y is None else y)
            found.add(end._replace(at=at, bend=mean(each.bend for each in merged)))
    return found


def lies_along(numbers, edge):
    """Whether a curve stays by an edge, given how far across or down its control points are."""
    degree = len(numbers) - 1
    at = lambda t: sum(comb(degree, i) * t**i * (1 - t) ** (degree - i) * (n - edge) for i, n in enumerate(numbers))
    return all(abs(at(step / 256)) <= HUNDREDTH for step in range(257))


def leaf_tips(block):
    left, top, right, bottom = block.rect
    for curves in (curves for kind, _, curves in block.strokes if kind == "leaf"):
        for edge, axis, heading in zip(block.rect, (0, 1, 0, 1), (-1, -1j, 1, 1j)):
            on_edge = lambda x, y: (min(max(left, x), right), edge) if axis else (edge, min(max(top, y), bottom))
            along = [c for c in curves if lies_along([point[axis] for point in c], edge)]
            sides = [sorted([on_edge(*c[0]), on_edge(*c[-1])]) for c in along]
            stops = sorted({end for side in sides for end in side})
            is_inked = lambda part: sum(low <= part[0] and part[1] <= high for low, high in sides) % 2
            for inked, parts in groupby(zip(stops, stops[1:]), is_inked):
                if inked:
                    a, *_, b = chain(*parts)
                    is_exact = {a, b} <= {c[i] for c in curves for i in (0, -1)}
                    a, b = complex(*a), complex(*b)
                    if is_exact or abs(b - a) > HUNDREDTH:
                        yield Tip((a + b) / 2, heading, abs(b - a), 0, (a, b), 0)


def distance_to_line(point, a, b):
    along = 0 if a == b else min(max(((point - a) / (b - a)).real, 0), 1)
    return abs(a + along * (b - a) - point)


def paper_between(a, b, here, there):
    """The least paper on a way from one to the other, by the side or corner that their blocks share."""
    low = complex(max(here.left, there.left), max(here.top, there.top))
    high = complex(min(here.right, there.right), min(here.bottom, there.bottom))
    paper = lambda spot: sum(max(0, distance_to_line(spot, *tip.line) - tip.radius) for tip in (a, b))
    while abs(high - low) > 1e-6:
        third = (high - low) / 3
        low, high = (low + third, high) if paper(low + third) > paper(high - third) else (low, high - third)
    return round(paper(low), 3)


def quality(a, b):
    way = a.heading - b.heading
    step = abs(((sum(a.line) - sum(b.line)) / 2 / way).imag * abs(way)) if way else 0
    place = max(0, 1 - step / ((a.weight + b.weight) / 2))
    direction = ((1 - (a.heading / b.heading).real) / 2) ** 2
    weight = min(a.weight, b.weight) / max(a.weight, b.weight)
    curl = 1 - abs(a.bend + b.bend) / (abs(a.bend) + abs(b.bend) + 0.1) / 4
    return int(100 * place * direction * weight * curl + 0.5)


def is_on(tip, rect):
    return rect.left <= tip.at.real <= rect.right and rect.top <= tip.at.imag <= rect.bottom


def touch(a, b):
    return a.left <= b.right and b.left <= a.right and a.top <= b.bottom and b.top <= a.bottom


def summary(blocks):
    """What the report should say of these blocks' stems."""
    tips = {block.rect: [*stem_tips(block), *set(leaf_tips(block))] for block in blocks}
    best = {(rect, i): 0 for rect in tips for i in range(len(tips[rect]))}
    if not best:
        return "with no stems to continue"

    vines = [{rect} for rect in tips if tips[rect]]
    for here, there in (pair for pair in combinations(tips, 2) if touch(*pair)):
        for i, a in enumerate(tips[here]):
            for j, b in enumerate(tips[there]):
                earned = is_on(a, there) and is_on(b, here) and quality(a, b)
                if earned and paper_between(a, b, here, there) <= 2 * SHOULDER:
                    best[here, i] = max(best[here, i], earned)
                    best[there, j] = max(best[there, j], earned)
                    linked = [vine for vine in vines if here in vine or there in vine]
                    vines = [vine for vine in vines if vine not in linked] + [set().union(*linked)]

    joined = sum(earned > 0 for earned in best.values())
    return (
        f"{with_noun(len(vines), 'vine')}, {joined} of {len(best)} tips joined, "
        f"continuity {sum(best.values()) // len(best)}%"
    )


def with_noun(count, noun):
    return f"{count:,} {noun}" + ("" if count == 1 else "s")
