"""The cases that the scripts compose from: the sample, and untidy ones that are made up at random."""
import re
from pathlib import Path

VINE = (Path(__file__).parent.parent / "examples" / "vine.case").read_text()
VINE_ORNAMENTS = re.sub(r"(?m)^spacer.*", "", VINE)


def vine_with_spacers(quantities_by_size):
    lines = [f"spacer {size} quantity {quantity}" for size, quantity in quantities_by_size.items()]
    return VINE_ORNAMENTS + "\n".join(lines)


def vine_foundry(quantity):
    """That many of each of the sample's ornaments, and the usual spacers."""
    return re.sub(r"quantity \d+", f"quantity {quantity}", VINE_ORNAMENTS)


LEAF = "M 2 1 L 5 1 L 5 5 L 2 4 Z"
HOLE = "M 3 2 L 4 2 L 4 3 Z"

# In each of these, the two have the same control points but print differently.
NEAR_MISSES = [
    (["stem 0.5 M 2 2 L 4 3"], ["stem 0.501 M 2 2 L 4 3"]),
    (["stem 0.5 M 2 2 L 4 2 L 4 3"], ["stem 0.5 M 2 2 Q 4 2 4 3"]),
    (["stem 0.5 M 2 2 L 4 2 L 4 3"], ["stem 0.5 M 4 2 L 2 2 L 4 3"]),
    (["stem 0.5 M 2 2 C 4 2 4 3 3 4"], ["stem 0.5 M 2 2 C 4 3 4 2 3 4"]),
    ([f"leaf {LEAF}"], ["leaf M 2 1 L 5 5 L 5 1 L 2 4 Z"]),
    ([f"leaf {LEAF}"], [f"stem 0.5 {LEAF}"]),
    ([f"leaf {LEAF} {HOLE}"], [f"leaf {LEAF}", f"leaf {HOLE}"]),
    (["dot 2 1 0.5"], ["dot 2 1 0.6"]),
]


def stroke_at_edge(rng, width, height):
    x, y = rng.randrange(3, width, 6), rng.randrange(3, height, 6)
    side, end = rng.choice([0, width]), rng.choice([0, height])
    middle = f"{width / 2} {height / 2}"
    half_cut = rng.choice([0.5, 2])
    if rng.random() < 0.1:
        return f"leaf M {side} {y} V {y + half_cut} L {middle} L {side} {y - half_cut} Z"
    if rng.random() < 0.2:
        notch = rng.choice(["", f"M {x - 0.25} {end} H {x + 0.25} L {middle} Z"])
        return f"leaf M {x - half_cut} {end} H {x + half_cut} L {middle} Z {notch}"

    step = rng.choice([0, 0, 0, 0.3, -0.9, 1.4])
    short = rng.choice([0, 0, 0, 0.7, 1, 1.5, 1.6, 2.4])
    side, end = abs(side - short), abs(end - short)
    x, y = rng.choice([(side, y + step), (x + step, end)] * 2 + [(side, end)])
    curve = rng.choice(["L", f"Q {rng.randint(2, width - 2)} {rng.randint(2, height - 2)}"])
    return f"stem {rng.choice([1, 1, 2, 4])} M {x:.1f} {y:.1f} {curve} {middle}"


def untidy_case(rng):
    """It has false pairs, and stems that only nearly meet."""
    lines = []

    def add(name, size, quantity, strokes):
        lines.extend([f"ornament {name} {size} quantity {quantity}", *strokes])

    for i, spacer in enumerate(["12x6 quantity 5", "3x3 quantity plenty", "6x6 quantity 9"]):
        width, height = rng.choice([6, 12, 18]), rng.choice([6, 12])
        size = f"{width}x{height}"
        strokes = [stroke_at_edge(rng, width, height) for _ in range(rng.randint(0, 4))]
        detail, false_detail = rng.choice(NEAR_MISSES)
        add(f"left{i}", size, rng.randint(4, 9), strokes + detail)
        add(f"lost{i}", size, 0, strokes + false_detail)
        add(f"false{i}", size, rng.randint(4, 9), [f"mirror of lost{i}"])
        lines.append(f"spacer {spacer}")
        add(f"right{i}", size, rng.choice([0, 5]) if i else 6, [f"mirror of left{i}"])
        add(f"twin<{i}>", size, rng.randint(0, 3), detail + strokes[::-1])
    return "\n".join(lines)


def traced_case(rng):
    """Its leaves and control points are off by up to a hundredth of a point, or just over."""
    off = lambda place: f"{place + rng.choice([0, 0.001, -0.004, 0.01, -0.01]):.3f}"
    lines = []
    for i in range(3):
        far = rng.choice([off(12), off(12), 11.989])
        leaves = [f"leaf M {off(0)} 5 L 6 4 L {far} 5 Q {off(12)} 6 {far} 7 L {off(0)} 7 Z" for _ in range(i)]
        stem = f"stem 2 M 6 0 C {off(6)} {off(0)} {rng.choice([off(6), 6.011])} {off(12)} 6 12"
        lines += [f"ornament a{i} 12x12 quantity 6", stem, *leaves]
        lines += [f"ornament b{i} 12x12 quantity 6", f"mirror of a{i}"]
    return "\n".join(lines)


# The title is centered, raised, at the very top, or as wide as the panel and at its foot.
UNTIDY_PANELS = [
    ((60, 60), (12, 12), None),
    ((72, 48), (24, 12), None),
    ((60, 72), (24, 18), 9),
    ((66, 48), (18, 15), 0),
    ((48, 60), (48, 12), 48),
]
