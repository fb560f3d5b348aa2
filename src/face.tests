import random
import ./geometry { Turn, mirror }

const square = Extent { width: 24, height: 24 }

fn stem_face(path: Str, weight: Int = 1000) -> Face {
  Face { extent: square, stems: curves.parse_path(path).map(curve => Stem { weight, curve }) }
}

fn leaf_face(path: Str) -> Face { Face { extent: square, leaves: [curves.parse_path(path)] } }

test "a face is the same however its strokes were written" {
  expect stem_face("M 0 12 Q 9 9 12 0 M 1 1 L 2 2").likeness()
    == stem_face("M 2 2 L 1 1 M 12 0 Q 9 9 0 12").likeness()
  expect leaf_face("M 1 1 L 9 1 L 5 7 Z").likeness() == leaf_face("M 9 1 L 1 1 L 5 7 Z").likeness()
}

test "weight and size tell faces apart" {
  face = stem_face("M 0 12 H 9")
  expect face.likeness() != stem_face("M 0 12 H 9", 1100).likeness()
  expect face.likeness() != Face { ..face, extent: Extent { width: 24, height: 36 } }.likeness()
}

test "no turn of a hook is its mirror image, but its other hand is" {
  hook = stem_face("M 12 24 V 7.3 H 7.3")
  expect hook.moved(Motion { turn: each(Turn.all) }).likeness() != hook.moved(mirror).likeness()
  expect stem_face("M 12 24 V 7.3 H 16.7").likeness() == hook.moved(mirror).likeness()
}

test "a plain bend is its own mirror image once it's turned" {
  bend = stem_face("M 12 24 Q 12 12 24 12")
  expect bend.moved(Motion { turn: :quarter }).likeness() == bend.moved(mirror).likeness()
}

test "a turn carries the dots, and swaps the sides" {
  face = Face {
    extent: Extent { width: 24, height: 12 },
    dots: [Dot { center: Point { x: 3000, y: 2000 }, radius: 500 }],
  }

  expect face.moved(Motion { turn: :quarter }) == Face {
    extent: Extent { width: 12, height: 24 },
    dots: [Dot { center: Point { x: 10_000, y: 3000 }, radius: 500 }],
  }
}

type Few = Int where 0 <= it <= 3  // With so few values, strokes often tie as they're sorted.
type Corners = List<(Few, Few)> where 2 <= it.size <= 4

fn curve_through(corners: Corners) -> Curve {
  Curve { points: corners.map(((x, y)) => Point { x: 8000 * x, y: 8000 * y }) }
}

test "a true image is recognized, in whatever order and direction it was drawn" (
  stems: List<(Few, Corners)>,
  leaves: List<List<Corners>>,
  dots: List<(Few, Few, Few)>,
  motion: Motion,
  seed: Int,
) {
  face = Face {
    extent: square,
    stems: stems.map(((weight, corners)) => Stem { weight, curve: curve_through(corners) }),
    leaves: leaves.map(leaf => leaf.map(curve_through)),
    dots: dots.map(((x, y, radius)) => Dot { center: Point { x, y }, radius }),
  }

  var image = face.moved(motion), rng = random.new(seed)
  for edit stem in image.stems {
    if rng.chance(0.5) { stem.curve = stem.curve.reversed() }
  }

  for edit leaf in image.leaves {
    for edit curve in leaf {
      if rng.chance(0.5) { curve = curve.reversed() }
    }

    rng.shuffle(edit leaf)
  }

  rng.shuffle(edit image.stems)
  rng.shuffle(edit image.leaves)
  rng.shuffle(edit image.dots)
  expect image.is_image_of(face, motion)
}
