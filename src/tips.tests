import ./case
import ./geometry { Motion }

fn face_of(strokes: Str) -> Face { case.parse("ornament a 24x24 quantity 1\n{strokes}")[0].face }

fn places(strokes: Str) -> List<Text> {
  find(face_of(strokes)).map(tip => "{curves.to_points(tip.at.x)},{curves.to_points(tip.at.y)}")
}

test "a stem has a tip wherever it ends at an edge" {
  expect places("stem 1 M 0 12 H 24") == ["0,12", "24,12"]
  expect places("stem 1 M 12 24 C 12 24 12 9 5 9") == ["12,24"]
  expect places("stem 1 M 9 9 L 0.5 0.5") == ["0,0"]
  expect places("stem 1 M 5 5 L 9 9\ndot 0 0 3").is_empty()
}

test "ink that stops within half a point reaches the edge" {
  expect places("stem 2 M 1.5 12 H 22.4") == ["0,12"]
}

test "a stem that grazes an edge has no tip there" {
  expect places(each("stem 1 M 5 0 H 19", "stem 1 M 5 9 Q 5 0 12 0 Q 19 0 19 9")).is_empty()
}

test "a fork, or a stem that's drawn in parts, has one tip at an edge" {
  expect places("stem 1 M 12 24 Q 12 12 5 12 M 12 24 Q 12 12 19 12") == ["12,24"]
  expect places("stem 1 M 12 12 Q 9 20 12 23.5 L 12.3 24") == ["12.3,24"]
}

test "a leaf that's cut off by an edge has a tip as wide as the cut" {
  expect find(face_of("leaf M 24 10 V 14 L 5 12 Z")) == [
    Tip {
      at: Point { x: 24_000, y: 12_000 },
      ink: Ink {
        core: Rect { left: 24_000, top: 10_000, right: 24_000, bottom: 14_000 },
        pen: 0,
        block: Rect { left: 0, top: 0, right: 24_000, bottom: 24_000 },
      },
      heading: vec2(1.0, 0.0),
      weight: 4000,
      bend: 0.0,
    },
  ]
}

test "a leaf has a tip only where it has ink on the edge" {
  notched = "leaf M 0 1 H 9 V 11 H 0 Z M 0 3 H 6 V 9 H 0 Z"
  expect find(face_of(notched)).map(tip => (tip.at.y, tip.weight)) == [(2000, 2000), (10_000, 2000)]
  expect places("leaf M 0 2 V 10 Z").is_empty()
  expect places("leaf M 2 24 Q 3 24 6 24 L 4 9 Z") == ["4,24"]
}

test "a cut has one tip even if its leaf's outline starts in the middle of it" {
  expect places("leaf M 12 24 H 14 L 12 4 L 10 24 Z") == ["12,24"]
}

test "a slanting fork has one tip" {
  expect places("stem 1 M 0 0 Q 1 1 20 3 M 0 0 Q 3 3 3 20") == ["0,0"]
}

type Inside = Int where 1 <= it <= 23

test "a cut's tip is the same through whatever places its side is drawn" (
  stops: List<Inside>,
  motion: Motion,
) {
  in_parts = face_of("leaf M 4 24 {stops.map(x => "H {x}").join(" ")} H 20 L 12 4 Z")
  expect find(in_parts.moved(motion)) == find(face_of("leaf M 4 24 H 20 L 12 4 Z").moved(motion))
}

// What tracing may add to a place, in thousandths of a point.
type Error = Int where -10 <= it <= 10

fn traced(points: Int, error: Error) -> F64 { curves.to_points(1000 * points + error) }

test "leaves have the tips of the one that they print as, to within a hundredth of a point" (
  first: [Error; 6],
  others: List<[Error; 6]>,
  motion: Motion,
) {
  leaves = ([first] + others).map(errors => {
    x = errors.map(error => traced(24, error))
    "leaf M {x[0]} 4 L {x[1]} 9 C {x[2]} 11 {x[3]} 13 {x[4]} 20 L {traced(0, errors[5])} 14 V 10 Z"
  })

  expect find(face_of(leaves.join("\n")).moved(motion))
    == find(face_of("leaf M 24 4 V 20 L 0 14 V 10 Z").moved(motion))
}

test "a leaf lies along an edge just if its outline is within a hundredth of a point of it" {
  expect places("leaf M 0.01 4 V 8 L 8 6 Z") == ["0,6"]
  expect places("leaf M 0 4 Q {each(0.02, -0.02)} 6 0 8 L 8 6 Z") == ["0,6"]
  expect places("leaf M 0 4 {each("L 0.011 8", "Q 0.021 6 0 8")} L 8 6 Z").is_empty()
}

test "a cut stops at its block's corner" {
  expect find(face_of("leaf M -0.01 -0.01 H 4 L -0.01 8 Z"))
    == find(face_of("leaf M 0 0 H 4 L 0 8 Z"))
}

test "a pointed leaf has no tip, though rounding leaves a speck for Z to close" {
  expect places("leaf M 0 6 L 9 2 V 10 L 0.001 6.001 Z").is_empty()
  expect places("leaf M 0 6 L 9 2 V 10 L 0 6.001 Z") == ["0,6"]
}

test "leaves that share only part of a stretch have a tip each" {
  expect places("leaf M 0 4 V 8 L 8 6 Z\nleaf M 0 4 V 8 L 9 9 Z") == ["0,6"]
  expect places("leaf M 0 4 V 8 L 8 6 Z\nleaf M 0 5 V 7 L 9 9 Z") == ["0,6", "0,6"]
}

type Place = start | middle | end
data Control { place: Place, across: Error, down: Error }

// Only a control point that's at one of the stem's ends is moved.
fn Control.text(self) -> Text {
  match @place {
    :start => "{traced(0, @across)} {traced(10, @down)}"
    :middle => "9 3"
    :end => "{traced(24, @across)} {traced(14, @down)}"
  }
}

fn stem_through(controls: [Control]) -> Face {
  command = if controls.size == 1 { "Q" } else { "C" }
  face_of("stem 1 M 0 10 {command} {controls.map(each => each.text()).join(" ")} 24 14")
}

test "a stem's tips are the same with control points at its ends, or within a hundredth of a point" (
  first: Control,
  second: Control?,
  motion: Motion,
) {
  controls: List<Control> = if second is some(other) { [first, other] } else { [first] }
  exact = controls.map(control => Control { ..control, across: 0, down: 0 })
  expect find(stem_through(controls).moved(motion)) == find(stem_through(exact).moved(motion))
}

test "a control point that's more than a hundredth of a point from an end steers the stem" {
  expect places("stem 1 M 0 10 Q 0.01 10.01 12 10") == ["0,10"]
  expect places("stem 1 M 0 10 Q 0 10.011 12 10").is_empty()
  expect places("stem 1 M 10 0 Q 10.011 0 10 12").is_empty()
}

test "a curl that's all within a hundredth of a point of its end is a dot, and has no tip" {
  speck = "stem 1 M 0 10 C 0.01 10 0.01 10.01 0 10"
  expect places(speck).is_empty()
  expect places("{speck} H 12") == ["0,10"]
}

type Step = Int where 1 <= it <= 4

test "stems that leave an edge together have one tip, however long their first legs are" (
  across: Step,
  down: Step,
  legs: List<Step>,
) {
  stems = legs.map(leg => "stem 1 M 0 4 Q {leg * across} {4 + leg * down} 20 12")
  expect places("stem 1 M 0 4 l {across} {down}\n{stems.join("\n")}") == ["0,4"]
}

test "tips move with their face" (motion: Motion) {
  face = face_of("stem 1 M 0 7 C 9 7 15 9 15 24\nleaf M 4 0 H 8 L 6 5 Z")
  expect find(face.moved(motion)).map(tip => tip.at).sorted()
    == find(face).map(tip => tip.at.moved(motion, face.fine_extent())).sorted()
}

// How well the only tip of one block runs into that of its neighbor on the right.
fn quality(left: Str, right: Str) -> Int {
  a = find(face_of(left))[0]
  b = find(face_of(right))[0].shifted(24, 0)
  expect join_quality(a, b) == join_quality(b, a)
  join_quality(a, b)
}

test "a join loses quality for a step, a kink or a change of weight" {
  straight = "stem 1 M 12 12 H 24"
  expect quality(straight, "stem 1 M 0 12 H 12") == 100
  expect quality(straight, "stem 1 M 0 12.25 H 12") == 75
  expect quality(straight, "stem 1 M 0 13 H 12") == 0
  expect quality(straight, "stem 1 M 0 12 L 6 6") == 73
  expect quality(straight, "stem 2 M 0 12 H 12") == 50
}

test "a curl that carries on beats one that reverses" {
  arch = "stem 1 M 16 20 Q 16 12 24 12"
  expect quality(arch, "stem 1 M 0 12 Q 8 12 8 20") == 100
  expect quality(arch, "stem 1 M 0 12 Q 8 12 8 4") == 86
}

test "stems that stop short join across one point of paper, and no more" {
  expect quality("stem 4 M 12 12 H 21.5", "stem 4 M 2.5 12 H 12") == 100
  expect quality("stem 4 M 12 12 H 21.5", "stem 4 M 2.5 12.001 H 12") == 0
  expect quality("stem 4 M 12 12 H 24", "stem 4 M 0 15 H 12") == 25
  expect quality("leaf M 24 2 V 10 L 5 6 Z", "stem 8 M 4.5 {each(12.2, 13.0)} H 12") == 0
  expect quality("leaf M 24 2 V 10 L 5 6 Z", "stem 8 M 4.5 12 H 12") == 25
}

test "a thick stem can reach both edges at a corner, and still miss the one beyond it" {
  (inset, expected) = each((0.0, 100), (3.1, 100), (3.2, 0), (4.5, 0))
  ends = find(face_of("stem 8 M {inset} {inset} L {24.0 - inset} {24.0 - inset}"))
  expect join_quality(ends[1], ends[0].shifted(24, 24)) == expected
}

test "ink that's cut off at a block's edge can't close a gap" {
  stops_short = find(face_of("stem 8 M 12 12 L 19.5 19.5"))[0]
  expect join_quality(stops_short, find(face_of("stem 8 M 0 0 L 12 12"))[0].shifted(24, 24)) == 0
  expect quality("stem 8 M 12 7 H 24", "stem 8 M 4.5 14.5 H 12") == 0
}

type Weight = Int where 1 <= it <= 8
type Tenths = Int where 0 <= it <= 5
type Shift = Int where -40 <= it <= 40

test "two stems reach each other just if a walk along their border finds a point of paper or less" (
  weights: [Weight; 2],
  shortfalls: [Tenths; 2],
  shift: Shift,
) {
  depth = 0.1 * F64(weights[0] * shortfalls[0] + shortfalls[0])
  other_depth = 0.1 * F64(weights[1] * shortfalls[1] + shortfalls[1])
  y = 12.0 + 0.2 * F64(shift)
  a = find(face_of("stem {weights[0]} M 12 12 H {24.0 - depth}"))[0]
  b = find(face_of("stem {weights[1]} M {other_depth} {y} H 12"))[0].shifted(24, 0)
  var least = F64.infinity()
  for step in 0..=2400 {
    spot = 0.01 * F64(step)
    gap = vec2(depth, spot - 12.0).length() - F64(weights[0]) / 2.0
    other_gap = vec2(other_depth, spot - y).length() - F64(weights[1]) / 2.0
    least = min(least, max(gap, 0.0) + max(other_gap, 0.0))
  }

  // The walk's own steps are a hundredth of a point.
  if (least - 1.0).abs() > 0.01 { expect a.ink.reaches(b.ink) == (least < 1.0) }
}

test "a slanting stem runs on where it's in line, and not where it's level" {
  slanting = "stem 1 M 16 4 L 23.5 11.5"
  expect quality(slanting, "stem 1 M 0.5 12.5 L 8 20") == 100
  expect quality(slanting, "stem 1 M 0.5 11.5 L 8 19") == 29
}

test "a stem that crosses an edge near a corner runs on from where it crosses" {
  rising = find(face_of("stem 0.5 M 14 3.7 L 24 0.7"))[0]
  expect join_quality(rising, find(face_of("stem 0.5 M 0 12.7 L 10 9.7"))[0].shifted(24, -12))
    == 100
}
