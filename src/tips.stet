// Finds where strokes reach the edge of their block, and judges how well one runs on into another.
import vectors { vec2 }
import ./curves { Curve, Vector, fine_per_point }
import ./face { Face }
import ./geometry { Extent, Point, Rect }

// What a round pen of this width prints as it fills in `core`. A stem's end is one dab of the pen,
// and a leaf's cut is a line with no width.
pub data Ink { core: Rect, pen: Int }

// The end of a stroke. Its place, weight and ink are in thousandths of a point.
pub data Tip {
  at: Point,        // on the edge
  ink: Ink,         // where the stroke really ends, which may be short of the edge
  heading: Vector,  // the way that the stroke is going as it ends, with a length of 1
  weight: Int,
  bend: F64,  // 1 over the radius of its curl in points, and positive if it curls clockwise
}

// Ink that stops this close to the edge still reaches it, since a block has a slight shoulder.
const shoulder = fine_per_point / 2

// A stroke that meets an edge at less than about 10 degrees only grazes it.
const min_steepness = 0.17

fn offset(from: Point, to: Point) -> Vector { vec2(F64(to.x - from.x), F64(to.y - from.y)) }

// The tip at a curve's start, as seen by someone who travels the curve backward.
fn tip_at_start(curve: Curve, weight: Int) -> Tip {
  var points = copy curve.points
  points.dedup()
  last_leg = offset(points[1], points[0])
  var bend = 0.0
  if points.size > 2 {
    degree = F64(points.size - 1)
    turning = offset(points[2], points[1]).cross(last_leg)
    bend = (degree - 1.0) / degree * turning / last_leg.length().powi(3) * F64(fine_per_point)
  }

  ink = Ink { core: Rect.between(points[0], points[0]), pen: weight }
  Tip { at: points[0], ink, heading: last_leg.normalize_or_zero(), weight, bend }
}

// Along one axis, the edge that a tip is within reach of and heading for.
fn edge_reached(position: Int, heading: F64, size: Int, reach: Int) -> Int? {
  if heading < -min_steepness and position <= reach { return 0 }
  if heading > min_steepness and position >= size - reach { return size }
  none
}

// Moves a tip onto the edge or the corner that it reaches.
fn on_edge(tip: Tip, box: Extent) -> Tip? {
  reach = tip.weight / 2 + shoulder
  x = edge_reached(tip.at.x, tip.heading.x, box.width, reach)
  y = edge_reached(tip.at.y, tip.heading.y, box.height, reach)
  if x is none and y is none { return none }
  Tip { ..tip, at: Point { x: x else tip.at.x, y: y else tip.at.y } }
}

table Edge | outward: Vector {
  left     | vec2(-1.0, 0.0)
  right    | vec2(1.0, 0.0)
  top      | vec2(0.0, -1.0)
  bottom   | vec2(0.0, 1.0)
}

fn Edge.has(self, point: Point, box: Extent) -> Bool {
  match self {
    :left => point.x == 0
    :right => point.x == box.width
    :top => point.y == 0
    :bottom => point.y == box.height
  }
}

// Where a solid shape is cut off square by the edge, the cut is a tip that's as wide as itself.
fn cut_tip(a: Point, b: Point, edge: Edge) -> Tip {
  middle = Point { x: (a.x + b.x) / 2, y: (a.y + b.y) / 2 }
  Tip {
    at: middle,
    ink: Ink { core: Rect.between(a, b), pen: 0 },
    heading: edge.outward,
    weight: (b.x - a.x).abs() + (b.y - a.y).abs(),
    bend: 0.0,
  }
}

// Along an edge, the ink starts or stops at each end of a side, so a hole's side leaves a notch.
fn cut_tips(leaf: [Curve], edge: Edge, box: Extent) -> List<Tip> {
  sides = leaf.filter(curve => curve.points.all(point => edge.has(point, box)))
  ends = (sides.map(side => side.start()) + sides.map(side => side.end())).sorted()
  var found = List<Tip>()
  for i in 0..sides.size {
    (from, to) = (ends[2 * i], ends[2 * i + 1])
    if from != to { found.push(cut_tip(from, to, edge)) }
  }

  found
}

// Returns the tips on a block's edges, from top to bottom and then from left to right.
pub fn find(face: Face) -> List<Tip> {
  box = face.fine_extent()
  var ends = List<Tip>(), found = List<Tip>()
  for stem in face.stems {
    ends.push(tip_at_start(stem.curve, stem.weight))
    ends.push(tip_at_start(stem.curve.reversed(), stem.weight))
  }

  for end in ends {
    here = ends.filter(other => other.at == end.at)
    if here.any(other => other.heading.dot(end.heading) < -0.9) { continue }  // The stem runs on.

    // Stems that have merged by the time they reach the edge make one tip.
    merged = here.filter(other => other.heading == end.heading and other.weight == end.weight)
    bend = merged.map(other => other.bend).sum() / F64(merged.size)
    if on_edge(Tip { ..end, bend }, box) is some(tip) and not found.has(tip) { found.push(tip) }
  }

  for leaf in face.leaves {
    for edge in Edge.all { found.append(cut_tips(leaf, edge, box)) }
  }

  found.sorted_by(tip => (tip.at.y, tip.at.x))
}

// The tip's place in a panel, if its block's top left corner is there, in points.
pub fn Tip.shifted(self, left: Int, top: Int) -> Tip {
  (across, down) = (left * fine_per_point, top * fine_per_point)
  at = Point { x: @at.x + across, y: @at.y + down }
  Tip { ..self, at, ink: Ink { ..@ink, core: @ink.core.shifted(across, down) } }
}

// Whether the tip is on a block or its outline. The block's place is in points.
pub fn Tip.touches(self, rect: Rect) -> Bool {
  rect.left * fine_per_point <= @at.x <= rect.right * fine_per_point
    and rect.top * fine_per_point <= @at.y <= rect.bottom * fine_per_point
}

// Whether the paper that shows between the two is no wider than two shoulders.
fn Ink.reaches(self, other: Ink) -> Bool {
  across = max(0, max(@core.left - other.core.right, other.core.left - @core.right))
  down = max(0, max(@core.top - other.core.bottom, other.core.top - @core.bottom))
  span = @pen + other.pen + 4 * shoulder
  4 * (across * across + down * down) <= span * span
}

pub type Quality = Int where 0 <= it <= 100

// How well a stroke continues from one tip into another. It's 0 if their ink doesn't meet, and 100
// if they agree in place, direction, weight and curl.
pub fn join_quality(a: Tip, b: Tip) -> Quality {
  if not a.ink.reaches(b.ink) { return 0 }
  alignment = 1.0 - offset(a.at, b.at).length() * 2.0 / F64(a.weight + b.weight)
  if alignment <= 0.0 { return 0 }

  straightness = (1.0 - a.heading.dot(b.heading)) / 2.0
  evenness = F64(min(a.weight, b.weight)) / F64(max(a.weight, b.weight))

  // The tips travel opposite ways, so on one circle their bends cancel. The eye forgives a change
  // of curl more than a kink, and hardly sees one between gentle curves.
  curl_change = (a.bend + b.bend).abs() / (a.bend.abs() + b.bend.abs() + 0.1)
  quality = alignment * straightness * straightness * evenness * (1.0 - 0.25 * curl_change)
  (quality * 100.0).round().to_int(0, 100) else panic("each factor is between 0 and 1")
}
