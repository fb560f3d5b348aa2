// Finds where strokes reach the edge of their block, and judges how well one runs on into another.
import vectors { vec2 }
import ./curves { Curve, Vector, are_close, fine_per_point }
import ./face { Face, Stem }
import ./geometry { Extent, Point, Rect, max_points }

// What a round pen of this width prints as it fills in `core`, cut off at the edges of `block`.
// A stem's end is one dab of the pen, and a leaf's cut is a line with no width.
pub data Ink { core: Rect, pen: Int, block: Rect }
  where core.left <= core.right and core.top <= core.bottom

// The end of a stroke. Its place, weight and ink are in thousandths of a point.
pub data Tip {
  at: Point,        // on the edge
  ink: Ink,         // where the stroke really ends, which may be short of the edge
  heading: Vector,  // the way that the stroke is going as it ends, with a length of 1
  weight: Int,
  bend: F64,  // 1 over the radius of its curl in points, and positive if it curls clockwise
}

// Ink that stops this close to the edge still reaches it, since a block has a slight shoulder.
const shoulder = fine_per_point / 2

// A stroke that meets an edge at less than about 10 degrees only grazes it.
const min_steepness = 0.17

fn offset(from: Point, to: Point) -> Vector { vec2(F64(to.x - from.x), F64(to.y - from.y)) }

// The offset is put in its lowest terms first, so that parallel ones give the very same floats.
fn direction(from: Point, to: Point) -> Vector {
  (across, down) = (to.x - from.x, to.y - from.y)
  unit = across.gcd(down)
  vec2(F64(across / unit), F64(down / unit)).normalize_or_zero()
}

// The places that steer a curve, with no repeats in a row. A control point that's close to an end
// counts as being at it, since the hook that it makes is too small to print.
fn steering_points(curve: Curve) -> List<Point> {
  ends = [curve.start(), curve.end()]
  var points = copy curve.points
  for i in 1..points.size - 1 {
    if ends.first_where(end => are_close(end, points[i])) is some(end) { points[i] = end }
  }

  points.dedup()
  points
}

// The tip at a curve's start, as seen by someone who travels the curve backward. A curve that
// stays on one spot has none.
fn tip_at_start(curve: Curve, weight: Int, box: Extent) -> Tip? {
  claim if result is some(tip) {
    tip.at == curve.start()
      and tip.has_round_end(curve.start(), weight)
      and tip.ink.block == box.at(0, 0)
  }

  points = steering_points(curve)
  if points.size < 2 { return none }
  last_leg = offset(points[1], points[0])
  var bend = 0.0
  if points.size > 2 {
    degree = F64(points.size - 1)
    turning = offset(points[2], points[1]).cross(last_leg)
    bend = (degree - 1.0) / degree * turning / last_leg.length().powi(3) * F64(fine_per_point)
  }

  at = curve.start()
  ink = Ink { core: Rect.between(at, at), pen: weight, block: box.at(0, 0) }
  Tip { at, ink, heading: direction(points[1], points[0]), weight, bend }
}

// Along one axis, the edge that a tip is within reach of and heading for.
fn edge_reached(position: Int, heading: F64, size: Int, reach: Int) -> Int? {
  if heading < -min_steepness and position <= reach { return 0 }
  if heading > min_steepness and position >= size - reach { return size }
  none
}

// Moves a tip onto the edge or the corner that it reaches.
fn on_edge(tip: Tip, box: Extent) -> Tip? {
  spec is_end = tip.has_round_end(tip.at, tip.weight) and tip.ink.block == box.at(0, 0)
  claim if result is some(moved) and tip.weight >= 0 and is_end {
    moved.is_on_edge(box.width, box.height)
      and moved.is_stem_end(tip.at, tip.weight, box.width, box.height)
  }

  reach = tip.weight / 2 + shoulder
  x = edge_reached(tip.at.x, tip.heading.x, box.width, reach)
  y = edge_reached(tip.at.y, tip.heading.y, box.height, reach)
  if x is none and y is none { return none }
  Tip { ..tip, at: Point { x: x else tip.at.x, y: y else tip.at.y } }
}

table Edge | outward: Vector {
  left     | vec2(-1.0, 0.0)
  right    | vec2(1.0, 0.0)
  top      | vec2(0.0, -1.0)
  bottom   | vec2(0.0, 1.0)
}

fn Edge.line(self, box: Extent) -> Rect {
  block = box.at(0, 0)
  match self {
    :left => Rect { ..block, right: 0 }
    :right => Rect { ..block, left: box.width }
    :top => Rect { ..block, bottom: 0 }
    :bottom => Rect { ..block, top: box.height }
  }
}

// Where a solid shape is cut off square by the edge, the cut is a tip that's as wide as itself.
fn cut_tip(a: Point, b: Point, edge: Edge, box: Extent) -> Tip {
  middle = Point { x: (a.x + b.x) / 2, y: (a.y + b.y) / 2 }
  Tip {
    at: middle,
    ink: Ink { core: Rect.between(a, b), pen: 0, block: box.at(0, 0) },
    heading: edge.outward,
    weight: (b.x - a.x).abs() + (b.y - a.y).abs(),
    bend: 0.0,
  }
}

// Along an edge, the ink starts or stops at each end of a side, so a hole's side leaves a notch.
// Two ends at one place cancel out, as where a side is drawn in parts.
fn cut_ends(leaf: [Curve], line: Rect) -> List<Point> {
  claim every end in result { end == line.nearest_to(end) and is_at_corner_of(end, leaf) }
  claim result.all_distinct(end => end)

  sides = leaf.filter(curve => curve.stays_in(line))
  ends = sides.map(side => line.nearest_to(side.start()))
    + sides.map(side => line.nearest_to(side.end()))
  var unpaired = List<Point>()
  for end in ends {
    if ends.count(other => other == end) % 2 == 1 { unpaired.push_unique(end) }
  }

  unpaired.sorted()
}

// Rounding can close a pointed leaf with a speck of a side, which only comes near to the edge.
fn is_speck(a: Point, b: Point, leaf: [Curve]) -> Bool {
  are_close(a, b) and not [a, b].all(end => leaf.any(side => side.start() == end))
}

fn cut_tips(leaf: [Curve], edge: Edge, box: Extent) -> List<Tip> {
  claim every tip in result {
    tip.is_on_edge(box.width, box.height) and tip.is_cut_of(leaf)
  }

  ends = cut_ends(leaf, edge.line(box))
  var found = List<Tip>()
  for i in 0..ends.size / 2 {
    (from, to) = (ends[2 * i], ends[2 * i + 1])
    if not is_speck(from, to, leaf) { found.push(cut_tip(from, to, edge, box)) }
  }

  found
}

fn stem_tips(stems: [Stem], box: Extent) -> List<Tip> {
  claim every tip in result {
    tip.is_on_edge(box.width, box.height) and tip.is_end_of(stems, box.width, box.height)
  }

  var ends = List<Tip>(), found = List<Tip>()
  for stem in stems {
    invariant every end in ends {
      end.ink.block == box.at(0, 0) and any each in stems { end.is_at_end_of(each) }
    }

    if tip_at_start(stem.curve, stem.weight, box) is some(end) { ends.push(end) }
    if tip_at_start(stem.curve.reversed(), stem.weight, box) is some(end) { ends.push(end) }
  }

  for end in ends {
    here = ends.filter(other => other.at == end.at)
    if here.any(other => other.heading.dot(end.heading) < -0.9) { continue }  // The stem runs on.

    // Stems that have merged by the time they reach the edge make one tip.
    merged = here.filter(other => other.heading == end.heading and other.weight == end.weight)
    bend = merged.map(other => other.bend).sum() / F64(merged.size)
    if on_edge(Tip { ..end, bend }, box) is some(tip) and not found.has(tip) { found.push(tip) }
  }

  found
}

// Returns the tips on a block's edges, from top to bottom and then from left to right.
pub fn find(face: Face) -> List<Tip> {
  claim every tip in result { tip.belongs_to(face) }

  box = face.fine_extent()
  var found = stem_tips(face.stems, box)
  for leaf in face.leaves {
    for edge in Edge.all {
      for tip in cut_tips(leaf, edge, box) { found.push_unique(tip) }
    }
  }

  found.sorted_by(tip => (tip.at.y, tip.at.x))
}

// The tip's place in a panel, if its block's top left corner is there, in points.
pub fn Tip.shifted(self, left: Int, top: Int) -> Tip {
  claim result.is_shifted_from(self, 1000 * left, 1000 * top)

  (across, down) = (left * fine_per_point, top * fine_per_point)
  at = Point { x: @at.x + across, y: @at.y + down }
  (core, block) = (@ink.core.shifted(across, down), @ink.block.shifted(across, down))
  Tip { ..self, at, ink: Ink { ..@ink, core, block } }
}

// Whether the tip is on a block or its outline. The block's place is in points.
pub fn Tip.touches(self, rect: Rect) -> Bool {
  claim result == @lies_on(rect)

  rect.left * fine_per_point <= @at.x <= rect.right * fine_per_point
    and rect.top * fine_per_point <= @at.y <= rect.bottom * fine_per_point
}

// The heading in whole millionths, so that a claim can do arithmetic with it.
fn Tip.course(self) -> Point {
  parts = [@heading.x, @heading.y].map(
    part => (part * 1e6).round().to_int() else panic("a heading has a length of 1")
  )
  Point { x: parts[0], y: parts[1] }
}

// The way that a stroke runs through both tips, which is midway between the ways that each is
// going.
fn Tip.way_into(self, other: Tip) -> Vector { offset(other.course(), @course()) }

// Twice the middle of the stroke's end, which is whole.
fn Tip.twice_middle(self) -> Point {
  Point { x: @ink.core.left + @ink.core.right, y: @ink.core.top + @ink.core.bottom }
}

fn Tip.offset_to(self, other: Tip) -> Vector {
  offset(@twice_middle(), other.twice_middle()).scale(0.5)
}

// Whether the ends overlap for someone who looks along the strokes.
fn Tip.overlaps(self, other: Tip) -> Bool {
  claim result == @is_in_line_with(other) and result == other.is_in_line_with(self)

  (from, to) = (@twice_middle(), other.twice_middle())
  (x, y) = (@course().x - other.course().x, @course().y - other.course().y)
  (cross, span) = (i128((to.x - from.x) * y - (to.y - from.y) * x), i128(@weight + other.weight))
  cross * cross < span * span * (x * x + y * y)
}

// The shifts that may bring another tip up to this one: edge to edge, and then the same but slid
// down or across until the strokes are in line.
pub fn Tip.shifts_to_meet(self, other: Tip) -> List<Point> {
  shift = Point { x: @at.x - other.at.x, y: @at.y - other.at.y }
  way = @way_into(other)
  error = (@offset_to(other) + vec2(F64(shift.x), F64(shift.y))).cross(way)
  limit = max_points * fine_per_point
  var shifts: List<Point> = [shift]
  if (error / way.x).round().to_int(-limit, limit) is some(down) {
    shifts.push(Point { ..shift, y: shift.y + down })
  }

  if (error / way.y).round().to_int(-limit, limit) is some(back) {
    shifts.push(Point { ..shift, x: shift.x - back })
  }

  shifts
}

// The paper between the ink and a spot on its block.
fn Ink.gap_to(self, spot: Point) -> F64 {
  max(0.0, offset(@core.nearest_to(spot), spot).length() - F64(@pen) / 2.0)
}

// The same, rounded up with no floats.
fn Ink.whole_gap_to(self, spot: Point) -> Int {
  claim if is_on(spot, @block) { @comes_within(result, spot) }

  dab = @core.nearest_to(spot)
  (across, down) = (dab.x - spot.x, dab.y - spot.y)
  square = 4 * (across * across + down * down)
  twice_distance = if square == 0 { 0 } else { (square - 1).isqrt() + 1 }
  gap = max(0, (twice_distance - @pen).ceil_div(2))
  prove 4 * distance_squared(dab, spot) <= squared(@pen + 2 * gap)
  gap
}

// Where the way from one ink to the other crosses the least paper, if their blocks touch.
fn Ink.best_crossing(self, other: Ink) -> Point? {
  claim if result is some(spot) { is_on(spot, @block) and is_on(spot, other.block) }

  border = try @block.shared_with(other.block)

  // It's between the places that are nearest to each, and the paper dips just once on the way.
  range = Rect.between(border.nearest_to(@core.center()), border.nearest_to(other.core.center()))
  var low = 0, high = max(range.extent().width, range.extent().height)
  while low < high {
    middle = (low + high) / 2
    (here, next) = (along(range, middle), along(range, middle + 1))
    is_falling = @gap_to(next) + other.gap_to(next) < @gap_to(here) + other.gap_to(here)
    if is_falling { low = middle + 1 } else { high = middle }
  }

  border.nearest_to(along(range, low))
}

// The spot that's this far from the top or the left end of an upright or level line.
fn along(line: Rect, distance: Int) -> Point {
  line.nearest_to(Point { x: line.left + distance, y: line.top + distance })
}

// Whether the paper that shows between the two is no wider than two shoulders.
fn Ink.reaches(self, other: Ink) -> Bool {
  claim if result { @is_near(other) and other.is_near(self) }

  crossing = @best_crossing(other) else return false
  @whole_gap_to(crossing) + other.whole_gap_to(crossing) <= 2 * shoulder
}

pub type Quality = Int where 0 <= it <= 100

// How well a stroke continues from one tip into another. It's 0 if their ink doesn't meet, and 100
// if they agree in place, direction, weight and curl.
pub fn join_quality(a: Tip, b: Tip) -> Quality {
  claim if result > 0 { a.meets(b) and b.meets(a) }

  if not a.overlaps(b) or not a.ink.reaches(b.ink) { return 0 }

  step = a.offset_to(b).cross(a.way_into(b).normalize_or_zero()).abs()
  alignment = 1.0 - step * 2.0 / F64(a.weight + b.weight)
  straightness = (1.0 - a.heading.dot(b.heading)) / 2.0
  evenness = F64(min(a.weight, b.weight)) / F64(max(a.weight, b.weight))

  // The tips travel opposite ways, so on one circle their bends cancel. The eye forgives a change
  // of curl more than a kink, and hardly sees one between gentle curves.
  curl_change = (a.bend + b.bend).abs() / (a.bend.abs() + b.bend.abs() + 0.1)
  quality = alignment * straightness * straightness * evenness * (1.0 - 0.25 * curl_change)
  (quality * 100.0).round().to_int(0, 100) else panic("each factor is between 0 and 1")
}

// The rest of this file says what the claims mean by a tip, and by two that meet.

spec fn is_on(point: Point, rect: Rect) -> Bool {
  rect.left <= point.x <= rect.right and rect.top <= point.y <= rect.bottom
}

// Along one axis, whether a stem's tip is where it ends, or on an edge within half a point of its
// ink.
spec fn is_in_reach(tip: Int, end: Int, weight: Int, size: Int) -> Bool {
  tip == end
    or (tip == 0 and 2 * end - weight <= 1000)
    or (tip == size and 2 * (size - end) - weight <= 1000)
}

spec fn Tip.has_round_end(self, end: Point, weight: Int) -> Bool {
  @weight == weight
    and @ink.pen == weight
    and @ink.core == Rect { left: end.x, top: end.y, right: end.x, bottom: end.y }
}

spec fn Tip.is_at_end_of(self, stem: Stem) -> Bool {
  (@at == stem.curve.start() or @at == stem.curve.end()) and @has_round_end(@at, stem.weight)
}

spec fn Tip.is_stem_end(self, end: Point, weight: Int, width: Int, height: Int) -> Bool {
  @has_round_end(end, weight)
    and is_in_reach(@at.x, end.x, weight, width)
    and is_in_reach(@at.y, end.y, weight, height)
}

spec fn Tip.is_cut(self, from: Point, to: Point) -> Bool {
  @ink.pen == 0
    and @ink.core == Rect.between(from, to)
    and is_on(@at, @ink.core)
    and (from.x == to.x) != (from.y == to.y)
    and @weight == @ink.core.right - @ink.core.left + @ink.core.bottom - @ink.core.top
}

spec fn is_within_hundredth(a: Point, b: Point) -> Bool {
  -10 <= a.x - b.x <= 10 and -10 <= a.y - b.y <= 10
}

spec fn is_at_corner_of(point: Point, leaf: [Curve]) -> Bool {
  any side in leaf {
    is_within_hundredth(point, side.start()) or is_within_hundredth(point, side.end())
  }
}

// Whether the tip's ink is cut off by a block of this size, and the tip is on that block's edge.
spec fn Tip.is_on_edge(self, width: Int, height: Int) -> Bool {
  (@ink.block.left, @ink.block.top, @ink.block.right, @ink.block.bottom) == (0, 0, width, height)
    and (@at.x == 0 or @at.x == width or @at.y == 0 or @at.y == height)
}

spec fn Tip.is_cut_of(self, leaf: [Curve]) -> Bool {
  any from: Point, to: Point {
    @is_cut(from, to) and is_at_corner_of(from, leaf) and is_at_corner_of(to, leaf)
  }
}

spec fn Tip.is_end_of(self, stems: [Stem], width: Int, height: Int) -> Bool {
  any stem in stems {
    @is_stem_end(stem.curve.start(), stem.weight, width, height)
      or @is_stem_end(stem.curve.end(), stem.weight, width, height)
  }
}

// Whether the tip is on the block's edge, at a stem's end or between two corners of a leaf, give or
// take a hundredth of a point.
pub spec fn Tip.belongs_to(self, face: Face) -> Bool {
  (width, height) = (1000 * face.extent.width, 1000 * face.extent.height)
  @is_on_edge(width, height)
    and (@is_end_of(face.stems, width, height) or any leaf in face.leaves { @is_cut_of(leaf) })
}

spec fn is_shift_of(rect: Rect, from: Rect, across: Int, down: Int) -> Bool {
  (rect.left - from.left, rect.right - from.right) == (across, across)
    and (rect.top - from.top, rect.bottom - from.bottom) == (down, down)
}

pub spec fn Tip.is_shifted_from(self, other: Tip, across: Int, down: Int) -> Bool {
  @weight == other.weight
    and identical(@heading, other.heading)
    and @ink.pen == other.ink.pen
    and (@at.x - other.at.x, @at.y - other.at.y) == (across, down)
    and is_shift_of(@ink.core, other.ink.core, across, down)
    and is_shift_of(@ink.block, other.ink.block, across, down)
}

pub spec fn Tip.lies_on(self, block: Rect) -> Bool {
  1000 * block.left <= @at.x <= 1000 * block.right
    and 1000 * block.top <= @at.y <= 1000 * block.bottom
}

spec fn squared(length: Int) -> Int { length * length }

spec fn distance_squared(a: Point, b: Point) -> Int { squared(a.x - b.x) + squared(a.y - b.y) }

// Whether a spot on the block has at most `gap` of paper between it and the ink. The way there from
// the core stays on the block, so no ink that's cut off can count.
spec fn Ink.comes_within(self, gap: Int, spot: Point) -> Bool {
  is_on(spot, @block) and gap >= 0 and any dab: Point {
    is_on(dab, @core) and 4 * distance_squared(dab, spot) <= squared(@pen + 2 * gap)
  }
}

// Whether there's a way from one ink to the other, by a spot that's on both blocks, that crosses at
// most a point of paper.
spec fn Ink.is_near(self, other: Ink) -> Bool {
  any spot: Point, gap: Int, other_gap: Int {
    @comes_within(gap, spot) and other.comes_within(other_gap, spot) and gap + other_gap <= 1000
  }
}

// Whether the step between the middles of two ends, measured across the way that the strokes run,
// is less than their mean weight. Both sides are doubled, multiplied by the way's length, and
// squared.
spec fn Tip.is_in_line_with(self, other: Tip) -> Bool {
  (from, to) = (@ink.core, other.ink.core)
  across = to.left + to.right - from.left - from.right
  down = to.top + to.bottom - from.top - from.bottom
  (x, y) = (@course().x - other.course().x, @course().y - other.course().y)
  squared(across * y - down * x) < squared(@weight + other.weight) * (squared(x) + squared(y))
}

// Whether two strokes are in line, with at most a point of paper between their ink.
pub spec fn Tip.meets(self, other: Tip) -> Bool {
  opaque
  @is_in_line_with(other) and @ink.is_near(other.ink)
}
