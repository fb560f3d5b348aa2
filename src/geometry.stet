// Exact geometry on whole numbers. As in SVG, x grows to the right and y grows downward.

// About 3.5 meters. It's far beyond any press, and keeps all arithmetic on lengths in range.
pub const max_points = 10_000

// A side of a block or a panel, in printer's points.
pub type Length = Int where 1 <= it <= max_points

pub data Point { x: Int, y: Int }
pub Point is Ordered

pub data Extent { width: Int, height: Int }

pub Extent is Shown {
  fn text(self) -> Text { "{@width}x{@height}" }
}

pub Extent is FromText {
  misfit = "must be a size such as 24x12, in whole points from 1 to 10000"
  fn read(text: Str) -> Extent? { parse_extent(text) }
}

// Reads a size in whole points, such as "24x12".
pub fn parse_extent(text: Str) -> Extent? {
  (width, some(height)) = text.cut('x') else return none
  Extent { width: try Length.of(try width.to_int()), height: try Length.of(try height.to_int()) }
}

pub fn Extent.area(self) -> Int { @width * @height }

// The largest length that divides both sides.
pub fn Extent.unit(self) -> Int { @width.gcd(@height) }

// The largest length that divides every side, or 0 if there are none.
pub fn common_unit(extents: [Extent]) -> Int {
  var unit = 0
  for extent in extents { unit = unit.gcd(extent.unit()) }
  unit
}

pub fn Extent.turned(self, turn: Turn) -> Extent {
  match turn {
    :upright | :half => self
    :quarter | :three_quarters => Extent { width: @height, height: @width }
  }
}

pub fn Extent.at(self, left: Int, top: Int) -> Rect {
  Rect { left, top, right: left + @width, bottom: top + @height }
}

pub data Rect { left: Int, top: Int, right: Int, bottom: Int }

// The rectangle that has these opposite corners.
pub fn Rect.between(a: Point, b: Point) -> Rect {
  Rect { left: min(a.x, b.x), top: min(a.y, b.y), right: max(a.x, b.x), bottom: max(a.y, b.y) }
}

pub fn Rect.shifted(self, across: Int, down: Int) -> Rect {
  Rect { left: @left + across, top: @top + down, right: @right + across, bottom: @bottom + down }
}

pub fn Rect.extent(self) -> Extent { Extent { width: @right - @left, height: @bottom - @top } }

pub fn Rect.is_empty(self) -> Bool { @right <= @left or @bottom <= @top }

// Whether the rectangle covers the unit square whose top left corner is (x, y).
pub spec fn covers(rect: Rect, x: Int, y: Int) -> Bool {
  rect.left <= x < rect.right and rect.top <= y < rect.bottom
}

pub fn Rect.encloses(self, other: Rect) -> Bool {
  @left <= other.left and other.right <= @right and @top <= other.top and other.bottom <= @bottom
}

pub fn Rect.overlaps(self, other: Rect) -> Bool {
  @left < other.right and other.left < @right and @top < other.bottom and other.top < @bottom
}

// What two rectangles share, with their outlines. It's a line or a point if they only touch.
pub fn Rect.shared_with(self, other: Rect) -> Rect? {
  (left, right) = (max(@left, other.left), min(@right, other.right))
  (top, bottom) = (max(@top, other.top), min(@bottom, other.bottom))
  if left > right or top > bottom { return none }
  Rect { left, top, right, bottom }
}

pub fn Rect.center(self) -> Point { Point { x: (@left + @right) / 2, y: (@top + @bottom) / 2 } }

// The point of the rectangle, or of its outline, that's nearest to this one.
pub fn Rect.nearest_to(self, point: Point) -> Point {
  Point { x: min(max(@left, point.x), @right), y: min(max(@top, point.y), @bottom) }
}

// Returns what's left when `hole` is cut out, as rectangles that don't overlap.
pub fn Rect.without(self, hole: Rect) -> List<Rect> {
  claim every x: Int, y: Int {
    result.count(part => covers(part, x, y))
      == if covers(self, x, y) and not covers(hole, x, y) { 1 } else { 0 }
  }

  if hole.is_empty() or not @overlaps(hole) { return [self] }
  top = max(@top, hole.top)
  bottom = min(@bottom, hole.bottom)
  var parts = List<Rect>()
  if @top < top { parts.push(Rect { ..self, bottom: top }) }
  if @left < hole.left {
    parts.push(Rect { left: @left, top, right: hole.left, bottom })
  }

  if hole.right < @right {
    parts.push(Rect { left: hole.right, top, right: @right, bottom })
  }

  if bottom < @bottom { parts.push(Rect { ..self, top: bottom }) }
  parts
}

// How far something is turned clockwise, as it prints.
pub table Turn   | degrees: Int {
  upright        | 0
  quarter        | 90
  half           | 180
  three_quarters | 270
}

// One of the eight ways to lay a box down: mirrored left to right or not, and then turned.
pub data Motion { is_mirrored: Bool = false, turn: Turn = :upright }

pub const mirror = Motion { is_mirrored: true }

// A point as claims see it, with no limit on its numbers.
pub spec data Spot { x: Int, y: Int }

pub spec fn Point.spot(self) -> Spot { Spot { x: @x, y: @y } }

// Where each of the eight motions takes a spot in a box of this size.
pub spec fn Spot.after(self, motion: Motion, width: Int, height: Int) -> Spot {
  match (motion.is_mirrored, motion.turn) {
    (false, :upright) => self
    (false, :quarter) => Spot { x: height - @y, y: @x }
    (false, :half) => Spot { x: width - @x, y: height - @y }
    (false, :three_quarters) => Spot { x: @y, y: width - @x }
    (true, :upright) => Spot { x: width - @x, y: @y }
    (true, :quarter) => Spot { x: height - @y, y: width - @x }
    (true, :half) => Spot { x: @x, y: height - @y }
    (true, :three_quarters) => Spot { x: @y, y: @x }
  }
}

// Where a point of a box lands. The box's top left corner is the origin, before and after.
pub fn Point.moved(self, motion: Motion, box: Extent) -> Point {
  claim result.spot() == @spot().after(motion, box.width, box.height)

  x = if motion.is_mirrored { box.width - @x } else { @x }
  match motion.turn {
    :upright => Point { x, y: @y }
    :quarter => Point { x: box.height - @y, y: x }
    :half => Point { x: box.width - x, y: box.height - @y }
    :three_quarters => Point { x: @y, y: box.width - x }
  }
}

// Whether the motion lays this rectangle on the other.
pub spec fn Rect.becomes(self, other: Rect, motion: Motion, box: Extent) -> Bool {
  a = Spot { x: @left, y: @top }.after(motion, box.width, box.height)
  b = Spot { x: @right, y: @bottom }.after(motion, box.width, box.height)
  other.left == min(a.x, b.x)
    and other.right == max(a.x, b.x)
    and other.top == min(a.y, b.y)
    and other.bottom == max(a.y, b.y)
}

pub fn Rect.moved(self, motion: Motion, box: Extent) -> Rect {
  claim @becomes(result, motion, box)

  a = Point { x: @left, y: @top }.moved(motion, box)
  b = Point { x: @right, y: @bottom }.moved(motion, box)
  Rect.between(a, b)
}

// Positive if the path through a, b and c curls clockwise, and negative if it curls the other way.
spec fn handedness(a: Point, b: Point, c: Point) -> Int {
  (b.x - a.x) * (c.y - a.y) - (b.y - a.y) * (c.x - a.x)
}

// No turn makes a left-handed curl right-handed, and every reflection does.
pub proof fn only_mirrors_change_hands(motion: Motion, box: Extent, a: Point, b: Point, c: Point) {
  claim handedness(a.moved(motion, box), b.moved(motion, box), c.moved(motion, box))
    == if motion.is_mirrored { -handedness(a, b, c) } else { handedness(a, b, c) }
}

pub fn cut_out(gaps: [Rect], hole: Rect) -> List<Rect> {
  claim every x: Int, y: Int {
    result.count(gap => covers(gap, x, y))
      == if covers(hole, x, y) { 0 } else { gaps.count(gap => covers(gap, x, y)) }
  }

  var left_over = List<Rect>()
  left_over.reserve(gaps.size + 3)  // A hole in one gap leaves up to four parts of it.
  for gap in gaps {
    if gap.overlaps(hole) { left_over.append(gap.without(hole)) } else { left_over.push(gap) }
  }

  left_over
}
