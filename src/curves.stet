// Lines and Bézier curves, and the part of SVG's path notation that describes them.
import scan { Scanner }
import vectors { Vec2, vec2 }
import ./geometry { Extent, Motion, Point, Rect, max_points }

// Strokes are kept in whole thousandths of a point, so that turning and mirroring them is exact.
pub const fine_per_point = 1000

// A hundredth of a point, which is how far off a traced or rounded path may be.
pub const slack = fine_per_point / 100

// Whether two places differ by no more than the slack, both across and down.
pub fn are_close(a: Point, b: Point) -> Bool {
  (a.x - b.x).abs() <= slack and (a.y - b.y).abs() <= slack
}

fn is_close_to(box: Rect, point: Point) -> Bool { are_close(point, box.nearest_to(point)) }

pub type Vector = Vec2<F64>

// The control points of a line, a quadratic curve or a cubic one.
pub data Curve { points: List<Point> } where 2 <= points.size <= 4
pub Curve is Ordered

pub fn Curve.start(self) -> Point { @points[0] }
pub fn Curve.end(self) -> Point { @points[@points.size - 1] }
pub fn Curve.reversed(self) -> Curve { Curve { points: @points.reversed() } }

// Whether the control points go to the other curve's, one by one, from either of its ends.
pub spec fn Curve.maps_to(self, other: Curve, goes_to: fn(Point, Point) -> Bool) -> Bool {
  size = @points.size
  if other.points.size != size { return false }
  is_forward = every i in 0..size { goes_to(@points[i], other.points[i]) }
  is_forward or every i in 0..size { goes_to(@points[i], other.points[size - 1 - i]) }
}

// The same for a curve and its reverse.
pub fn Curve.undirected(self) -> Curve {
  claim @maps_to(result, (from, to) => from == to)

  backward = @reversed()
  if backward < self { backward } else { self }
}

pub fn Curve.moved(self, motion: Motion, box: Extent) -> Curve {
  claim @maps_to(
    result,
    (from, to) => to.spot() == from.spot().after(motion, box.width, box.height),
  )

  Curve { points: @points.map(point => point.moved(motion, box)) }
}

// The place that's reached as `t` goes from 0 at the start to 1 at the end.
pub fn Curve.at(self, t: F64) -> Vector {
  var places = @points.map(point => vec2(F64(point.x), F64(point.y)))
  for last in reverse 1..places.size {
    for i in 0..last { places[i] = places[i].mix(places[i + 1], t) }
  }

  places[0]
}

// Whether the curve stays in the box, give or take the slack. Its control points needn't.
pub fn Curve.stays_in(self, box: Rect) -> Bool {
  claim if result { is_close_to(box, @start()) and is_close_to(box, @end()) }

  if not is_close_to(box, @start()) or not is_close_to(box, @end()) { return false }
  for sample in 1..64 {
    place = @at(F64(sample) / 64.0)
    if not (F64(box.left - slack) <= place.x <= F64(box.right + slack)) { return false }
    if not (F64(box.top - slack) <= place.y <= F64(box.bottom + slack)) { return false }
  }

  true
}

// Rounds to the nearest thousandth. A tie goes to the even one, so that two places which mirror
// each other still do. Going by way of billionths keeps a float's own error from deciding a tie.
fn to_fine(points: F64) -> Int? {
  limit = max_points * 1_000_000_000
  billionths = try (points * 1e9).round().to_int(-limit, limit)
  billionths.mul_div(fine_per_point, 1_000_000_000, :half_even)
}

// Reads a number of points, to the nearest thousandth.
pub fn parse_fine(text: Str) -> Int? { to_fine(try text.to_float()) }

pub data PathError { message: Text }

const separators = ascii_set(" \t,")
const digits = ascii_set("0123456789")
const number_starts = ascii_set("0123456789+-.")

fn has_number(edit scanner: Scanner) -> Bool {
  scanner.skip_while(separators)
  scanner.peek_byte() is some(byte) and number_starts.has(byte)
}

fn too_far(number: Str) -> PathError {
  PathError { message: "{number} isn't a number of points, up to {max_points}" }
}

fn read_number(edit scanner: Scanner) -> F64 {
  if not has_number(edit scanner) { fail PathError { message: "the path is missing a number" } }
  start = scanner.offset()
  _ = scanner.eat("-") or scanner.eat("+")
  scanner.skip_while(digits)
  if scanner.eat(".") { scanner.skip_while(digits) }
  if scanner.eat("e") or scanner.eat("E") {
    _ = scanner.eat("-") or scanner.eat("+")
    scanner.skip_while(digits)
  }

  text = scanner.text_since(start)
  text.to_float() else fail too_far(text)
}

fn read_place(edit scanner: Scanner, origin: Vector) -> Vector {
  x = read_number(edit scanner)
  origin + vec2(x, read_number(edit scanner))
}

fn rounded(place: Vector) -> Point {
  x = to_fine(place.x) else fail too_far("{place.x}")
  Point { x, y: to_fine(place.y) else fail too_far("{place.y}") }
}

// Reads the commands M, L, H, V, Q, C and Z, and their relative forms in lower case.
// A command that leaves the pen where it was adds no curve.
pub fn parse_path(text: Str) -> List<Curve> {
  if text.trim().get(0) is not some('M' | 'm') {
    fail PathError { message: "a path has to start with M" }
  }

  var scanner = scan.new(text.trim()), path = List<Curve>(), command: Char = 'M'
  var pen = Vector.zero(), first = pen  // These aren't rounded, so that relative steps don't drift.
  while not scanner.is_at_end() {
    // Further numbers repeat the last command.
    if not has_number(edit scanner) or command is 'Z' | 'z' { command = scanner.next() else break }
    is_relative = command is 'a'..='z'
    origin = if is_relative { pen } else { Vector.zero() }
    var places: List<Vector> = [pen]
    match command.lower_ascii() {
      'm' => {
        first = read_place(edit scanner, origin)
        places = [first]
        command = if is_relative { 'l' } else { 'L' }
      }
      'l' => places.push(read_place(edit scanner, origin))
      'h' => places.push(vec2(origin.x + read_number(edit scanner), pen.y))
      'v' => places.push(vec2(pen.x, origin.y + read_number(edit scanner)))
      'q' => for _ in 0..2 { places.push(read_place(edit scanner, origin)) }
      'c' => for _ in 0..3 { places.push(read_place(edit scanner, origin)) }
      'z' => places.push(first)
      else => fail PathError { message: "a path can use M, L, H, V, Q, C and Z, but not {command}" }
    }

    pen = places[places.size - 1]
    points = places.map(rounded)
    if points.any(point => point != points[0]) { path.push(Curve { points }) }
  }

  path
}

// Splits a path wherever the pen is lifted.
fn runs(path: [Curve]) -> List<List<Curve>> {
  var found = List<List<Curve>>()
  for i, curve in path {
    if i == 0 or path[i - 1].end() != curve.start() { found.push([]) }
    found[found.size - 1].push(curve)
  }

  found
}

pub fn is_closed(path: [Curve]) -> Bool {
  runs(path).all(run => run[0].start() == run[run.size - 1].end())
}

pub fn to_points(fine: Int) -> F64 { F64(fine) / F64(fine_per_point) }

fn point_text(point: Point) -> Text { "{to_points(point.x)} {to_points(point.y)}" }

pub fn path_text(path: [Curve]) -> Text {
  var words = List<Text>()
  for run in runs(path) {
    words.push("M {point_text(run[0].start())}")
    for curve in run {
      words.push(["L", "Q", "C"][curve.points.size - 2])
      words.append(curve.points[1..].map(point_text))
    }
  }

  words.join(" ")
}
