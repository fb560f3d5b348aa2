import decimal
import ./geometry { Motion }

fn rewritten(text: Str) -> Text { path_text(parse_path(text)) }

test "every command is read" {
  expect rewritten("M 1 2 L 3 4 H 5 V 6 Q 7 8 9 10 C 1 1 2 2 3.25 3 Z")
    == "M 1 2 L 3 4 L 5 4 L 5 6 Q 7 8 9 10 C 1 1 2 2 3.25 3 L 1 2"
  expect rewritten("m1,2 2,2h2v2q1 0 1-1.5.5.5 1 1z m1 1l1 0")
    == "M 1 2 L 3 4 L 5 4 L 5 6 Q 6 6 6 4.5 Q 6.5 5 7 5.5 L 1 2 M 2 3 L 3 3"
  expect rewritten("M 1 1 L 1 1 Z") == ""
}

test "a bad path says what's wrong" {
  expect parse_path(each("", "L 1 1", "1 1")) fails PathError {
    message: "a path has to start with M",
  }

  expect parse_path(each("M", "M 1 1 Q 1 2 3", "M 1 L")) fails PathError {
    message: "the path is missing a number",
  }

  expect parse_path("M 0 0 A 1 1") fails PathError {
    message: "a path can use M, L, H, V, Q, C and Z, but not A",
  }

  expect parse_path("M 0 0 Z 1") fails PathError {
    message: "a path can use M, L, H, V, Q, C and Z, but not 1",
  }

  expect parse_path("M 0 10001") fails PathError {
    message: "10001 isn't a number of points, up to 10000",
  }

  expect parse_fine(each("nan", "inf", "-", ".")) is none
}

test "a path reads back as it was written" (cubics: List<[(i16, i16); 4]>) {
  path = cubics
    .map(cubic => Curve { points: cubic.map(((x, y)) => Point { x, y }) })
    .filter(curve => curve.points.any(point => point != curve.start()))
  expect parse_path("M 0 0 {path_text(path)}") == path
}

test "a control point may leave the box, but the curve may not" {
  box = Extent { width: 10_000, height: 10_000 }.at(0, 0)
  expect parse_path("M 0 5 Q 5 -5 10 5")[0].stays_in(box)
  expect not parse_path(each("M 0 5 Q 5 -6 10 5", "M 0 5 H 10.1"))[0].stays_in(box)
}

test "a path is closed only if each of its outlines is" {
  expect is_closed(parse_path("M 0 0 H 9 V 9 Z M 6 2 H 7 V 3 L 6 2"))
  expect not is_closed(parse_path("M 0 0 H 9 V 9 M 6 2 H 7 L 0 0"))
}

test "two paths that mirror each other are still mirror images once they're rounded" {
  box = Extent { width: 24_000, height: 24_000 }
  expect parse_path("M 0 12 L 10.0625 5")[0].moved(geometry.mirror, box)
    == parse_path("M 24 12 L 13.9375 5")[0]
}

test "relative steps that add up to a block's width end on its edge" {
  expect parse_path("m 0 10 h 8.0004 8.0004 7.9992")[2].end() == Point { x: 24_000, y: 10_000 }
}

// A place on a 24-point block, in steps of a quarter of a thousandth, so that some are halfway.
type Quarters = Int where 0 <= it <= 96_000

// Draws lines through these places, in absolute commands or in relative ones.
fn lines_through(places: [(Quarters, Quarters)], is_relative: Bool) -> List<Curve> {
  var text = "M 12 12", origin = (48_000, 48_000)
  if not is_relative { origin = (0, 0) }
  for (x, y) in places {
    text.add(if is_relative { " l" } else { " L" })
    text.add(" {decimal.text(25 * (x - origin.0), 5)} {decimal.text(25 * (y - origin.1), 5)}")
    if is_relative { origin = (x, y) }
  }

  parse_path(text)
}

test "a path is read alike in any notation, and moves exactly with its block" (
  places: List<(Quarters, Quarters)>,
  is_relative: Bool,
  motion: Motion,
) {
  images = places.map(((x, y)) => {
    image = Point { x, y }.moved(motion, Extent { width: 96_000, height: 96_000 })
    (Quarters(image.x), Quarters(image.y))
  })

  box = Extent { width: 24_000, height: 24_000 }
  expect lines_through(images, is_relative)
    == lines_through(places, false).map(curve => curve.moved(motion, box))
}

test "a number may have an exponent, as drawing programs write a small one" {
  expect rewritten("m 0,12 c 5,1e-3 8,2 1.2E+1,2") == "M 0 12 C 5 12.001 8 14 12 14"
}

test "every way that SVG has to write a number is read as a weight would be" {
  number = each("", "+", "-") + each("2", "2.", ".5", "02.50") + each("", "e1", "E+1", "e-02")
  y = parse_fine(number) else panic("not a number")
  expect parse_path("M 0 0 L 9{each(" ", ",", " , ")}{number}{each("", " ")}h1").map(Curve.end)
    == [Point { x: 9000, y }, Point { x: 10_000, y }]
}
