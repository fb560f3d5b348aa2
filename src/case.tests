const sample = """
  # A pair of hooks.
  ornament left 24x12 quantity 4
    stem 1.5 M 0 6 H 20 V 2  # two lines
    leaf M 4 6 Q 6 0 9 2 Z
    dot 3 9 1

  spacer 6x12 quantity plenty
  ornament right 24x12 quantity 0
    mirror of left
  spacer 6x6 quantity 7
  """

test "a case lists its sorts in order" {
  sorts = parse(each(sample, "\u{feff}" + sample.replace("\n", "\r\n")))
  expect sorts.map(sort => "{sort.name}: {sort.quantity} of {sort.face.extent}") == [
    "left: 4 of 24x12",
    "spacer 12x6: plenty of 12x6",
    "right: 0 of 24x12",
    "spacer 6x6: 7 of 6x6",
  ]
  expect sorts[0].face.stems.map(stem => stem.weight) == [1500, 1500]
  expect sorts[0].face.dots == [Dot { center: Point { x: 3000, y: 9000 }, radius: 1000 }]
  expect sorts[2].face == sorts[0].face.moved(mirror)
}

test "a case with no spacers gets the usual ones" {
  sorts = parse("ornament a 6x6 quantity 1\ndot 3 3 1")
  expect sorts[1..].all(sort => sort.is_spacer() and sort.quantity == :plenty)
  expect sorts.map(sort => sort.name).has(each("spacer 48x24", "spacer 1x1"))
}

fn complaint(text: Str) -> Text {
  _ = parse(text) catch e { return "{e.line}: {e.message}" }
  "none"
}

test "a case may start with two byte order marks, but not three" {
  expect parse("\u{feff}\u{feff}{sample}") == parse(sample)
  expect complaint("\u{feff}\u{feff}\u{feff}{sample}").starts_with("1: expected 'ornament")
}

test "a mistake in a heading is reported with its line" {
  expect complaint(each("dot 1 1 1", "ornament a 6x6", "spacer 6x6 4"))
    .starts_with("1: expected 'ornament")
  expect complaint("\nornament a 6x0 quantity 1").starts_with("2: expected a size")
  expect complaint("ornament a 6x6 quantity {each("-1", "plenty", "1.5")}")
    .starts_with("1: expected a quantity")
  expect complaint("ornament a 6x6 quantity 1") == "1: a has no strokes"
  expect complaint("{sample}\nspacer 12x6 quantity 1") == "11: spacer 12x6 is listed twice"
  expect complaint("{sample}\ndot 1 1 1") == "11: a spacer has no strokes"
  expect complaint("ornament a\u{1} 6x6 quantity 1") == "1: a name can't have control characters"
}

fn stroke_complaint(line: Str) -> Text { complaint("{sample}\nornament a 6x6 quantity 1\n{line}") }

test "a mistake in a stroke is reported with its line" {
  expect stroke_complaint("stem 1 M 0 3 H 7") == "12: the path leaves its 6x6 block"
  expect stroke_complaint("stem 1 M 0 3") == "12: the path draws nothing"
  expect stroke_complaint("stem 1 M 0") == "12: the path is missing a number"
  expect stroke_complaint(each("stem 0 M 0 3 H 6", "stem M 0 3 H 6"))
    .starts_with("12: expected the stem's weight")
  expect stroke_complaint("leaf M 0 0 H 3 V 3") == "12: close the leaf's outline with Z"
  expect stroke_complaint("dot 7 1 1") == "12: expected a center on the 6x6 block"
  expect stroke_complaint("mirror of a") == "12: no ornament above this one is named a"
  expect stroke_complaint("mirror of left") == "12: left is 24x12, so its mirror image must be too"
  expect stroke_complaint("twig").starts_with("12: expected 'stem")
}

test "a damaged case is read or refused at one of its lines" (position: u16, new_byte: u8?) {
  var bytes = copy sample.bytes
  index = Int(position) % bytes.size
  if new_byte is some(byte) { bytes[index] = byte } else { bytes.truncate(index) }
  text = bytes.utf8_lossy()
  _ = parse(text) catch e { expect 1 <= e.line <= text.lines().size }
}
