// The printer's case: every sort of block that she owns, and the text file that describes it.
import ./curves { Curve, PathError }
import ./face { Dot, Face, Stem }
import ./geometry { Extent, Point, max_points, mirror }
import ./reading { Line, Mistake, read_extent }

pub type Quantity = only(Size) | plenty

pub Quantity is Shown {
  fn text(self) -> Text {
    match self {
      :only(count) => "{count}"
      :plenty => "plenty"
    }
  }
}

pub fn Quantity.exceeds(self, used: Int) -> Bool {
  match self {
    :only(count) => count > used
    :plenty => true
  }
}

// How many of one panel are locked up and printed together.
pub type Copies = Int where 1 <= it <= 64

// What each copy may use, if they're all to be set alike.
pub fn Quantity.share(self, copies: Copies) -> Quantity {
  // The shares don't come to more than she owns, and too few are left over to give each another.
  claim if self is :only(owned) {
    result is :only(part) and 0 <= owned - copies * part < copies
  } else {
    result is :plenty
  }

  match self {
    :only(count) => :only(count / copies)
    :plenty => :plenty
  }
}

// A kind of block. A spacer is a sort whose face is blank.
pub data Sort { name: Text, quantity: Quantity, face: Face }

pub fn Sort.is_spacer(self) -> Bool {
  // The claims about symmetry and keys let spacers off, so nothing that prints may pass for one.
  claim result == (@face.stems.size + @face.leaves.size + @face.dots.size == 0)

  @face.is_blank()
}

const usual_spacer_sides = [48, 36, 24, 18, 12, 6, 3, 2, 1]

fn spacer(extent: Extent, quantity: Quantity) -> Sort {
  long_way = if extent.width < extent.height { extent.turned(:quarter) } else { extent }
  Sort { name: "spacer {long_way}", quantity, face: Face { extent: long_way } }
}

fn usual_spacers() -> List<Sort> {
  var spacers = List<Sort>()
  for i, width in usual_spacer_sides {
    for height in usual_spacer_sides[i..] {
      spacers.push(spacer(Extent { width, height }, :plenty))
    }
  }

  spacers
}

fn read_count(text: Str) -> Quantity {
  if text.to_int() is some(number) and Size.of(number) is some(count) { return :only(count) }
  fail Mistake { message: "expected a quantity of 0 or more, but found {text}" }
}

fn read_thickness(text: Str, what: Str) -> Int {
  if curves.parse_fine(text) is some(fine) and fine > 0 { return fine }
  fail Mistake { message: "expected {what} in points, above 0 and up to {max_points}" }
}

fn read_path(face: Face, text: Str) -> List<Curve> {
  path = curves.parse_path(text) catch PathError { message } { fail Mistake { message } }
  if path.is_empty() { fail Mistake { message: "the path draws nothing" } }
  if not path.all(curve => curve.stays_in(face.fine_extent().at(0, 0))) {
    fail Mistake { message: "the path leaves its {face.extent} block" }
  }

  path
}

fn read_center(face: Face, across: Str, down: Str) -> Point {
  box = face.fine_extent()
  if curves.parse_fine(across) is some(x) and curves.parse_fine(down) is some(y) {
    if 0 <= x <= box.width and 0 <= y <= box.height { return Point { x, y } }
  }

  fail Mistake { message: "expected a center on the {face.extent} block" }
}

// Adds what one line says is on an ornament's face.
fn engrave(edit face: Face, words: [Str], earlier: [Sort]) {
  match words {
    ["stem", thickness, ..] => {
      weight = read_thickness(thickness, "the stem's weight")
      for curve in read_path(face, words[2..].join(" ")) { face.stems.push(Stem { weight, curve }) }
    }
    ["leaf", ..] => {
      outline = read_path(face, words[1..].join(" "))
      if not curves.is_closed(outline) {
        fail Mistake { message: "close the leaf's outline with Z" }
      }

      face.leaves.push(outline)
    }
    ["dot", x, y, radius] => {
      center = read_center(face, x, y)
      face.dots.push(Dot { center, radius: read_thickness(radius, "the dot's radius") })
    }
    ["mirror", "of", name] => {
      other = earlier.first_where(sort => sort.name == name)
        else fail Mistake { message: "no ornament above this one is named {name}" }
      if other.face.extent != face.extent {
        fail Mistake { message: "{name} is {other.face.extent}, so its mirror image must be too" }
      }

      reflected = other.face.moved(mirror)
      face.stems.extend(reflected.stems)
      face.leaves.extend(reflected.leaves)
      face.dots.extend(reflected.dots)
    }
    else => fail Mistake {
      message: "expected 'stem WEIGHT PATH', 'leaf PATH', 'dot X Y RADIUS' or 'mirror of NAME'",
    }
  }
}

fn read_heading(words: [Str]) -> Sort {
  match words {
    ["ornament", name, size, "quantity", count] => Sort {
      name,
      quantity: read_count(count),
      face: Face { extent: read_extent(size) },
    }
    ["spacer", size, "quantity", "plenty"] => spacer(read_extent(size), :plenty)
    ["spacer", size, "quantity", count] => spacer(read_extent(size), read_count(count))
    else => fail Mistake {
      message: "expected 'ornament NAME WxH quantity N' or 'spacer WxH quantity N'",
    }
  }
}

// A sort's heading, and the lines below it.
data Entry { heading: Line, strokes: List<Line> = [] }

fn split_entries(text: Str) -> List<Entry> {
  var entries = List<Entry>()
  for line in reading.lines_of(text) {
    keyword = line.words.first() else continue
    if keyword is "ornament" | "spacer" or entries.is_empty() {
      entries.push(Entry { heading: line })
    } else {
      entries[entries.size - 1].strokes.push(line)
    }
  }

  entries
}

fn read_sort(entry: Entry, earlier: [Sort]) -> Sort {
  heading = entry.heading
  var sort = read_heading(heading.words) catch e { fail heading.error(e.message) }
  if earlier.any(other => other.name == sort.name) {
    fail heading.error("{sort.name} is listed twice")
  }

  if sort.name.char_list().any(letter => letter.is_unsafe_to_print()) {
    fail heading.error("a name can't have control characters")
  }

  is_ornament = heading.words[0] == "ornament"
  for line in entry.strokes {
    if not is_ornament { fail line.error("a spacer has no strokes") }
    engrave(edit sort.face, line.words, earlier) catch e { fail line.error(e.message) }
  }

  if is_ornament and sort.face.is_blank() { fail heading.error("{sort.name} has no strokes") }
  sort
}

// Returns the sorts in the order listed. A case that lists no spacers gets plenty of the usual
// ones.
pub fn parse(text: Str) -> List<Sort> {
  var sorts = List<Sort>()
  for entry in split_entries(text) {
    sort = read_sort(entry, sorts)
    sorts.push(sort)
  }

  if not sorts.any(sort => sort.is_spacer()) { sorts.append(usual_spacers()) }
  sorts
}
