// What reading a case and reading a plan have in common: lines of words, and mistakes in them.
import ./geometry { Extent, max_points }

// What's wrong with the line that's being read.
pub data Mistake { message: Text }

// A mistake, and the number of the line that it's on.
pub data LineError { line: Int, message: Text }

// A line without its comment. The first is number 1.
pub data Line { number: Int, words: List<Str> }

fn Line.new(number: Int, text: Str) -> Line {
  Line { number, words: text.cut('#').0.words().list() }
}

pub fn Line.error(self, message: Str) -> LineError { LineError { line: @number, message } }

const byte_order_mark = "\u{feff}"

// For a file that's known to be text. A text's `lines` drops a byte order mark too, so this accepts
// a second one, which `each_line` doesn't.
pub fn lines_of(text: Str) -> List<Line> {
  var lines = List<Line>()
  for index, content in text.trim_prefix(byte_order_mark).lines() {
    lines.push(Line(index + 1, content))
  }

  lines
}

// For a file that may not be text. Fails at the first line that isn't, or that `handle` refuses.
pub fn each_line(contents: [u8], handle: fn(Line) fails Mistake) {
  for index, content in (contents.strip_prefix(byte_order_mark) else contents).lines() {
    text = content.utf8() else fail LineError { line: index + 1, message: "it isn't UTF-8 text" }
    line = Line(index + 1, text)
    handle(line) catch mistake { fail line.error(mistake.message) }
  }
}

pub fn read_extent(text: Str) -> Extent {
  geometry.parse_extent(text) else fail Mistake {
    message: "expected a size such as 24x12, in whole points from 1 to {max_points}",
  }
}
