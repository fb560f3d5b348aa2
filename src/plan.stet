// A plan says in words where ornaments go, so that she can alter a design or write her own.
import ./case { Copies, Sort }
import ./catalog { Pose }
import ./forme { Forme, Piece }
import ./geometry { Extent, Rect, Turn }
import ./panel { Panel, Symmetry }
import ./reading { Line, Mistake, read_extent }

// An ornament, and the line that sets it.
pub data Kept { line: Int, piece: Piece }

pub type Plan { pub readonly ornaments: List<Kept> = [], pub readonly blanks: List<Rect> = [] }

pub fn Plan.empty() -> Plan { Plan {} }

fn read_points(text: Str) -> Int {
  text.to_int() else fail Mistake { message: "expected a place in whole points, but found {text}" }
}

fn read_place(extent: Extent, across: Str, down: Str, panel: Panel, what: Str) -> Rect {
  (left, top) = (read_points(across), read_points(down))
  is_inside = 0 <= left <= panel.extent.width - extent.width
    and 0 <= top <= panel.extent.height - extent.height
  if not is_inside { fail Mistake { message: "{what} leaves the panel" } }
  extent.at(left, top)
}

// Reads the words that follow an ornament's place.
fn read_turn(words: [Str]) -> Turn {
  if words.is_empty() { return :upright }
  if words is ["turn", degrees] {
    for turn in Turn.all {
      if degrees.to_int() == turn.degrees { return turn }
    }
  }

  fail Mistake { message: "expected nothing after the place, or 'turn' and 0, 90, 180 or 270" }
}

fn Plan.refuse_overlap(self, rect: Rect, what: Str) {
  if @ornaments.first_where(kept => kept.piece.rect.overlaps(rect)) is some(other) {
    fail Mistake { message: "{what} overlaps the ornament on line {other.line}" }
  }
}

fn Plan.keep(edit self, kept: Kept, whole_case: [Sort], panel: Panel, copies: Copies) {
  Piece { pose, rect } = kept.piece
  Sort { name, quantity, .. } = whole_case[pose.sort]
  used = @ornaments.count(other => other.piece.pose.sort == pose.sort)
  if not quantity.share(copies).exceeds(used) {
    for_copies = if copies > 1 { "for {copies} copies, " } else { "" }
    fail Mistake { message: "{for_copies}that's more of {name} than the {quantity} in the case" }
  }

  if rect.overlaps(panel.title) { fail Mistake { message: "{name} overlaps the title" } }
  if @blanks.any(blank => blank.overlaps(rect)) {
    fail Mistake { message: "{name} overlaps a blank" }
  }

  @refuse_overlap(rect, name)
  @ornaments.push(kept)
}

fn Plan.read_line(edit self, line: Line, whole_case: [Sort], panel: Panel, copies: Copies) {
  words = line.words
  match words {
    [] => {}
    ["set", name, "at", across, down, ..] => {
      turn = read_turn(words[5..])
      sort = whole_case.find_where(each => each.name == name)  // A spacer's name is two words.
        else fail Mistake { message: "the case has no ornament named {name}" }
      rect = read_place(whole_case[sort].face.extent.turned(turn), across, down, panel, name)
      piece = Piece { pose: Pose { sort, turn }, rect }
      @keep(Kept { line: line.number, piece }, whole_case, panel, copies)
    }
    ["blank", size, "at", across, down] => {
      rect = read_place(read_extent(size), across, down, panel, "the blank")
      @refuse_overlap(rect, "the blank")
      @blanks.push(rect)
    }
    else => fail Mistake { message: "expected 'set NAME at X Y [turn N]' or 'blank WxH at X Y'" }
  }
}

// Fails at the first line that's wrong, by itself or beside those above it.
pub fn parse(contents: [u8], whole_case: [Sort], panel: Panel, copies: Copies = 1) -> Plan {
  var plan = Plan.empty()
  reading.each_line(contents, line => plan.read_line(line, whole_case, panel, copies))
  plan
}

fn options_text(panel: Panel, symmetry: Symmetry, copies: Copies) -> Text {
  title = panel.title
  is_centered = title.top + title.bottom == panel.extent.height
  title_top = if is_centered { "" } else { " --title-top {title.top}" }
  several = if copies > 1 { " --copies {copies}" } else { "" }
  "--panel {panel.extent} --title {title.extent()}{title_top} --symmetry {symmetry}{several}"
}

fn ornament_text(whole_case: [Sort], piece: Piece) -> Text {
  Piece { pose, rect } = piece
  turn = if pose.turn is :upright { "" } else { " turn {pose.turn.degrees}" }
  "set {whole_case[pose.sort].name} at {rect.left} {rect.top}{turn}"
}

fn reading_order(rect: Rect) -> (Int, Int) { (rect.top, rect.left) }

// The plan that's saved with a design.
pub fn text_of(forme: Forme, symmetry: Symmetry) -> Text {
  var text = "# {options_text(forme.panel, symmetry, forme.copies)}\n"
  for blank in forme.blanks.sorted_by(reading_order) {
    text.add("blank {blank.extent()} at {blank.left} {blank.top}\n")
  }

  for piece in forme.ornaments().sorted_by(each => reading_order(each.rect)) {
    text.add("{ornament_text(forme.whole_case, piece)}\n")
  }

  text
}
