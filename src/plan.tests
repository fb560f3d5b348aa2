import ./reading { LineError }

fn size(width: Int, height: Int) -> Extent { Extent { width, height } }

test "the options give the title's top only if it isn't centered" {
  expect options_text(Panel(size(48, 36), size(24, 12), 12), :four_way, copies: 1)
    == "--panel 48x36 --title 24x12 --symmetry four-way"
  top = each(0, 12, 13)
  expect options_text(Panel(size(48, 37), size(24, 12), top), :left_right, copies: 1)
    == "--panel 48x37 --title 24x12 --title-top {top} --symmetry left-right"
}

test "the options end with the copies, if there are several" {
  expect options_text(Panel(size(48, 36), size(24, 12), 0), :left_right, copies: 12)
    == "--panel 48x36 --title 24x12 --title-top 0 --symmetry left-right --copies 12"
}

const small_case = """
  ornament bar 12x6 quantity 2
    stem 1 M 0 3 H 12
  ornament twin 12x6 quantity 9
    stem 1 M 0 3 H 12
  ornament lost 6x6 quantity 0
    dot 3 3 1
  spacer 6x6 quantity plenty
  """

// The title runs from 12 to 36 across, and from 12 to 24 down.
fn parsed(contents: [u8], copies: Copies = 1) -> Plan {
  parse(contents, case.parse(small_case), Panel(size(48, 36), size(24, 12)), copies)
}

test "a plan is read past its comments and empty lines, and a turned block lies on its side" {
  plan = parsed(
    "\u{feff}# Mine\r\n\r\n set\ttwin at 42 24  turn 270# a corner\r\nset bar at 0 0\nblank 6x3 at 12 1"
  )
  expect plan.ornaments == [
    Kept {
      line: 3,
      piece: Piece { pose: Pose { sort: 1, turn: :three_quarters }, rect: size(6, 12).at(42, 24) },
    },
    Kept {
      line: 4,
      piece: Piece { pose: Pose { sort: 0, turn: :upright }, rect: size(12, 6).at(0, 0) },
    },
  ]
  expect plan.blanks == [size(6, 3).at(12, 1)]
}

test "blanks may overlap each other and the title" {
  expect parsed("blank 48x36 at 0 0\nblank 20x20 at 1 1\nblank 20x20 at 1 1").blanks.size == 3
}

fn mistake(text: Str) -> Text? {
  _ = parsed(text) catch LineError { line, message } { return "{line}: {message}" }
  none
}

test mistake {
  "put bar at 0 0"                    => "1: expected 'set NAME at X Y [turn N]' or 'blank WxH at X Y'"
  "set bar at 0"                      => "1: expected 'set NAME at X Y [turn N]' or 'blank WxH at X Y'"
  "blank 6x6 at 0 0 turn 90"          => "1: expected 'set NAME at X Y [turn N]' or 'blank WxH at X Y'"
  "set bar at 0 1.5"                  => "1: expected a place in whole points, but found 1.5"
  "set bar at 0 0 turn 360"           => "1: expected nothing after the place, or 'turn' and 0, 90, 180 or 270"
  "set bar at 0 0 turn 0 0"           => "1: expected nothing after the place, or 'turn' and 0, 90, 180 or 270"
  "blank 0x6 at 0 0"                  => "1: expected a size such as 24x12, in whole points from 1 to 10000"
  "set rose at 0 0"                   => "1: the case has no ornament named rose"
  "set spacer at 0 0"                 => "1: the case has no ornament named spacer"
  "set bar at 36 30 turn 0"           => none
  "set bar at 36 30 turn 90"          => "1: bar leaves the panel"
  "set bar at 37 0"                   => "1: bar leaves the panel"
  "set bar at -1 0"                   => "1: bar leaves the panel"
  "set bar at 0 9223372036854775807"  => "1: bar leaves the panel"
  "blank 49x1 at 0 0"                 => "1: the blank leaves the panel"
  "set lost at 0 0"                   => "1: that's more of lost than the 0 in the case"
  "set bar at 1 7"                    => "1: bar overlaps the title"
  "set bar at 0 0\nset twin at 11 5"  => "2: twin overlaps the ornament on line 1"
  "set bar at 0 0\nblank 1x1 at 11 5" => "2: the blank overlaps the ornament on line 1"
  "blank 1x1 at 11 5\nset bar at 0 0" => "2: bar overlaps a blank"
}

test "a sort runs out though another prints alike, and a later mistake isn't reported first" {
  expect mistake("set bar at 0 0\nset bar at 12 0\n\nset bar at 24 0 turn 180\nnonsense")
    == "4: that's more of bar than the 2 in the case"
}

test "each line takes a block for every copy" {
  twins = "set twin at 0 0\nset twin at 12 0\nset twin at 24 0"
  expect parsed(twins, copies: 3).ornaments.size == 3
  expect parsed(twins, copies: 4) fails LineError {
    line: 3,
    message: "for 4 copies, that's more of twin than the 9 in the case",
  }

  expect parsed(twins, copies: 10) fails LineError { line: 1, .. }
}

test "a line that isn't text is named too" {
  expect parsed(['\n', 0xff]) fails LineError { line: 2, .. }
}

test "a mistake is reported before a later line that isn't text" {
  expect parsed(['x', '\n', 0xff]) fails LineError { line: 1, .. }
}

test "a plan may start with only one byte order mark" {
  expect parsed("\u{feff}\u{feff}set bar at 0 0") fails LineError { line: 1, .. }
}

test "a saved plan lists blanks and then ornaments in reading order, and no spacers" {
  blanks = [size(6, 3).at(0, 33), size(20, 2).at(20, 11)]
  var forme = Forme(Frozen.of(case.parse(small_case)), Panel(size(48, 36), size(24, 12)), blanks)
  expect forme.set(Pose { sort: 0, turn: :quarter }, 0, 6)
  expect forme.set(Pose { sort: 3, turn: :upright }, 0, 0)
  expect forme.set(Pose { sort: 0, turn: :half }, 36, 0)
  expect forme.set(Pose { sort: 1, turn: :upright }, 6, 0)
  expect text_of(forme, :half_turn).lines() == [
    "# --panel 48x36 --title 24x12 --symmetry half-turn",
    "blank 20x2 at 20 11",
    "blank 6x3 at 0 33",
    "set twin at 6 0",
    "set bar at 36 0 turn 180",
    "set bar at 0 6 turn 90",
  ]
}
