import ./case
import ./panel { Panel }

// As it prints: an ornament, the title, and then two spacers standing side by side.
fn sample_diagram(turn: Turn) -> Text {
  sorts = case.parse(
    "spacer 12x6 quantity 3\nornament a<b 12x12 quantity 2\ndot 2 1 0.5\nspacer 1x1 quantity 1"
  )
  var forme = Forme(
    Frozen.of(sorts),
    Panel(Extent { width: 36, height: 12 }, Extent { width: 12, height: 12 }),
  )
  expect forme.set(Pose { sort: 1, turn }, 0, 0)
  for left in [24, 30] { expect forme.set(Pose { sort: 0, turn: :quarter }, left, 0) }
  diagram_svg(forme, "Design 1")
}

fn lines_from(svg: Str, start: Str) -> List<Text> {
  svg.lines().filter_map(line => "{try line.strip_prefix(start)}")
}

test "every piece is on the opposite side from where it prints" {
  expect lines_from(sample_diagram(:upright), "<rect class=") == [
    "'title' x='12' y='0' width='12' height='12'",
    "'ornament' x='24' y='0' width='12' height='12'",
    "'spacer' x='6' y='0' width='6' height='12'",
    "'spacer' x='0' y='0' width='6' height='12'",
    "'ornament' x='52' y='0' width='12' height='12'",  // in the pick list
  ]
}

test "a face is mirrored, so a block that prints turned clockwise lies turned the other way" {
  (turn, dot, foot) = each(
    (Turn.upright, "cx='10' cy='1'", "M 33.6 11.3 L 26.4 11.3"),
    (Turn.quarter, "cx='1' cy='2'", "M 35.3 2.4 L 35.3 9.6"),
    (Turn.half, "cx='2' cy='11'", "M 26.4 0.7 L 33.6 0.7"),
    (Turn.three_quarters, "cx='11' cy='10'", "M 24.7 9.6 L 24.7 2.4"),
  )

  expect lines_from(sample_diagram(turn), "<svg x='24' y='0'")[0].contains(dot)
  expect lines_from(sample_diagram(turn), "<path class='foot'")[0].contains(foot)
}

test "the pick list counts the sorts that are used, and no others" {
  svg = sample_diagram(:upright)
  expect svg.contains(each(">spacer 12x6: 2 of 3<", ">a&lt;b: 1 of 2<"))
  expect not svg.contains("spacer 1x1")
  expect svg.count(">12x6<") == 2
}

test "for several copies, the pick list counts them all, and the chase shows one" {
  sorts = case.parse("ornament a 12x12 quantity 7\ndot 2 1 0.5\nspacer 12x6 quantity plenty")
  panel = Panel(Extent { width: 36, height: 12 }, Extent { width: 12, height: 12 })
  var forme = Forme(Frozen.of(sorts), panel, copies: 3)
  expect forme.set(Pose { sort: 0, turn: :upright }, 0, 0)
  for left in [24, 30] { expect forme.set(Pose { sort: 1, turn: :quarter }, left, 0) }
  svg = diagram_svg(forme, "Design 1")
  expect svg.contains(each(">a: 3 of 7<", ">spacer 12x6: 6 of plenty<", ">Set 3 copies.<"))
  expect lines_from(svg, "<rect class=") == lines_from(sample_diagram(:upright), "<rect class=")
  expect not sample_diagram(:upright).contains("copies")
}

// In the order that they're drawn, which is the chase and then the pick list.
fn keys_in(svg: Str) -> List<Text> {
  lines_from(svg, "  fill='#fff'>").map(line => "{line.trim_suffix("</text>")}")
}

test "a key counts the ornaments that she lists, used or not, and no spacers" {
  sorts = case.parse("""
    spacer 6x6 quantity 1
    ornament lost 6x6 quantity 0
      dot 1 1 1
    ornament second 6x6 quantity 1
      dot 2 1 1
    spacer 12x6 quantity 1
    ornament twin 6x6 quantity 2
      dot 2 1 1
    """)
  var forme =
    Forme(Frozen.of(sorts), Panel(Extent { width: 48, height: 6 }, Extent { width: 12, height: 6 }))
  for i, sort in [4, 2, 4] { expect forme.set(Pose { sort, turn: :half }, 6 * i, 0) }
  expect keys_in(diagram_svg(forme, "Design 1")) == ["3", "2", "3", "2", "3"]
}

test "a key of three digits is made smaller, to stay on its disk" {
  sorts =
    case.parse(List.filled_by(100, i => "ornament a{i} 12x12 quantity 1\ndot 1 1 1").join("\n"))
  var forme = Forme(
    Frozen.of(sorts),
    Panel(Extent { width: 36, height: 12 }, Extent { width: 12, height: 12 }),
  )
  (key, size) = each((99, "4.5"), (100, "3"))
  expect forme.set(Pose { sort: key - 1, turn: :upright }, 0, 0)
  svg = diagram_svg(forme, "Design 1")
  expect svg.count("font-size='{size}' text-anchor='middle'\n  fill='#fff'>{key}<") == 2
}
