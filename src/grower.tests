import ./case { Sort }
import ./panel { Symmetry }

fn wide_panel() -> Panel {
  Panel(Extent { width: 480, height: 480 }, Extent { width: 24, height: 24 })
}

// Plants once, and then continues every tip that it can.
fn grown(text: Str, symmetry: Symmetry, seed: Int) -> layout.Score? {
  whole_case = case.parse(text)
  share = Share(whole_case, copies: 1)
  catalog = Catalog(share, whole_case)
  groundwork = Groundwork { symmetry }
  var grower = try Grower.of(share, catalog, wide_panel(), groundwork)
  var rng = random.new(seed)
  var next = 0
  expect grower.plant(edit rng)
  while next < grower.layout.tips.size {
    _ = grower.continue_tip(next, 0, edit rng)
    next += 1
  }

  grower.layout.score()
}

test "a vine grows until there aren't blocks enough for another orbit" {
  score = grown("ornament rule 12x12 quantity 7\nstem 1 M 0 6 H 12", :half_turn, each(0..5))
  expect score is some(layout.Score { joined_tips: 8, loose_tips: 4, vines: 2, .. })
}

test "blocks are staggered to meet, but only if her spacers are fine enough" {
  buds =
    "ornament a 12x12 quantity 2\nstem 1 M 0 6 H 5\nornament b 24x24 quantity 2\nstem 1 M 0 12 H 5"
  expect grown("{buds}\nspacer 6x6 quantity plenty", :half_turn, 1)?.joined_tips == 4
  expect grown("{buds}\nspacer 12x12 quantity plenty", :half_turn, 1)?.joined_tips == 0
}

test "nothing grows in a mirror from a lone hand" {
  expect grown("ornament hook 12x12 quantity 8\nstem 1 M 6 12 V 3 H 2", :left_right, 0) is none
}

test "a slanting stem's sequel is set in line with it, though both stop short of their edges" {
  catalog =
    Catalog.for_one_copy(case.parse("ornament bud 12x12 quantity 4\nstem 1 M 7 11 L 11.5 6.5"))
  bud = catalog.looks[0]
  expect find_sequels(catalog, [2], bud.face.extent, bud.tips[0], 1)
    == [Placement { look: 2, rect: bud.face.extent.at(12, 0) }]
}

type Run = Int where 1 <= it <= 4
type Rise = Int where 0 <= it <= 4
type Inset = Int where 0 <= it <= 5
type Shortfall = Int where 0 <= it <= 1

// A stem that leads away from (x, y) by steps. All are in twentieths of a point.
fn stem_from(x: Int, y: Int, across: Int, down: Int, shortfall: Shortfall) -> Text {
  ends = [Int(shortfall), 25].map(n => "{F64(x + n * across) / 20.0} {F64(y + n * down) / 20.0}")
  "stem 0.5 M {ends.join(" L ")}"
}

test "a straight line that's cut across two blocks is put back together, and joins perfectly" (
  run: Run,
  rise: Rise,
  insets: [Inset; 2],
  shortfalls: [Shortfall; 2],
  motion: geometry.Motion,
) {
  // It leaves one block's right side near the top, and enters the other's left side near the
  // bottom.
  whole_case = case.parse("""
    ornament a 12x12 quantity 1
      {stem_from(240, 20 * insets[0] + 10, -run, rise, shortfalls[0])}
    ornament b 12x12 quantity 1
      {stem_from(0, 230 - 20 * insets[1], run, -rise, shortfalls[1])}
    """)
    .map(sort => Sort { ..sort, face: sort.face.moved(motion) })
  catalog = Catalog.for_one_copy(whole_case)
  looks = [0, 1].map(sort => catalog.find(whole_case[sort].face) else panic("she owns it"))
  block = Extent { width: 12, height: 12 }
  beside = block.at(12, insets[0] + insets[1] - 11).moved(motion, block)
  expect find_sequels(catalog, [looks[1]], block, catalog.looks[looks[0]].tips[0], 1)
    == [Placement { look: looks[1], rect: beside }]

  var both = Layout(catalog, wide_panel())
  both.add(Placement { look: looks[0], rect: block.at(24, 24) })
  both.add(Placement { look: looks[1], rect: beside.shifted(24, 24) })
  expect both.score().quality == 200
}
