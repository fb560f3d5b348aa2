fn wide_panel() -> Panel {
  Panel(Extent { width: 480, height: 480 }, Extent { width: 24, height: 24 })
}

// Plants once, and then continues every tip that it can.
fn grown(text: Str, symmetry: Symmetry, seed: Int) -> layout.Score? {
  sorts = case.parse(text)
  catalog = Catalog(sorts)
  var grower = try Grower.of(sorts, catalog, wide_panel(), symmetry)
  var rng = random.new(seed)
  var next = 0
  expect grower.plant(edit rng)
  while next < grower.layout.tips.size {
    _ = grower.continue_tip(next, 0, edit rng)
    next += 1
  }

  grower.layout.score()
}

test "a vine grows until there aren't blocks enough for another orbit" {
  score = grown("ornament rule 12x12 quantity 7\nstem 1 M 0 6 H 12", :half_turn, each(0..5))
  expect score is some(layout.Score { joined_tips: 8, loose_tips: 4, vines: 2, .. })
}

test "blocks are staggered to meet, but only if her spacers are fine enough" {
  buds =
    "ornament a 12x12 quantity 2\nstem 1 M 0 6 H 5\nornament b 24x24 quantity 2\nstem 1 M 0 12 H 5"
  expect grown("{buds}\nspacer 6x6 quantity plenty", :half_turn, 1)?.joined_tips == 4
  expect grown("{buds}\nspacer 12x12 quantity plenty", :half_turn, 1)?.joined_tips == 0
}

test "nothing grows in a mirror from a lone hand" {
  expect grown("ornament hook 12x12 quantity 8\nstem 1 M 6 12 V 3 H 2", :left_right, 0) is none
}

test "a slanting stem's sequel is set in line with it, though both stop short of their edges" {
  catalog = Catalog(case.parse("ornament bud 12x12 quantity 4\nstem 1 M 7 11 L 11.5 6.5"))
  bud = catalog.looks[0]
  expect find_sequels(catalog, [2], bud.face.extent, bud.tips[0], 1)
    == [Placement { look: 2, rect: bud.face.extent.at(12, 0) }]
}
