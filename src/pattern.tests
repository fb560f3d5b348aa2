import ./case

const hook = "ornament hook 12x12 quantity 8\nstem 1 M 6 12 V 3 H 2\n"
const other_hand = "ornament other 12x12 quantity 8\nmirror of hook\n"
const bud = "ornament bud 12x12 quantity 8\nstem 1 M 6 12 V 3\n"

// How many blocks it takes to set the first sort here, upright, in a 60-point square.
fn orbit_size(text: Str, symmetry: Symmetry, left: Int, top: Int) -> Int? {
  pattern =
    Pattern(Catalog.for_one_copy(case.parse(text)), Extent { width: 60, height: 60 }, symmetry)
  pattern.orbit(Placement { look: 0, rect: Extent { width: 12, height: 12 }.at(left, top) })?.size
}

test "a lone hand can be turned but not reflected" {
  expect orbit_size(hook, :half_turn, 12, 0) == 2
  expect orbit_size(hook, :pinwheel, 12, 0) == 4
  expect orbit_size(hook, each(:left_right, :top_bottom, :four_way, :eight_way), 12, 0) is none
  expect orbit_size(hook + other_hand, :eight_way, 12, 0) == 8
}

test "only a symmetrical block can straddle an axis, and only if it's centered" {
  expect orbit_size(bud, :left_right, 24, 0) == 1
  expect orbit_size(bud, :four_way, 24, 0) == 2
  expect orbit_size(bud, :left_right, 23, 0) is none
  expect orbit_size(bud, :top_bottom, 0, 24) is none
  expect orbit_size(hook + other_hand, :left_right, 24, 0) is none
}
