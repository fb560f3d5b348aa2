import ./geometry { Extent, Turn }

const hooks = """
  ornament left 12x12 quantity 2
    stem 1 M 6 12 V 3 H 2
  ornament right 12x12 quantity 1
    mirror of left
  spacer 12x6 quantity plenty
  """

// A row of five squares, with the title in the middle one.
fn row() -> Forme {
  Forme(
    Frozen.of(case.parse(hooks)),
    Panel(Extent { width: 60, height: 12 }, Extent { width: 12, height: 12 }),
  )
}

fn left_hook(turn: Turn = :upright) -> Pose { Pose { sort: 0, turn } }
const right_hook = Pose { sort: 1, turn: :upright }
const standing_spacer = Pose { sort: 2, turn: :quarter }

test "a block can't overhang the panel, the title or another block" {
  var forme = row()
  expect forme.set(left_hook(), 0, 0)
  expect not forme.set(left_hook(), each(-12, 11, 13, 35, 49), 0)
  expect not forme.set(left_hook(), 12, each(-1, 1))
  expect forme.set(left_hook(), 12, 0)
}

test "only a spacer may lie on a blank, and it may run past the edge" {
  var forme = Forme(row().whole_case, row().panel, [Extent { width: 1, height: 1 }.at(11, 11)])
  expect not forme.set(left_hook(), each(0, 11), 0)
  expect forme.set(left_hook(), 12, 0) and forme.set(standing_spacer, 6, 0)
}

test "a sort runs out however its blocks are turned" {
  var forme = row()
  expect forme.set(left_hook(), 0, 0) and forme.set(left_hook(:half), 12, 0)
  expect not forme.set(left_hook(each(Turn.all)), 36, 0)
  expect forme.set(right_hook, 36, 0)
}

test "a block is set only if she has one for every copy" {
  var forme = Forme(row().whole_case, row().panel, copies: 2)
  expect forme.set(left_hook(), 0, 0) and forme.set(standing_spacer, 12, 0)
  expect not forme.set(each(left_hook(), right_hook), 36, 0)
}

test "a forme is full only once its last gap is filled" {
  var forme = row()
  for left in [0, 6, 12, 18, 36, 42, 48, 54] {
    expect not forme.is_full()
    expect forme.set(standing_spacer, left, 0)
  }

  expect forme.is_full()
}

fn symmetries(first: Pose, last: Pose, at: Int = 48) -> List<Symmetry> {
  var forme = row()
  expect forme.set(first, 0, 0) and forme.set(last, at, 0) and forme.set(standing_spacer, 12, 0)
  Symmetry.all.filter(symmetry => forme.has_symmetry(symmetry))
}

test "a reflection takes both hands of a pair, and a half turn takes two of one hand" {
  expect symmetries(left_hook(), right_hook) == [:left_right]
  expect symmetries(left_hook(), left_hook(:half)) == [:half_turn]
  expect symmetries(left_hook(), left_hook(each(:upright, :quarter, :three_quarters))).is_empty()
  expect symmetries(left_hook(), right_hook, at: 47).is_empty()
}

// Whether one block, and the mirror image of another, make a left-right design.
fn is_true_pair(left: Str, other: Str) -> Bool {
  sorts = case.parse("""
    ornament left 12x12 quantity 1
    {left}
    ornament other 12x12 quantity 0
    {other}
    ornament right 12x12 quantity 1
    mirror of other
    """)
  var forme = Forme(Frozen.of(sorts), row().panel)
  expect forme.set(Pose { sort: 0, turn: :half }, 0, 0)
  expect forme.set(Pose { sort: 2, turn: :half }, 48, 0)
  forme.has_symmetry(:left_right)
}

test "two blocks aren't a pair just because their control points mirror each other" {
  (leaf, hole) = ("M 2 1 H 5 V 5 L 2 4 Z", "M 3 2 H 4 V 3 Z")
  (strokes, near_miss): (Text, Text) = each(
    ("stem 1 M 2 2 L 4 3", "stem 1.001 M 2 2 L 4 3"),
    ("stem 1 M 2 2 H 4 V 3", "stem 1 M 2 2 Q 4 2 4 3"),
    ("stem 1 M 2 2 H 4 V 3", "stem 1 M 4 2 H 2 L 4 3"),
    ("stem 1 M 2 2 C 4 2 4 3 3 4", "stem 1 M 2 2 C 4 3 4 2 3 4"),
    ("stem 1 M 2 2 H 4\nstem 2 M 2 5 H 4", "stem 2 M 2 2 H 4\nstem 1 M 2 5 H 4"),
    ("leaf {leaf}", "leaf M 2 1 L 5 5 V 1 L 2 4 Z"),
    ("leaf {leaf}", "stem 1 {leaf}"),
    ("leaf {leaf} {hole}", "leaf {leaf}\nleaf {hole}"),
    ("leaf {leaf} {hole} {hole}", "leaf {leaf} {leaf} {hole}"),
    ("dot 2 1 0.5", "dot 2 1 0.501"),
  )

  expect is_true_pair(strokes, strokes) and is_true_pair(near_miss, near_miss)
  expect not is_true_pair(strokes, near_miss) and not is_true_pair(near_miss, strokes)
}
