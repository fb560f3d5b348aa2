import ./geometry { Extent, Turn }

const hooks = """
  ornament left 12x12 quantity 2
    stem 1 M 6 12 V 3 H 2
  ornament right 12x12 quantity 1
    mirror of left
  spacer 12x6 quantity plenty
  """

// A row of five squares, with the title in the middle one.
fn row() -> Forme {
  Forme(
    Frozen.of(case.parse(hooks)),
    Panel(Extent { width: 60, height: 12 }, Extent { width: 12, height: 12 }),
  )
}

fn left_hook(turn: Turn = :upright) -> Pose { Pose { sort: 0, turn } }
const right_hook = Pose { sort: 1, turn: :upright }
const standing_spacer = Pose { sort: 2, turn: :quarter }

test "a block can't overhang the panel, the title or another block" {
  var forme = row()
  expect forme.set(left_hook(), 0, 0)
  expect not forme.set(left_hook(), each(-12, 11, 13, 35, 49), 0)
  expect not forme.set(left_hook(), 12, each(-1, 1))
  expect forme.set(left_hook(), 12, 0)
}

test "a sort runs out however its blocks are turned" {
  var forme = row()
  expect forme.set(left_hook(), 0, 0) and forme.set(left_hook(:half), 12, 0)
  expect not forme.set(left_hook(each(Turn.all)), 36, 0)
  expect forme.set(right_hook, 36, 0)
}

test "a forme is full only once its last gap is filled" {
  var forme = row()
  for left in [0, 6, 12, 18, 36, 42, 48, 54] {
    expect not forme.is_full()
    expect forme.set(standing_spacer, left, 0)
  }

  expect forme.is_full()
}

fn symmetries(first: Pose, last: Pose, at: Int = 48) -> List<Symmetry> {
  var forme = row()
  expect forme.set(first, 0, 0) and forme.set(last, at, 0) and forme.set(standing_spacer, 12, 0)
  Symmetry.all.filter(symmetry => forme.has_symmetry(symmetry))
}

test "a reflection takes both hands of a pair, and a half turn takes two of one hand" {
  expect symmetries(left_hook(), right_hook) == [:left_right]
  expect symmetries(left_hook(), left_hook(:half)) == [:half_turn]
  expect symmetries(left_hook(), left_hook(each(:upright, :quarter, :three_quarters))).is_empty()
  expect symmetries(left_hook(), right_hook, at: 47).is_empty()
}
