import ./case
import ./catalog { Pose }
import ./geometry { Extent, Turn }

const rules_and_buds = """
  ornament rule 12x12 quantity 99
    stem 2 M 0 6 H 12
  ornament bud 12x12 quantity 99
    stem 4 M 0 6 H 6
  ornament slash 12x12 quantity 99
    stem 1 M 0 0 L 12 12
  ornament dot 12x12 quantity 99
    dot 6 6 2
  """

const rule = 0
const bud = 1
const slash = 2
const dot = 3
const square = Extent { width: 12, height: 12 }

fn test_panel() -> Panel { Panel(Extent { width: 60, height: 90 }, square, 66) }

fn score_of(blocks: [(Int, Turn, Int, Int)]) -> Score {
  catalog = Catalog(case.parse(rules_and_buds))
  var layout = Layout(catalog, test_panel())
  for (sort, turn, left, top) in blocks {
    look = catalog.looks.find_where(each => each.poses.has(Pose { sort, turn }))
      else panic("no such pose")
    layout.add(Placement { look, rect: square.at(left, top) })
  }

  layout.score()
}

test "joins earn their quality, and loose tips cost" {
  expect score_of([(rule, :upright, 1, 1), (rule, :upright, 13, 1), (bud, :upright, 25, 1)])
    == Score {
      total: 300 + 3 * ink_worth - loose_tip_cost - 17920,
      lean: 17920,
      joined_tips: 4,
      loose_tips: 1,
      quality: 300,
      vines: 1,
    }
}

test "a stem doesn't jump the thinnest spacer, or join a blank side" {
  second = each((rule, Turn.upright, 14, 1), (rule, Turn.quarter, 13, 1), (bud, Turn.half, 13, 1))
  expect score_of([(rule, :upright, 1, 1), second]) is Score { joined_tips: 0, vines: 2, .. }
}

test "a stem continues through a corner" {
  expect score_of([(slash, :upright, 1, 1), (slash, :upright, 13, 13)])
    is Score { quality: 200, vines: 1, .. }
}

test "a lopsided layout loses more than a balanced one" {
  expect score_of([(dot, :upright, 0, 38), (dot, :upright, 48, 38)]).lean == 87
  expect score_of([(dot, :upright, 0, 38), (dot, :upright, 12, 38)]).lean == 9087
}

fn earned_by_dot(left: Int, top: Int) -> Int {
  score = score_of([(dot, :upright, left, top)])
  score.total + score.lean
}

test "lining the title or the panel earns a share of the framing" {
  expect earned_by_dot(1, 1) == ink_worth
  expect earned_by_dot(24, 54) == ink_worth + framing_worth / 4
  expect earned_by_dot(0, 0) == ink_worth + framing_worth * 24 / 300
}

type Slot = Int where 0 <= it <= 8

test "the cells find the same neighbors as a look at every pair" (drops: List<(u8, Slot, Slot)>) {
  catalog = Catalog(case.parse(rules_and_buds))
  var layout = Layout(catalog, test_panel())
  layout.add(Placement { look: 0, rect: square.at(12, 12) })
  layout.clear()
  for (look, column, row) in drops {
    rect = square.at(6 * column, 6 * row)
    expect layout.is_free(rect) == not layout.placements.any(other => other.rect.overlaps(rect))
    if layout.is_free(rect) {
      layout.add(Placement { look: look % catalog.looks.size, rect })
    }
  }

  for placed in layout.tips {
    others = layout.tips.filter(other => other.placement != placed.placement)
    expect placed.quality == (others.map(other => join_quality(placed.tip, other.tip)).max() else 0)
  }
}
