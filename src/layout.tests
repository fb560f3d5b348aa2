import random
import ./case
import ./catalog { Pose }
import ./geometry { Extent, Turn }

const rules_and_buds = """
  ornament rule 12x12 quantity 99
    stem 2 M 0 6 H 12
  ornament bud 12x12 quantity 99
    stem 4 M 0 6 H 6
  ornament slash 12x12 quantity 99
    stem 1 M 0 0 L 12 12
  ornament dot 12x12 quantity 99
    dot 6 6 2
  """

const rule = 0
const bud = 1
const slash = 2
const dot = 3
const square = Extent { width: 12, height: 12 }

fn test_panel() -> Panel { Panel(Extent { width: 60, height: 90 }, square, 66) }

fn score_of(blocks: [(Int, Turn, Int, Int)]) -> Score {
  catalog = Catalog.for_one_copy(case.parse(rules_and_buds))
  var layout = Layout(catalog, test_panel())
  for (sort, turn, left, top) in blocks {
    look = catalog.looks.find_where(each => each.poses.has(Pose { sort, turn }))
      else panic("no such pose")
    layout.add(Placement { look, rect: square.at(left, top) })
  }

  layout.score()
}

test "joins earn their quality, and loose tips cost" {
  expect score_of([(rule, :upright, 1, 1), (rule, :upright, 13, 1), (bud, :upright, 25, 1)])
    == Score {
      total: 300 + 3 * ink_worth - loose_tip_cost - 17920,
      lean: 17920,
      joined_tips: 4,
      loose_tips: 1,
      quality: 300,
      vines: 1,
    }
}

test "a stem doesn't jump the thinnest spacer, or join a blank side" {
  second = each((rule, Turn.upright, 14, 1), (rule, Turn.quarter, 13, 1), (bud, Turn.half, 13, 1))
  expect score_of([(rule, :upright, 1, 1), second]) is Score { joined_tips: 0, vines: 2, .. }
}

test "thick stems don't join across a spacer, though their round ends would reach" {
  expect score_of([(bud, :half, 1, 1), (bud, :upright, 13, 1)]).joined_tips == 2
  expect score_of([(bud, :half, 1, 1), (bud, :upright, 14, 1)]).joined_tips == 0
  expect score_of([(bud, :half, 1, 1), (slash, :upright, 14, 7)]).joined_tips == 0
}

test "a stem continues through a corner" {
  expect score_of([(slash, :upright, 1, 1), (slash, :upright, 13, 13)])
    is Score { quality: 200, vines: 1, .. }
}

test "a lopsided layout loses more than a balanced one" {
  expect score_of([(dot, :upright, 0, 38), (dot, :upright, 48, 38)]).lean == 87
  expect score_of([(dot, :upright, 0, 38), (dot, :upright, 12, 38)]).lean == 9087
}

fn earned_by_dot(left: Int, top: Int) -> Int {
  score = score_of([(dot, :upright, left, top)])
  score.total + score.lean
}

test "lining the title or the panel earns a share of the framing" {
  expect earned_by_dot(1, 1) == ink_worth
  expect earned_by_dot(24, 54) == ink_worth + framing_worth / 4
  expect earned_by_dot(0, 0) == ink_worth + framing_worth * 24 / 300
}

type Slot = Int where 0 <= it <= 8

test "the cells find the same neighbors as a look at every pair" (drops: List<(u8, Slot, Slot)>) {
  catalog = Catalog.for_one_copy(case.parse(rules_and_buds))
  var layout = Layout(catalog, test_panel())
  layout.add(Placement { look: 0, rect: square.at(12, 12) })
  layout.clear()
  for (look, column, row) in drops {
    rect = square.at(6 * column, 6 * row)
    expect layout.is_free(rect) == not layout.placements.any(other => other.rect.overlaps(rect))
    if layout.is_free(rect) {
      layout.add(Placement { look: look % catalog.looks.size, rect })
    }
  }

  for placed in layout.tips {
    others = layout.tips.filter(other => other.placement != placed.placement)
    expect placed.quality == (others.map(other => join_quality(placed.tip, other.tip)).max() else 0)
  }
}

// The rest of this file scores a layout by hand, with nothing from tips.stet.
data End { block: Int, sort: Int, at: (Int, Int), outward: (Int, Int) }

fn ends_of(block: Int, pose: Pose, rect: Rect) -> List<End> {
  by_sort: List<List<(Int, Int)>> = [[(-1, 0), (1, 0)], [(-1, 0)], [(-1, -1), (1, 1)], []]
  by_sort[pose.sort].map(upright => {
    var outward = upright
    for _ in 0..pose.turn.degrees / 90 { outward = (-outward.1, outward.0) }
    at = (rect.left + 6 + 6 * outward.0, rect.top + 6 + 6 * outward.1)
    End { block, sort: pose.sort, at, outward }
  })
}

// The blocks are on a grid of 6 points, so ends either coincide or are well apart.
fn worth(a: End, b: End) -> Int {
  if a.block == b.block or a.at != b.at { return 0 }
  if a.sort == b.sort {
    return if a.outward == (-b.outward.0, -b.outward.1) { 100 } else { 25 }
  }

  sorts = [a.sort, b.sort]
  if not sorts.has(slash) { 50 } else if sorts.has(rule) { 36 } else { 18 }
}

fn count_vines(ends: [End]) -> Int {
  var labels = ends.map(end => end.block)
  for i, a in ends {
    for j, b in ends {
      if worth(a, b) > 0 {
        labels = labels.map(label => if label == labels[i] { labels[j] } else { label })
      }
    }
  }

  Set.of(labels).size
}

test "a crowded layout has the joins and vines that a count by hand gives" (seed: Int) {
  catalog = Catalog.for_one_copy(case.parse(rules_and_buds))
  var layout = Layout(catalog, test_panel()), rng = random.new(seed)
  for _ in 0..2 {
    layout.clear()
    var ends = List<End>()
    for block in 0..60 {
      pose = Pose { sort: rng.below(4), turn: Turn.all[rng.below(4)] }
      rect = square.at(6 * rng.below(9), 6 * rng.below(14))
      if not layout.is_free(rect) { continue }
      look = catalog.looks.find_where(each => each.poses.has(pose)) else panic("no such pose")
      layout.add(Placement { look, rect })
      ends.append(ends_of(block, pose, rect))
    }

    earned = ends.map(end => ends.map(other => worth(end, other)).max() else 0)
    score = layout.score()
    expect score.joined_tips == earned.count(quality => quality > 0)
    expect score.loose_tips == earned.count(quality => quality == 0)
    expect score.quality == earned.sum()
    expect score.vines == count_vines(ends)
  }
}
