import ./case
import ./geometry { Extent }
import ./panel { Symmetry }
import ./plan

const border = """
  ornament bend 12x12 quantity 4
    stem 1 M 6 12 V 6 H 12
  ornament rule 12x12 quantity 14
    stem 1 M 0 6 H 12
  """

// Searches a panel of 6 by 5 squares, whose title leaves a ring of 18 squares.
fn best_ring(text: Str, symmetry: Symmetry, seed: Int = 1, kept: Str = "") -> Proposal? {
  whole_case = case.parse(text)
  panel = Panel(Extent { width: 72, height: 60 }, Extent { width: 48, height: 36 })
  var rng = random.new(seed)
  share = Share(whole_case, copies: 1)
  catalog = Catalog(share, whole_case)
  groundwork = Groundwork(share, catalog, panel, plan.parse(kept, whole_case, panel), symmetry)
  run(share, catalog, panel, groundwork, 1000, edit rng)
}

test "it finds the one border that has no loose tip, with no block to spare" {
  found = best_ring(
    "{border}\nspacer 12x12 quantity 0",
    each(:four_way, :left_right, :half_turn),
    each(1..=3),
  )
  expect found?.score is some(Score { joined_tips: 36, loose_tips: 0, quality: 3600, vines: 1, .. })
}

test "it sets an ornament that spoils the score if that's the only way to fill the panel" {
  crosses =
    "ornament cross 12x12 quantity 18\nstem 1 M 0 6 H 12 M 6 0 V 12 M 0 0 L 12 12 M 12 0 L 0 12"
  expect best_ring("{crosses}\nspacer 12x12 quantity 0", :four_way)?.ornaments.size == 18
}

test "it leaves gaps of the shape that her spacers have" {
  found = best_ring("ornament dot 12x12 quantity 8\ndot 6 6 2\nspacer 36x12 quantity 4", :half_turn)
  expect found?.ornaments.size == 6 and found?.spacers.size == 4
}

test "it finds nothing if her metal can't fill the panel, or no ornament fits" {
  expect best_ring("ornament dot 12x12 quantity 8\ndot 6 6 2\nspacer 12x12 quantity 9", :half_turn)
    is none
  expect best_ring("ornament dot 13x13 quantity 8\ndot 6.5 6.5 2", :half_turn) is none
}

test "it joins its own blocks to those that are kept" {
  found = best_ring(border, :four_way, kept: "set rule at 24 0")
  expect found?.score is some(Score { joined_tips: 36, loose_tips: 0, vines: 1, .. })
}

test "it keeps off a blank that's on just one side" {
  dots = "ornament dot 12x12 quantity 18\ndot 6 6 2\nspacer 12x12 quantity plenty"
  found = best_ring(dots, :half_turn, kept: "blank 1x1 at 71 0") else panic("no layout")
  expect found.spacers.map(each => (each.rect.left, each.rect.top)) == [(60, 0), (0, 48)]
}

test "it adds nothing to a plan that nothing improves, unless the spacers need it to" {
  (spacers, ornaments) = each((16, 2), (14, 4))
  text = """
    ornament dot 12x12 quantity 2
      dot 6 6 2
    ornament burr 12x12 quantity 2
      stem 1 M 0 6 H 12 M 6 0 V 12 M 0 0 L 12 12 M 12 0 L 0 12
    spacer 12x12 quantity {spacers}
    """
  expect best_ring(text, :half_turn, kept: "set dot at 0 0")?.ornaments.size == ornaments
}

test "it can leave a kept tip loose, and plant elsewhere, if continuing it would spoil the score" {
  text = """
    ornament bud 12x12 quantity 2
      stem 1 M 6 6 H 12
    ornament burr 12x12 quantity 2
      stem 1 M 0 6 H 12 M 6 0 V 12 M 0 0 L 12 12 M 12 0 L 0 12
    ornament dot 12x12 quantity 2
      dot 6 6 2
    """
  found = best_ring(text, :half_turn, kept: "set bud at 0 0")
  expect found?.ornaments.size == 4 and found?.score.loose_tips == 2
}

const vine_case: Str = embed "../examples/vine.case"

// The spare spacer lets blocks be staggered by 6 points, which nearly always leaves a gap.
test "a search that sets out with a layout that can't be filled still finds one that can" {
  set_time_limit(120s)
  spacers = "spacer 12x12 quantity plenty\nspacer 18x18 quantity 1"
  whole_case = case.parse(vine_case).filter(sort => not sort.is_spacer()) + case.parse(spacers)
  panel = Panel(Extent { width: 216, height: 288 }, Extent { width: 96, height: 120 })
  share = Share(whole_case, copies: 1)
  catalog = Catalog(share, whole_case)
  groundwork = Groundwork { symmetry: each(:half_turn, :top_bottom) }
  lost = List.filled_by(20, seed => seed).filter(seed => {
    var rng = random.new(seed)
    run(share, catalog, panel, groundwork, 300, edit rng) is none
  })

  expect lost == []
}
