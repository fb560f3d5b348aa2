import ./case
import ./geometry { Extent }

const small_case = """
  ornament bar 12x12 quantity 2
    stem 1 M 0 6 H 12
  ornament post 12x12 quantity 2
    stem 1 M 6 0 V 12
  ornament left 12x12 quantity 4
    stem 1 M 6 12 V 3 H 2
  ornament right 12x12 quantity 1
    mirror of left
  ornament lone 12x12 quantity 4
    dot 2 1 1
  """

// Completes a plan in a square of 5 by 5 blocks, with the title in the middle one.
fn completed(text: Str, symmetry: Symmetry) -> Groundwork {
  whole_case = case.parse(small_case)
  panel = Panel(Extent { width: 60, height: 60 }, Extent { width: 12, height: 12 })
  share = Share(whole_case, copies: 1)
  kept = plan.parse(text, whole_case, panel)
  Groundwork(share, Catalog(share, whole_case), panel, kept, symmetry)
}

fn places(text: Str, symmetry: Symmetry) -> List<(Int, Int)> {
  completed(text, symmetry).ornaments.map(each => (each.rect.left, each.rect.top))
}

test "images follow the plan's own ornaments, and come from any sort that prints alike" {
  expect places("set post at 12 0", :four_way) == [(12, 0), (36, 0), (12, 48), (36, 48)]
  expect places("set lone at 12 0", :pinwheel) == [(12, 0), (48, 12), (36, 48), (0, 36)]
  expect places("set left at 0 0\nset bar at 24 0", :left_right) == [(0, 0), (24, 0), (48, 0)]
}

test "an image is already there if it prints alike, whatever its sort or turn" {
  image = each("bar at 48 0", "bar at 48 0 turn 180", "post at 48 0 turn 270")
  expect places("set bar at 0 0\nset {image}", :left_right) == [(0, 0), (48, 0)]
}

test "a reflection lacks a pair if she has only one hand" {
  expect places(
    "set bar at 0 0\n\nset lone at 12 0",
    each(:left_right, :top_bottom, :four_way),
  ) fails Obstacle { line: 3, lack: :pair }
}

test "an image lacks stock if earlier images or any of the plan's lines have taken it" {
  expect places("set left at 0 0\nset left at 12 0", :left_right) fails Obstacle {
    line: 2,
    lack: :stock,
  }

  expect places("set left at 0 0\nset right at 12 0", :left_right) fails Obstacle {
    line: 1,
    lack: :stock,
  }
}

test "an image lacks room on a blank, on another ornament or on its own block" {
  text = each(
    "set bar at 0 0\nblank 1x1 at 59 11",
    "set bar at 0 0\nset bar at 47 0",
    "set bar at 0 0\nset post at 48 0",
    "set bar at 23 0",
    "set left at 24 0",
  )
  expect places(text, :left_right) fails Obstacle { line: 1, lack: :room }
}

test "a blank's images are kept bare too" {
  expect completed("blank 20x5 at 20 1", :four_way).blanks.map(blank => blank.top) == [1, 54]
}
