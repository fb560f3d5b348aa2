const bounds = Rect { left: 0, top: 0, right: 24, bottom: 24 }

test "a lane has a clearing along each side, and they share its corners" {
  middle = Rect { left: 5, top: 3, right: 18, bottom: 24 }
  expect find(bounds, [middle], [Extent { width: 2, height: 2 }], 2)
    == [Rect { ..bounds, left: 18 }, Rect { ..bounds, right: 4 }, Rect { ..bounds, bottom: 2 }]
}

type Place = Int where 0 <= it <= 23
type Side = Int where 1 <= it <= 3

test "a place on the grid is in a clearing just if it's free" (
  blanks: [(Place, Place, Side, Side); 8],
  sides: [Side; 2],
  step: Side,
) {
  obstacles = blanks.map(((left, top, width, height)) => Extent { width, height }.at(left, top))
  block = Extent { width: step * sides[0], height: step * sides[1] }
  found = find(bounds, obstacles, [block], step)
  for top in 0..24 by step {
    for left in 0..24 by step {
      rect = block.at(left, top)
      is_free = bounds.encloses(rect) and not obstacles.any(obstacle => obstacle.overlaps(rect))
      expect found.any(clearing => clearing.encloses(rect)) == is_free
    }
  }
}
