const box = Extent { width: 30, height: 20 }

test "a size is two whole numbers of points" {
  expect parse_extent("30x20") == box
  expect parse_extent(each("30", "30x", "0x5", "-3x5", "1.5x2", "3x4x5", "10001x1")) is none
}

test "a quarter turn takes the top left corner to the top right" {
  corner = Extent { width: 3, height: 2 }.at(0, 0)
  expect corner.moved(Motion { turn: :quarter }, box) == Extent { width: 2, height: 3 }.at(18, 0)
  expect corner.moved(mirror, box) == corner.extent().at(27, 0)
}

test "each turn is so many quarter turns" (x: u8, y: u8, turn: Turn) {
  var point = Point { x, y }, extent = box
  for _ in 0..turn.degrees / 90 {
    point = point.moved(Motion { turn: :quarter }, extent)
    extent = extent.turned(:quarter)
  }

  expect Point { x, y }.moved(Motion { turn }, box) == point
  expect box.turned(turn) == extent
}

test "a hole in the middle leaves four parts, and a neighbor takes nothing" {
  whole = box.at(0, 0)
  expect whole.without(Extent { width: 10, height: 10 }.at(5, 5)).map(part => part.extent().area())
    == [150, 50, 150, 150]
  expect whole.without(box.at(30, 0)) == [whole]
  expect whole.without(whole).is_empty()
}
