import ./geometry { Point }

fn size(width: Int, height: Int) -> Extent { Extent { width, height } }

fn allowed(panel: Panel) -> List<Symmetry> {
  Symmetry.all.filter(symmetry => panel.allows(symmetry))
}

test "the title is centered unless its top is given" {
  expect Panel(size(100, 80), size(40, 20)).title == size(40, 20).at(30, 30)
  expect Panel(size(100, 80), size(40, 21), 0).title == size(40, 21).at(30, 0)
}

test "a title that can't be placed is refused" {
  expect Panel(size(100, 80), each(size(102, 20), size(40, 81))) fails :title_outside
  expect Panel(size(100, 80), size(40, 20), each(-1, 61, Int.max_value())) fails :title_outside
  expect Panel(size(100, 80), size(41, 20)) fails :odd_width
  expect Panel(size(100, 80), size(40, 21)) fails :odd_height
}

test "a symmetry has to suit both the panel and the title" {
  expect allowed(Panel(size(80, 80), size(20, 20))).size == 6
  oblong = each(Panel(size(80, 80), size(40, 20)), Panel(size(100, 80), size(20, 20)))
  expect allowed(oblong) == [:four_way, :half_turn, :left_right, :top_bottom]
  expect allowed(Panel(size(80, 80), size(20, 20), 10)) == [:left_right]
}

test "two motions of a symmetry make another of its motions" {
  motions = each(Symmetry.all).motions()
  images = motions.map(motion => Point { x: 1, y: 2 }.moved(motion, size(9, 9)))
  expect Set.of(images).size == motions.size
  for image in images {
    expect motions.all(motion => images.has(image.moved(motion, size(9, 9))))
  }
}

test "no column of metal runs past a title that's as wide as the panel" {
  expect Panel(size(100, 80), size(40, 20), 10).spans() == [30, 10, 50, 100, 80]
  expect Panel(size(100, 81), size(100, 21)).spans() == [0, 30, 30, 100]
}
