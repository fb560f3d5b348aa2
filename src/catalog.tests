import ./geometry { mirror }

const hook = "ornament hook 12x12 quantity 3\nstem 1 M 6 12 V 3 H 2\n"
const bend = "ornament bend 12x12 quantity 4\nstem 1 M 6 12 Q 6 6 12 6\n"

fn mirror_poses(text: Str) -> List<Pose> {
  sorts = case.parse(text)
  catalog = Catalog.for_one_copy(sorts)
  look = catalog.find(sorts[0].face.moved(mirror)) else return []
  catalog.looks[look].poses
}

test "a handed block has a mirror image only if she owns its other hand" {
  expect mirror_poses(hook).is_empty()
  expect mirror_poses("{hook}ornament other 12x12 quantity 0\nmirror of hook").is_empty()
  expect mirror_poses("{hook}ornament other 12x12 quantity 1\nstem 1 M 6 12 V 3 H 10.1").is_empty()
  expect mirror_poses("{hook}ornament other 12x12 quantity 1\nstem 1 M 2 9 H 6 V 0")
    == [Pose { sort: 1, turn: :half }]
}

test "a symmetrical block is its own mirror image" {
  expect mirror_poses(bend) == [Pose { sort: 0, turn: :quarter }]
}

test "turns that print alike are one look" {
  expect Catalog.for_one_copy(
    case.parse("ornament rule 12x6 quantity 1\nstem 1 M 0 3 H 12")
  ).looks.size == 2
  expect Catalog.for_one_copy(case.parse("ornament dot 6x6 quantity 1\ndot 3 3 1")).looks.size == 1
}

test "sorts that print alike share their stock, and the two hands of a pair don't" {
  copies =
    "ornament a 12x12 quantity 5\nmirror of hook\nornament b 12x12 quantity 6\nmirror of bend"
  expect Catalog.for_one_copy(case.parse(hook + bend + copies)).family_stock == [3, 10, 5]
}
