// Tells the printer what was found in her case: each ornament's tips, and its mirror image.
import ./case { Sort }
import ./catalog { Catalog }
import ./curves { to_points }
import ./geometry { Extent, Point, mirror }
import ./tips

fn edge_text(at: Point, box: Extent) -> Text {
  side: Str? = if at.x == 0 { "left" } else if at.x == box.width { "right" } else { none }
  end: Str? = if at.y == 0 { "top" } else if at.y == box.height { "bottom" } else { none }
  match (end, side) {
    (some(row), some(column)) => "{row} {column} corner"
    (some(row), none) => "{row} at {to_points(at.x)}"
    (none, some(column)) => "{column} at {to_points(at.y)}"
    (none, none) => panic("a tip is on an edge")
  }
}

pub fn pairing_text(whole_case: [Sort], catalog: Catalog, sort: Int) -> Text {
  look = catalog.find(whole_case[sort].face.moved(mirror)) else return "no mirror image"
  poses = catalog.looks[look].poses
  if poses.any(pose => pose.sort == sort) { return "its own mirror image" }
  "pairs with {whole_case[poses[0].sort].name}"
}

pub fn report(whole_case: [Sort]) -> Text {
  catalog = Catalog.for_one_copy(whole_case)
  var text = ""
  for index, sort in whole_case {
    if sort.is_spacer() {
      text.add("{sort.name}: {sort.quantity}\n")
      continue
    }

    edges = tips.find(sort.face).map(tip => edge_text(tip.at, sort.face.fine_extent()))
    pairing = pairing_text(whole_case, catalog, index)
    text.add("{sort.name} {sort.face.extent}: {sort.quantity}, {pairing}\n")
    text.add(
      if edges.is_empty() { "  reaches no edge\n" } else { "  reaches {edges.join(", ")}\n" }
    )
  }

  text
}
