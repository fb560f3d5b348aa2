// Lemmas about faces that map to each other.
part of face

proof fn maps_back(a: Face, b: Face, forth: fn(Point, Point) -> Bool) {
  claim a.maps_to(b, forth) == b.maps_to(a, (from, to) => forth(to, from))
}

// Whether `both` takes a point wherever `first` and then `second` do.
spec fn is_chain(
  first: fn(Point, Point) -> Bool,
  second: fn(Point, Point) -> Bool,
  both: fn(Point, Point) -> Bool,
) -> Bool {
  every x: Point, y: Point, z: Point {
    if first(x, y) and second(y, z) { both(x, z) }
  }
}

proof fn curves_chain(
  a: Curve,
  b: Curve,
  c: Curve,
  first: fn(Point, Point) -> Bool,
  second: fn(Point, Point) -> Bool,
  both: fn(Point, Point) -> Bool,
) {
  require is_chain(first, second, both)
  claim if a.maps_to(b, first) and b.maps_to(c, second) { a.maps_to(c, both) }
}

proof fn leaves_chain(
  a: Leaf,
  b: Leaf,
  c: Leaf,
  first: fn(Point, Point) -> Bool,
  second: fn(Point, Point) -> Bool,
  both: fn(Point, Point) -> Bool,
) {
  require is_chain(first, second, both)
  claim if leaf_maps_to(a, b, first) and leaf_maps_to(b, c, second) { leaf_maps_to(a, c, both) }

  prove every x: Curve, y: Curve, z: Curve {
    if x.maps_to(y, first) and y.maps_to(z, second) { x.maps_to(z, both) }
  } by {
    curves_chain(x, y, z, first, second, both)
  }
}

proof fn maps_chain(
  a: Face,
  b: Face,
  c: Face,
  first: fn(Point, Point) -> Bool,
  second: fn(Point, Point) -> Bool,
  both: fn(Point, Point) -> Bool,
) {
  require a.maps_to(b, first), b.maps_to(c, second), is_chain(first, second, both)
  claim a.maps_to(c, both)

  prove every x: Curve, y: Curve, z: Curve {
    if x.maps_to(y, first) and y.maps_to(z, second) { x.maps_to(z, both) }
  } by {
    curves_chain(x, y, z, first, second, both)
  }

  prove every x: Leaf, y: Leaf, z: Leaf {
    if leaf_maps_to(x, y, first) and leaf_maps_to(y, z, second) { leaf_maps_to(x, z, both) }
  } by {
    leaves_chain(x, y, z, first, second, both)
  }
}

// What's known of a moved face is known of the face that it came from.
proof fn maps_from_source(
  source: Face,
  motion: Motion,
  moved: Face,
  other: Face,
  known: fn(Point, Point) -> Bool,
  wanted: fn(Point, Point) -> Bool,
) {
  require source.becomes(moved, motion), moved.maps_to(other, known)
  require every x: Point, y: Point, z: Point {
    if y.spot() == source.spot_after(x, motion) and known(y, z) { wanted(x, z) }
  }

  claim source.maps_to(other, wanted)

  maps_chain(
    source,
    moved,
    other,
    (from, to) => to.spot() == source.spot_after(from, motion),
    known,
    wanted,
  )
}

pub proof fn maps_to_source(
  other: Face,
  moved: Face,
  motion: Motion,
  source: Face,
  known: fn(Point, Point) -> Bool,
  wanted: fn(Point, Point) -> Bool,
) {
  require other.maps_to(moved, known), source.becomes(moved, motion)
  require every x: Point, y: Point, z: Point {
    if known(x, y) and y.spot() == source.spot_after(z, motion) { wanted(x, z) }
  }

  claim other.maps_to(source, wanted)

  maps_back(other, moved, known)
  maps_from_source(
    source,
    motion,
    moved,
    other,
    (from, to) => known(to, from),
    (from, to) => wanted(to, from),
  )
  maps_back(other, source, wanted)
}

pub proof fn moves_twice(
  a: Face,
  first: Motion,
  b: Face,
  second: Motion,
  c: Face,
  both: fn(Point, Point) -> Bool,
) {
  require a.becomes(b, first), b.becomes(c, second)
  require every x: Point, y: Point, z: Point {
    if y.spot() == a.spot_after(x, first) and z.spot() == b.spot_after(y, second) { both(x, z) }
  }

  claim a.maps_to(c, both)

  maps_from_source(a, first, b, c, (from, to) => to.spot() == b.spot_after(from, second), both)
}
