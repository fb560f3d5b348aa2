// Lemmas about faces that map to each other.
part of face

pub proof fn maps_back(a: Face, b: Face, forth: fn(Point, Point) -> Bool) {
  require a.maps_to(b, forth)
  claim b.maps_to(a, (from, to) => forth(to, from))
}

// Whether `both` takes a point wherever `first` and then `second` do.
spec fn is_chain(
  first: fn(Point, Point) -> Bool,
  second: fn(Point, Point) -> Bool,
  both: fn(Point, Point) -> Bool,
) -> Bool {
  every x: Point, y: Point, z: Point {
    if first(x, y) and second(y, z) { both(x, z) }
  }
}

proof fn curves_chain(
  a: Curve,
  b: Curve,
  c: Curve,
  first: fn(Point, Point) -> Bool,
  second: fn(Point, Point) -> Bool,
  both: fn(Point, Point) -> Bool,
) {
  require is_chain(first, second, both)
  claim if a.maps_to(b, first) and b.maps_to(c, second) { a.maps_to(c, both) }
}

proof fn leaves_chain(
  a: Leaf,
  b: Leaf,
  c: Leaf,
  first: fn(Point, Point) -> Bool,
  second: fn(Point, Point) -> Bool,
  both: fn(Point, Point) -> Bool,
) {
  require is_chain(first, second, both)
  claim if leaf_maps_to(a, b, first) and leaf_maps_to(b, c, second) { leaf_maps_to(a, c, both) }

  prove every x: Curve, y: Curve, z: Curve {
    if x.maps_to(y, first) and y.maps_to(z, second) { x.maps_to(z, both) }
  } by {
    curves_chain(x, y, z, first, second, both)
  }
}

pub proof fn maps_chain(
  a: Face,
  b: Face,
  c: Face,
  first: fn(Point, Point) -> Bool,
  second: fn(Point, Point) -> Bool,
  both: fn(Point, Point) -> Bool,
) {
  require a.maps_to(b, first), b.maps_to(c, second), is_chain(first, second, both)
  claim a.maps_to(c, both)

  prove every x: Curve, y: Curve, z: Curve {
    if x.maps_to(y, first) and y.maps_to(z, second) { x.maps_to(z, both) }
  } by {
    curves_chain(x, y, z, first, second, both)
  }

  prove every x: Leaf, y: Leaf, z: Leaf {
    if leaf_maps_to(x, y, first) and leaf_maps_to(y, z, second) { leaf_maps_to(x, z, both) }
  } by {
    leaves_chain(x, y, z, first, second, both)
  }
}
