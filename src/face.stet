// The printing face of a block: the stems, leaves and dots that it leaves on paper.
part proofs/face

import ./geometry { Extent, Motion, Point, Spot }
import ./curves { Curve, fine_per_point }

// Weights, radii and coordinates are in thousandths of a point, from the block's top left corner.
pub data Stem { weight: Int, curve: Curve } where weight >= 0
pub data Dot { center: Point, radius: Int }
pub Stem is Ordered
pub Dot is Ordered

// The closed outline of a solid shape. An outline inside another is a hole.
pub type Leaf = List<Curve>

pub data Face {
  extent: Extent,  // in points
  stems: List<Stem> = [],
  leaves: List<Leaf> = [],
  dots: List<Dot> = [],
}

pub fn Face.is_blank(self) -> Bool {
  @stems.is_empty() and @leaves.is_empty() and @dots.is_empty()
}

pub fn Face.fine_extent(self) -> Extent {
  Extent { width: @extent.width * fine_per_point, height: @extent.height * fine_per_point }
}

// Whether the lists are equally long, and each item of either has a match in the other.
spec fn all_match<T: Exact>(a: [T], b: [T], matches: fn(T, T) -> Bool) -> Bool {
  a.size == b.size
    and (every x in a {
      any y in b { matches(x, y) }
    })
    and (every y in b {
      any x in a { matches(x, y) }
    })
}

spec fn Stem.maps_to(self, other: Stem, goes_to: fn(Point, Point) -> Bool) -> Bool {
  @weight == other.weight and @curve.maps_to(other.curve, goes_to)
}

spec fn leaf_maps_to(leaf: Leaf, other: Leaf, goes_to: fn(Point, Point) -> Bool) -> Bool {
  all_match(leaf, other, (a, b) => a.maps_to(b, goes_to))
}

// Whether one face becomes the other, stroke for stroke, when its points move by `goes_to`.
pub spec fn Face.maps_to(self, other: Face, goes_to: fn(Point, Point) -> Bool) -> Bool {
  all_match(@stems, other.stems, (a, b) => a.maps_to(b, goes_to))
    and all_match(@leaves, other.leaves, (a, b) => leaf_maps_to(a, b, goes_to))
    and all_match(@dots, other.dots, (a, b) => a.radius == b.radius and goes_to(a.center, b.center))
}

spec fn stays(from: Point, to: Point) -> Bool { from == to }

// Where a point of this face is once the block has been moved.
pub spec fn Face.spot_after(self, point: Point, motion: Motion) -> Spot {
  point.spot().after(motion, 1000 * @extent.width, 1000 * @extent.height)
}

// Whether the motion makes this face into the other.
pub spec fn Face.becomes(self, other: Face, motion: Motion) -> Bool {
  other.extent == @extent.turned(motion.turn)
    and @maps_to(other, (from, to) => to.spot() == @spot_after(from, motion))
}

pub fn Face.moved(self, motion: Motion) -> Face {
  claim @becomes(result, motion)

  box = @fine_extent()
  Face {
    extent: @extent.turned(motion.turn),
    stems: @stems.map(stem => Stem { weight: stem.weight, curve: stem.curve.moved(motion, box) }),
    leaves: @leaves.map(leaf => leaf.map(curve => curve.moved(motion, box))),
    dots: @dots.map(dot => Dot { ..dot, center: dot.center.moved(motion, box) }),
  }
}

// Equal for two faces with the same strokes, in whatever order and direction those were written.
pub type Likeness { pub readonly sorted_face: Face }

fn sorted_outline(leaf: Leaf) -> Leaf {
  claim leaf_maps_to(leaf, result, stays)

  leaf.map(curve => curve.undirected()).sorted()
}

fn sorted_leaves(leaves: [Leaf]) -> List<Leaf> {
  claim all_match(leaves, result, (a, b) => leaf_maps_to(a, b, stays))

  leaves.map(sorted_outline).sorted()
}

fn sorted_stems(stems: [Stem]) -> List<Stem> {
  claim all_match(stems, result, (a, b) => a.maps_to(b, stays))

  stems.map(stem => Stem { weight: stem.weight, curve: stem.curve.undirected() }).sorted()
}

pub fn Face.likeness(self) -> Likeness {
  claim @maps_to(result.sorted_face, stays)
  claim result.sorted_face.extent == @extent

  (stems, leaves) = (sorted_stems(@stems), sorted_leaves(@leaves))
  Likeness { sorted_face: Face { extent: @extent, stems, leaves, dots: @dots.sorted() } }
}

fn Face.prints_like(self, other: Face) -> Bool {
  claim if result { @extent == other.extent and @maps_to(other, stays) }

  (own, others) = (@likeness(), other.likeness())
  prove if own == others { @maps_to(other, stays) } by {
    maps_back(other, others.sorted_face, stays)
    maps_chain(self, own.sorted_face, other, stays, (from, to) => stays(to, from), stays)
  }

  own == others
}

pub fn Face.is_image_of(self, other: Face, motion: Motion) -> Bool {
  claim if result { other.becomes(self, motion) }

  moved = other.moved(motion)
  if not moved.prints_like(self) { return false }
  proof maps_from_source(
    other,
    motion,
    moved,
    self,
    stays,
    (from, to) => to.spot() == other.spot_after(from, motion),
  )
  true
}
