// The printing face of a block: the stems, leaves and dots that it leaves on paper.
import ./geometry { Extent, Motion, Point }
import ./curves { Curve, fine_per_point }

// Weights, radii and coordinates are in thousandths of a point, from the block's top left corner.
pub data Stem { weight: Int, curve: Curve }
pub data Dot { center: Point, radius: Int }
pub Stem is Ordered
pub Dot is Ordered

// The closed outline of a solid shape. An outline inside another is a hole.
pub type Leaf = List<Curve>

pub data Face {
  extent: Extent,  // in points
  stems: List<Stem> = [],
  leaves: List<Leaf> = [],
  dots: List<Dot> = [],
}

pub fn Face.is_blank(self) -> Bool {
  @stems.is_empty() and @leaves.is_empty() and @dots.is_empty()
}

pub fn Face.fine_extent(self) -> Extent {
  Extent { width: @extent.width * fine_per_point, height: @extent.height * fine_per_point }
}

pub fn Face.moved(self, motion: Motion) -> Face {
  box = @fine_extent()
  Face {
    extent: @extent.turned(motion.turn),
    stems: @stems.map(stem => Stem { weight: stem.weight, curve: stem.curve.moved(motion, box) }),
    leaves: @leaves.map(leaf => leaf.map(curve => curve.moved(motion, box))),
    dots: @dots.map(dot => Dot { ..dot, center: dot.center.moved(motion, box) }),
  }
}

// Equal for two faces with the same strokes, in whatever order and direction those were written.
pub type Likeness { sorted_face: Face }

pub fn Face.likeness(self) -> Likeness {
  var stems = @stems.map(stem => Stem { weight: stem.weight, curve: stem.curve.undirected() })
  stems.sort()
  leaves = @leaves.map(leaf => leaf.map(curve => curve.undirected()).sorted()).sorted()
  Likeness { sorted_face: Face { extent: @extent, stems, leaves, dots: @dots.sorted() } }
}
