// What a symmetry demands: each ornament comes with its images, and together they're an orbit.
import ./catalog { Catalog }
import ./geometry { Extent, Motion }
import ./layout { Placement }
import ./panel { Symmetry }

pub type Orbit = List<Placement>

pub type Pattern {
  panel: Extent,
  motions: List<Motion>,
  images: List<List<Int>>,  // for each look, what each motion makes of it, if it's in the catalog
}

pub fn Pattern.new(catalog: Catalog, panel: Extent, symmetry: Symmetry) -> Pattern {
  motions = symmetry.motions()
  images =
    catalog.looks.map(look => motions.filter_map(motion => catalog.find(look.face.moved(motion))))
  Pattern { panel, motions, images }
}

// Whether the catalog has each image of this look.
pub fn Pattern.can_use(self, look: Int) -> Bool { @images[look].size == @motions.size }

// Returns the seed and then its images, or none if one can't be printed or they collide. A block on
// an axis can serve as its own image, but only if its face is symmetrical in the same way.
pub fn Pattern.orbit(self, seed: Placement) -> Orbit? {
  if not @can_use(seed.look) { return none }
  var members = List<Placement>()
  members.reserve(@motions.size)
  for i, motion in @motions {
    image = Placement { look: @images[seed.look][i], rect: seed.rect.moved(motion, @panel) }
    if members.has(image) { continue }
    if members.any(member => member.rect.overlaps(image.rect)) { return none }
    members.push(image)
  }

  members
}
