// Completes a plan for a symmetry, by adding the images that she didn't write.
import ./catalog { Catalog }
import ./geometry { Motion, Rect }
import ./layout { Placement }
import ./panel { Panel, Symmetry }
import ./pattern { Pattern }
import ./plan { Plan }
import ./share { Share }

// What a search starts from, and never takes away.
pub data Groundwork {
  symmetry: Symmetry,
  ornaments: List<Placement> = [],  // the plan's, in its order, and then their images
  blanks: List<Rect> = [],          // and their images, where no ornament can go either
}

pub table Lack | label: Str {
  pair         | "a pair"
  stock        | "stock for an image"
  room         | "room for an image"
}

// Why a plan can't have a symmetry.
pub data Obstacle { line: Int, lack: Lack }

// Fails at the first line whose images can't be added.
pub fn Groundwork.new(
  share: Share,
  catalog: Catalog,
  panel: Panel,
  plan: Plan,
  symmetry: Symmetry,
) -> Groundwork {
  require panel.allows(symmetry)  // So no image is on the title, or outside.

  var ornaments = plan.ornaments.map(kept => {
    pose = kept.piece.pose
    look = catalog.find(share.sorts[pose.sort].face.moved(Motion { turn: pose.turn }))
      else panic("a plan only has ornaments that are in the share")
    Placement { look, rect: kept.piece.rect }
  })

  // Every line gets its own block before any image does.
  var spare = copy catalog.family_stock
  for ornament in ornaments { spare[catalog.looks[ornament.look].family] -= 1 }

  pattern = Pattern(catalog, panel.extent, symmetry)
  var present = Set.of(ornaments)
  for index, kept in plan.ornaments {
    (line, seed) = (kept.line, ornaments[index])
    if not pattern.can_use(seed.look) { fail Obstacle { line, lack: :pair } }
    orbit = pattern.orbit(seed) else fail Obstacle { line, lack: :room }
    for image in orbit {
      if present.has(image) { continue }
      is_taken = plan.blanks.any(blank => blank.overlaps(image.rect))
        or ornaments.any(other => other.rect.overlaps(image.rect))
      if is_taken { fail Obstacle { line, lack: :room } }
      family = catalog.looks[image.look].family
      if spare[family] == 0 { fail Obstacle { line, lack: :stock } }
      spare[family] -= 1
      present.add(image)
      ornaments.push(image)
    }
  }

  blanks = symmetry.motions()
    .flat_map(motion => plan.blanks.map(blank => blank.moved(motion, panel.extent)))
  Groundwork { symmetry, ornaments, blanks: Set.of(blanks).keys() }
}
