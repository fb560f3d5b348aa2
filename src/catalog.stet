// Everything that one copy's share can print: each ornament in each turn, and which mirrors which.
import ./case { Sort }
import ./face { Face, Likeness }
import ./geometry { Motion, Turn }
import ./share { Share }
import ./tips { Tip }

// A way to set a block. It can name a turn but not a reflection, as metal can't be mirrored.
pub data Pose { sort: Int, turn: Turn }

// What one or more poses print. Looks that are turns of each other are a family, with one stock.
pub data Look { face: Face, tips: List<Tip>, family: Int, poses: List<Pose> }

pub type Catalog {
  pub readonly looks: List<Look> = [],
  pub readonly family_stock: List<i128> = [],
  pub readonly average_area: Int,  // of the whole case, so that copies don't change a score
  by_likeness: Map<Likeness, Int> = Map(),
}
  claim every look in @looks {
    every tip in look.tips { tip.belongs_to(look.face) }
  }

// The looks and their stock are the share's. The whole case gives only the average area.
pub fn Catalog.new(share: Share, whole_case: [Sort]) -> Catalog {
  var catalog = Catalog { average_area: average_ornament_area(whole_case) }
  for index, sort in share.sorts {
    if not sort.is_spacer() and sort.quantity is :only(count) and count > 0 {
      catalog.add(index, sort.face, count)
    }
  }

  catalog
}

// A single copy has the whole case to itself.
pub fn Catalog.for_one_copy(whole_case: [Sort]) -> Catalog {
  Catalog(Share(whole_case, copies: 1), whole_case)
}

// In square points, or 0 if she owns no ornament. Each turn that prints differently counts once.
fn average_ornament_area(whole_case: [Sort]) -> Int {
  var areas = Map<Likeness, Int>()
  for sort in whole_case {
    if sort.is_spacer() or not sort.quantity.exceeds(0) { continue }
    for turn in Turn.all {
      areas[sort.face.moved(Motion { turn }).likeness()] = sort.face.extent.area()
    }
  }

  if areas.is_empty() { 0 } else { areas.values().sum() / areas.size }
}

fn Catalog.add(edit self, sort: Int, upright: Face, count: Int) {
  family = if @find(upright) is some(look) { @looks[look].family } else { @family_stock.size }
  if family == @family_stock.size { @family_stock.push(0) }
  @family_stock[family] += count
  for turn in Turn.all {
    face = upright.moved(Motion { turn })
    look = @by_likeness.get_or_insert(face.likeness(), @looks.size)
    if look == @looks.size {
      @looks.push(Look { face, tips: tips.find(face), family, poses: [] })
    }

    @looks[look].poses.push(Pose { sort, turn })
  }
}

// The look with exactly these strokes, if some block in the share can print it.
pub fn Catalog.find(self, face: Face) -> Int? { try @by_likeness.get(face.likeness()) }
