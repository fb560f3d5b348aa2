// Everything that the case can print: each ornament in each turn, and which mirrors which.
import ./case { Copies, Sort }
import ./face { Face, Likeness }
import ./geometry { Motion, Turn }
import ./tips { Tip }

// A way to set a block. It can name a turn but not a reflection, as metal can't be mirrored.
pub data Pose { sort: Int, turn: Turn }

// What one or more poses print. Looks that are turns of each other are a family, with one stock.
pub data Look { face: Face, tips: List<Tip>, family: Int, poses: List<Pose> }

pub type Catalog {
  pub readonly looks: List<Look> = [],
  pub readonly family_stock: List<i128> = [],
  by_likeness: Map<Likeness, Int> = Map(),
  owned_areas: List<Int> = [],  // of the whole case's looks, with any that the copies can't share
}
  claim every look in @looks {
    every tip in look.tips { tip.belongs_to(look.face) }
  }

// What each of the copies can print from its share of her whole case.
pub fn Catalog.new(sorts: [Sort], copies: Copies = 1) -> Catalog {
  var catalog = catalog_of(case.share(sorts, copies))
  catalog.owned_areas = catalog_of(sorts).looks.map(look => look.face.extent.area())
  catalog
}

fn catalog_of(sorts: [Sort]) -> Catalog {
  var catalog = Catalog {}
  for index, sort in sorts {
    if not sort.is_spacer() and sort.quantity is :only(count) and count > 0 {
      catalog.add(index, sort.face, count)
    }
  }

  catalog
}

fn Catalog.add(edit self, sort: Int, upright: Face, count: Int) {
  family = if @find(upright) is some(look) { @looks[look].family } else { @family_stock.size }
  if family == @family_stock.size { @family_stock.push(0) }
  @family_stock[family] += count
  for turn in Turn.all {
    face = upright.moved(Motion { turn })
    look = @by_likeness.get_or_insert(face.likeness(), @looks.size)
    if look == @looks.size {
      @looks.push(Look { face, tips: tips.find(face), family, poses: [] })
    }

    @looks[look].poses.push(Pose { sort, turn })
  }
}

// The look with exactly these strokes, if some block that she owns can print it.
pub fn Catalog.find(self, face: Face) -> Int? { try @by_likeness.get(face.likeness()) }

// The mean area of the whole case's looks, in square points. Scores are measured against it, so it
// mustn't depend on the number of copies.
pub fn Catalog.average_area(self) -> Int {
  require not @owned_areas.is_empty()

  @owned_areas.sum() / @owned_areas.size
}
