// Grows vines on a panel, an orbit at a time, and never beyond one copy's share.
import random { Rng }
import ./catalog { Catalog }
import ./curves { fine_per_point }
import ./geometry { Extent, Rect }
import ./groundwork { Groundwork }
import ./layout { Layout, Placement, loose_tip_cost }
import ./panel { Panel }
import ./pattern { Orbit, Pattern }
import ./share { Share }
import ./sites { Sites }
import ./tips { Tip, join_quality }

// How far chance can sway the choice of a block, in the units of the score.
const whim = 250

pub type Grower {
  catalog: read Catalog,
  groundwork: read Groundwork,
  pattern: Pattern,
  usable_looks: List<Int>,
  sites: Sites,
  sequels: List<List<List<Placement>>>,  // by look and tip, what continues it if it's at the origin
  used: List<Int>,  // by family
  pub readonly orbits: List<Orbit> = [],  // what has grown around the groundwork
  pub readonly layout: Layout,
}

// The multiple of `unit` points that's nearest to a length in thousandths.
fn nearest_multiple(fine: Int, unit: Int) -> Int {
  (fine + unit * fine_per_point / 2).floor_div(unit * fine_per_point) * unit
}

// Returns none if the share has no ornament that suits the symmetry.
pub fn Grower.of(share: Share, catalog: Catalog, panel: Panel, groundwork: Groundwork) -> Grower? {
  pattern = Pattern(catalog, panel.extent, groundwork.symmetry)
  usable_looks =
    List.filled_by(catalog.looks.size, look => look).filter(look => pattern.can_use(look))
  if usable_looks.is_empty() { return none }

  // Blocks may be staggered, but only by lengths that the share's metal could make up.
  stagger = share.finest_step()
  sequels = catalog.looks.map(look => {
    look.tips.map(tip => find_sequels(catalog, usable_looks, look.face.extent, tip, stagger))
  })

  blocks = Set.of(usable_looks.map(look => catalog.looks[look].face.extent)).keys()
  var grower = Grower {
    catalog,
    groundwork,
    pattern,
    usable_looks,
    sites: Sites(blocks, panel, groundwork, stagger),
    sequels,
    used: List.filled(catalog.family_stock.size, 0),
    layout: Layout(catalog, panel),
  }

  grower.reset([])
  grower
}

fn find_sequels(
  catalog: Catalog,
  looks: [Int],
  block: Extent,
  tip: Tip,
  stagger: Int,
) -> List<Placement> {
  var found = List<Placement>()
  for look in looks {
    for other in catalog.looks[look].tips {
      var best: Rect? = none, best_quality = 0
      for shift in tip.shifts_to_meet(other) {
        (left, top) = (nearest_multiple(shift.x, stagger), nearest_multiple(shift.y, stagger))
        rect = catalog.looks[look].face.extent.at(left, top)
        if rect.overlaps(block.at(0, 0)) { continue }
        quality = join_quality(tip, other.shifted(left, top))
        if quality > best_quality {
          best = rect
          best_quality = quality
        }
      }

      if best is some(rect) { found.push(Placement { look, rect }) }
    }
  }

  found
}

// Starts again from the groundwork, and orbits that have stood together before.
pub fn Grower.reset(edit self, take orbits: List<Orbit>) {
  @layout.clear()
  @orbits.clear()
  for edit count in @used { count = 0 }
  for ornament in @groundwork.ornaments { @place(ornament) }
  for orbit in take orbits { @add(orbit) }
}

fn Grower.add(edit self, take orbit: Orbit) {
  for member in orbit { @place(member) }
  @orbits.push(orbit)
}

fn Grower.place(edit self, placement: Placement) {
  @layout.add(placement)
  @used[@family(placement)] += 1
}

// How many of the layout's tips are the groundwork's. They come first.
pub fn Grower.kept_tips(self) -> Int {
  @groundwork.ornaments.sum(ornament => @catalog.looks[ornament.look].tips.size)
}

fn Grower.is_free(self, rect: Rect) -> Bool {
  @layout.is_free(rect) and not @groundwork.blanks.any(blank => blank.overlaps(rect))
}

fn Grower.family(self, placement: Placement) -> Int { @catalog.looks[placement.look].family }

// The seed's orbit, if there's room for it and the share has the blocks.
fn Grower.affordable_orbit(self, seed: Placement) -> Orbit? {
  if @used[@family(seed)] >= @catalog.family_stock[@family(seed)] { return none }

  // The layout and the blanks are symmetrical, so if the seed's place is free, its images' are too.
  if not @is_free(seed.rect) { return none }
  orbit = try @pattern.orbit(seed)
  for member in orbit {
    family = @family(member)
    needed = orbit.count(other => @family(other) == family)
    if @used[family] + needed > @catalog.family_stock[family] { return none }
  }

  orbit
}

// Whether there's free ground just beyond a tip, for another block to continue it.
fn Grower.has_room_beyond(self, tip: Tip) -> Bool {
  x = tip.at.x + if tip.heading.x < 0.0 { -1 } else { 0 }
  y = tip.at.y + if tip.heading.y < 0.0 { -1 } else { 0 }
  @is_free(
    Extent { width: 1, height: 1 }.at(x.floor_div(fine_per_point), y.floor_div(fine_per_point))
  )
}

// A quick guess at what an orbit adds to the score. `opening` is the worth of a tip that may yet be
// continued.
fn Grower.promise(self, orbit: Orbit, opening: Int) -> Int {
  seed = orbit[0]
  var total = 0
  for own_tip in @catalog.looks[seed.look].tips {
    tip = own_tip.shifted(seed.rect.left, seed.rect.top)
    var best = 0
    @layout.each_facing(tip, seed.rect, other => {
      best = max(best, join_quality(tip, @layout.tips[other].tip))
    })

    for image in orbit[1..] {
      if not tip.touches(image.rect) { continue }
      for other in @catalog.looks[image.look].tips {
        best = max(best, join_quality(tip, other.shifted(image.rect.left, image.rect.top)))
      }
    }

    total += if best > 0 {
      2 * best
    } else if @has_room_beyond(tip) {
      opening
    } else {
      -loose_tip_cost
    }
  }

  total
}

// Adds a promising block at one of the layout's tips. Returns false if none will go there.
pub fn Grower.continue_tip(edit self, index: Int, opening: Int, edit rng: Rng) -> Bool {
  placed = @layout.tips[index]
  from = @layout.placements[placed.placement]
  var best: Orbit? = none, best_worth = Int.min_value()
  for sequel in @sequels[from.look][placed.index_in_look] {
    rect =
      sequel.rect.extent().at(from.rect.left + sequel.rect.left, from.rect.top + sequel.rect.top)
    orbit = @affordable_orbit(Placement { look: sequel.look, rect }) else continue
    worth = @promise(orbit, opening) + rng.below(whim)
    if worth > best_worth {
      best = orbit
      best_worth = worth
    }
  }

  @add(best else return false)
  true
}

// Starts a vine at a random place. Returns false if a number of tries find no room.
pub fn Grower.plant(edit self, edit rng: Rng) -> Bool {
  for _ in 0..30 {
    look = @usable_looks[rng.below(@usable_looks.size)]
    rect = @sites.pick(@catalog.looks[look].face.extent, edit rng) else continue
    @add(@affordable_orbit(Placement { look, rect }) else continue)
    return true
  }

  false
}
