// Simulated annealing: prune a patch of the layout, let it grow back, and keep what scores well.
import random { Rng }
import ./catalog { Catalog }
import ./forme { Piece }
import ./geometry { Rect, cut_out }
import ./groundwork { Groundwork }
import ./grower { Grower }
import ./layout { Layout, Placement, Score }
import ./panel { Panel }
import ./pattern { Orbit }
import ./share { Share }
import ./spacing

// Ornaments, with the groundwork's first, and the spacers that fill the rest of the panel.
pub data Proposal { score: Score, ornaments: List<Placement>, spacers: List<Piece> }

// These are in the units of the score, for each motion of the symmetry, and were tuned on the
// sample case.
const first_temperature = 120.0
const last_temperature = 20.0

// What it costs a layout if none of the panel can be filled. It steers toward those that can.
const unfilled_cost = 100_000

// A sliver that can't be filled costs little, so the search could carry one to the end. It goes
// back to its best layout once this many better ones in a row couldn't be filled.
const max_misfits = 20

const max_pruned = 6

fn distance_squared(a: Rect, b: Rect) -> Int {
  (a.left + a.right - b.left - b.right).pow(2) + (a.top + a.bottom - b.top - b.bottom).pow(2)
}

// Removes a few orbits that are close together.
fn prune(edit orbits: List<Orbit>, edit rng: Rng) {
  if orbits.is_empty() { return }
  center = orbits[rng.below(orbits.size)][0].rect
  for _ in 0..rng.below(max_pruned + 1) {
    nearest = orbits.find_min_by(orbit => {
      var least = Int.max_value()
      for member in orbit { least = min(least, distance_squared(member.rect, center)) }
      least
    })

    _ = orbits.swap_remove(nearest else return)
  }
}

// Adds up to `limit` orbits. Returns how many orbits there were when the score was best, and that
// score.
fn regrow(edit grower: Grower, limit: Int, edit rng: Rng) -> (Int, Score)? {
  opening = rng.between(-150, 150)  // Some rounds favor branching out, and others finishing off.

  // A kept tip can't be pruned. Some rounds leave those alone, or one that only continues badly
  // would stop anything from being planted.
  kept_tips = grower.kept_tips()
  first_tip = if kept_tips > 0 and rng.chance(0.2) { kept_tips } else { 0 }
  var best: (Int, Score)? = none, dead_ends = List<Int>()
  for _ in 0..limit {
    if not grow_once(edit grower, first_tip, edit dead_ends, opening, edit rng) { break }
    score = grower.layout.score()
    if best is some((_, high)) and high.total >= score.total { continue }
    best = (grower.orbits.size, score)
  }

  best
}

// Continues a loose tip from `first_tip` on, or if none can be continued, plants a new vine.
fn grow_once(
  edit grower: Grower,
  first_tip: Int,
  edit dead_ends: List<Int>,
  opening: Int,
  edit rng: Rng,
) -> Bool {
  var loose = List<Int>()
  for index, tip in grower.layout.tips {
    if tip.quality == 0 and index >= first_tip and not dead_ends.has(index) { loose.push(index) }
  }

  rng.shuffle(edit loose)
  for index in loose {
    if grower.continue_tip(index, opening, edit rng) { return true }
    dead_ends.push(index)
  }

  grower.plant(edit rng)
}

fn gaps_around(panel: Panel, groundwork: Groundwork, orbits: [Orbit]) -> List<Rect> {
  var gaps = panel.bounds().without(panel.title)
  for ornament in groundwork.ornaments { gaps = cut_out(gaps, ornament.rect) }
  for ornament in orbits.flat_map(orbit => orbit) { gaps = cut_out(gaps, ornament.rect) }
  gaps
}

// The groundwork with nothing added but spacers, if it has an ornament and they can fill it.
pub fn as_it_stands(
  share: Share,
  catalog: Catalog,
  panel: Panel,
  groundwork: Groundwork,
) -> Proposal? {
  ornaments = groundwork.ornaments
  if ornaments.is_empty() { return none }
  :filled(spacers) = spacing.fill(share, gaps_around(panel, groundwork, [])) else return none
  var layout = Layout(catalog, panel)
  for ornament in ornaments { layout.add(ornament) }
  Proposal { score: layout.score(), ornaments, spacers }
}

// Returns the best layout that it met that has an ornament, and that the share's spacers can fill.
pub fn run(
  share: Share,
  catalog: Catalog,
  panel: Panel,
  groundwork: Groundwork,
  rounds: Int,
  edit rng: Rng,
) -> Proposal? {
  var grower = try Grower.of(share, catalog, panel, groundwork)
  var current = List<Orbit>(), current_worth = -F64.infinity()
  var best: Score? = as_it_stands(share, catalog, panel, groundwork)?.score
  var tester = spacing.Tester(share)
  start = first_temperature * F64(groundwork.symmetry.motions().size)
  var best_orbits = List<Orbit>(), misfits = 0, patience = max_misfits
  can_be_bare = spacing.has_enough(share, gaps_around(panel, groundwork, []))
  for round in 0..rounds {
    if misfits > max_misfits and best is some(high) {
      current = copy best_orbits
      current_worth = F64(high.total)
      misfits = 0
    } else if misfits > patience and can_be_bare {
      // With no best to go back to, it starts again, since a few ornaments are easier to fill
      // around. It waits longer each time, in case only a crowded layout will do.
      current = []
      current_worth = -F64.infinity()
      misfits = 0
      patience *= 2
    }

    var kept = copy current
    prune(edit kept, edit rng)
    if rng.chance(0.3) { prune(edit kept, edit rng) }  // This lets two patches trade scarce blocks.

    // Some rounds have to end with fewer ornaments, since the spacers may only fit around fewer.
    pruned = current.size - kept.size
    limit = if rng.chance(0.2) { rng.between(1, pruned + 1) } else { pruned + rng.between(1, 4) }
    grower.reset(kept)
    (count, score) = regrow(edit grower, limit, edit rng) else continue

    temperature = start * (last_temperature / first_temperature).pow(F64(round) / F64(rounds))
    threshold = current_worth + temperature * (1.0 - rng.float()).ln()
    var worth = F64(score.total)
    if worth < threshold { continue }

    // Fitting spacers is slow, so only a layout that would be the best so far is put to that test.
    orbits = grower.orbits[..count]
    if score.total > (best?.total else Int.min_value()) {
      unfilled = tester.unfilled_area(gaps_around(panel, groundwork, orbits))
      if unfilled == 0 {
        best = score
        best_orbits = copy orbits
        misfits = 0
      } else {
        worth -= F64(unfilled_cost * unfilled) / F64(panel.extent.area())
        misfits += 1
      }
    }

    if worth >= threshold {
      current = copy orbits
      current_worth = worth
    }
  }

  score = try best
  ornaments = groundwork.ornaments + best_orbits.flat_map(orbit => orbit)
  :filled(spacers) = spacing.fill(share, gaps_around(panel, groundwork, best_orbits))
    else panic("the best layout was filled once")
  Proposal { score, ornaments, spacers }
}
