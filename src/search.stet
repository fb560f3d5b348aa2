// Simulated annealing: prune a patch of the layout, let it grow back, and keep what scores well.
import random { Rng }
import ./catalog { Catalog }
import ./forme { Piece }
import ./geometry { Rect, cut_out }
import ./groundwork { Groundwork }
import ./grower { Grower }
import ./layout { Layout, Placement, Score }
import ./panel { Panel }
import ./pattern { Orbit }
import ./share { Share }
import ./spacing { Tester }

// Ornaments, with the groundwork's first, and the spacers that fill the rest of the panel.
pub data Proposal { score: Score, ornaments: List<Placement>, spacers: List<Piece> }

// What has grown around the groundwork, and the score of the two together.
data Growth { orbits: List<Orbit>, score: Score }

// What a round starts from. Its worth is its score, less a cost for what the spacers can't fill.
data Draft { orbits: List<Orbit>, worth: F64 }

// Any layout that grows will replace it.
fn Draft.bare() -> Draft { Draft { orbits: [], worth: -F64.infinity() } }

// These are in the units of the score, for each motion of the symmetry, and were tuned on the
// sample case.
const first_temperature = 120.0
const last_temperature = 20.0

// The least worth that a round's layout needs to replace the draft. It's below the draft's own by a
// random amount, which shrinks as `progress` goes from 0 to 1.
fn random_threshold(draft: Draft, motions: Int, progress: F64, edit rng: Rng) -> F64 {
  cooling = (last_temperature / first_temperature).pow(progress)
  temperature = first_temperature * F64(motions) * cooling
  draft.worth + temperature * (1.0 - rng.float()).ln()
}

const max_pruned = 6

fn distance_squared(a: Rect, b: Rect) -> Int {
  (a.left + a.right - b.left - b.right).pow(2) + (a.top + a.bottom - b.top - b.bottom).pow(2)
}

// Removes a few orbits that are close together.
fn prune(edit orbits: List<Orbit>, edit rng: Rng) {
  if orbits.is_empty() { return }
  center = orbits[rng.below(orbits.size)][0].rect
  for _ in 0..rng.below(max_pruned + 1) {
    nearest = orbits.find_min_by(orbit => {
      var least = Int.max_value()
      for member in orbit { least = min(least, distance_squared(member.rect, center)) }
      least
    })

    _ = orbits.swap_remove(nearest else return)
  }
}

// Adds up to `limit` orbits. Returns how many orbits there were when the score was best, and that
// score.
fn regrow(edit grower: Grower, limit: Int, edit rng: Rng) -> (Int, Score)? {
  opening = rng.between(-150, 150)  // Some rounds favor branching out, and others finishing off.

  // A kept tip can't be pruned. Some rounds leave those alone, or one that only continues badly
  // would stop anything from being planted.
  kept_tips = grower.kept_tips()
  first_tip = if kept_tips > 0 and rng.chance(0.2) { kept_tips } else { 0 }
  var best: (Int, Score)? = none, dead_ends = List<Int>()
  for _ in 0..limit {
    if not grow_once(edit grower, first_tip, edit dead_ends, opening, edit rng) { break }
    score = grower.layout.score()
    if best is some((_, high)) and high.total >= score.total { continue }
    best = (grower.orbits.size, score)
  }

  best
}

// Continues a loose tip from `first_tip` on, or if none can be continued, plants a new vine.
fn grow_once(
  edit grower: Grower,
  first_tip: Int,
  edit dead_ends: List<Int>,
  opening: Int,
  edit rng: Rng,
) -> Bool {
  var loose = List<Int>()
  for index, tip in grower.layout.tips {
    if tip.quality == 0 and index >= first_tip and not dead_ends.has(index) { loose.push(index) }
  }

  rng.shuffle(edit loose)
  for index in loose {
    if grower.continue_tip(index, opening, edit rng) { return true }
    dead_ends.push(index)
  }

  grower.plant(edit rng)
}

// Leaves the grower with a pruned and regrown copy of the draft, and returns what `regrow` does.
// It's inline because a search measures slower with it as a call.
inline fn vary(draft: Draft, edit grower: Grower, edit rng: Rng) -> (Int, Score)? {
  var unpruned = copy draft.orbits
  prune(edit unpruned, edit rng)

  // Pruning twice lets two patches trade scarce blocks.
  if rng.chance(0.3) { prune(edit unpruned, edit rng) }

  // Some rounds have to end with fewer ornaments, since the spacers may only fit around fewer.
  pruned = draft.orbits.size - unpruned.size
  limit = if rng.chance(0.2) { rng.between(1, pruned + 1) } else { pruned + rng.between(1, 4) }
  grower.reset(unpruned)
  regrow(edit grower, limit, edit rng)
}

fn gaps_around(panel: Panel, groundwork: Groundwork, orbits: [Orbit]) -> List<Rect> {
  var gaps = panel.bounds().without(panel.title)
  for ornament in groundwork.ornaments { gaps = cut_out(gaps, ornament.rect) }
  for ornament in orbits.flat_map(orbit => orbit) { gaps = cut_out(gaps, ornament.rect) }
  gaps
}

// The groundwork with nothing added but spacers, if it has an ornament and they can fill it.
pub fn as_it_stands(
  share: Share,
  catalog: Catalog,
  panel: Panel,
  groundwork: Groundwork,
) -> Proposal? {
  ornaments = groundwork.ornaments
  if ornaments.is_empty() { return none }
  :filled(spacers) = spacing.fill(share, gaps_around(panel, groundwork, [])) else return none
  var layout = Layout(catalog, panel)
  for ornament in ornaments { layout.add(ornament) }
  Proposal { score: layout.score(), ornaments, spacers }
}

// What it costs a layout if none of the panel can be filled. It steers toward those that can.
const unfilled_cost = 100_000

// A sliver that can't be filled costs little, so a search could carry one to the end. It starts
// over after more than this many misfits in a row.
const usual_patience = 20

// Keeps the best layout that the spacers can fill. A misfit is a better one that they can't.
type Judge {
  panel: Panel,
  groundwork: read Groundwork,
  tester: Tester,
  best: Growth?,
  misfits: Int = 0,  // since the last new best, or the last start
  patience: Int?,    // how many misfits to put up with, or none if starting over is no use
}

fn Judge.new(share: Share, catalog: Catalog, panel: Panel, groundwork: Groundwork) -> Judge {
  best = as_it_stands(share, catalog, panel, groundwork)
    .map(proposal => Growth { orbits: [], score: proposal.score })

  // A search that's short of spacers has to keep adding ornaments until something can be filled.
  can_start_over = best is not none or spacing.has_enough(share, gaps_around(panel, groundwork, []))
  patience: Int? = if can_start_over { usual_patience } else { none }
  Judge { panel, groundwork, tester: Tester(share), best, patience }
}

// Returns what a layout is worth as a draft, and records it if it's the best so far or a misfit.
fn Judge.assess(edit self, orbits: [Orbit], score: Score) -> F64 {
  // Fitting spacers is slow, so only a layout that would be the best is put to that test.
  if @best is some(best) and score.total <= best.score.total { return F64(score.total) }

  unfilled = @tester.unfilled_area(gaps_around(@panel, @groundwork, orbits))
  if unfilled == 0 {
    @best = Growth { orbits, score }
    @misfits = 0
    @patience = usual_patience
  } else {
    @misfits += 1
  }

  F64(score.total) - F64(unfilled_cost * unfilled) / F64(@panel.extent.area())
}

// If there have been too many misfits, forgets them and returns the draft to start over from.
fn Judge.start_over(edit self) -> Draft? {
  patience = try @patience
  if @misfits <= patience { return none }
  @misfits = 0
  if @best is some(best) {
    return Draft { orbits: best.orbits, worth: F64(best.score.total) }
  }

  // With no best to go back to, it starts bare, since a few ornaments are easier to fill around. It
  // waits longer each time, in case only a crowded layout will do.
  @patience = 2 * patience
  Draft.bare()
}

// Returns the best layout that it met that has an ornament, and that the share's spacers can fill.
pub fn run(
  share: Share,
  catalog: Catalog,
  panel: Panel,
  groundwork: Groundwork,
  rounds: Int,
  edit rng: Rng,
) -> Proposal? {
  var grower = try Grower.of(share, catalog, panel, groundwork)
  var judge = Judge(share, catalog, panel, groundwork)
  var draft = Draft.bare()
  motions = groundwork.symmetry.motions().size
  for round in 0..rounds {
    if judge.start_over() is some(fresh) { draft = fresh }
    (count, score) = vary(draft, edit grower, edit rng) else continue
    threshold = random_threshold(draft, motions, F64(round) / F64(rounds), edit rng)
    if F64(score.total) < threshold { continue }  // Its worth can't be more than its score.

    orbits = grower.orbits[..count]
    worth = judge.assess(orbits, score)
    if worth >= threshold { draft = Draft { orbits, worth } }
  }

  Growth { orbits, score } = try judge.best
  ornaments = groundwork.ornaments + orbits.flat_map(orbit => orbit)
  :filled(spacers) = spacing.fill(share, gaps_around(panel, groundwork, orbits))
    else panic("the best layout was filled once")
  Proposal { score, ornaments, spacers }
}
