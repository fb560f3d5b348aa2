// Picks a random place for the first block of a vine. The grower then tests whether it's free.
//
// A place is lined up either with the guides, which are the panel's edges and middle and the
// title's edges, or with the sides of a clearing. Both ways go by the same odds. They can't be one
// function, since they draw their numbers in different orders, and a seed's designs depend on that.
import random { Rng }
import ./clearings
import ./geometry { Extent, Rect, common_unit }
import ./groundwork { Groundwork }
import ./panel { Panel }

// A block can only straddle an axis if it's exactly centered, which steps from a side may never
// hit.
const centered_odds = 0.15

// Lining an edge scores well, so of the rest this many lie against one. The others are steps away.
const flush_odds = 0.5

// Clearings find the room that's off the guides' grid, but the guides are still worth trying.
const clearing_odds = 0.5

// For a choice that has no favorite.
fn toss_coin(edit rng: Rng) -> Bool { rng.chance(0.5) }

pub type Sites {
  panel: Panel,
  pitch: Int,    // the largest length that divides every side of the blocks
  stagger: Int,  // the finest step that the share's metal can make up
  clearings: List<Rect>,
}

pub fn Sites.new(blocks: [Extent], panel: Panel, groundwork: Groundwork, stagger: Int) -> Sites {
  Sites {
    panel,
    pitch: common_unit(blocks),
    stagger,
    clearings: clearings_for(blocks, panel, groundwork, stagger),
  }
}

// Blanks can cover every place that the guides offer, which would leave no design. Kept ornaments
// are already the start of one, so a plan without blanks goes by the guides alone, and may leave a
// pocket unused. Giving it clearings would change the designs that its seeds give.
fn clearings_for(
  blocks: [Extent],
  panel: Panel,
  groundwork: Groundwork,
  stagger: Int,
) -> List<Rect> {
  if groundwork.blanks.is_empty() { return [] }
  obstacles = groundwork.blanks + groundwork.ornaments.map(kept => kept.rect) + [panel.title]
  clearings.find(panel.bounds(), obstacles, blocks, stagger)
}

// Returns none if it picks a clearing that's too small for the block. Most picks in a crowded panel
// miss, so this is a busy function, and it and its helpers are inline.
pub inline fn Sites.pick(self, block: Extent, edit rng: Rng) -> Rect? {
  if not @clearings.is_empty() and rng.chance(clearing_odds) {
    @place_in_clearing(block, edit rng)
  } else {
    @place_by_guides(block, edit rng)
  }
}

inline fn Sites.place_by_guides(self, block: Extent, edit rng: Rng) -> Rect {
  Extent { width, height } = @panel.extent
  title = @panel.title
  across = [0, title.left, width / 2, title.right, width]
  down = [0, title.top, height / 2, title.bottom, height]
  left = @offset_by_guides(block.width, width, across, edit rng)
  top = @offset_by_guides(block.height, height, down, edit rng)
  block.at(left, top)
}

inline fn Sites.place_in_clearing(self, block: Extent, edit rng: Rng) -> Rect? {
  clearing = @clearings[rng.below(@clearings.size)]
  if not clearings.can_hold(clearing, block) { return none }
  Extent { width, height } = clearing.extent()
  left = clearing.left + @offset_in_clearing(block.width, width, edit rng)
  top = clearing.top + @offset_in_clearing(block.height, height, edit rng)
  block.at(left, top)
}

// Where a side of this size starts in the panel's span: centered, flush with one side of a guide,
// or whole pitches from there.
inline fn Sites.offset_by_guides(self, size: Int, span: Int, guides: [Int], edit rng: Rng) -> Int {
  if rng.chance(centered_odds) { return (span - size) / 2 }

  guide = guides[rng.below(guides.size)]
  flush = if toss_coin(edit rng) { guide - size } else { guide }
  if rng.chance(flush_odds) { return flush }
  flush.floor_mod(@pitch) + @pitch * rng.below(span.ceil_div(@pitch))
}

// Where a side of this size starts in a clearing's span: as near centered as the metal allows,
// flush with one end, or whole steps from there.
inline fn Sites.offset_in_clearing(self, size: Int, span: Int, edit rng: Rng) -> Int {
  slack = span - size
  if rng.chance(centered_odds) { return slack / (2 * @stagger) * @stagger }

  // The clearing's sides may be where the spacers can't reach, so some steps are finer.
  step = if toss_coin(edit rng) { @pitch } else { @stagger }
  inset = if rng.chance(flush_odds) { 0 } else { step * rng.below(slack / step + 1) }
  if toss_coin(edit rng) { inset } else { slack - inset }
}
