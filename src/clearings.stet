// Finds the room that's left among a plan's blanks, wherever it starts.
import ./geometry { Extent, Rect }

// The largest part of a rectangle whose sides are on multiples of `step`.
fn shrunk_to_grid(rect: Rect, step: Int) -> Rect {
  Rect {
    left: rect.left.round_up(step),
    top: rect.top.round_up(step),
    right: rect.right / step * step,
    bottom: rect.bottom / step * step,
  }
}

// All that's on each side of an obstacle. These overlap at the corners, and some may be empty.
fn sides_around(rect: Rect, obstacle: Rect) -> [Rect; 4] {
  [
    Rect { ..rect, right: obstacle.left },
    Rect { ..rect, left: obstacle.right },
    Rect { ..rect, bottom: obstacle.top },
    Rect { ..rect, top: obstacle.bottom },
  ]
}

pub fn can_hold(clearing: Rect, block: Extent) -> Bool {
  clearing.encloses(block.at(clearing.left, clearing.top))
}

// A clearing is a rectangle on the grid of `step` points that's clear of the obstacles, and can't
// be made any larger. Returns those that can hold one of the blocks. They may overlap, so every
// place that's free for a block is wholly inside one.
pub fn find(bounds: Rect, obstacles: [Rect], blocks: [Extent], step: Int) -> List<Rect> {
  var found: List<Rect> = [shrunk_to_grid(bounds, step)]
  for obstacle in obstacles {
    parts = found
      .filter(clearing => clearing.overlaps(obstacle))
      .flat_map(
        clearing => sides_around(clearing, obstacle).map(side => shrunk_to_grid(side, step))
      )
      .filter(part => blocks.any(block => can_hold(part, block)))
    found.retain(clearing => not clearing.overlaps(obstacle))
    for part in parts.sorted_by(each => -each.extent().area()) {
      if not found.any(clearing => clearing.encloses(part)) { found.push(part) }
    }
  }

  found
}
