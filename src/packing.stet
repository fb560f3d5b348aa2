// Makes one try at filling gaps, with some of the spacers in one copy's share.
import ./catalog { Pose }
import ./forme { Piece }
import ./gaps { Sweep, area_of, first_corner, is_open, leaves_sliver }
import ./geometry { Extent, Point, Rect, cut_out }
import ./share { Share }

// `stuck` holds the least area that was left empty, in square points.
pub type Fill = filled(List<Piece>) | stuck(Int)

// Packing is hard in general, and the search has other layouts to offer, so give up early.
pub const max_retreats = 300

pub data Shape { pose: Pose, extent: Extent }

// The plain method goes by rows, as far as it can, and takes back one spacer at a time. The others
// avoid slivers, and go straight back to a spacer that's near the trouble.
pub table Method | sweep: Sweep {
  plain          | :rows
  rows           | :rows
  columns        | :columns
}

// One try at a fill.
pub data Way { shapes: List<Shape>, method: Method }

// A spacer that's been laid, by its place among the way's shapes.
data Choice { shape: Int, rect: Rect }

// Some spacer's corner has to go in the first empty corner, so this tries each there in turn.
pub fn pack(share: Share, way: Way, empty: [Rect]) -> Fill {
  Way { shapes, method } = way
  thinnest = shapes.map(shape => shape.extent.width).min() else 1
  var least_area = area_of(empty)
  var gaps = copy empty, choices = List<Choice>(), used = List.filled(share.sorts.size, 0)
  var first_untried = 0
  var retreats = 0
  var trouble = Rect { left: 0, top: 0, right: 0, bottom: 0 }
  while first_corner(gaps, method.sweep) is some(Point { x, y }) {
    fitting = shapes[first_untried..].find_where(shape => {
      rect = shape.extent.at(x, y)
      share.sorts[shape.pose.sort].quantity.exceeds(used[shape.pose.sort])
        and is_open(gaps, rect)
        and (method is :plain or not leaves_sliver(gaps, rect, thinnest))
    })

    if fitting is some(skipped) {
      shape = first_untried + skipped
      rect = shapes[shape].extent.at(x, y)
      gaps = cut_out(gaps, rect)
      choices.push(Choice { shape, rect })
      used[shapes[shape].pose.sort] += 1
      first_untried = 0
      continue
    }

    least_area = min(least_area, area_of(gaps))
    retreats += 1
    if retreats > max_retreats { return :stuck(least_area) }

    // The trouble is around the corner where nothing fit, until a spacer is laid another way.
    if first_untried == 0 {
      reach = 2 * thinnest
      trouble = Rect { left: x - reach, top: y - reach, right: x + reach, bottom: y + reach }
    }

    culprit = choices.find_last_where(choice => {
      method is :plain or choice.rect.shared_with(trouble) is not none
    }) else return :stuck(least_area)

    first_untried = choices[culprit].shape + 1
    for choice in choices.split_off(culprit) {
      used[shapes[choice.shape].pose.sort] -= 1
      gaps.push(choice.rect)
    }
  }

  :filled(choices.map(choice => Piece { pose: shapes[choice.shape].pose, rect: choice.rect }))
}
