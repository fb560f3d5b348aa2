// Fills the gaps between ornaments with the spacers that she owns.
import ./case { Quantity, Sort }
import ./catalog { Pose }
import ./forme { Piece }
import ./geometry { Extent, Rect, cut_out }

// `stuck` holds the least area that was left empty, in square points.
pub type Plan = filled(List<Piece>) | stuck(Int)

// Packing is hard in general, and the search has other layouts to offer, so give up early.
const max_retreats = 300

data Shape { pose: Pose, extent: Extent }

// Each way to lay each spacer, largest first, so that there are few pieces to set.
fn spacer_shapes(sorts: [Sort]) -> List<Shape> {
  var shapes = List<Shape>()
  for index, sort in sorts {
    if not sort.is_spacer() { continue }
    extent = sort.face.extent
    shapes.push(Shape { pose: Pose { sort: index, turn: :upright }, extent })
    if extent.width != extent.height {
      shapes.push(Shape {
        pose: Pose { sort: index, turn: :quarter },
        extent: extent.turned(:quarter),
      })
    }
  }

  shapes.sorted_by(shape => -shape.extent.area())
}

fn area_of(gaps: [Rect]) -> Int { gaps.sum(gap => gap.extent().area()) }

fn has_spacers_for(sorts: [Sort], area: Int) -> Bool {
  var owned: i128 = 0
  for sort in sorts {
    if not sort.is_spacer() { continue }
    :only(count) = sort.quantity else return true
    owned += i128(count) * sort.face.extent.area()
  }

  owned >= area
}

fn shared_area(a: Rect, b: Rect) -> Int {
  if not a.overlaps(b) { return 0 }
  (min(a.right, b.right) - max(a.left, b.left)) * (min(a.bottom, b.bottom) - max(a.top, b.top))
}

// A spacer that's been laid, and what's needed to take it back.
data Choice { shape: Int, rect: Rect, gaps_before: List<Rect> }

// Some spacer's corner has to go in the first empty corner, so this tries each there in turn.
pub fn plan(sorts: [Sort], empty: [Rect]) -> Plan {
  var least_area = area_of(empty)
  if not has_spacers_for(sorts, least_area) { return :stuck(least_area) }

  shapes = spacer_shapes(sorts)
  var gaps = copy empty, choices = List<Choice>(), used = List.filled(sorts.size, 0)
  var first_untried = 0, retreats = 0
  while gaps.find_min_by(gap => (gap.top, gap.left)) is some(first) {
    Rect { left, top, .. } = gaps[first]
    fitting = shapes[first_untried..].find_where(shape => {
      sorts[shape.pose.sort].quantity.exceeds(used[shape.pose.sort])
        and gaps.sum(gap => shared_area(gap, shape.extent.at(left, top))) == shape.extent.area()
    })

    if fitting is some(skipped) {
      shape = first_untried + skipped
      rect = shapes[shape].extent.at(left, top)
      gaps_after = cut_out(gaps, rect)
      choices.push(Choice { shape, rect, gaps_before: replace(edit gaps, gaps_after) })
      used[shapes[shape].pose.sort] += 1
      first_untried = 0
    } else {
      least_area = min(least_area, area_of(gaps))
      retreats += 1
      if retreats > max_retreats { return :stuck(least_area) }
      last = choices.pop() else return :stuck(least_area)
      used[shapes[last.shape].pose.sort] -= 1
      first_untried = last.shape + 1
      gaps = last.gaps_before
    }
  }

  :filled(choices.map(choice => Piece { pose: shapes[choice.shape].pose, rect: choice.rect }))
}
