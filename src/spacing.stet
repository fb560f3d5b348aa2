// Fills the gaps between ornaments with the spacers that she owns.
import ./case { Quantity, Sort }
import ./catalog { Pose }
import ./forme { Piece }
import ./geometry { Extent, Rect, cut_out }

// `stuck` holds the least area that was left empty, in square points.
pub type Fill = filled(List<Piece>) | stuck(Int)

// Packing is hard in general, and the search has other layouts to offer, so give up early.
const max_retreats = 300

data Shape { pose: Pose, extent: Extent }

// Each way to lay each spacer, largest first, so that there are few pieces to set.
fn spacer_shapes(sorts: [Sort]) -> List<Shape> {
  var shapes = List<Shape>()
  for index, sort in sorts {
    if not sort.is_spacer() { continue }
    extent = sort.face.extent
    shapes.push(Shape { pose: Pose { sort: index, turn: :upright }, extent })
    if extent.width != extent.height {
      shapes.push(Shape {
        pose: Pose { sort: index, turn: :quarter },
        extent: extent.turned(:quarter),
      })
    }
  }

  shapes.sorted_by(shape => -shape.extent.area())
}

fn area_of(gaps: [Rect]) -> Int { gaps.sum(gap => gap.extent().area()) }

fn has_spacers_for(sorts: [Sort], area: Int) -> Bool {
  var owned: i128 = 0
  for sort in sorts {
    if not sort.is_spacer() { continue }
    :only(count) = sort.quantity else return true
    owned += i128(count) * sort.face.extent.area()
  }

  owned >= area
}

fn shared_area(a: Rect, b: Rect) -> Int {
  if not a.overlaps(b) { return 0 }
  (min(a.right, b.right) - max(a.left, b.left)) * (min(a.bottom, b.bottom) - max(a.top, b.top))
}

// A spacer that's been laid, and what's needed to take it back.
data Choice { shape: Int, rect: Rect, gaps_before: List<Rect> }

pub fn fill(sorts: [Sort], gaps: [Rect]) -> Fill {
  area = area_of(gaps)
  if not has_spacers_for(sorts, area) { return :stuck(area) }
  shapes = spacer_shapes(sorts)
  with_all = pack(sorts, shapes, gaps)
  if with_all is :filled(_) { return with_all }

  // An odd size that's laid early is too far back to retreat to, so try sizes that go together.
  for unit in Set.of(shapes.map(shape => shape.extent.unit())) {
    matching = shapes.filter(shape => shape.extent.unit() % unit == 0)
    if matching.size == shapes.size or area % (unit * unit) != 0 { continue }
    if pack(sorts, matching, gaps) is :filled(pieces) { return :filled(pieces) }
  }

  with_all
}

// Some spacer's corner has to go in the first empty corner, so this tries each there in turn.
fn pack(sorts: [Sort], shapes: [Shape], empty: [Rect]) -> Fill {
  var least_area = area_of(empty)
  var gaps = copy empty, choices = List<Choice>(), used = List.filled(sorts.size, 0)
  var first_untried = 0, retreats = 0
  while gaps.find_min_by(gap => (gap.top, gap.left)) is some(first) {
    Rect { left, top, .. } = gaps[first]
    fitting = shapes[first_untried..].find_where(shape => {
      sorts[shape.pose.sort].quantity.exceeds(used[shape.pose.sort])
        and gaps.sum(gap => shared_area(gap, shape.extent.at(left, top))) == shape.extent.area()
    })

    if fitting is some(skipped) {
      shape = first_untried + skipped
      rect = shapes[shape].extent.at(left, top)
      gaps_after = cut_out(gaps, rect)
      choices.push(Choice { shape, rect, gaps_before: replace(edit gaps, gaps_after) })
      used[shapes[shape].pose.sort] += 1
      first_untried = 0

      // No retreat can reach this far back, and on a large panel these lists would fill the memory.
      if choices.size > max_retreats { choices[choices.size - max_retreats - 1].gaps_before = [] }
    } else {
      least_area = min(least_area, area_of(gaps))
      retreats += 1
      if retreats > max_retreats { return :stuck(least_area) }
      last = choices.pop() else return :stuck(least_area)
      used[shapes[last.shape].pose.sort] -= 1
      first_untried = last.shape + 1
      gaps = last.gaps_before
    }
  }

  :filled(choices.map(choice => Piece { pose: shapes[choice.shape].pose, rect: choice.rect }))
}
