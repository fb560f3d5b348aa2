// Fills the gaps between ornaments with the spacers that she owns.
import ./case { Quantity, Sort }
import ./catalog { Pose }
import ./forme { Piece }
import ./geometry { Extent, Rect, common_unit, cut_out }

// `stuck` holds the least area that was left empty, in square points.
pub type Fill = filled(List<Piece>) | stuck(Int)

// Packing is hard in general, and the search has other layouts to offer, so give up early.
const max_retreats = 300

data Shape { pose: Pose, extent: Extent }

// Each way to lay each spacer, largest first, so that there are few pieces to set.
fn spacer_shapes(sorts: [Sort]) -> List<Shape> {
  var shapes = List<Shape>()
  for index, sort in sorts {
    if not sort.is_spacer() { continue }
    extent = sort.face.extent
    shapes.push(Shape { pose: Pose { sort: index, turn: :upright }, extent })
    if extent.width != extent.height {
      shapes.push(Shape {
        pose: Pose { sort: index, turn: :quarter },
        extent: extent.turned(:quarter),
      })
    }
  }

  shapes.sorted_by(shape => -shape.extent.area())
}

// Each size that's added to this doubles the selections.
const max_main_sizes = 6

// The spacers that she has the most metal in. Of those that she has plenty of, the smallest lead.
fn main_sizes(sorts: [Sort]) -> List<Int> {
  List
    .filled_by(sorts.size, index => index)
    .filter(index => sorts[index].is_spacer() and sorts[index].quantity.exceeds(0))
    .sorted_by(index => {
      area = i128(sorts[index].face.extent.area())
      if sorts[index].quantity is :only(count) { (1, -area * count) } else { (0, area) }
    })
    .first_items(max_main_sizes)
    .map(index => index)
}

// An odd size that's laid early is too far back to retreat to, so some tries have to leave it in
// the case. These are all her spacers, the sizes that go together, and then any choice of the main
// ones.
fn selections(sorts: [Sort]) -> List<List<Shape>> {
  shapes = spacer_shapes(sorts)
  var found: List<List<Shape>> = [shapes]
  for unit in Set.of(shapes.map(shape => shape.extent.unit())) {
    found.push_unique(shapes.filter(shape => shape.extent.unit() % unit == 0))
  }

  var choices: List<List<Int>> = [[]]
  for sort in main_sizes(sorts) { choices.append(choices.map(choice => choice + [sort])) }
  for choice in choices[1..].sorted_by(each => -each.size) {
    found.push_unique(shapes.filter(shape => choice.has(shape.pose.sort)))
  }

  found
}

fn area_of(gaps: [Rect]) -> Int { gaps.sum(gap => gap.extent().area()) }

// Whether she has enough of these spacers to cover the area.
fn has_metal_for(sorts: [Sort], shapes: [Shape], area: Int) -> Bool {
  var owned: i128 = 0
  for shape in shapes {
    if shape.pose.turn is not :upright { continue }
    :only(count) = sorts[shape.pose.sort].quantity else return true
    owned += i128(count) * shape.extent.area()
  }

  owned >= area
}

// The gap that has the square point whose top left corner is here.
fn gap_at(gaps: [Rect], x: Int, y: Int) -> Rect? {
  try gaps.first_where(gap => gap.left <= x < gap.right and gap.top <= y < gap.bottom)
}

// How far empty ground runs across and down from a place.
fn runs_from(gaps: [Rect], left: Int, top: Int) -> Extent {
  var right = left, bottom = top
  while gap_at(gaps, right, top) is some(gap) { right = gap.right }
  while gap_at(gaps, left, bottom) is some(gap) { bottom = gap.bottom }
  Extent { width: right - left, height: bottom - top }
}

// Some of the lengths that spacers have to make up, from wall to wall.
fn spans_of(gaps: [Rect]) -> List<Int> {
  var spans = List<Int>()
  for gap in gaps {
    runs = runs_from(gaps, gap.left, gap.top)
    if gap_at(gaps, gap.left - 1, gap.top) is none { spans.push_unique(runs.width) }
    if gap_at(gaps, gap.left, gap.top - 1) is none { spans.push_unique(runs.height) }
  }

  spans
}

fn is_multiple(number: Int, unit: Int) -> Bool { unit.gcd(number) == unit }

// A quick test that's false only if these spacers can't fill gaps of that area and those spans.
fn may_fill(shapes: [Shape], area: Int, spans: [Int]) -> Bool {
  var area_unit = 0
  for shape in shapes { area_unit = area_unit.gcd(shape.extent.area()) }
  unit = common_unit(shapes.map(shape => shape.extent))
  is_multiple(area, area_unit)
    and spans.all(span => is_multiple(span, unit) and shapes.any(each => each.extent.width <= span))
}

fn shared_area(a: Rect, b: Rect) -> Int {
  if not a.overlaps(b) { return 0 }
  (min(a.right, b.right) - max(a.left, b.left)) * (min(a.bottom, b.bottom) - max(a.top, b.top))
}

// A spacer that's been laid, and what's needed to take it back.
data Choice { shape: Int, rect: Rect, gaps_before: List<Rect> }

// What it finds depends only on the ground that the gaps cover, so a saved plan is filled as its
// design was.
pub fn fill(sorts: [Sort], gaps: [Rect]) -> Fill { first_fill(sorts, selections(sorts), gaps).0 }

// Returns the first fill that one of the ways gives, and which way that was.
fn first_fill(sorts: [Sort], ways: [List<Shape>], gaps: [Rect]) -> (Fill, Int?) {
  area = area_of(gaps)
  var least_area = area, spans = List<Int>()
  for index, way in ways {
    if not has_metal_for(sorts, way, area) { continue }

    // The first usually works. Even if it can't, the search needs to know how near it came.
    if index > 0 {
      if spans.is_empty() { spans = spans_of(gaps) }
      if not may_fill(way, area, spans) { continue }
    }

    match pack(sorts, way, gaps) {
      :filled(pieces) => return (:filled(pieces), index)
      :stuck(left) => least_area = min(least_area, left)
    }
  }

  (:stuck(least_area), none)
}

// Tests one layout after another for a search, which hasn't the time to try every way on each. Its
// layouts are much alike, so it tries the ways that worked last, and then one of the rest in turn.
pub type Tester { sorts: [Sort], ways: List<List<Shape>> }

const ways_per_test = 3

pub fn Tester.new(sorts: [Sort]) -> Tester { Tester { sorts, ways: selections(sorts) } }

// The area that was left empty. If that's 0, then `fill` succeeds too, since it tries every way.
pub fn Tester.unfilled_area(edit self, gaps: [Rect]) -> Int {
  count = min(ways_per_test, @ways.size)
  (outcome, winner) = first_fill(@sorts, @ways[..count], gaps)
  if winner is some(index) {
    @ways[..=index].rotate_right(1)
  } else {
    @ways[count - 1..].rotate_left(1)
  }

  if outcome is :stuck(area) { area } else { 0 }
}

// Some spacer's corner has to go in the first empty corner, so this tries each there in turn.
fn pack(sorts: [Sort], shapes: [Shape], empty: [Rect]) -> Fill {
  var least_area = area_of(empty)
  var gaps = copy empty, choices = List<Choice>(), used = List.filled(sorts.size, 0)
  var first_untried = 0, retreats = 0
  while gaps.find_min_by(gap => (gap.top, gap.left)) is some(first) {
    Rect { left, top, .. } = gaps[first]
    fitting = shapes[first_untried..].find_where(shape => {
      sorts[shape.pose.sort].quantity.exceeds(used[shape.pose.sort])
        and gaps.sum(gap => shared_area(gap, shape.extent.at(left, top))) == shape.extent.area()
    })

    if fitting is some(skipped) {
      shape = first_untried + skipped
      rect = shapes[shape].extent.at(left, top)
      gaps_after = cut_out(gaps, rect)
      choices.push(Choice { shape, rect, gaps_before: replace(edit gaps, gaps_after) })
      used[shapes[shape].pose.sort] += 1
      first_untried = 0

      // No retreat can reach this far back, and on a large panel these lists would fill the memory.
      if choices.size > max_retreats { choices[choices.size - max_retreats - 1].gaps_before = [] }
    } else {
      least_area = min(least_area, area_of(gaps))
      retreats += 1
      if retreats > max_retreats { return :stuck(least_area) }
      last = choices.pop() else return :stuck(least_area)
      used[shapes[last.shape].pose.sort] -= 1
      first_untried = last.shape + 1
      gaps = last.gaps_before
    }
  }

  :filled(choices.map(choice => Piece { pose: shapes[choice.shape].pose, rect: choice.rect }))
}
