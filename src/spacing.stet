// Fills the gaps between ornaments with the spacers in one copy's share.
import ./catalog { Pose }
import ./forme { Piece }
import ./gaps { area_of, holes_in, spans_of }
import ./geometry { Extent, Rect, common_unit }
import ./packing { Fill, Method, Shape, Way, pack }
import ./share { Share }

// Each way to lay each spacer, largest first, so that there are few pieces to set.
fn spacer_shapes(share: Share) -> List<Shape> {
  var shapes = List<Shape>()
  for index, sort in share.sorts {
    if not sort.is_spacer() { continue }
    extent = sort.face.extent
    shapes.push(Shape { pose: Pose { sort: index, turn: :upright }, extent })
    if extent.width != extent.height {
      shapes.push(Shape {
        pose: Pose { sort: index, turn: :quarter },
        extent: extent.turned(:quarter),
      })
    }
  }

  shapes.sorted_by(shape => -shape.extent.area())
}

// Each size that's added to this doubles the selections.
const max_main_sizes = 6

// The spacers that the share has the most metal in. Of the plentiful ones, the smallest lead.
fn main_sizes(share: Share) -> List<Int> {
  List
    .filled_by(share.sorts.size, index => index)
    .filter(index => share.sorts[index].is_spacer() and share.sorts[index].quantity.exceeds(0))
    .sorted_by(index => {
      area = i128(share.sorts[index].face.extent.area())
      if share.sorts[index].quantity is :only(count) { (1, -area * count) } else { (0, area) }
    })
    .first_items(max_main_sizes)
    .map(index => index)
}

// An odd size that's laid early is too far back to retreat to, so some tries have to leave it in
// the case. These are all her spacers, the sizes that go together, and then any choice of the main
// ones.
fn selections(share: Share) -> List<List<Shape>> {
  shapes = spacer_shapes(share)
  var found: List<List<Shape>> = [shapes]
  for unit in Set.of(shapes.map(shape => shape.extent.unit())) {
    found.push_unique(shapes.filter(shape => shape.extent.unit() % unit == 0))
  }

  var choices: List<List<Int>> = [[]]
  for sort in main_sizes(share) { choices.append(choices.map(choice => choice + [sort])) }
  for choice in choices[1..].sorted_by(each => -each.size) {
    found.push_unique(shapes.filter(shape => choice.has(shape.pose.sort)))
  }

  found
}

fn ways_for(share: Share) -> List<Way> {
  choices = selections(share)
  Method.all.flat_map(method => choices.map(shapes => Way { shapes, method }))
}

// Whether the share has enough of these spacers to cover the area.
fn has_metal_for(share: Share, shapes: [Shape], area: Int) -> Bool {
  var metal: i128 = 0
  for shape in shapes {
    if shape.pose.turn is not :upright { continue }
    :only(count) = share.sorts[shape.pose.sort].quantity else return true
    metal += i128(count) * shape.extent.area()
  }

  metal >= area
}

// Whether all the share's spacers together have the area of the gaps.
pub fn has_enough(share: Share, gaps: [Rect]) -> Bool {
  has_metal_for(share, spacer_shapes(share), area_of(gaps))
}

fn is_multiple(number: Int, unit: Int) -> Bool { unit.gcd(number) == unit }

// A quick test that's false only if these spacers can't fill gaps of that area and those spans.
fn may_fill(shapes: [Shape], area: Int, spans: [Int]) -> Bool {
  var area_unit = 0
  for shape in shapes { area_unit = area_unit.gcd(shape.extent.area()) }
  unit = common_unit(shapes.map(shape => shape.extent))
  is_multiple(area, area_unit)
    and spans.all(span => is_multiple(span, unit) and shapes.any(each => each.extent.width <= span))
}

// What it finds depends only on the ground that the gaps cover, so a saved plan is filled as its
// design was.
pub fn fill(share: Share, gaps: [Rect]) -> Fill {
  ways = ways_for(share)
  (at_once, _) = first_fill(share, ways, gaps)
  if at_once is :stuck(_) and fill_each_hole(share, ways, gaps) is some(pieces) {
    return :filled(pieces)
  }

  at_once
}

// One hole may need a size that spoils another, so this lets each have its own way.
fn fill_each_hole(share: Share, ways: [Way], gaps: [Rect]) -> List<Piece>? {
  holes = holes_in(gaps)
  if holes.size < 2 { return none }

  // A spacer that may run out is kept for a hole that can't do without it.
  thrifty = ways.sorted_by(
    way => way.shapes.any(shape => share.sorts[shape.pose.sort].quantity is :only(_))
  )
  var remaining = copy share, pieces = List<Piece>()
  for hole in holes {
    (:filled(laid), _) = first_fill(remaining, thrifty, hole) else return none
    for piece in laid { remaining.remove_block(piece.pose.sort) }
    pieces.append(laid)
  }

  pieces
}

// Returns the first fill that one of the ways gives, and which way that was.
fn first_fill(share: Share, ways: [Way], gaps: [Rect]) -> (Fill, Int?) {
  area = area_of(gaps)
  var least_area = area, spans = List<Int>()
  for index, way in ways {
    if not has_metal_for(share, way.shapes, area) { continue }

    // The first usually works. Even if it can't, the search needs to know how near it came.
    if index > 0 {
      if spans.is_empty() { spans = spans_of(gaps) }
      if not may_fill(way.shapes, area, spans) { continue }
    }

    match pack(share, way, gaps) {
      :filled(pieces) => return (:filled(pieces), index)
      :stuck(left) => least_area = min(least_area, left)
    }
  }

  (:stuck(least_area), none)
}

// Tests one layout after another for a search, which hasn't the time to try every way on each. Its
// layouts are much alike, so it tries the ways that worked last, and then one of the rest in turn.
pub type Tester { share: read Share, ways: List<Way> }

const ways_per_test = 3

pub fn Tester.new(share: Share) -> Tester { Tester { share, ways: ways_for(share) } }

// The area that was left empty. If that's 0, then `fill` succeeds too, since it tries every way.
pub fn Tester.unfilled_area(edit self, gaps: [Rect]) -> Int {
  count = min(ways_per_test, @ways.size)
  (outcome, winner) = first_fill(@share, @ways[..count], gaps)
  if winner is some(index) {
    @ways[..=index].rotate_right(1)
  } else {
    @ways[count - 1..].rotate_left(1)
  }

  if outcome is :stuck(area) { area } else { 0 }
}
