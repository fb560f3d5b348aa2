// Fills the gaps between ornaments with the spacers in one copy's share.
import ./catalog { Pose }
import ./forme { Piece }
import ./gaps { area_of, holes_in, spans_of }
import ./geometry { Extent, Rect, common_unit }
import ./packing { Fill, Method, Selection, Shape, Way, pack }
import ./share { Share }

// Each shape of each spacer, largest first, so that there are few pieces to set.
fn spacer_shapes(share: Share) -> Selection {
  var shapes = List<Shape>()
  for index, sort in share.sorts {
    if not sort.is_spacer() { continue }
    extent = sort.face.extent
    shapes.push(Shape { pose: Pose { sort: index, turn: :upright }, extent })
    if extent.width != extent.height {
      shapes.push(Shape {
        pose: Pose { sort: index, turn: :quarter },
        extent: extent.turned(:quarter),
      })
    }
  }

  shapes.sorted_by(shape => -shape.extent.area())
}

// Each size that's added to this doubles the selections.
const max_main_sizes = 6

// The spacers that the share has the most metal in. Of the plentiful ones, the smallest lead.
fn main_sizes(share: Share) -> List<Int> {
  var spacers = List
    .filled_by(share.sorts.size, index => index)
    .filter(index => share.sorts[index].is_spacer() and share.sorts[index].quantity.exceeds(0))
  spacers.sort_by(index => {
    area = i128(share.sorts[index].face.extent.area())
    if share.sorts[index].quantity is :only(count) { (1, -area * count) } else { (0, area) }
  })

  spacers.truncate(max_main_sizes)
  spacers
}

// An odd size that's laid early is too far back to retreat to, so some tries have to leave it in
// the case. These are all the spacers, the sizes that go together, and then each subset of the main
// ones.
fn selections_for(share: Share) -> List<Selection> {
  shapes = spacer_shapes(share)
  var found: List<Selection> = [shapes]
  for unit in Set.of(shapes.map(shape => shape.extent.unit())) {
    found.push_unique(shapes.filter(shape => shape.extent.unit() % unit == 0))
  }

  var subsets: List<List<Int>> = [[]]
  for sort in main_sizes(share) { subsets.append(subsets.map(subset => subset + [sort])) }
  for subset in subsets[1..].sorted_by(each => -each.size) {
    found.push_unique(shapes.filter(shape => subset.has(shape.pose.sort)))
  }

  found
}

fn ways_for(share: Share) -> List<Way> {
  selections = selections_for(share)
  Method.all.flat_map(method => selections.map(shapes => Way { shapes, method }))
}

// Whether the share has enough of these spacers to cover the area.
fn has_metal_for(share: Share, shapes: [Shape], area: Int) -> Bool {
  var metal: i128 = 0
  for shape in shapes {
    // A turned shape is the same metal as its upright one, which every selection has too.
    if shape.pose.turn is not :upright { continue }
    :only(count) = share.sorts[shape.pose.sort].quantity else return true
    metal += i128(count) * shape.extent.area()
  }

  metal >= area
}

// Whether all the share's spacers together have the area of the gaps.
pub fn has_enough(share: Share, gaps: [Rect]) -> Bool {
  has_metal_for(share, spacer_shapes(share), area_of(gaps))
}

fn is_multiple(number: Int, unit: Int) -> Bool { unit.gcd(number) == unit }

// A quick test that's false only if these spacers can't fill gaps of that area and those spans.
fn may_fill(shapes: [Shape], area: Int, spans: [Int]) -> Bool {
  var area_unit = 0
  for shape in shapes { area_unit = area_unit.gcd(shape.extent.area()) }
  unit = common_unit(shapes.map(shape => shape.extent))
  is_multiple(area, area_unit)
    and spans.all(span => is_multiple(span, unit) and shapes.any(each => each.extent.width <= span))
}

// Tries one way after another on the same gaps.
type Filler {
  share: read Share,
  gaps: [Rect],
  area: Int,
  least_unfilled: Int,  // the least area that any way so far has left empty
  ways_tried: Int = 0,
  spans: List<Int> = [],  // not measured until a second way is needed
}

fn Filler.new(share: Share, gaps: [Rect]) -> Filler {
  area = area_of(gaps)
  Filler { share, gaps, area, least_unfilled: area }
}

// Returns the spacers, if that way fills the gaps.
fn Filler.try_way(edit self, way: Way) -> List<Piece>? {
  @ways_tried += 1
  if not has_metal_for(@share, way.shapes, @area) { return none }

  // The first usually works. Even if it can't, the search needs to know how near it came.
  if @ways_tried > 1 {
    if @spans.is_empty() { @spans = spans_of(@gaps) }
    if not may_fill(way.shapes, @area, @spans) { return none }
  }

  match pack(@share, way, @gaps) {
    :filled(pieces) => return pieces
    :stuck(area) => @least_unfilled = min(@least_unfilled, area)
  }

  none
}

fn first_fill(share: Share, ways: [Way], gaps: [Rect]) -> Fill {
  var filler = Filler(share, gaps)
  for way in ways {
    if filler.try_way(way) is some(pieces) { return :filled(pieces) }
  }

  :stuck(filler.least_unfilled)
}

// What it finds depends only on the ground that the gaps cover, so a saved plan is filled as its
// design was.
pub fn fill(share: Share, gaps: [Rect]) -> Fill {
  ways = ways_for(share)
  at_once = first_fill(share, ways, gaps)
  if at_once is :stuck(_) and fill_each_hole(share, ways, gaps) is some(pieces) {
    return :filled(pieces)
  }

  at_once
}

// One hole may need a size that spoils another, so this lets each have its own way.
fn fill_each_hole(share: Share, ways: [Way], gaps: [Rect]) -> List<Piece>? {
  holes = holes_in(gaps)
  if holes.size < 2 { return none }

  // A spacer that may run out is kept for a hole that can't do without it.
  thrifty = ways.sorted_by(
    way => way.shapes.any(shape => share.sorts[shape.pose.sort].quantity is :only(_))
  )
  var remaining = copy share, pieces = List<Piece>()
  for hole in holes {
    :filled(laid) = first_fill(remaining, thrifty, hole) else return none
    for piece in laid { remaining.remove_block(piece.pose.sort) }
    pieces.append(laid)
  }

  pieces
}

// Tests one layout after another for a search, which hasn't the time to try every way on each. Its
// layouts are much alike, so it tries the ways that worked last, and then one of the rest in turn.
pub type Tester { share: read Share, ways: List<Way> }

const ways_per_test = 3

pub fn Tester.new(share: Share) -> Tester { Tester { share, ways: ways_for(share) } }

// The area that was left empty. If that's 0, then `fill` succeeds too, since it tries every way.
pub fn Tester.unfilled_area(edit self, gaps: [Rect]) -> Int {
  count = min(ways_per_test, @ways.size)
  var filler = Filler(@share, gaps)
  for index in 0..count {
    if filler.try_way(@ways[index]) is none { continue }
    @ways[..=index].rotate_right(1)  // The way that worked goes to the front.
    return 0
  }

  @ways[count - 1..].rotate_left(1)  // The last that was tried goes to the back.
  filler.least_unfilled
}
