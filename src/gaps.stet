// The geometry of gaps, which are the empty ground in a panel, cut into rectangles that don't
// overlap.
import graph { UnionFind }
import ./geometry { Extent, Point, Rect }

pub fn area_of(gaps: [Rect]) -> Int { gaps.sum(gap => gap.extent().area()) }

fn shared_area(a: Rect, b: Rect) -> Int {
  if not a.overlaps(b) { return 0 }
  (min(a.right, b.right) - max(a.left, b.left)) * (min(a.bottom, b.bottom) - max(a.top, b.top))
}

pub fn is_open(gaps: [Rect], rect: Rect) -> Bool {
  gaps.sum(gap => shared_area(gap, rect)) == rect.extent().area()
}

// Whether a spacer here would leave a gap below it or beside it that's less than `thinnest` across.
pub fn leaves_sliver(gaps: [Rect], rect: Rect, thinnest: Int) -> Bool {
  gaps.any(gap => {
    Rect { left, top, right, bottom } = gap.shared_with(rect) else return false
    is_below = left < right and bottom == rect.bottom < gap.bottom
    is_after = top < bottom and right == rect.right < gap.right
    is_before = top < bottom and gap.left < left == rect.left
    (is_below and not is_open(gaps, Rect { left, top: bottom, right, bottom: bottom + thinnest }))
      or (is_after
        and not is_open(gaps, Rect { left: right, top, right: right + thinnest, bottom }))
      or (is_before and not is_open(gaps, Rect { left: left - thinnest, top, right: left, bottom }))
  })
}

// An order in which to go over the ground, starting from its top left.
pub type Sweep = rows | columns

// The first empty corner that the sweep comes to, or none if there are no gaps.
pub fn first_corner(gaps: [Rect], sweep: Sweep) -> Point? {
  first = try gaps.min_by(gap => match sweep {
    :rows => (gap.top, gap.left)
    :columns => (gap.left, gap.top)
  })

  Point { x: first.left, y: first.top }
}

// The gap that has the square point whose top left corner is here.
fn gap_at(gaps: [Rect], x: Int, y: Int) -> Rect? {
  try gaps.first_where(gap => gap.left <= x < gap.right and gap.top <= y < gap.bottom)
}

// How far empty ground runs across and down from a place.
fn runs_from(gaps: [Rect], left: Int, top: Int) -> Extent {
  var right = left, bottom = top
  while gap_at(gaps, right, top) is some(gap) { right = gap.right }
  while gap_at(gaps, left, bottom) is some(gap) { bottom = gap.bottom }
  Extent { width: right - left, height: bottom - top }
}

// Some of the lengths that spacers have to make up, from wall to wall.
pub fn spans_of(gaps: [Rect]) -> List<Int> {
  var spans = List<Int>()
  for gap in gaps {
    runs = runs_from(gaps, gap.left, gap.top)
    if gap_at(gaps, gap.left - 1, gap.top) is none { spans.push_unique(runs.width) }
    if gap_at(gaps, gap.left, gap.top - 1) is none { spans.push_unique(runs.height) }
  }

  spans
}

fn share_a_side(a: Rect, b: Rect) -> Bool {
  a.shared_with(b) is some(border) and (border.left < border.right or border.top < border.bottom)
}

// Groups the gaps that open into each other. The smallest go first, as they leave the least choice.
pub fn holes_in(gaps: [Rect]) -> List<List<Rect>> {
  var links = UnionFind.new(), holes = Map<Int, List<Rect>>()
  for i, gap in gaps {
    for j in 0..i {
      if share_a_side(gap, gaps[j]) { _ = links.union(i, j) }
    }
  }

  for i, gap in gaps { holes.get_or_insert(links.find(i), []).push(gap) }
  holes.values()
    .sorted_by(hole => (area_of(hole), hole.map(gap => (gap.top, gap.left)).sorted()[0]))
}
