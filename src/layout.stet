// An arrangement of ornaments that the search is trying, and its score.
import graph { UnionFind }
import vectors { vec2 }
import ./catalog { Catalog, Look }
import ./curves { Vector, fine_per_point }
import ./geometry { Rect }
import ./panel { Panel }
import ./tips { Quality, Tip, join_quality }

pub data Placement { look: Int, rect: Rect }

// What each thing is worth. A tip that continues earns its join's quality, up to 100.
pub const loose_tip_cost = 250
pub const extra_vine_cost = 400
pub const lean_cost = 30_000    // for leaning by the panel's whole width or height
pub const ink_worth = 100       // for covering the area of her average ornament
pub const framing_worth = 3000  // for lining the whole of the title's edge, or the panel's

pub data Score {
  total: Int,
  joined_tips: Int,
  loose_tips: Int,
  quality: Int,  // summed over the tips
  vines: Int,    // groups of ornaments that stems connect
  lean: Int,     // what it lost by being lopsided
}

// A tip in its place on the panel, and how well it continues so far.
pub data PlacedTip { placement: Int, index_in_look: Int, tip: Tip, quality: Quality = 0 }

// The panel is divided into this many rows and columns of cells, to find neighbors quickly.
const cells_across = 24

pub type Layout {
  catalog: read Catalog,
  panel: Panel,
  pub readonly placements: List<Placement> = [],
  pub readonly tips: List<PlacedTip> = [],
  first_tips: List<Int> = [0],  // where each placement's tips start, and then where the last's end
  cells: List<List<Int>>,       // the placements that overlap or touch each cell
  links: UnionFind = UnionFind.new(),
  vines: Int = 0,
}
  // Each tip of each ornament is listed once, in its place.
  claim @first_tips.size == @placements.size + 1
  claim @first_tips.first() == 0 and @first_tips.last() == @tips.size
  claim every index in 0..@placements.size {
    lists_tips_of(index, @catalog.looks, @placements, @first_tips, @tips)
  }
  claim every placed in @tips { placed.is_real(@catalog.looks, @placements) }
  // A tip earns nothing unless it runs into another block's.
  claim every placed in @tips {
    placed.quality == 0 or any other in @tips { placed.runs_into(other, @placements) }
  }

spec fn lists_tips_of(
  index: Int,
  looks: [Look],
  placements: [Placement],
  first_tips: [Int],
  tips: [PlacedTip],
) -> Bool {
  placement = placements.get(index) else return false
  look = looks.get(placement.look) else return false
  first = first_tips.get(index) else return false
  end = first_tips.get(index + 1) else return false
  0 <= first and end == first + look.tips.size and end <= tips.size and every i in first..end {
    tips[i].placement == index and tips[i].index_in_look == i - first
  }
}

// Whether it's a tip of its ornament's look, moved to where that ornament is.
spec fn PlacedTip.is_real(self, looks: [Look], placements: [Placement]) -> Bool {
  placement = placements.get(@placement) else return false
  look = looks.get(placement.look) else return false
  own = look.tips.get(@index_in_look) else return false
  @tip.is_shifted_from(own, 1000 * placement.rect.left, 1000 * placement.rect.top)
}

// Whether the two are of different blocks, each lies on the other's block, and their ink meets.
spec fn PlacedTip.runs_into(self, other: PlacedTip, placements: [Placement]) -> Bool {
  own = placements.get(@placement) else return false
  neighbor = placements.get(other.placement) else return false
  @placement != other.placement
    and @tip.lies_on(neighbor.rect)
    and other.tip.lies_on(own.rect)
    and @tip.meets(other.tip)
    and other.tip.meets(@tip)
}

pub fn Layout.new(catalog: Catalog, panel: Panel) -> Layout {
  Layout { catalog, panel, cells: List.filled(cells_across * cells_across, List<Int>()) }
}

pub fn Layout.clear(edit self) {
  @placements.clear()
  @tips.clear()
  @first_tips.truncate(1)
  for edit cell in @cells { cell.clear() }
  @links = UnionFind.new()
  @vines = 0
}

fn Layout.column(self, x: Int) -> Int { x * cells_across / (@panel.extent.width + 1) }
fn Layout.row(self, y: Int) -> Int { y * cells_across / (@panel.extent.height + 1) }

// Whether a block here would be inside the panel, and clear of the title and of every ornament.
pub fn Layout.is_free(self, rect: Rect) -> Bool {
  if not @panel.has_room_for(rect) { return false }
  for row in @row(rect.top)..=@row(rect.bottom) {
    for column in @column(rect.left)..=@column(rect.right) {
      if @cells[row * cells_across + column].any(other => @placements[other].rect.overlaps(rect)) {
        return false
      }
    }
  }

  true
}

// Calls `visit` with the index of each tip that might continue this one, whose block is at `rect`.
pub fn Layout.each_facing(self, tip: Tip, rect: Rect, visit: fn(Int)) {
  cell = @row(tip.at.y / fine_per_point) * cells_across + @column(tip.at.x / fine_per_point)
  for neighbor in @cells[cell] {
    if not tip.touches(@placements[neighbor].rect) { continue }
    for other in @first_tips[neighbor]..@first_tips[neighbor + 1] {
      if @tips[other].tip.touches(rect) { visit(other) }
    }
  }
}

// The placement has to be on free ground.
pub fn Layout.add(edit self, placement: Placement) {
  claim @placements == old @placements + [placement]

  rect = placement.rect
  var facing = List<(Int, Int)>()
  for i, tip in @catalog.looks[placement.look].tips {
    @each_facing(
      tip.shifted(rect.left, rect.top),
      rect,
      other => facing.push((@tips.size + i, other)),
    )
  }

  @add_loose(placement)
  for (own, other) in facing { @try_join(own, other) }
}

// This takes nothing on trust from the cells, so a slip there can't make a false join.
fn Layout.try_join(edit self, own: Int, other: Int) {
  (a, b) = (@tips[own].placement, @tips[other].placement)
  are_neighbors = a != b
    and @tips[own].tip.touches(@placements[b].rect)
    and @tips[other].tip.touches(@placements[a].rect)
  quality = join_quality(@tips[own].tip, @tips[other].tip)
  if not are_neighbors or quality == 0 { return }

  @tips[own].quality = max(@tips[own].quality, quality)
  @tips[other].quality = max(@tips[other].quality, quality)
  if @links.union(a, b) { @vines -= 1 }
}

// Adds an ornament with none of its tips joined.
fn Layout.add_loose(edit self, placement: Placement) {
  index = @placements.size
  rect = placement.rect
  look = @catalog.looks[placement.look]
  if not look.tips.is_empty() { @vines += 1 }
  for index_in_look, tip in look.tips {
    @tips.push(PlacedTip { placement: index, index_in_look, tip: tip.shifted(rect.left, rect.top) })
  }

  @placements.push(placement)
  @first_tips.push(@tips.size)
  for row in @row(rect.top)..=@row(rect.bottom) {
    for column in @column(rect.left)..=@column(rect.right) {
      @cells[row * cells_across + column].push(index)
    }
  }
}

// The length of the frame's outline that a block lies along, from inside or outside.
fn length_along(frame: Rect, rect: Rect) -> Int {
  width = max(0, min(frame.right, rect.right) - max(frame.left, rect.left))
  height = max(0, min(frame.bottom, rect.bottom) - max(frame.top, rect.top))
  width * [frame.top, frame.bottom].count(y => y == rect.top or y == rect.bottom)
    + height * [frame.left, frame.right].count(x => x == rect.left or x == rect.right)
}

data Mass { area: F64 = 0.0, moment: Vector = Vector.zero() }

fn Mass.add(edit self, rect: Rect, density: F64) {
  area = density * F64(rect.extent().area())
  @area += area
  @moment += vec2(F64(rect.left + rect.right), F64(rect.top + rect.bottom)).scale(area / 2.0)
}

fn Mass.center(self) -> Vector { @moment.scale(1.0 / @area) }

fn Layout.framing(self, frame: Rect) -> Int {
  perimeter = 2 * (frame.extent().width + frame.extent().height)
  framing_worth * @placements.sum(placement => length_along(frame, placement.rect)) / perimeter
}

// What it costs that the ornaments' center of gravity is away from that of the space around the
// title.
fn Layout.lean(self) -> Int {
  if @placements.is_empty() { return 0 }
  var ink = Mass {}, space = Mass {}
  for placement in @placements { ink.add(placement.rect, 1.0) }
  space.add(@panel.bounds(), 1.0)
  space.add(@panel.title, -1.0)
  offset = ink.center() - space.center()
  share = offset.x.abs() / F64(@panel.extent.width) + offset.y.abs() / F64(@panel.extent.height)
  (F64(lean_cost) * share).round().to_int() else panic("both centers are in the panel")
}

pub fn Layout.score(self) -> Score {
  claim result.joined_tips + result.loose_tips == @tips.size
  claim result.joined_tips == @tips.count(placed => placed.quality > 0)
  claim result.joined_tips
    <= @tips.count(placed => any other in @tips { placed.runs_into(other, @placements) })
  claim result.joined_tips <= result.quality <= 100 * result.joined_tips

  quality = @tips.sum(tip => Int(tip.quality))
  loose_tips = @tips.count(tip => tip.quality == 0)
  ink = ink_worth * @placements.sum(placement => placement.rect.extent().area())
    / @catalog.average_area
  framing = @framing(@panel.title) + @framing(@panel.bounds())
  lean = @lean()
  costs = lean + loose_tip_cost * loose_tips + extra_vine_cost * max(@vines - 1, 0)
  Score {
    total: quality + ink + framing - costs,
    joined_tips: @tips.size - loose_tips,
    loose_tips,
    quality,
    vines: @vines,
    lean,
  }
}
