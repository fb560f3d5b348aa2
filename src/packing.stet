// Makes one try at filling gaps, with some of the spacers in one copy's share.
import ./catalog { Pose }
import ./forme { Piece }
import ./gaps { Sweep, area_of, first_corner, is_open, leaves_sliver }
import ./geometry { Extent, Point, Rect, cut_out }
import ./share { Share }

// `stuck` holds the least area that was left empty, in square points.
pub type Fill = filled(List<Piece>) | stuck(Int)

// Packing is hard in general, and the search has other layouts to offer, so give up early.
pub const max_retreats = 300

// A spacer, upright or on end.
pub data Shape { pose: Pose, extent: Extent }

// The shapes that one try may use, in the order to try them.
pub type Selection = List<Shape>

// Where nothing fits, it takes back the last spacer, or all those from the last that's near there.
pub type Retreat = one_spacer | to_trouble

pub table Method  | sweep: Sweep | avoids_slivers: Bool | retreat: Retreat {
  plain           | :rows        | false                | :one_spacer
  careful_rows    | :rows        | true                 | :to_trouble
  careful_columns | :columns     | true                 | :to_trouble
}

// One try at a fill.
pub data Way { shapes: Selection, method: Method }

// `shape` is its place in the selection.
data LaidSpacer { shape: Int, rect: Rect }

// A try that's under way.
type Packer {
  share: read Share,
  shapes: [Shape],
  method: Method,
  thinnest: Int,  // a gap that's any narrower is a sliver
  gaps: List<Rect>,
  laid: List<LaidSpacer> = [],
  used: List<Int>,  // by sort
}

fn Packer.new(share: Share, way: Way, gaps: [Rect]) -> Packer {
  Packer {
    share,
    shapes: way.shapes,
    method: way.method,
    thinnest: way.shapes.map(shape => shape.extent.width).min() else 1,
    gaps,
    used: List.filled(share.sorts.size, 0),
  }
}

fn Packer.can_lay(self, shape: Shape, corner: Point) -> Bool {
  (sort, rect) = (shape.pose.sort, shape.extent.at(corner.x, corner.y))
  @share.sorts[sort].quantity.exceeds(@used[sort])
    and is_open(@gaps, rect)
    and not (@method.avoids_slivers and leaves_sliver(@gaps, rect, @thinnest))
}

fn Packer.lay(edit self, shape: Int, corner: Point) {
  rect = @shapes[shape].extent.at(corner.x, corner.y)
  @gaps = cut_out(@gaps, rect)
  @laid.push(LaidSpacer { shape, rect })
  @used[@shapes[shape].pose.sort] += 1
}

// Which of the laid spacers to lay another way, since nothing fits in the corner at `trouble`.
fn Packer.culprit(self, trouble: Point) -> Int? {
  match @method.retreat {
    :one_spacer => if @laid.is_empty() { none } else { @laid.size - 1 }
    :to_trouble => {
      (x, y, reach) = (trouble.x, trouble.y, 2 * @thinnest)
      nearby = Rect { left: x - reach, top: y - reach, right: x + reach, bottom: y + reach }
      @laid.find_last_where(spacer => spacer.rect.shared_with(nearby) is not none)
    }
  }
}

// Takes back that spacer, and all that were laid after it.
fn Packer.take_back_from(edit self, first: Int) {
  for spacer in @laid.split_off(first) {
    @used[@shapes[spacer.shape].pose.sort] -= 1
    @gaps.push(spacer.rect)
  }
}

// Some spacer's corner has to go in the first empty corner, so this tries each there in turn.
pub fn pack(share: Share, way: Way, gaps: [Rect]) -> Fill {
  Way { shapes, method } = way
  var packer = Packer(share, way, gaps)
  var least_area = area_of(gaps), retreats = 0
  var first_untried = 0, trouble = Point { x: 0, y: 0 }
  while first_corner(packer.gaps, method.sweep) is some(corner) {
    if shapes[first_untried..].find_where(shape => packer.can_lay(shape, corner)) is some(skipped) {
      packer.lay(first_untried + skipped, corner)
      first_untried = 0
      continue
    }

    least_area = min(least_area, area_of(packer.gaps))
    retreats += 1
    if retreats > max_retreats { return :stuck(least_area) }

    // The trouble stays in the corner where nothing fit, until a spacer is laid another way.
    if first_untried == 0 { trouble = corner }
    culprit = packer.culprit(trouble) else return :stuck(least_area)
    first_untried = packer.laid[culprit].shape + 1
    packer.take_back_from(culprit)
  }

  :filled(packer.laid.map(spacer => Piece { pose: shapes[spacer.shape].pose, rect: spacer.rect }))
}
