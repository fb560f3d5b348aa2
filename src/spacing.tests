import ./case
import ./geometry { cut_out }
import ./packing { max_retreats }

fn gap(width: Int, height: Int, left: Int = 0, top: Int = 0) -> Rect {
  Extent { width, height }.at(left, top)
}

fn share_of(spacers: Str) -> Share { Share(case.parse(spacers), copies: 1) }

fn laid(spacers: Str, gaps: [Rect]) -> List<Rect> {
  :filled(pieces) = fill(share_of(spacers), gaps) else panic("stuck")
  pieces.map(piece => piece.rect)
}

test "large spacers go first, until they run out" {
  expect laid("spacer 6x6 quantity plenty\nspacer 12x6 quantity 1", [gap(24, 6)])
    == [gap(12, 6), gap(6, 6, 12), gap(6, 6, 18)]
}

test "a spacer can stand on end, and lie across two gaps" {
  expect laid("spacer 12x6 quantity 1", [gap(6, 4, 0, 8), gap(6, 8)]) == [gap(6, 12)]
}

test "a spacer that leaves an awkward gap is taken back" {
  expect laid("spacer 36x12 quantity 9\nspacer 24x12 quantity 9", [gap(48, 12)])
    == [gap(24, 12), gap(24, 12, 24)]
}

test "no gaps need no spacers" { expect laid("spacer 6x6 quantity 0", []).is_empty() }

test "spacers that are too few or too large leave a gap" {
  expect fill(share_of("spacer 6x6 quantity 3"), [gap(24, 6)]) == :stuck(144)
  expect fill(share_of("spacer 6x6 quantity plenty"), [gap(25, 6)]) == :stuck(6)
}

type Side = Int where 1 <= it <= 100

test "the usual spacers fill the space around any hole" (
  width: Side,
  height: Side,
  hole: [Side; 4],
) {
  gaps = gap(width, height).without(gap(hole[0], hole[1], hole[2], hole[3]))
  rects = laid("", gaps)
  expect area_of(rects) == area_of(gaps)
  var uncovered = gaps
  for rect in rects { uncovered = cut_out(uncovered, rect) }
  expect uncovered.is_empty()
}

test "a few spacers of an odd size don't spoil a fill that the others can make" {
  expect laid("spacer 14x14 quantity 2\nspacer 12x6 quantity 99\nspacer 6x6 quantity plenty", [
    gap(96, 96),
  ]).size == 157
}

test "a long row that can't be filled is given up, however many spacers were laid first" {
  squares = max_retreats + each(-1..=2)
  expect fill(share_of("spacer 6x6 quantity plenty"), [gap(6 * squares + 1, 6)]) == :stuck(6)
}

// Plenty of 6x6s would fill anything.
const everyday_sizes = ["12x6", "12x12", "18x6", "18x12", "18x18", "36x18"]

type Few = Int where 1 <= it <= 30
type Stock = absent | some_of(Few) | plenty
type Units = Int where 1 <= it <= 8

fn spacers_of(stocks: [Stock]) -> Share {
  var text = ""
  for i, stock in stocks {
    quantity = match stock {
      :absent => "0"
      :some_of(count) => "{count}"
      :plenty => "plenty"
    }

    text.add("spacer {everyday_sizes[i]} quantity {quantity}\n")
  }

  share_of(text)
}

// The margins around a title. They are in units of 6 points, and the title is in units of 18.
fn frame(across: Units, down: Units, title: [Units; 2]) -> List<Rect> {
  (width, height) = (18 * title[0], 18 * title[1])
  gap(width + 12 * across, height + 12 * down).without(gap(width, height, 6 * across, 6 * down))
}

fn expect_filled(share: Share, gaps: [Rect]) {
  :filled(pieces) = fill(share, gaps) else panic("stuck")
  var uncovered = copy gaps
  for piece in pieces {
    expect piece.rect.extent() == share.sorts[piece.pose.sort].face.extent.turned(piece.pose.turn)
    uncovered = cut_out(uncovered, piece.rect)
  }

  expect uncovered.is_empty() and area_of(pieces.map(piece => piece.rect)) == area_of(gaps)
  for index, sort in share.sorts {
    expect sort.quantity.exceeds(pieces.count(piece => piece.pose.sort == index) - 1)
  }
}

test "if some of her sizes fill a panel's margins, owning one more doesn't spoil that" (
  stocks: [Stock; 6],
  margins: [Units; 2],
  title: [Units; 2],
) {
  gaps = frame(margins[0], margins[1], title)
  for spare in 0..stocks.size {
    fewer = List.filled_by(stocks.size, i => if i == spare { Stock.absent } else { stocks[i] })
    if fill(spacers_of(fewer), gaps) is :filled(_) { expect_filled(spacers_of(stocks), gaps) }
  }
}

test "a search's tester comes round to the way that works, and then tries it first" {
  share = spacers_of([:plenty, :plenty, :some_of(1), :absent, :some_of(1), :absent])
  gaps = frame(7, 8, [6, 8])
  var tester = Tester(share)
  areas = List.filled_by(tester.ways.size, _ => tester.unfilled_area(gaps))
  first = areas.find(0) else panic("no way worked")
  expect first > 0 and areas[first..].all(area => area == 0)
}

// There is a 24-point ornament in each corner. The rest can be cut into rectangles whose sides are
// 12 points or more, and either mix fills any of those.
test "everyday mixes fill margins that take more than one of their sizes" {
  stocks: [Stock; 6] = each(
    [:absent, :plenty, :absent, :plenty, :plenty, :absent],
    [:plenty, :absent, :plenty, :absent, :absent, :absent],
  )
  (across, down) = (each(24, 36, 42, 48, 54), each(24, 36, 42, 48, 54))
  var gaps = gap(198, 270).without(gap(198 - 2 * across, 270 - 2 * down, across, down))
  for (left, top) in [(0, 0), (174, 0), (0, 246), (174, 246)] {
    gaps = cut_out(gaps, gap(24, 24, left, top))
  }

  expect_filled(spacers_of(stocks), gaps)
}

test "a spacer isn't laid where it would leave a sliver, which may not be reached for a long way" {
  spacers = "spacer 18x18 quantity plenty\nspacer 12x12 quantity plenty"
  expect laid(spacers, [each(gap(360, 42), gap(42, 360))]).size == 20 + 2 * 30
}

type Kind = Int where 0 <= it <= 5

test "holes that each take one size are filled, though they take different ones" (
  holes: [(Kind, Units, Units); 4],
  others: [Stock; 6],
) {
  share = spacers_of(List.filled_by(6, i => if holes.any(hole => hole.0 == i) {
    Stock.plenty
  } else {
    others[i]
  }))

  var gaps = List<Rect>()
  for i, (kind, across, down) in holes {
    Extent { width, height } = share.sorts[kind].face.extent
    gaps.push(gap(across * width, down * height, 300 * i, 6 * i))
  }

  expect_filled(share, gaps)
}

test "a scarce spacer is kept for the hole that needs it" {
  spacers = "spacer 18x18 quantity 1\nspacer 12x6 quantity plenty"
  expect laid(spacers, [gap(180, 180), gap(18, 18, 0, 200)]).size == 450 + 1
  expect laid("{spacers}\nspacer 18x6 quantity 1", [
    gap(36, 18),
    gap(18, 30, 0, 200),
    gap(6, 198, 100),
  ]).size == 9 + 4 + 16
}

test "a fill is the same however the gaps are cut up" (
  stocks: [Stock; 6],
  margins: [Units; 2],
  title: [Units; 2],
  cut: Units,
) {
  (share, gaps) = (spacers_of(stocks), frame(margins[0], margins[1], title) + [gap(36, 18, 300)])
  strip = gap(6, 300, 6 * cut)
  parts = gaps.filter_map(each => each.shared_with(strip)).filter(part => not part.is_empty())
  if fill(share, gaps) is :filled(pieces) {
    expect fill(share, parts + cut_out(gaps, strip).reversed()) == :filled(pieces)
  }
}
