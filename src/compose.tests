import ./geometry { Extent, Turn }

const vine_case: Str = embed "../examples/vine.case"

fn request_for(panel: Panel, rounds: Int, seed: Int = 1) -> Request {
  Request {
    panel,
    symmetries: Symmetry.all.filter(kind => panel.allows(kind)),
    designs: 4,
    rounds,
    seed,
  }
}

fn book_panel() -> Panel {
  Panel(Extent { width: 240, height: 288 }, Extent { width: 144, height: 96 })
}

test "the sample case gives a design of each symmetry, best first" {
  found = designs(case.parse(vine_case), request_for(book_panel(), 100))
  expect Set.of(found.map(design => design.symmetry)).size == 4
  expect found.map(design => -design.score.total).is_sorted()
}

fn pieces_for(seed: Int) -> List<List<forme.Piece>> {
  designs(case.parse(vine_case), request_for(book_panel(), 20, seed))
    .map(design => design.forme.pieces)
}

test "a seed repeats its designs, and another gives others" {
  first = pieces_for(1)
  expect first == pieces_for(1)
  expect first != pieces_for(2)
}

test "a design is offered once, under its richest symmetry, and may mix sorts that print alike" {
  bend = "12x12 quantity 2\nstem 1 M 6 12 V 6 H 12"
  whole_case = case.parse(
    "ornament a {bend}\nornament b {bend}\nornament rule 12x12 quantity 4\nstem 1 M 0 6 H 12"
  )
  panel = Panel(Extent { width: 36, height: 36 }, Extent { width: 12, height: 12 })
  expect designs(whole_case, request_for(panel, 300)).map(design => design.symmetry) == [:eight_way]
}

const lone_hand = "ornament sprig 24x24 quantity 24\nstem 1 M 0 12 H 24 M 6 12 L 12 4"

test "a case with no pairs still gives as many designs as were asked for" {
  found = designs(case.parse(lone_hand), request_for(book_panel(), 100))
  expect found.map(design => design.symmetry) == List.filled(4, Symmetry.half_turn)
}

// From one to all of the six symmetries can be made from these numbers of blocks.
test "a roomy panel gives every design that's asked for, whichever symmetries her case can make" {
  (wanted, owned, other_hand) = (each(1..=9), each(2, 4), each(0, 1, 2, 4))
  whole_case = case.parse("""
    ornament left 6x6 quantity {owned}
      dot 2 1 1
    ornament right 6x6 quantity {other_hand}
      mirror of left
    """)
  panel = Panel(Extent { width: 240, height: 240 }, Extent { width: 96, height: 96 })
  expect designs(whole_case, Request { ..request_for(panel, 3), designs: wanted }).size == wanted
}

test "a case with no ornaments gives no designs" {
  whole_case = case.parse(each("", "ornament a 6x6 quantity 0\ndot 3 3 1"))
  expect designs(whole_case, request_for(book_panel(), 10)).is_empty()
}

test "copies are alike piece for piece, so sorts that print alike can't pool what's left over" {
  dot = "6x6 quantity 3\ndot 3 3 1"
  whole_case = case.parse("ornament a {dot}\nornament b {dot}")
  panel = Panel(Extent { width: 18, height: 18 }, Extent { width: 6, height: 6 })
  request = Request { ..request_for(panel, 100), symmetries: [:left_right], copies: 2 }
  best = designs(whole_case, request)[0]
  expect best.forme.ornaments().map(piece => piece.pose.sort) == [0, 1]
  expect designs(whole_case, Request { ..request, copies: 4 }).is_empty()
}

test "a span is refused if the one spacer that's fine enough can't go round the copies" {
  whole_case = case.parse("{lone_hand}\nspacer 12x12 quantity plenty\nspacer 6x6 quantity 1")
  panel = Panel(Extent { width: 84, height: 84 }, Extent { width: 24, height: 24 })
  request = Request { ..request_for(panel, 10), copies: 2 }
  expect designs(whole_case, request) fails UnevenSpan { step: 12, span: 30 }
}

// The rest of this file makes up small jobs, and judges their designs a square point at a time.
type Side = Int where 1 <= it <= 3
type Few = Int where 0 <= it <= 9
type Several = Int where 2 <= it <= 4
data Block { width: Side, height: Side, owned: Few, other_hand: Few, dot_x: Few, dot_y: Few }

// Each ornament has a stem across its middle, and one dot that may give it a hand.
fn case_text(blocks: [Block], long_spacers: Few, small_spacers: Few?) -> Text {
  small = small_spacers.map(count => "{count}") else "plenty"
  var text = "spacer 4x2 quantity {long_spacers}\nspacer 2x2 quantity {small}\n"
  for i, block in blocks {
    (width, height) = (2 * block.width, 2 * block.height)
    text.add("ornament a{i} {width}x{height} quantity {block.owned}\n")
    text.add("stem 0.2 M 0 {block.height} H {width}\n")
    text.add("dot {block.dot_x % width} {block.dot_y % height} 0.{i + 1}\n")
    text.add("ornament b{i} {width}x{height} quantity {block.other_hand}\nmirror of a{i}\n")
  }

  text
}

fn expect_exact_fill(forme: Forme) {
  Extent { width, height } = forme.panel.extent
  var layers = List.filled(height, List.filled(width, 0))
  for rect in forme.pieces.map(piece => piece.rect) + [forme.panel.title] {
    for y in rect.top..rect.bottom {
      for x in rect.left..rect.right { layers[y][x] += 1 }
    }
  }

  expect layers.all(row => row.all(count => count == 1))
}

// Each dot's place and radius, found by turning its block a quarter at a time.
fn printed_dots(forme: Forme) -> List<(Int, Int, Int)> {
  forme.ornaments().map(piece => {
    face = forme.whole_case[piece.pose.sort].face
    var x = face.dots[0].center.x / 1000, y = face.dots[0].center.y / 1000
    var width = face.extent.width, height = face.extent.height
    for _ in 0..piece.pose.turn.degrees / 90 {
      swap(edit x, edit y)
      swap(edit width, edit height)
      x = width - x
    }

    (piece.rect.left + x, piece.rect.top + y, face.dots[0].radius)
  })
}

fn expect_symmetry(design: Design) {
  Extent { width, height } = design.forme.panel.extent
  dots = printed_dots(design.forme)
  kind = design.symmetry
  for (x, y, radius) in dots {
    if kind is :left_right | :four_way | :eight_way { expect dots.has((width - x, y, radius)) }
    if kind is :top_bottom | :four_way | :eight_way { expect dots.has((x, height - y, radius)) }
    if kind is :half_turn { expect dots.has((width - x, height - y, radius)) }
    if kind is :pinwheel | :eight_way { expect dots.has((height - y, x, radius)) }
  }
}

fn expect_rules(whole_case: [Sort], design: Design, copies: Copies) {
  for index, sort in whole_case {
    used = design.forme.pieces.count(piece => piece.pose.sort == index)
    if sort.quantity is :only(owned) { expect copies * used <= owned }
  }

  expect not design.forme.ornaments().is_empty()
  expect_exact_fill(design.forme)
  expect_symmetry(design)
}

// The refusal is right if every block that a copy can have is in those steps, and the span isn't.
fn expect_uneven(whole_case: [Sort], request: Request, refusal: UnevenSpan) {
  UnevenSpan { step, span } = refusal
  expect request.panel.spans().has(span) and span % step != 0
  for sort in whole_case {
    if sort.quantity is :only(owned) and owned < request.copies { continue }
    expect sort.face.extent.width % step == 0 and sort.face.extent.height % step == 0
  }
}

test "any design is within her stock, exactly full and symmetrical" (
  blocks: [Block; 3],
  long_spacers: Few,
  small_spacers: Few?,
  sides: [Side; 4],
  is_raised: Bool,
  several: Several,
  seed: Int,
) {
  whole_case = case.parse(case_text(blocks, long_spacers, small_spacers))
  title = Extent { width: 2 * sides[0], height: 2 * sides[1] }
  extent = Extent { width: title.width + 4 * sides[2], height: title.height + 4 * sides[3] }
  panel = Panel(extent, title, if is_raised { 0 } else { none })
  for copies in [1, Int(several)] {
    request = Request { ..request_for(panel, 10, seed), copies }
    found = designs(whole_case, request) catch UnevenSpan(refusal) {
      expect_uneven(whole_case, request, refusal)
      continue
    }

    for design in found { expect_rules(whole_case, design, copies) }
  }
}

type Coordinate = Int where 0 <= it <= 5
type PlanLine = set(sort: Coordinate, turn: Turn) | blank(width: Side, height: Side)

// Leaves out each line that would be refused.
fn plan_from(
  lines: [(PlanLine, Coordinate, Coordinate)],
  whole_case: [Sort],
  panel: Panel,
  copies: Copies,
) -> Plan {
  names = ["twin", "a0", "b0", "a1", "b1", "twin"]
  var text = ""
  for (line, x, y) in lines {
    longer = text + match line {
      :set(sort, turn) => "set {names[sort]} at {2 * x} {2 * y} turn {turn.degrees}\n"
      :blank(width, height) => "blank {width}x{height} at {3 * x} {3 * y}\n"
    }

    _ = plan.parse(longer, whole_case, panel, copies) catch _ { continue }
    text = longer
  }

  plan.parse(text, whole_case, panel, copies)
}

fn expect_same_again(whole_case: [Sort], design: Design) {
  (panel, copies) = (design.forme.panel, design.forme.copies)
  saved = plan.text_of(design.forme, design.symmetry)
  request = Request {
    ..request_for(panel, 0),
    symmetries: [design.symmetry],
    plan: plan.parse(saved, whole_case, panel, copies),
    is_plan_only: true,
    copies,
  }

  [again] = designs(whole_case, request) else panic("expected one design")
  expect again.score == design.score and Set.of(again.forme.pieces) == Set.of(design.forme.pieces)
  expect plan.text_of(again.forme, again.symmetry) == saved
}

fn expect_plan_kept(whole_case: [Sort], request: Request) {
  kept = request.plan
  found = designs(whole_case, request) catch e {
    match e {
      NoSymmetry { obstacles } => { expect obstacles.map(each => each.0) == request.symmetries }
      UnevenSpan(refusal) => expect_uneven(whole_case, request, refusal)
    }

    return
  }

  for design in found {
    ornaments = design.forme.ornaments()
    expect kept.ornaments.all(each => ornaments.has(each.piece))
    expect not ornaments.any(piece => kept.blanks.any(blank => blank.overlaps(piece.rect)))
    expect_rules(whole_case, design, request.copies)
    expect_same_again(whole_case, design)
  }
}

test "any design keeps its plan and the rules, and comes again from its own saved plan" (
  blocks: [Block; 2],
  twins: Few,
  long_spacers: Few,
  small_spacers: Few?,
  lines: [(PlanLine, Coordinate, Coordinate); 4],
  is_raised: Bool,
  is_plan_only: Bool,
  several: Several,
  seed: Int,
) {
  twin = "ornament twin {2 * blocks[0].width}x{2 * blocks[0].height} quantity {twins}\nmirror of b0"
  whole_case = case.parse(case_text(blocks, long_spacers, small_spacers) + twin)
  panel = Panel(
    Extent { width: 16, height: 16 },
    Extent { width: 4, height: 4 },
    if is_raised { 0 } else { none },
  )
  for copies in [1, Int(several)] {
    kept = plan_from(lines, whole_case, panel, copies)
    request = Request { ..request_for(panel, 10, seed), plan: kept, is_plan_only, copies }
    expect_plan_kept(whole_case, request)
  }
}

test "any design for several copies gets the score that its plan gets for one" (
  blocks: [Block; 3],
  several: Several,
  seed: Int,
) {
  whole_case = case.parse(case_text(blocks, 0, none))
  panel = Panel(Extent { width: 16, height: 16 }, Extent { width: 4, height: 4 })
  for design in designs(whole_case, Request { ..request_for(panel, 3, seed), copies: several }) {
    alone = Request {
      ..request_for(panel, 0),
      symmetries: [design.symmetry],
      plan: plan.parse(plan.text_of(design.forme, design.symmetry), whole_case, panel),
      is_plan_only: true,
    }

    expect designs(whole_case, alone).map(again => again.score) == [design.score]
  }
}

type Step = Int where 0 <= it <= 20
type Leeway = Int where 0 <= it <= 2

test "any room that blanks leave for an ornament and its images is used" (
  block: [Side; 2],
  place: [Step; 2],
  leeway: [Leeway; 4],
  symmetry: Symmetry,
  seed: Int,
) {
  (width, height) = (4 * block[0], 4 * block[1])
  whole_case = case.parse("""
    ornament a {width}x{height} quantity 8
      dot {width / 2} {height / 2} 1
    spacer 2x2 quantity plenty
    spacer 16x16 quantity plenty
    """)
  panel = Panel(Extent { width: 224, height: 224 }, Extent { width: 20, height: 20 })

  // The blanks cover all but a window around one place, and that window's images. The place is
  // clear of every axis and on the spacers' grid, but the window's sides needn't be.
  (left, top) = (2 + 2 * place[0], 58 + 2 * place[1])
  window = Extent {
    width: leeway[0] + width + leeway[1],
    height: leeway[2] + height + leeway[3],
  }.at(left - leeway[0], top - leeway[2])

  var blanks: List<geometry.Rect> = [panel.bounds()]
  for motion in symmetry.motions() {
    blanks = geometry.cut_out(blanks, window.moved(motion, panel.extent))
  }

  lines = blanks.map(blank => "blank {blank.extent()} at {blank.left} {blank.top}")
  request = Request {
    ..request_for(panel, 20, seed),
    symmetries: [symmetry],
    designs: 1,
    plan: plan.parse(lines.join("\n"), whole_case, panel),
  }

  expect designs(whole_case, request).size == 1
}
