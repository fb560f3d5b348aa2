// A forme is the metal that's set in a panel. Its claims hold whatever the search proposes.
part proofs/forme

import ./case { Copies, Quantity, Sort }
import ./catalog { Pose }
import ./face { Face, maps_to_source, moves_twice }
import ./geometry { Extent, Motion, Point, Rect, Spot, covers }
import ./panel { Panel, Symmetry }

// A block in its place, as the panel prints.
pub data Piece { pose: Pose, rect: Rect }

pub spec fn is_within(count: Int, quantity: Quantity) -> Bool {
  if quantity is :only(owned) { count <= owned } else { true }
}

// Whether a piece is one of her sorts, at its true size.
pub spec fn is_real(piece: Piece, whole_case: [Sort]) -> Bool {
  if not (0 <= piece.pose.sort < whole_case.size) { return false }
  body = whole_case[piece.pose.sort].face.extent
  width = piece.rect.right - piece.rect.left
  height = piece.rect.bottom - piece.rect.top
  if piece.pose.turn is :upright | :half {
    width == body.width and height == body.height
  } else {
    width == body.height and height == body.width
  }
}

spec fn layers(rect: Rect, x: Int, y: Int) -> Int {
  if covers(rect, x, y) { 1 } else { 0 }
}

pub spec fn are_apart(a: Rect, b: Rect) -> Bool {
  every x: Int, y: Int { not (covers(a, x, y) and covers(b, x, y)) }
}

pub type Forme {
  pub readonly whole_case: Frozen<List<Sort>>,
  pub readonly panel: Panel,
  pub readonly blanks: List<Rect>,
  pub readonly copies: Copies,  // how many times she sets these pieces, all from the one case
  pub readonly pieces: List<Piece>,
  pub readonly gaps: List<Rect>,
}
  // No sort is used more often than she owns it, by all the copies together.
  claim every sort in 0..@whole_case.size {
    is_within(@copies * @pieces.count(piece => piece.pose.sort == sort), @whole_case[sort].quantity)
  }
  claim every piece in @pieces { is_real(piece, @whole_case) }
  // Only spacers lie on a blank.
  claim every piece in @pieces {
    @whole_case[piece.pose.sort].is_spacer()
      or every blank in @blanks { are_apart(piece.rect, blank) }
  }
  // Each spot in the panel has exactly one piece, gap or title on it, and no spot outside has any.
  claim every x: Int, y: Int {
    @pieces.count(piece => covers(piece.rect, x, y))
        + @gaps.count(gap => covers(gap, x, y))
        + layers(@panel.title, x, y)
      == layers(@panel.bounds(), x, y)
  }

pub fn Forme.new(
  whole_case: Frozen<List<Sort>>,
  panel: Panel,
  blanks: [Rect] = [],
  copies: Copies = 1,
) -> Forme {
  claim identical(result.whole_case, whole_case)
    and result.panel == panel
    and result.pieces.is_empty()
  claim result.blanks == blanks and result.copies == copies

  Forme { whole_case, panel, blanks, copies, pieces: [], gaps: panel.bounds().without(panel.title) }
}

// This goes by the whole case, so it doesn't rely on the share that the search was given.
pub fn Forme.has_spare(self, sort: Int) -> Bool {
  @whole_case[sort].quantity.share(@copies).exceeds(@used(sort))
}

pub fn Forme.used(self, sort: Int) -> Int { @pieces.count(piece => piece.pose.sort == sort) }

// Sets a block with its top left corner here, if there's room and she has one left for each copy.
pub fn Forme.set(edit self, pose: Pose, left: Int, top: Int) -> Bool {
  require 0 <= pose.sort < @whole_case.size
  claim @pieces.size == (old @pieces).size + if result { 1 } else { 0 }
  claim if result {
    @pieces.last() is some(piece)
      and @pieces == old @pieces + [piece]
      and (piece.pose, piece.rect.left, piece.rect.top) == (pose, left, top)
  }

  claim identical(@whole_case, old @whole_case) and @panel == old @panel and @blanks == old @blanks
  claim @copies == old @copies
  claim if not result { identical(self, old self) }

  rect = @whole_case[pose.sort].face.extent.turned(pose.turn).at(left, top)
  if not @panel.has_room_for(rect) or not @has_spare(pose.sort) { return false }
  if @pieces.any(piece => piece.rect.overlaps(rect)) { return false }
  if not @whole_case[pose.sort].is_spacer() and @blanks.any(blank => blank.overlaps(rect)) {
    return false
  }

  @gaps = geometry.cut_out(@gaps, rect)
  @pieces.push(Piece { pose, rect })
  true
}

// Whether the forme can be locked up and lifted without anything falling out.
pub fn Forme.is_full(self) -> Bool {
  claim if result {
    every x: Int, y: Int {
      @pieces.count(piece => covers(piece.rect, x, y)) + layers(@panel.title, x, y)
        == if 0 <= x < @panel.extent.width and 0 <= y < @panel.extent.height { 1 } else { 0 }
    }
  }

  @gaps.is_empty()
}

// What a block prints in this pose.
pub fn Forme.face(self, pose: Pose) -> Face {
  claim @whole_case[pose.sort].face.becomes(result, Motion { is_mirrored: false, turn: pose.turn })

  @whole_case[pose.sort].face.moved(Motion { turn: pose.turn })
}

pub fn Forme.ornaments(self) -> List<Piece> {
  claim every piece in result { @pieces.has(piece) }
  claim every piece in @pieces {
    @whole_case[piece.pose.sort].is_spacer() or result.has(piece)
  }

  @pieces.filter(piece => not @whole_case[piece.pose.sort].is_spacer())
}

// Where on the panel a piece prints a point of its `block`, which is its face as she described it.
pub spec fn Piece.prints(self, point: Point, block: Face) -> Spot {
  turned = block.spot_after(point, Motion { is_mirrored: false, turn: @pose.turn })
  Spot { x: 1000 * @rect.left + turned.x, y: 1000 * @rect.top + turned.y }
}

// Whether moving the whole panel lays one piece exactly on another, and its ink on the other's.
spec fn Forme.moves_onto(self, piece: Piece, image: Piece, motion: Motion) -> Bool {
  if not is_real(piece, @whole_case) or not is_real(image, @whole_case) { return false }
  (block, other) = (@whole_case[piece.pose.sort].face, @whole_case[image.pose.sort].face)
  piece.rect.becomes(image.rect, motion, @panel.extent)
    and ink_moves_onto(piece, block, image, other, motion, @panel.extent)
}

spec fn ink_moves_onto(
  piece: Piece,
  block: Face,
  image: Piece,
  other: Face,
  motion: Motion,
  panel: Extent,
) -> Bool {
  block.maps_to(other, (from, to) => {
    piece.prints(from, block).after(motion, 1000 * panel.width, 1000 * panel.height)
      == image.prints(to, other)
  })
}

spec fn Forme.looks_same_after(self, motion: Motion) -> Bool {
  every piece in @pieces {
    @whole_case[piece.pose.sort].is_spacer()
      or any image in @pieces { @moves_onto(piece, image, motion) }
  }
}

// What each symmetry's name means. This doesn't use the motions that the search works from.
pub spec fn Forme.is_symmetrical(self, symmetry: Symmetry) -> Bool {
  across = @looks_same_after(Motion { is_mirrored: true, turn: :upright })
  down = @looks_same_after(Motion { is_mirrored: true, turn: :half })
  around = @panel.extent.width == @panel.extent.height
    and @looks_same_after(Motion { is_mirrored: false, turn: :quarter })
  match symmetry {
    :left_right => across
    :top_bottom => down
    :four_way => across and down
    :half_turn => @looks_same_after(Motion { is_mirrored: false, turn: :half })
    :pinwheel => around
    :eight_way => around and across
  }
}

fn Forme.is_image(self, piece: Piece, image: Piece, motion: Motion) -> Bool {
  proved require is_real(piece, @whole_case) and is_real(image, @whole_case)
  claim if result { @moves_onto(piece, image, motion) }

  (printed, printed_image) = (@face(piece.pose), @face(image.pose))
  if image.rect != piece.rect.moved(motion, @panel.extent) { return false }
  if not printed_image.is_image_of(printed, motion) { return false }
  spec block = @whole_case[piece.pose.sort].face
  spec other = @whole_case[image.pose.sort].face
  proof blocks_move_with_panel(
    piece, block, printed, image, other, printed_image, motion, @panel.extent,
  )
  true
}

fn Forme.is_unchanged_by(self, motion: Motion) -> Bool {
  claim if result { @looks_same_after(motion) }

  ornaments = @ornaments()
  places = Map.of(ornaments, piece => (piece.rect, piece))
  for at, piece in ornaments {
    invariant every done in ornaments[..at] {
      any image in @pieces { @moves_onto(done, image, motion) }
    }

    image = places.get(piece.rect.moved(motion, @panel.extent)) else return false
    if not @is_image(piece, image, motion) { return false }
  }

  true
}

// Compares the strokes themselves, so it doesn't rely on the pairs that the search believes in.
pub fn Forme.has_symmetry(self, symmetry: Symmetry) -> Bool {
  claim if result { @is_symmetrical(symmetry) }

  @panel.allows(symmetry) and symmetry.motions().all(motion => @is_unchanged_by(motion))
}
