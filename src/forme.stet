// A forme is the metal that's set in a panel. Its claims hold whatever the search proposes.
import ./case { Quantity, Sort }
import ./catalog { Pose }
import ./face { Face }
import ./geometry { Motion, Rect, covers }
import ./panel { Panel, Symmetry }

// A block in its place, as the panel prints.
pub data Piece { pose: Pose, rect: Rect }

spec fn is_within(count: Int, quantity: Quantity) -> Bool {
  if quantity is :only(owned) { count <= owned } else { true }
}

// Whether a piece is one of these sorts, at its true size.
spec fn is_real(piece: Piece, sorts: [Sort]) -> Bool {
  if not (0 <= piece.pose.sort < sorts.size) { return false }
  body = sorts[piece.pose.sort].face.extent
  width = piece.rect.right - piece.rect.left
  height = piece.rect.bottom - piece.rect.top
  if piece.pose.turn is :upright | :half {
    width == body.width and height == body.height
  } else {
    width == body.height and height == body.width
  }
}

spec fn layers(rect: Rect, x: Int, y: Int) -> Int {
  if covers(rect, x, y) { 1 } else { 0 }
}

pub type Forme {
  pub readonly sorts: Frozen<List<Sort>>,
  pub readonly panel: Panel,
  pub readonly pieces: List<Piece>,
  pub readonly gaps: List<Rect>,
}
  // No sort is used more often than she owns it.
  claim every sort in 0..@sorts.size {
    is_within(@pieces.count(piece => piece.pose.sort == sort), @sorts[sort].quantity)
  }
  claim every piece in @pieces { is_real(piece, @sorts) }
  // Each spot in the panel has exactly one piece, gap or title on it, and no spot outside has any.
  claim every x: Int, y: Int {
    @pieces.count(piece => covers(piece.rect, x, y))
        + @gaps.count(gap => covers(gap, x, y))
        + layers(@panel.title, x, y)
      == layers(@panel.bounds(), x, y)
  }

pub fn Forme.new(sorts: Frozen<List<Sort>>, panel: Panel) -> Forme {
  Forme { sorts, panel, pieces: [], gaps: panel.bounds().without(panel.title) }
}

pub fn Forme.has_spare(self, sort: Int) -> Bool { @sorts[sort].quantity.exceeds(@used(sort)) }

pub fn Forme.used(self, sort: Int) -> Int { @pieces.count(piece => piece.pose.sort == sort) }

// Sets a block with its top left corner here, if she has one left and there's room for it.
pub fn Forme.set(edit self, pose: Pose, left: Int, top: Int) -> Bool {
  require 0 <= pose.sort < @sorts.size
  claim @pieces.size == (old @pieces).size + if result { 1 } else { 0 }
  claim if not result { identical(self, old self) }

  rect = @sorts[pose.sort].face.extent.turned(pose.turn).at(left, top)
  if not @panel.has_room_for(rect) or not @has_spare(pose.sort) { return false }
  if @pieces.any(piece => piece.rect.overlaps(rect)) { return false }

  @gaps = geometry.cut_out(@gaps, rect)
  @pieces.push(Piece { pose, rect })
  true
}

// Whether the forme can be locked up and lifted without anything falling out.
pub fn Forme.is_full(self) -> Bool {
  claim if result {
    every x: Int, y: Int {
      @pieces.count(piece => covers(piece.rect, x, y)) + layers(@panel.title, x, y)
        == if 0 <= x < @panel.extent.width and 0 <= y < @panel.extent.height { 1 } else { 0 }
    }
  }

  @gaps.is_empty()
}

// What a block prints in this pose.
pub fn Forme.face(self, pose: Pose) -> Face {
  @sorts[pose.sort].face.moved(Motion { turn: pose.turn })
}

pub fn Forme.ornaments(self) -> List<Piece> {
  @pieces.filter(piece => not @sorts[piece.pose.sort].is_spacer())
}

// Compares the strokes themselves, so it doesn't rely on the pairs that the search believes in.
pub fn Forme.has_symmetry(self, symmetry: Symmetry) -> Bool {
  printed = Map.of(@ornaments(), piece => (piece.rect, @face(piece.pose)))
  @panel.allows(symmetry) and symmetry.motions().all(motion => printed.all((rect, face) => {
    printed.get(rect.moved(motion, @panel.extent)) is some(image)
      and face.moved(motion).prints_like(image)
  }))
}
