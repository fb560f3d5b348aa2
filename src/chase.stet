// What the setting diagram shows: the metal as it lies face up in the chase, and what to pick for
// it.
part proofs/chase

import ./case { Sort }
import ./catalog { Pose }
import ./face { Face, moves_twice }
import ./forme { Forme, Piece, is_real, is_within }
import ./geometry { Motion, Point, Rect, covers, mirror }
import ./panel { Panel }

// A block as she sees it. A spacer has no key, and its face is blank.
pub data Block { pose: Pose, rect: Rect, face: Face, key: Int? }

// Where metal has to lie in the chase to print at `rect`.
pub fn in_chase(rect: Rect, panel: Panel) -> Rect {
  claim every x: Int, y: Int {
    covers(result, x, y) == covers(rect, panel.extent.width - 1 - x, y)
  }

  Rect { ..rect, left: panel.extent.width - rect.right, right: panel.extent.width - rect.left }
}

// Ornaments are numbered from 1, in the order of her case.
spec fn is_key_of(key: Int?, whole_case: [Sort], sort: Int) -> Bool {
  if not (0 <= sort < whole_case.size) { return false }
  number = key else return whole_case[sort].is_spacer()
  not whole_case[sort].is_spacer()
    and number == whole_case[..sort + 1].count(each => not each.is_spacer())
}

// A key never sends her to the wrong sort.
pub proof fn keys_differ(key: Int, whole_case: [Sort], sort: Int, other: Int) {
  claim if is_key_of(key, whole_case, sort) and is_key_of(key, whole_case, other) { sort == other }
}

fn key_number(whole_case: [Sort], sort: Int) -> Int? {
  claim is_key_of(result, whole_case, sort)

  if whole_case[sort].is_spacer() { return none }
  whole_case[..sort].count(each => not each.is_spacer()) + 1
}

// The chase and the pick list both get their blocks here.
pub fn Block.new(forme: Forme, pose: Pose, rect: Rect) -> Block {
  spec upright = forme.whole_case[pose.sort].face
  claim result.pose == pose and result.rect == rect
  claim is_key_of(result.key, forme.whole_case, pose.sort)
  claim is_metal_of(result.face, upright, Motion { turn: pose.turn })

  printed = forme.face(pose)
  face = printed.moved(mirror)
  proof metal_mirrors_print(upright, Motion { turn: pose.turn }, printed, face)
  Block { pose, rect, face, key: key_number(forme.whole_case, pose.sort) }
}

// Whether the point `to` on the metal is where `from` prints, seen from right to left.
spec fn is_opposite(from: Point, to: Point, upright: Face, turn: Motion, metal: Face) -> Bool {
  printed = upright.spot_after(from, turn)
  to.x == 1000 * metal.extent.width - printed.x and to.y == printed.y
}

// Whether `metal` is the face that she described, turned and then mirrored.
spec fn is_metal_of(metal: Face, upright: Face, turn: Motion) -> Bool {
  metal.extent == upright.extent.turned(turn.turn)
    and upright.maps_to(metal, (from, to) => is_opposite(from, to, upright, turn, metal))
}

proof fn metal_mirrors_print(upright: Face, turn: Motion, printed: Face, metal: Face) {
  require upright.becomes(printed, turn), printed.becomes(metal, mirror)
  claim is_metal_of(metal, upright, turn)

  moves_twice(
    upright,
    turn,
    printed,
    mirror,
    metal,
    (from, to) => is_opposite(from, to, upright, turn, metal),
  )
}

// Whether the block is the piece's mirror image, in place and in face, and has its key.
spec fn Block.prints_as(self, piece: Piece, forme: Forme) -> Bool {
  width = forme.panel.extent.width
  is_real(piece, forme.whole_case)
    and @pose == piece.pose
    and is_key_of(@key, forme.whole_case, piece.pose.sort)
    and @rect.left + piece.rect.right == width
    and @rect.right + piece.rect.left == width
    and @rect.top == piece.rect.top
    and @rect.bottom == piece.rect.bottom
    and is_metal_of(@face, forme.whole_case[piece.pose.sort].face, Motion { turn: piece.pose.turn })
}

pub fn blocks(forme: Forme) -> List<Block> {
  // Each piece is there once, whether it's an ornament or a spacer.
  claim result.size == forme.pieces.size
  claim every i in 0..result.size { result[i].prints_as(forme.pieces[i], forme) }

  // If she sets what's shown, nothing is loose, and nothing has to share a spot.
  claim if forme.is_full() {
    every x in 0..forme.panel.extent.width {
      every y in 0..forme.panel.extent.height {
        is_title = covers(forme.panel.title, forme.panel.extent.width - 1 - x, y)
        result.count(block => covers(block.rect, x, y)) == if is_title { 0 } else { 1 }
      }
    }
  }

  forme.pieces.map(piece => Block(forme, piece.pose, in_chase(piece.rect, forme.panel)))
}

pub data Pick { sort: Int, count: Int }

// What to fetch from the case for all the copies: the ornaments by their keys, and then the
// spacers.
pub fn picks(forme: Forme) -> List<Pick> {
  claim every piece in forme.pieces {
    any pick in result { pick.sort == piece.pose.sort }
  }

  claim result.all_distinct(pick => pick.sort)
  claim every pick in result {
    0 < pick.count
      and pick.count == forme.copies * forme.pieces.count(piece => piece.pose.sort == pick.sort)
  }

  // She's never sent for more than she owns.
  claim every pick in result { is_within(pick.count, forme.whole_case[pick.sort].quantity) }

  in_use = Set.of(forme.pieces.map(piece => piece.pose.sort))
    .keys()
    .sorted_by(sort => (forme.whole_case[sort].is_spacer(), sort))
  prove in_use.all_distinct(sort => sort)
  in_use.map(sort => Pick { sort, count: forme.copies * forme.used(sort) })
}

pub data Totals { ornaments: Int, spacers: Int }

spec fn is_spacer(whole_case: [Sort], sort: Int) -> Bool {
  0 <= sort < whole_case.size and whole_case[sort].is_spacer()
}

spec fn total_of(list: [Pick], is_wanted: fn(Int) -> Bool) -> Int {
  list.sum(pick => if is_wanted(pick.sort) { pick.count } else { 0 })
}

// How much metal all the copies take.
pub fn totals(forme: Forme) -> Totals {
  claim result.ornaments
      == total_of(picks(forme), sort => not is_spacer(forme.whole_case, sort)) by {
    all_picks_add_up(
      picks(forme),
      forme.pieces,
      forme.copies,
      sort => not is_spacer(forme.whole_case, sort),
    )
  }

  claim result.spacers == total_of(picks(forme), sort => is_spacer(forme.whole_case, sort)) by {
    all_picks_add_up(
      picks(forme),
      forme.pieces,
      forme.copies,
      sort => is_spacer(forme.whole_case, sort),
    )
  }

  spacers = forme.pieces.count(piece => forme.whole_case[piece.pose.sort].is_spacer())
  ornaments = forme.pieces.size - spacers
  Totals { ornaments: forme.copies * ornaments, spacers: forme.copies * spacers }
}
