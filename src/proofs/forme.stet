// The lemma behind the claim of symmetry.
part of forme

// Moving a block's place within the panel, and its face within the block, moves its ink as the
// whole panel moves.
proof fn blocks_move_with_panel(
  piece: Piece,
  block: Face,
  printed: Face,
  image: Piece,
  other: Face,
  printed_image: Face,
  motion: Motion,
  panel: Extent,
) {
  spec turn = Motion { turn: piece.pose.turn }
  spec other_turn = Motion { turn: image.pose.turn }

  require block.becomes(printed, turn), other.becomes(printed_image, other_turn)
  require printed.becomes(printed_image, motion)
  require piece.rect.right - piece.rect.left == printed.extent.width
  require piece.rect.bottom - piece.rect.top == printed.extent.height
  require printed.extent.width >= 0 and printed.extent.height >= 0
  require image.rect == piece.rect.moved(motion, panel)

  claim ink_moves_onto(piece, block, image, other, motion, panel)

  moves_twice(
    block,
    turn,
    printed,
    motion,
    printed_image,
    (from, to) => to.spot() == block.spot_after(from, turn)
      .after(motion, 1000 * printed.extent.width, 1000 * printed.extent.height),
  )
  maps_to_source(
    block,
    printed_image,
    other_turn,
    other,
    (from, to) => to.spot() == block.spot_after(from, turn)
      .after(motion, 1000 * printed.extent.width, 1000 * printed.extent.height),
    (from, to) => piece.prints(from, block).after(motion, 1000 * panel.width, 1000 * panel.height)
      == image.prints(to, other),
  )
}
