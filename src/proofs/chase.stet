// The lemmas behind the pick list's totals.
part of chase

// Adding up the picks counts each piece of their sorts once for each copy.
proof fn picks_add_up(list: [Pick], pieces: [Piece], copies: Int, is_wanted: fn(Int) -> Bool) {
  require list.all_distinct(pick => pick.sort)
  require every pick in list {
    pick.count == copies * pieces.count(piece => piece.pose.sort == pick.sort)
  }

  claim total_of(list, is_wanted)
    == copies * pieces.count(piece => {
      is_wanted(piece.pose.sort) and list.any(pick => pick.sort == piece.pose.sort)
    })

  if list.last() is some(last) {
    rest = list[..list.size - 1]
    picks_add_up(rest, pieces, copies, is_wanted)
    prove pieces.count(
      piece => is_wanted(piece.pose.sort) and list.any(pick => pick.sort == piece.pose.sort)
    )
      == pieces.count(
        piece => is_wanted(piece.pose.sort) and rest.any(pick => pick.sort == piece.pose.sort)
      ) + if is_wanted(last.sort) { pieces.count(piece => piece.pose.sort == last.sort) } else { 0 }
  }
}

// So if every piece's sort is picked, no piece is left out of the total.
proof fn all_picks_add_up(list: [Pick], pieces: [Piece], copies: Int, is_wanted: fn(Int) -> Bool) {
  require list.all_distinct(pick => pick.sort)
  require every pick in list {
    pick.count == copies * pieces.count(piece => piece.pose.sort == pick.sort)
  }

  require every piece in pieces {
    any pick in list { pick.sort == piece.pose.sort }
  }

  claim total_of(list, is_wanted) == copies * pieces.count(piece => is_wanted(piece.pose.sort))

  picks_add_up(list, pieces, copies, is_wanted)
}
