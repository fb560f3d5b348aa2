// Her case comes in two shapes. `whole_case` is the list of sorts as she described it, and a Share
// is what one copy may use of that. A sort has the same index in both.
import ./case { Copies, Sort }
import ./geometry { common_unit }

// It lists every sort, even one that's too scarce to give each copy a block.
pub type Share { pub readonly sorts: List<Sort> }

pub fn Share.new(whole_case: [Sort], copies: Copies) -> Share {
  Share { sorts: whole_case.map(sort => Sort { ..sort, quantity: sort.quantity.share(copies) }) }
}

// Every length that its metal can make up is a multiple of this. It's 0 if there's no metal.
pub fn Share.finest_step(self) -> Int {
  common_unit(@sorts.filter(sort => sort.quantity.exceeds(0)).map(sort => sort.face.extent))
}

// There has to be a block of that sort left.
pub fn Share.remove_block(edit self, sort: Int) {
  edit quantity = @sorts[sort].quantity
  if quantity is :only(count) { quantity = :only(count - 1) }
}
