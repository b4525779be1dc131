// Where each part of a position is kept, among a snapshot's bytes or a batch's rows.
//
// South's pits come first and then North's, each in the order that South sows them. After those are
// South's store, North's store, the quiet moves and the turn.
import ./board { PitCount, Player }

// The range on `size` lets a snapshot be indexed without guards. `pits` has none, since with one
// the AVX2 code for wide boards takes about 2% more instructions.
pub type Layout { pub readonly pits: Int, pub readonly size: Int where 6 <= it <= 256 }
  claim @size == 2 * @pits + 4

pub inline fn Layout.new(pits: PitCount) -> Layout { Layout { pits, size: 2 * pits + 4 } }

pub inline fn Layout.first_pit(self, owner: Player) -> Int { Int(owner) * @pits }

pub inline fn Layout.store(self, owner: Player) -> Int { 2 * @pits + Int(owner) }

// How many pits and stores there are.
pub inline fn Layout.holes(self) -> Int { 2 * @pits + 2 }

pub inline fn Layout.quiet_moves(self) -> Int { @size - 2 }

// This holds 255 if North is to move, or 0 if South is.
pub inline fn Layout.turn(self) -> Int { @size - 1 }
