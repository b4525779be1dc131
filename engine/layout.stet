// Where each part of a position is kept, among a snapshot's bytes or a batch's rows.
//
// South's pits come first and then North's, each in the order that South sows them. After those are
// South's store, North's store, the quiet moves and the turn.
import ./board { PitCount, Player }

pub data Layout { pits: PitCount }

pub inline fn Layout.first_pit(self, owner: Player) -> Int { Int(owner) * @pits }

pub inline fn Layout.store(self, owner: Player) -> Int { 2 * @pits + Int(owner) }

// How many pits and stores there are.
pub inline fn Layout.holes(self) -> Int { 2 * @pits + 2 }

pub inline fn Layout.quiet_moves(self) -> Int { @holes() }

// This holds 255 if North is to move, or 0 if South is.
pub inline fn Layout.turn(self) -> Int { @holes() + 1 }

pub inline fn Layout.size(self) -> Int { @holes() + 2 }
