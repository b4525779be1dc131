// The pits and stores, and the seeds in them. Only this module can change a count, and all that it
// offers is to move seeds from one hole to another.

pub table Player | other: Player {
  south          | :north
  north          | :south
}

// A hole's count is one byte, and any hole might come to hold every seed.
pub const max_seeds = 255

// Side-by-side playouts number a board's holes, which include two stores, with one byte.
pub const max_pits_per_side = 126

pub type PitCount = Int where 1 <= it <= max_pits_per_side

// Each player numbers their own pits from 0, starting at their left hand.
pub type Hole = pit(Player, Int) | store(Player)

// `counts` has South's pits, North's pits, South's store and North's store, in that order.
pub type Board { pub readonly pits_per_side: PitCount, pub readonly total: u8, counts: List<u8> }
  where counts.size == 2 * pits_per_side + 2
  claim @counts.sum() == @total

// Returns none if a count is negative, or if there are too many seeds in all.
pub fn Board.of(south: [Int], north: [Int], south_store: Int, north_store: Int) -> Board? {
  require 1 <= south.size <= max_pits_per_side, north.size == south.size

  spec asked = south + north + [south_store, north_store]

  claim (result is not none) == ((every count in asked { count >= 0 }) and asked.sum() <= 255)
  claim if result is some(board) {
    board.pits_per_side == south.size
      and board.total == south.sum() + north.sum() + south_store + north_store
  }

  claim if result is some(board) { board.holds(south, north, south_store, north_store) }

  wanted = south + north + [south_store, north_store]
  var counts = List<u8>(), total: u8 = 0
  for at, count in wanted {
    invariant counts.size == at and total == counts.sum() and total == wanted[..at].sum()

    if count < 0 or count > max_seeds - total { return none }
    counts.push(u8(count))
    total += u8(count)
  }

  Board { pits_per_side: south.size, total, counts }
}

pub fn Board.row(self, player: Player) -> [u8] {
  start = @index(:pit(player, 0))
  @counts[start..start + @pits_per_side]
}

pub fn Board.is_row_empty(self, player: Player) -> Bool { @row(player).all(count => count == 0) }

pub fn Board.seeds(self, hole: Hole) -> u8 {
  require @has(hole)

  claim never panics

  @counts[@index(hole)]
}

pub fn Board.has(self, hole: Hole) -> Bool {
  if hole is :pit(_, pit) { 0 <= pit < @pits_per_side } else { true }
}

// The seeds in both stores.
pub fn Board.stored(self) -> Int {
  claim 0 <= result <= @total

  Int(@seeds(:store(:south))) + @seeds(:store(:north))
}

// The seeds that a player would find by counting both rows and both stores.
pub spec fn Board.counted(self) -> Int {
  claim result == @total

  @row(:south).sum() + @row(:north).sum() + @seeds(:store(:south)) + @seeds(:store(:north))
}

// Whether each pit and store has just these seeds.
pub spec fn Board.holds(
  self,
  south: [Int],
  north: [Int],
  south_store: Int,
  north_store: Int,
) -> Bool {
  south.size == @pits_per_side
    and north.size == @pits_per_side
    and (every pit in 0..@pits_per_side {
      @row(:south)[pit] == south[pit] and @row(:north)[pit] == north[pit]
    })
    and @seeds(:store(:south)) == south_store
    and @seeds(:store(:north)) == north_store
}

pub fn Board.move_seeds(edit self, from: Hole, to: Hole, count: u8) {
  require @has(from), count <= @seeds(from)

  claim if from is :pit(_, _) { @stored() >= (old self).stored() }
  claim every hole: Hole {
    if @has(hole) {
      @seeds(hole)
        == (old self).seeds(hole)
          + (if hole == to { count } else { 0 })
          - (if hole == from { count } else { 0 })
    }
  }

  (source, destination) = (@index(from), @index(to))
  @counts[source] -= count
  @counts[destination] += count
}

pub fn Board.move_all(edit self, from: Hole, to: Hole) { @move_seeds(from, to, @seeds(from)) }

fn Board.index(self, hole: Hole) -> Int {
  require @has(hole)

  match hole {
    :pit(player, pit) => Int(player) * @pits_per_side + pit
    :store(player) => 2 * @pits_per_side + Int(player)
  }
}
