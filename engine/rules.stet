// The rules that an inventor can choose among.
import ./board { Board, Player, max_pits_per_side, max_seeds }

// The defaults are the rules of Kalah.
pub data Rules {
  pits_per_side: Int = 6,
  seeds: Seeds = :each(4),

  direction: Direction = :counterclockwise,
  sown_stores: SownStores = :own,
  // Whether a sowing that goes all the way round leaves out the pit that it came from.
  skips_origin: Bool = false,
  // In a relay, a last seed that falls among others and captures nothing is picked up with them,
  // and they're sown onward. Some relays would go on forever, so a move has at most this many.
  max_relays: u8 = 0,
  // Whether a player has to sow into the other's row when that row is empty. The move may then
  // capture what it has fed.
  must_feed: Bool = false,

  capture: Capture? = Capture {},

  // Whether a player moves again after their last seed falls in their own store.
  extra_turn_in_store: Bool = true,
  extra_turn_on_capture: Bool = false,

  ending: Ending = :either_row_empty,
  // The game ends once a finished move leaves this many seeds in a store, and those in the pits
  // don't count.
  target: Limit? = none,
  // Some games would go on forever, so one ends after this many moves in a row that store no seed.
  max_quiet_moves: Limit = 100,
  leftovers: Leftovers = :to_owner,
  goal: Goal = :most_seeds,
  bonus: Bonus? = none,
}

pub type Limit = u8 where it >= 1

// The seeds that a game starts with. `rows` has South's pits and then North's, each from its
// owner's left.
pub type Seeds = each(Int) | rows(List<Int>, List<Int>)

// Counterclockwise is from a player's left to their right. With `opposed`, South sows
// counterclockwise and North clockwise.
pub type Direction = counterclockwise | clockwise | opposed

// The stores that get a seed as a sowing passes them. Whichever way it goes, a player's store comes
// after that player's row.
pub type SownStores = neither | own | both

// A move captures if its last seed falls in the right row, and leaves the right count in that pit.
// Captured seeds go to the mover's store.
pub data Capture {
  row: CaptureRow = :own,
  counts: Counts = :between(1, 1),
  takes: Prize = :both,
  // Whether the pit across the board has to hold seeds.
  needs_facing_seeds: Bool = true,
  // Whether the capture goes on backward along that row, for as long as each pit qualifies too.
  chains: Bool = false,
  // Whether a capture is forfeited if it would leave no seeds in the other player's row.
  spares_last_seeds: Bool = false,
}

pub type CaptureRow = own | other | either

// `between` includes both of its ends, and has to include a count above 0, since an empty pit never
// qualifies.
pub type Counts = between(u8, u8) | even | odd

// The pit that qualified, the one across the board from it, or both.
pub type Prize = landing | facing | both

// A player is stuck if they have no pit that they may play. With `both_stuck`, one who is stuck
// passes. With `either_row_empty`, a stuck mover ends the game too.
pub type Ending = either_row_empty | mover_stuck | both_stuck

// Who gets the seeds that are still in a row when the game ends.
pub type Leftovers = to_owner | to_other | to_last_mover | uncounted

pub type Goal = most_seeds | fewest_seeds

// Points for one player, to even out a game. They only count in the final score.
pub data Bonus { player: Player, points: u8 }

// A bonus of 0 is the same as none, so rules are compared and reported in this form.
internal fn Rules.normalized(self) -> Rules {
  Rules { ..self, bonus: if @bonus?.points == 0 { none } else { @bonus } }
}

// How the stores decide a game. An offset is what's added to a player's store to give their score.
internal data Scoring { goal: Goal, south_offset: Offset, north_offset: Offset }

internal type Offset = i16 where -255 <= it <= 255

// A bonus always helps, so it's taken off where the fewest seeds win.
internal fn Rules.scoring(self) -> Scoring {
  points: i16 = @bonus?.points else 0
  offset = if @goal == :most_seeds { points } else { -points }
  Scoring {
    goal: @goal,
    south_offset: if @bonus?.player == :south { offset } else { 0 },
    north_offset: if @bonus?.player == :north { offset } else { 0 },
  }
}

// The points that one of the players has as a bonus, whichever of them it is.
internal fn Scoring.bonus_points(self) -> Int { Int(@south_offset - @north_offset).abs() }

pub table Direction.is_clockwise_for(self, player: Player) -> Bool {
  :clockwise | _      => true
  :opposed   | :north => true
  _          | _      => false
}

internal table SownStores.count(self) -> u8 {
  :neither => 0
  :own     => 1
  :both    => 2
}

pub type RulesError =
  | pits_out_of_range
  | wrong_row_size
  | negative_seeds
  | too_many_seeds
  | empty_capture_range

pub RulesError is Shown {
  fn text(self) -> Text {
    match self {
      :pits_out_of_range => "each side needs from 1 to {max_pits_per_side} pits"
      :wrong_row_size => "each row of seeds needs one count for each of its pits"
      :negative_seeds => "a pit can't start with fewer than 0 seeds"
      :too_many_seeds => "a game can have at most {max_seeds} seeds"
      :empty_capture_range =>
        "a capture's :between(low, high) needs high to be at least low, and at least 1"
    }
  }
}

internal fn Rules.starting_board(self) -> Board fails RulesError {
  claim succeeds == (@is_well_formed() and @seed_count() <= 255 and not @has_empty_capture_range())
  claim if @is_well_formed() and @seed_count() > 255 { fails :too_many_seeds }
  claim (fails :empty_capture_range)
    == (@is_well_formed() and @seed_count() <= 255 and @has_empty_capture_range())
  claim if succeeds {
    result.total == @seed_count() and result.pits_per_side == @pits_per_side
  }

  claim if succeeds { @starts_with(result) }

  if not (1 <= @pits_per_side <= max_pits_per_side) { fail :pits_out_of_range }
  (south, north) = match @seeds {
    :each(count) => (List.filled(@pits_per_side, count), List.filled(@pits_per_side, count))
    :rows(south_row, north_row) => (copy south_row, copy north_row)
  }

  if south.size != @pits_per_side or north.size != @pits_per_side { fail :wrong_row_size }
  if south.any(count => count < 0) or north.any(count => count < 0) { fail :negative_seeds }
  prove south.sum() + north.sum() == @seed_count()
  board = Board.of(south, north, 0, 0) else fail :too_many_seeds
  if @capture?.counts is some(:between(low, high)) and (low > high or high == 0) {
    fail :empty_capture_range
  }

  board
}

// The claims are written in terms of these definitions, which are never compiled.

pub spec fn Rules.seed_count(self) -> Int {
  match @seeds {
    :each(count) => 2 * @pits_per_side * count
    :rows(south, north) => south.sum() + north.sum()
  }
}

// Whether a board has the seeds where the rules first put them.
internal spec fn Rules.starts_with(self, board: Board) -> Bool {
  match @seeds {
    :each(count) => board.stored() == 0 and every pit in 0..board.pits_per_side {
      board.row(:south)[pit] == count and board.row(:north)[pit] == count
    }
    :rows(south, north) => board.holds(south, north, 0, 0)
  }
}

// Whether the rules give a count of 0 or more for each pit of a board that's on offer.
pub spec fn Rules.is_well_formed(self) -> Bool {
  1 <= @pits_per_side <= 126 and match @seeds {
    :each(count) => count >= 0
    :rows(south, north) => south.size == @pits_per_side
      and north.size == @pits_per_side
      and (every count in south { count >= 0 })
      and every count in north { count >= 0 }
  }
}

// Whether the capture's range leaves out every count that a pit with seeds could have.
pub spec fn Rules.has_empty_capture_range(self) -> Bool {
  @capture?.counts is some(:between(low, high))
    and not any seeds in 1..=255 { low <= seeds <= high }
}
