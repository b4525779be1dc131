// One game: whose turn it is, when it ends, and who has won.

part proofs/game

import ./board { Board, Player }
import ./dice
import ./game_model { Finish, Standing, choices, score_of }
import ./model
import ./move { place_of, view_of }
import ./rules { Bonus, Rules, RulesError, Scoring }

// A position, with the rules that it's played by. A copy is a separate game.
pub type Game {
  pub readonly rules: Frozen<Rules>,
  internal readonly board: Board,
  state: State,
  // How many moves in a row have put no seed in a store.
  pub readonly quiet_moves: u8,
}
  // Seeds are never created or lost.
  claim @board.counted() == @rules.seed_count()
  claim @board.pits_per_side == @rules.pits_per_side
  // A game that isn't over always has a move.
  claim if @state is :to_move(mover) { can_move(@rules, @board, mover) }
  claim @state is :over(_) or @quiet_moves < @rules.max_quiet_moves
  // A game stops as soon as the rules say that it's over.
  claim if @state is :to_move(mover) {
    standing_of(@rules, @board, mover, @quiet_moves).goes_on(@rules)
  }

type State = to_move(Player) | over(EndReason)

pub type EndReason = target_reached | row_empty | stuck | cut_off

pub data Outcome {
  // The player with the better score, or none if the scores are equal.
  winner: Player?,
  // The seeds in each store.
  south: Int,
  north: Int,
  // Those seeds with any bonus added, or taken off if the fewest seeds win.
  south_score: i16,
  north_score: i16,
  reason: EndReason,
}

pub type MoveError = game_over | illegal_pit

pub MoveError is Shown {
  fn text(self) -> Text {
    match self {
      :game_over => "the game is over"
      :illegal_pit => "that pit can't be played"
    }
  }
}

// Starts a game, with South to move.
pub fn Game.new(rules: Rules) -> Game fails RulesError {
  claim never panics
  claim succeeds
    == (rules.is_well_formed()
      and rules.seed_count() <= 255
      and not rules.has_empty_capture_range())
  claim (fails :empty_capture_range)
    == (rules.is_well_formed() and rules.seed_count() <= 255 and rules.has_empty_capture_range())
  claim if succeeds { identical(result.rules.value, rules) }

  // Unless it's over already, the seeds are where the rules put them, and South starts or passes.
  claim if succeeds and result.turn() is not none {
    rules.starts_with(result.board) and result.quiet_moves == 0 and result.begins_with(:south)
  }

  var board = rules.starting_board()
  state = settle(rules, edit board, :north, :south, 0)
  Game { rules: Frozen.of(rules), board, state, quiet_moves: 0 }
}

// A position to set up. Each row is given from its owner's left.
pub data Position {
  south: List<Int>,
  north: List<Int>,
  south_store: Int = 0,
  north_store: Int = 0,
  turn: Player = :south,
  quiet_moves: u8 = 0,
}

pub type PositionError = wrong_row_size | wrong_seeds

pub PositionError is Shown {
  fn text(self) -> Text {
    match self {
      :wrong_row_size => "each row needs one count for each of its pits"
      :wrong_seeds => "the pits and stores have to hold exactly the seeds that the game starts with"
    }
  }
}

// Sets up a game as if the other player had just moved, so it may be over already.
pub fn Game.at(rules: Rules, position: Position) -> Game fails RulesError | PositionError {
  claim never panics
  claim if rules.seed_count() > 255 { fails }
  claim succeeds
    == (rules.is_well_formed()
      and rules.seed_count() <= 255
      and not rules.has_empty_capture_range()
      and position.fits(rules))
  claim (fails RulesError.empty_capture_range)
    == (rules.is_well_formed() and rules.seed_count() <= 255 and rules.has_empty_capture_range())
  claim if succeeds { identical(result.rules.value, rules) }

  // Unless it's over already, it stands just as it was given, apart from a pass.
  claim if succeeds and result.turn() is not none {
    result.board.holds(position.south, position.north, position.south_store, position.north_store)
      and result.quiet_moves == position.quiet_moves
      and result.begins_with(position.turn)
  }

  start = rules.starting_board()
  Position { south, north, south_store, north_store, turn, quiet_moves } = position
  if south.size != start.pits_per_side or north.size != start.pits_per_side {
    fail PositionError.wrong_row_size
  }

  var board = Board.of(south, north, south_store, north_store) else fail PositionError.wrong_seeds
  if board.total != start.total { fail PositionError.wrong_seeds }
  state = settle(rules, edit board, turn.other, turn, quiet_moves)
  Game { rules: Frozen.of(rules), board, state, quiet_moves }
}

// The seeds in a player's pits, from that player's left.
pub fn Game.row(self, player: Player) -> [u8] { @board.row(player) }

pub fn Game.store(self, player: Player) -> u8 { @board.seeds(:store(player)) }

// Whose turn it is, or none if the game is over.
pub fn Game.turn(self) -> Player? {
  if @state is :to_move(player) { player } else { none }
}

pub fn Game.is_legal(self, pit: Int) -> Bool {
  // Nobody plays out of turn, off the board or from an empty pit. Only the duty to feed can rule
  // out any other move.
  claim match @turn() {
    none => not result
    some(mover) => {
      has_seeds = 0 <= pit < @rules.pits_per_side and @row(mover)[pit] > 0
      if @rules.must_feed and @board.is_row_empty(mover.other) {
        has_seeds or not result
      } else {
        result == has_seeds
      }
    }
  }

  @state is :to_move(mover) and move.is_playable(@rules, @board, mover, pit)
}

// The pits that can be played now, in order.
pub fn Game.legal_moves(self) -> List<Int> {
  claim never panics
  claim every pit: Int { result.has(pit) == @is_legal(pit) }
  claim result.is_empty() == (@outcome() is not none)

  // They're the model's choices, from the mover's left.
  claim if @state is :to_move(mover) {
    result.size == choices(@rules, view_of(@rules, @board, mover))
      and every rank, pit in result { @standing().playable_left_of(@rules, pit) == rank }
  }

  var pits = List<Int>()
  for pit in 0..@board.pits_per_side {
    invariant if @state is :to_move(_) {
      pits.size == @standing().playable_left_of(@rules, pit)
        and every rank, listed in pits { @standing().playable_left_of(@rules, listed) == rank }
    }

    if @is_legal(pit) { pits.push(pit) }
  }

  pits
}

// Plays a pit in the row of the player whose turn it is.
pub fn Game.play(edit self, pit: Int) fails MoveError {
  claim never panics
  claim succeeds == (old self).is_legal(pit)
  claim if fails { identical(self, old self) }
  claim @board.counted() == (old @board).counted()

  // The board, the turn, the ending and the leftovers are just what the model says.
  claim if succeeds and (old self).turn() is some(mover) {
    next = (old self).standing().after(@rules, place_of(@rules, mover, pit), @rules.max_relays)
    @shows(next, mover)
  }

  // Nobody ever loses a seed that they've stored.
  claim every player: Player { @store(player) >= (old self).store(player) }

  // Every move ends, and brings the end of the game nearer.
  claim terminates
  claim if succeeds { 0 <= @most_moves_left() < (old self).most_moves_left() }

  :to_move(mover) = @state else fail :game_over
  if not @is_legal(pit) { fail :illegal_pit }

  spec before = @board
  spec was_quiet = @quiet_moves
  stored = @board.stored()
  next = if move.make(@rules, edit @board, mover, pit) { mover } else { mover.other }
  @quiet_moves = if @board.stored() > stored { 0 } else { @quiet_moves + 1 }
  proof turn_passes(@rules, before, was_quiet, mover, pit, @board, next, @quiet_moves)
  @state = settle(@rules, edit @board, mover, next, @quiet_moves)
}

// Plays random moves to the end of the game, and returns how it ended. The seed decides the moves.
// This is the plain version of a playout, which the side-by-side ones have to match.
pub fn Game.play_out(edit self, seed: u32) -> Outcome {
  claim never panics
  claim terminates
  claim identical(@rules, old @rules) and @outcome() == result
  claim @finish(seed) == (old self).finish(seed)

  // A store decides the game, however it goes on, once it would give the higher score even if the
  // other store got every other seed. With no bonus, that's when it has more than half of them.
  claim every player: Player {
    stored = (old self).store(player)
    if score_of(@rules, player, stored)
        > score_of(@rules, player.other, @rules.seed_count() - stored) {
      result.winner == if @rules.goal == :most_seeds { player } else { player.other }
    }
  }

  var counter = seed
  loop {
    decreases @most_moves_left()
    invariant identical(@rules, old @rules) and @finish(counter) == (old self).finish(seed)

    if @outcome() is some(outcome) { return outcome }
    pits = @legal_moves()
    counter = counter +% dice.stride
    spec before = self
    spec pit = pits[dice.roll(counter, u8(pits.size))]
    proof roll_picks(self, counter, pit)
    @play(pits[dice.roll(counter, u8(pits.size))]) catch _ { panic("a listed move is legal") }
    proof playout_goes_on(before, self, counter -% dice.stride, counter)
  }
}

// How the game ended, or none if it hasn't.
pub fn Game.outcome(self) -> Outcome? {
  claim (result is none) == (@turn() is not none)
  claim if result is some(outcome) { @finish(0).has_outcome(@rules, outcome) }
  claim if result is some(outcome) {
    outcome.south == @store(:south)
      and outcome.north == @store(:north)
      and outcome.is_scored_by(@rules)
  }

  :over(reason) = @state else return none
  score(@rules.scoring(), @store(:south), @store(:north), reason)
}

internal fn score(scoring: Scoring, south: u8, north: u8, reason: EndReason) -> Outcome {
  (south_score, north_score) = scores(scoring, south, north)
  Outcome { winner: winner(scoring, south, north), south, north, south_score, north_score, reason }
}

// Who has won a game that ends with these seeds in the stores.
internal fn winner(scoring: Scoring, south: u8, north: u8) -> Player? {
  (south_score, north_score) = scores(scoring, south, north)
  if south_score == north_score { return none }
  if (south_score > north_score) == (scoring.goal == :most_seeds) { :south } else { :north }
}

fn scores(scoring: Scoring, south: u8, north: u8) -> (i16, i16) {
  (south + scoring.south_offset, north + scoring.north_offset)
}

// From the same stores, a bonus never takes a win or a draw from its player, and nor does raising
// it.
pub proof fn bonus_never_hurts(rules: Rules, bonus: Bonus, south: u8, north: u8) {
  require if rules.bonus is some(less) {
    less.player == bonus.player and less.points <= bonus.points
  }

  spec before = winner(rules.scoring(), south, north)
  spec after = winner(Rules { ..rules, bonus }.scoring(), south, north)

  claim if before == bonus.player { after == bonus.player }
  claim if before is none { after != bonus.player.other }
  claim if bonus.points == 0 { after == before }
}

// Decides what follows a move, and shares out the leftovers if the game has ended.
fn settle(
  rules: Rules,
  edit board: Board,
  last_mover: Player,
  next: Player,
  quiet_moves: u8,
) -> State {
  proved require board.pits_per_side == rules.pits_per_side

  spec standing = standing_for(rules, old board, next, quiet_moves)

  claim board.total == (old board).total and board.pits_per_side == rules.pits_per_side
  claim board.stored() >= (old board).stored()
  claim shows(rules, board, result, quiet_moves, standing, last_mover)
  claim if result is :to_move(mover) { can_move(rules, board, mover) }
  claim if result is :to_move(mover) {
    identical(board, old board) and (mover == next) == can_move(rules, board, next)
  }

  spec before = board
  state = next_state(rules, board, next, quiet_moves)
  if state is :over(reason) and reason != :target_reached {
    share_leftovers(rules, edit board, last_mover)
    proof leftovers_are_shared(rules, before, board, standing, last_mover, reason)
  }

  proof views_turn(rules, before, :north)

  state
}

fn next_state(rules: Rules, board: Board, next: Player, quiet_moves: u8) -> State {
  proved require board.pits_per_side == rules.pits_per_side

  spec standing = standing_for(rules, board, next, quiet_moves)

  claim result
    == if standing.end_reason(rules) is some(reason) {
      State.over(reason)
    } else {
      State.to_move(standing.mover)
    }

  claim if result is :to_move(mover) { can_move(rules, board, mover) }

  proof rows_and_choices(rules, board, next)
  proof rows_and_choices(rules, board, next.other)
  fullest_store = max(board.seeds(:store(:south)), board.seeds(:store(:north)))
  if rules.target is some(target) and fullest_store >= target { return :over(:target_reached) }
  if rules.ending == :either_row_empty
      and (board.is_row_empty(:south) or board.is_row_empty(:north)) {
    return :over(:row_empty)
  }

  passes = rules.ending == :both_stuck and is_stuck(rules, board, next)
  mover = if passes { next.other } else { next }
  if is_stuck(rules, board, mover) { return :over(:stuck) }
  if quiet_moves >= rules.max_quiet_moves { return :over(:cut_off) }
  :to_move(mover)
}

fn is_stuck(rules: Rules, board: Board, player: Player) -> Bool {
  claim result == not can_move(rules, board, player)

  for pit in 0..board.pits_per_side {
    if move.is_playable(rules, board, player, pit) { return false }
  }

  true
}

fn share_leftovers(rules: Rules, edit board: Board, last_mover: Player) {
  claim board.total == (old board).total and board.pits_per_side == (old board).pits_per_side
  claim if rules.leftovers == :uncounted {
    identical(board, old board)
  } else {
    is_shared(rules, old board, board, last_mover, 2)
  }

  for done, owner in Player.all {
    invariant if rules.leftovers == :uncounted {
      identical(board, old board)
    } else {
      is_shared(rules, old board, board, last_mover, done)
    }

    taker = match rules.leftovers {
      :to_owner => owner
      :to_other => owner.other
      :to_last_mover => last_mover
      :uncounted => return
    }

    spec before = board
    for pit in 0..board.pits_per_side {
      invariant is_cleared(before, board, owner, taker, pit)

      board.move_all(:pit(owner, pit), :store(taker))
    }
  }
}

// The claims are written in terms of these definitions, which are never compiled.

// Whether its scores follow from its stores, and the better one has won.
pub spec fn Outcome.is_scored_by(self, rules: Rules) -> Bool {
  (south, north) = (@south_score, @north_score)
  south == score_of(rules, :south, @south)
    and north == score_of(rules, :north, @north)
    and (@winner is none) == (south == north)
    and (@winner == :south) == if rules.goal == :most_seeds { south > north } else { south < north }
}

// Seeds never leave a store, and each that's still in a pit can put off the cut-off only once.
pub spec fn Game.most_moves_left(self) -> Int {
  (@board.total - @board.stored()) * 256 + (255 - @quiet_moves)
}

spec fn can_move(rules: Rules, board: Board, player: Player) -> Bool {
  any pit in 0..board.pits_per_side { move.is_playable(rules, board, player, pit) }
}

// Whether it's this player's turn, or the other's because this one has no move.
pub spec fn Game.begins_with(self, player: Player) -> Bool {
  @turn() == if can_move(@rules, @board, player) { player } else { player.other }
}

// Whether a position has a count of 0 or more for each hole, and just the seeds that the rules do.
pub spec fn Position.fits(self, rules: Rules) -> Bool {
  counts = @south + @north + [@south_store, @north_store]
  @south.size == rules.pits_per_side
    and @north.size == rules.pits_per_side
    and (every count in counts { count >= 0 })
    and counts.sum() == rules.seed_count()
}

spec fn standing_of(rules: Rules, board: Board, mover: Player, quiet_moves: Int) -> Standing {
  require board.pits_per_side == rules.pits_per_side

  Standing { view: view_of(rules, board, mover), mover, quiet_moves }
}

// An unfinished game, in the model's terms.
internal spec fn Game.standing(self) -> Standing {
  claim if @turn() is some(mover) { result.goes_on(@rules) and result.mover == mover }
  claim result.view.is_valid(@rules) and result.view.total() == @board.total

  standing_of(@rules, @board, @turn() else :south, @quiet_moves)
}

// Whether the game stands as the model does, or has ended as it does.
internal spec fn Game.shows(self, standing: Standing, last_mover: Player) -> Bool {
  shows(@rules, @board, @state, @quiet_moves, standing, last_mover)
}

spec fn shows(
  rules: Rules,
  board: Board,
  state: State,
  quiet_moves: u8,
  standing: Standing,
  last_mover: Player,
) -> Bool {
  board.pits_per_side == rules.pits_per_side and standing.view.is_valid(rules) and match state {
    :to_move(mover) => standing.end_reason(rules) is none
      and standing_of(rules, board, mover, quiet_moves) == standing
    :over(reason) => standing.end_reason(rules) == reason
      and view_of(rules, board, :south) == standing.finish(rules, last_mover, reason).view
  }
}

// How the game has ended, or else how the model's playout from this seed ends.
internal spec fn Game.finish(self, seed: u32) -> Finish {
  match @state {
    :over(reason) => Finish { view: view_of(@rules, @board, :south), reason }
    :to_move(_) => @standing().played_out(@rules, :south, seed +% dice.stride)
  }
}
