// Why a Game goes as the model says.
part of game

// The game with `next` to move, unless that player has to pass.
spec fn standing_for(rules: Rules, board: Board, next: Player, quiet_moves: Int) -> Standing {
  require board.pits_per_side == rules.pits_per_side

  passes = rules.ending == :both_stuck and model.is_empty(view_of(rules, board, next).own)
  standing_of(rules, board, if passes { next.other } else { next }, quiet_moves)
}

proof fn views_turn(rules: Rules, board: Board, mover: Player) {
  require board.pits_per_side == rules.pits_per_side
  claim game_model.turned(rules, view_of(rules, board, mover)) == view_of(rules, board, mover.other)
}

proof fn rows_and_choices(rules: Rules, board: Board, mover: Player) {
  require board.pits_per_side == rules.pits_per_side

  spec view = view_of(rules, board, mover)

  claim board.is_row_empty(mover) == model.is_empty(view.own)
  claim board.is_row_empty(mover.other) == model.is_empty(view.other)
  claim can_move(rules, board, mover) == (choices(rules, view) > 0)
  claim if model.is_empty(view.own) { choices(rules, view) == 0 }
  claim if not model.is_empty(view.own) and not model.is_empty(view.other) {
    choices(rules, view) > 0
  }

  prove every place in 0..rules.pits_per_side {
    view.is_playable(rules, place)
      == move.is_playable(rules, board, mover, place_of(rules, mover, place))
  }
}

proof fn turn_passes(
  rules: Rules,
  before: Board,
  was_quiet: Int,
  mover: Player,
  pit: Int,
  after: Board,
  next: Player,
  quiet_moves: Int,
) {
  require before.pits_per_side == rules.pits_per_side, after.pits_per_side == rules.pits_per_side
  require 0 <= pit < rules.pits_per_side

  spec place = place_of(rules, mover, pit)
  spec made = view_of(rules, before, mover).moved(rules, place, rules.max_relays)

  require view_of(rules, after, mover) == made.view, (next == mover) == made.again
  require quiet_moves == if after.stored() > before.stored() { 0 } else { was_quiet + 1 }

  claim standing_for(rules, after, next, quiet_moves)
    == standing_of(rules, before, mover, was_quiet).after(rules, place, rules.max_relays)

  views_turn(rules, after, mover)
  unfold standing_of(rules, before, mover, was_quiet).after(rules, place, rules.max_relays)
}

proof fn roll_picks(game: Game, counter: u32, pit: Int) {
  require game.turn() is not none, game.is_legal(pit)

  spec mover = game.standing().mover

  require game.standing().playable_left_of(game.rules, pit)
    == dice.roll(counter, u8(choices(game.rules, game.standing().view)))

  claim place_of(game.rules, mover, pit) == game.standing().pick(game.rules, counter)

  game_model.rank_decides(
    game.rules,
    game.standing().view,
    place_of(game.rules, mover, pit),
    game.standing().pick(game.rules, counter),
  )
}

proof fn playout_goes_on(before: Game, after: Game, seed: u32, counter: u32) {
  require before.turn() is not none,
    identical(before.rules, after.rules),
    counter == seed +% dice.stride

  spec rules = before.rules.value
  spec standing = before.standing()
  spec next = standing.after(rules, standing.pick(rules, counter), rules.max_relays)

  require after.shows(next, standing.mover)

  claim after.finish(counter) == before.finish(seed)

  unfold next.played_out(rules, standing.mover, counter +% dice.stride)
}

// Whether the first pits of a row have gone to a store, and nothing else has changed.
spec fn is_cleared(before: Board, after: Board, owner: Player, taker: Player, pits: Int) -> Bool {
  after.pits_per_side == before.pits_per_side
    and after.total == before.total
    and 0 <= pits <= before.pits_per_side
    and after.seeds(:store(taker)) == before.seeds(:store(taker)) + before.row(owner)[..pits].sum()
    and after.seeds(:store(taker.other)) == before.seeds(:store(taker.other))
    and after.row(owner.other) == before.row(owner.other)
    and every pit in 0..before.pits_per_side {
      after.row(owner)[pit] == if pit < pits { 0 } else { before.row(owner)[pit] }
    }
}

spec fn share_of(
  rules: Rules,
  board: Board,
  last_mover: Player,
  owner: Player,
  player: Player,
) -> Int {
  gets_it = match rules.leftovers {
    :to_owner => player == owner
    :to_other => player != owner
    else => player == last_mover
  }

  if gets_it { board.row(owner).sum() } else { 0 }
}

// Whether this many of the rows have been shared out.
spec fn is_shared(
  rules: Rules,
  before: Board,
  after: Board,
  last_mover: Player,
  rows: Int,
) -> Bool {
  after.pits_per_side == before.pits_per_side
    and after.total == before.total
    and every player: Player {
      (if Int(player) < rows {
        after.is_row_empty(player)
      } else {
        after.row(player) == before.row(player)
      })
        and after.seeds(:store(player))
          == before.seeds(:store(player))
            + (if rows >= 1 { share_of(rules, before, last_mover, :south, player) } else { 0 })
            + (if rows >= 2 { share_of(rules, before, last_mover, :north, player) } else { 0 })
    }
}

proof fn leftovers_are_shared(
  rules: Rules,
  before: Board,
  after: Board,
  standing: Standing,
  last_mover: Player,
  reason: EndReason,
) {
  require before.pits_per_side == rules.pits_per_side, reason != :target_reached
  require standing.view == view_of(rules, before, standing.mover)
  require if rules.leftovers == :uncounted {
    identical(after, before)
  } else {
    is_shared(rules, before, after, last_mover, 2)
  }

  claim view_of(rules, after, :south) == standing.finish(rules, last_mover, reason).view

  views_turn(rules, before, :north)
  rows_and_choices(rules, after, :south)
}
