// The games of a study: who plays each one, with which seeds, and what happened in it.
import parallel
import random

import ./board { Player }
import ./game { Game, Outcome }
import ./opponent { Opponent, Strength }

pub data StudyPlan {
  first: Strength,
  second: Strength,
  games: Int,
  seed: u32,
  // Whether the first strength plays North in every other game. Otherwise it's always South.
  changes_sides: Bool = false,
  // Whether each game's first move is imposed, so that the legal ones are tried equally often.
  tries_every_opening: Bool = false,
}

// One of a plan's two strengths.
pub table Entrant | other: Entrant {
  first           | :second
  second          | :first
}

// One game of a study.
pub data Record {
  south: Entrant,
  south_seed: u64,
  north_seed: u64,
  moves: List<Int>,
  // How many of those were made when a store already held more than half of the seeds.
  late_moves: Int,
  outcome: Outcome,
}

// The strength that won, or none for a draw.
pub fn Record.winner(self) -> Entrant? {
  if (try @outcome.winner) == :south { @south } else { @south.other }
}

// A study keeps every record, and running out of memory would end the caller's program. This many
// games already measure a share to a tenth of a percentage point.
internal const max_games = 1_000_000

// Games count from 0.
type GameNumber = Int where 0 <= it < max_games

pub type StudyError = too_few_games | game_over | too_many_games

pub StudyError is Shown {
  fn text(self) -> Text {
    match self {
      :too_few_games => "a study needs at least 1 game"
      :game_over => "a game that's over can't be studied"
      :too_many_games => "a study can have at most {max_games.with_commas()} games"
    }
  }
}

// Plays the plan's games on all cores, and returns them in order.
pub fn play_all(start: Game, plan: StudyPlan) -> List<Record> fails StudyError {
  claim never panics
  claim terminates
  claim (fails :too_few_games) == (plan.games < 1)
  claim (fails :game_over) == (plan.games >= 1 and start.outcome() is not none)
  claim succeeds == (1 <= plan.games <= 1_000_000 and start.outcome() is none)
  claim if succeeds {
    result.size == plan.games
      and every number, record in result { record.is_game_of(start, plan, number) }
  }

  if plan.games < 1 { fail :too_few_games }
  if start.turn() is none { fail :game_over }
  if plan.games > max_games { fail :too_many_games }
  parallel.filled_by(plan.games, number => play(start, plan, number))
}

// A game mustn't depend on any other, or on how many there are.
fn play(start: Game, plan: StudyPlan, number: GameNumber) -> Record {
  require start.turn() is not none

  claim never panics
  claim terminates
  claim result.is_game_of(start, plan, number)

  south: Entrant = if plan.changes_sides and number % 2 == 1 { :second } else { :first }
  south_seed = opponent_seed(plan.seed, number, :south)
  north_seed = opponent_seed(plan.seed, number, :north)
  var opponents = [
    Opponent(plan.strength(south), south_seed),
    Opponent(plan.strength(south.other), north_seed),
  ]

  var game = copy start, moves = List<Int>(), late_moves = 0
  while game.turn() is some(mover) {
    decreases game.most_moves_left()
    invariant 0 <= late_moves <= moves.size and moves.size + game.most_moves_left() < 1 << 16
    invariant if moves.is_empty() { identical(game, start) } else { start.is_legal(moves[0]) }

    pit = if plan.tries_every_opening and moves.is_empty() {
      imposed_opening(start, plan, number)
    } else {
      opponents[Int(mover)].choose(game) else panic("an unfinished game has a move")
    }

    if is_late(game) { late_moves += 1 }
    game.play(pit) catch _ { panic("the move is legal") }
    moves.push(pit)
  }

  outcome = game.outcome() else panic("a game with nobody to move is over")
  Record { south, south_seed, north_seed, moves, late_moves, outcome }
}

// Each round is shuffled, or one that's left unfinished would favor the pits on the left.
fn imposed_opening(start: Game, plan: StudyPlan, number: GameNumber) -> Int {
  require start.turn() is not none

  claim start.is_legal(result)

  var pits = start.legal_moves()
  trial = if plan.changes_sides { number / 2 } else { number }

  // Stream 0 is left out, since it would repeat the choices of an opponent with the same seed.
  var rng = random.stream(plan.seed, 1 + trial / pits.size)
  rng.shuffle(edit pits)
  pits[trial % pits.size]
}

// This goes by the seeds alone, so with a bonus the winner may still be in doubt.
fn is_late(game: Game) -> Bool {
  2 * Int(max(game.store(:south), game.store(:north))) > game.board.total
}

// Only 64 bits of an opponent's seed count. The study's seed takes the upper 32.
fn opponent_seed(study_seed: u32, number: GameNumber, player: Player) -> u64 {
  u64(study_seed) * (1 << 32) + 2 * u64(number) + u64(Int(player))
}

fn StudyPlan.strength(self, entrant: Entrant) -> Strength {
  match entrant {
    :first => @first
    :second => @second
  }
}

// Whether a record has the sides and seeds of this game of a study, begins with a legal move, and
// is scored by the study's rules.
pub spec fn Record.is_game_of(self, start: Game, plan: StudyPlan, number: Int) -> Bool {
  (@south == :second) == (plan.changes_sides and number % 2 == 1)
    and @south_seed == plan.seed * (1 << 32) + 2 * number
    and @north_seed == @south_seed + 1
    and 1 <= @moves.size < 1 << 16
    and start.is_legal(@moves[0])
    and 0 <= @late_moves <= @moves.size
    and @outcome.is_scored_by(start.rules)
}
