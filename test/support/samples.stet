// Games and plans that several tests start from.
import sowing { Position, Rules, StudyPlan, casual }

// The only move ends the game, with a seed in each store.
pub const one_seed_each: Rules = Rules { pits_per_side: 1, seeds: :each(1) }

// The first seed to be stored ends the game, so with no bonus, whoever plays pit 2 wins.
pub const first_to_store: Rules = Rules {
  pits_per_side: 3,
  seeds: :each(1),
  capture: none,
  target: 1,
}

// In Kalah, North's pit 4 earns another turn, and then only pit 0 wins.
pub const narrow_win: Position = Position {
  south: [2, 0, 0, 0, 2, 0],
  north: [4, 0, 0, 0, 2, 10],
  south_store: 19,
  north_store: 9,
  turn: :north,
}

pub fn casual_games(games: Int, seed: u32 = 0) -> StudyPlan {
  StudyPlan { first: casual, second: casual, games, seed }
}
