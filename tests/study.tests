import sowing { Game, Rules, Strength, StudyPlan, casual, study }

import ../checks/invented
import ../checks/plain_study

// Whoever plays pit 2 wins.
const first_to_store = Rules { pits_per_side: 3, seeds: :each(1), capture: none, target: 1 }

const hasty = Strength { playouts: 1 }

fn casual_games(games: Int) -> StudyPlan {
  StudyPlan { first: casual, second: casual, games, seed: 0 }
}

// A study that's quick enough for code that hasn't been optimized.
data ShortStudy {
  design: u64,
  playouts: (Few, Few),
  games: Few,
  seed: u32,
  changes_sides: Bool,
  tries_every_opening: Bool,
}

type Few = Int where 1 <= it <= 9

// The first invented game from this design on that isn't over.
fn ShortStudy.start(self) -> Game {
  var design = @design
  loop {
    game = invented.any_game(design, :small)
    if game.outcome() is none { return game }
    design = design +% 1
  }
}

fn ShortStudy.plan(self) -> StudyPlan {
  StudyPlan {
    first: Strength { playouts: @playouts.0 },
    second: Strength { playouts: @playouts.1 },
    games: @games,
    seed: @seed,
    changes_sides: @changes_sides,
    tries_every_opening: @tries_every_opening,
  }
}

test "each record is what two new opponents would play" (short: ShortStudy) {
  report = study(short.start(), short.plan())
  expect report.plan == short.plan()
  expect plain_study.has_true_records(short.start(), report)
}

test "a longer study begins with the games of a shorter one" (short: ShortStudy, more: Few) {
  longer = study(short.start(), StudyPlan { ..short.plan(), games: short.games + more })
  expect longer.records[..short.games] == study(short.start(), short.plan()).records
}

test "each round tries every opening once, or once each way round" (short: ShortStudy) {
  plan = StudyPlan { ..short.plan(), games: 2 * short.games + 1, tries_every_opening: true }
  expect plain_study.opens_in_rounds(short.start(), study(short.start(), plan))
}

test "the order of the openings is drawn from the seed, for each round" {
  game = Game(first_to_store)
  var orders = Set<List<Int>>()
  for seed in 0..300 {
    plan = StudyPlan {
      first: hasty,
      second: hasty,
      games: 6,
      seed: u32(seed),
      tries_every_opening: true,
    }

    orders.add(study(game, plan).records.map(record => record.moves[0]))
  }

  expect orders.size == 6 * 6
}

test "no opponent's seed is used twice, in one study or in several" {
  game = Game(Rules { pits_per_side: 1, seeds: :each(1) })
  seeds: List<u32> = [0, 1, 2, 0x7fff_ffff, 0x8000_0000, 0xffff_ffff]
  reports = seeds.map(seed => study(game, StudyPlan { ..casual_games(50), seed }))
  expect plain_study.seeds_of(reports).size == 600
}

test "a study is refused for too few games, or else for a game that's over" {
  (fresh, over) = (Game(sowing.kalah), Game(Rules { seeds: :each(0) }))
  games = each(0, -1, Int.min_value())
  expect study(fresh, casual_games(games)) fails :too_few_games
  expect study(over, casual_games(games)) fails :too_few_games
  expect study(over, casual_games(1)) fails :game_over
}

test "a study is refused if there aren't enough seeds for its opponents" {
  plan = casual_games(each((1 << 31) + 1, Int.max_value()))
  expect study(Game(sowing.kalah), plan) fails :too_many_games
  expect study(Game(Rules { seeds: :each(0) }), plan) fails :game_over
}
