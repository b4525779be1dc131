import sowing {
  Endings, Game, Lengths, Position, Rules, Share, Strength, StudyError, StudyPlan, Tally, casual,
  study,
}

import ../support/games { figures }
import ../support/invented
import ../support/plain_study
import ../support/samples { casual_games, first_to_store, one_seed_each }

// Every game has the same five moves, and ends at 4 to 2.
const forced = Rules {
  pits_per_side: 1,
  seeds: :rows([4], [2]),
  capture: none,
  max_relays: 255,
  ending: :both_stuck,
}

const hasty = Strength { playouts: 1 }

fn tally(south_wins: Int, north_wins: Int, draws: Int) -> Tally {
  Tally { south_wins, north_wins, draws }
}

fn interval(share: Share?) -> Text {
  if share is some(Share { low, high, .. }) {
    "{low.to_fixed(5)} to {high.to_fixed(5)}"
  } else {
    "none"
  }
}

// A study that's quick enough for code that hasn't been optimized.
data ShortStudy {
  design: u64,
  playouts: (Few, Few),
  games: Few,
  seed: u32,
  changes_sides: Bool,
  tries_every_opening: Bool,
}

type Few = Int where 1 <= it <= 9

// The first invented game from this design on that isn't over.
fn ShortStudy.start(self) -> Game {
  var design = @design
  loop {
    game = invented.any_game(design, :small)
    if game.outcome() is none { return game }
    design = design +% 1
  }
}

fn ShortStudy.plan(self) -> StudyPlan {
  StudyPlan {
    first: Strength { playouts: @playouts.0 },
    second: Strength { playouts: @playouts.1 },
    games: @games,
    seed: @seed,
    changes_sides: @changes_sides,
    tries_every_opening: @tries_every_opening,
  }
}

test "each record is what two new opponents would play" (short: ShortStudy) {
  report = study(short.start(), short.plan())
  expect report.plan == short.plan()
  expect plain_study.has_true_records(short.start(), report)
}

test "every figure agrees with the records" (short: ShortStudy) {
  report = study(short.start(), short.plan())
  expect plain_study.has_true_figures(short.start(), report)
}

test "a longer study begins with the games of a shorter one" (short: ShortStudy, more: Few) {
  longer = study(short.start(), StudyPlan { ..short.plan(), games: short.games + more })
  expect longer.records[..short.games] == study(short.start(), short.plan()).records
}

test "each round tries every opening once, or once each way round" (short: ShortStudy) {
  plan = StudyPlan { ..short.plan(), games: 2 * short.games + 1, tries_every_opening: true }
  expect plain_study.opens_in_rounds(short.start(), study(short.start(), plan))
}

test "the order of the openings is drawn from the seed, for each round" {
  game = Game(first_to_store)
  var orders = Set<List<Int>>()
  for seed in 0..300 {
    plan = StudyPlan {
      first: hasty,
      second: hasty,
      games: 6,
      seed: u32(seed),
      tries_every_opening: true,
    }

    orders.add(study(game, plan).records.map(record => record.moves[0]))
  }

  expect orders.size == 6 * 6
}

test "no opponent's seed is used twice, in one study or in several" {
  game = Game(one_seed_each)
  seeds: List<u32> = [0, 1, 2, 0x7fff_ffff, 0x8000_0000, 0xffff_ffff]
  reports = seeds.map(seed => study(game, casual_games(50, seed)))
  expect plain_study.seeds_of(reports).size == 600
}

test "a study is refused for too few games, or else for a game that's over" {
  (fresh, over) = (Game(sowing.kalah), Game(Rules { seeds: :each(0) }))
  games = each(0, -1, Int.min_value())
  expect study(fresh, casual_games(games)) fails :too_few_games
  expect study(over, casual_games(games)) fails :too_few_games
  expect study(over, casual_games(1)) fails :game_over
}

test "a study of more than a million games is refused, unless its game is over" {
  plan = casual_games(each(1_000_000_000, 1_000_001, 1 << 31, (1 << 31) + 1, Int.max_value()))
  expect study(Game(sowing.kalah), plan) fails :too_many_games
  expect study(Game(Rules { seeds: :each(0) }), plan) fails :game_over
}

test "the refusal of too many games gives the limit" {
  expect "{StudyError.too_many_games}" == "a study can have at most 1,000,000 games"
}

test "it takes 381 draws to find a game even" {
  unclear = study(Game(one_seed_each), casual_games(380))
  expect unclear.tally == tally(0, 0, 380) and unclear.south_share.value == 0.5
  expect interval(unclear.south_share) == "0.44998 to 0.55002" and unclear.finding == :unclear

  even = study(Game(one_seed_each), casual_games(381))
  expect interval(even.south_share) == "0.45004 to 0.54996" and even.finding == :even
  expect even.endings == Endings { target_reached: 0, row_empty: 381, stuck: 0, cut_off: 0 }
  expect even.lengths == Lengths { shortest: 1, median: 1, longest: 1 }
  expect even.different_games == 1 and even.total_moves == 381 and even.late_moves == 0
}

test "it takes 4 straight wins to find that a game favors a side" {
  three = study(Game(forced), casual_games(3))
  expect interval(three.south_share) == "0.43849 to 1.00000" and three.finding == :unclear

  four = study(Game(forced), casual_games(4))
  expect interval(four.south_share) == "0.51010 to 1.00000" and four.finding == :favors_south
  expect four.late_moves == 4 and four.total_moves == 20
  for record in four.records {
    expect record.moves.size == 5 and record.late_moves == 1
    expect record.outcome.reason == :stuck and figures(record.outcome) == ((4, 2), (4, 2), :south)
  }

  losing = study(Game(Rules { ..forced, goal: :fewest_seeds }), casual_games(4))
  expect interval(losing.south_share) == "0.00000 to 0.48990" and losing.finding == :favors_north
  expect losing.late_moves == 4
}

test "an opening that's never played has counts of 0 and nothing else" (seed: u32) {
  report = study(Game(first_to_store), casual_games(30, seed))
  expect report.tally == tally(30, 0, 0) and report.finding == :favors_south
  expect report.openings.map(opening => opening.tally)
    == [tally(0, 0, 0), tally(0, 0, 0), tally(30, 0, 0)]
  expect report.openings[..2].all(
    opening => opening.south_share is none and opening.finding is none
  )
  expect report.openings[2].finding == :favors_south
}

test "imposed openings each have a finding, and the whole has none" (seed: u32) {
  game = Game(first_to_store)
  report = study(game, StudyPlan { ..casual_games(30), seed, tries_every_opening: true })
  expect plain_study.opens_in_rounds(game, report)
  for opening in report.openings[..2] {
    expect opening.tally == tally(0, 10, 0) and opening.finding == :favors_north
    expect interval(opening.south_share) == "0.00000 to 0.27754"
  }

  expect report.openings[2].tally == tally(10, 0, 0) and report.openings[2].finding == :favors_south
  expect interval(report.openings[2].south_share) == "0.72246 to 1.00000"
  expect report.south_share.value == 1.0 / 3.0 and report.finding is none
  expect interval(report.south_share) == "0.19230 to 0.51220"
  expect report.endings == Endings { target_reached: 30, row_empty: 0, stuck: 0, cut_off: 0 }
  expect report.different_games == 3
  expect report.lengths == Lengths { shortest: 1, median: 2, longest: 2 }
}

test "with both options, each strength plays both sides of each opening" (seed: u32) {
  game = Game(first_to_store)
  report = study(game, StudyPlan {
    ..casual_games(12),
    seed,
    changes_sides: true,
    tries_every_opening: true,
  })

  expect plain_study.opens_in_rounds(game, report) and plain_study.has_true_records(game, report)
  expect report.first_wins == 6 and report.second_wins == 6 and report.first_share.value == 0.5
}

test "the median of an even number of games is the lower of the middle two" {
  game = Game.at(first_to_store, Position { south: [2, 0, 1], north: [1, 1, 1] })
  report = study(game, StudyPlan { ..casual_games(2), tries_every_opening: true })
  expect report.lengths == Lengths { shortest: 1, median: 1, longest: 2 }
}

test "a move is late once a store has more than half of the seeds, even if it's imposed" {
  rules = Rules { pits_per_side: 1, seeds: :each(3) }
  plan = StudyPlan { ..casual_games(1), tries_every_opening: each(false, true) }
  half = Game.at(rules, Position { south: [1], north: [1], south_store: 1, north_store: 3 })
  more = Game.at(rules, Position { south: [1], north: [1], north_store: 4 })
  expect study(half, plan).late_moves == 0 and study(more, plan).late_moves == 1
}

test "an opening is judged from South's side, even if North plays it" {
  game = Game.at(first_to_store, Position { south: [1, 1, 1], north: [2, 0, 1], turn: :north })
  report = study(game, StudyPlan { ..casual_games(8), tries_every_opening: true })
  expect report.opener == :north and report.openings.map(opening => opening.pit) == [0, 2]
  expect report.openings[0].finding == :favors_south and report.openings[1].finding == :favors_north
}

test "there's no finding if the strengths differ in any setting" {
  second = each(
    Strength { ..casual, playouts: 1001 },
    Strength { ..casual, exploration: 0.6 },
    Strength { ..casual, max_positions: 999_999 },
  )

  plan = StudyPlan {
    ..casual_games(4),
    second,
    changes_sides: each(false, true),
    tries_every_opening: each(false, true),
  }

  report = study(Game(forced), plan)
  expect report.finding is none and report.openings[0].finding is none
  expect interval(report.openings[0].south_share) == "0.51010 to 1.00000"
}

test "the page gives each finding in words" {
  (rules, games, words) = each(
    (one_seed_each, 381, "even"),
    (one_seed_each, 380, "unclear"),
    (forced, 4, "favors South"),
    (Rules { ..forced, goal: :fewest_seeds }, 4, "favors North"),
  )

  page = "{study(Game(rules), casual_games(games))}"
  expect page.contains("\nFinding: {words}\n") and page.contains("%)  {words}\n")
  expect page.contains("The first strength played South in every game.")
}

test "the page gives each reason why there's no overall finding, and no other" {
  (second, imposed) = (each(casual, hasty), each(false, true))
  page =
    "{study(Game(forced), StudyPlan { ..casual_games(4), second, tries_every_opening: imposed })}"
  expect page.contains("No finding at all: the strengths differ") == (second == hasty)
  expect page.contains("No overall finding: the first moves were imposed") == imposed
  expect page.contains("Each first move was imposed") == imposed
  expect page.contains("Finding: ") == (second == casual and not imposed)
}
