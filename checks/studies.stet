// Studies that are too long for code that hasn't been optimized, or that need real threads. It
// prints their reports and records, so that runs on different numbers of cores can be compared.
import sowing { Bonus, Capture, Game, Report, Rules, Strength, StudyPlan, beginner, casual, study }

import ../test/support/failure { confirm }
import ../test/support/invented
import ../test/support/plain_study
import ../test/support/samples { casual_games, one_seed_each }

// The demo's game.
const evens: Rules = Rules {
  pits_per_side: 5,
  seeds: :rows([2, 3, 4, 5, 6], [2, 3, 4, 5, 6]),
  capture: Capture { row: :other, counts: :even, takes: :landing, needs_facing_seeds: false },
  ending: :both_stuck,
}

fn main() {
  confirm("skill tells, and gives no finding", skill_tells())
  confirm("the demo's game favors North", evens_favors_north())
  confirm("each opening is as likely to be first", any_opening_comes_first())
  confirm("over 40% of Congkak's moves are late", congkak_drags_on())
  confirm("22 points for North even out Congkak", bonus_evens_congkak())
  confirm("a study can have a million games", largest_study_is_played())
  confirm_invented_studies()
}

fn skill_tells() -> Bool {
  game = Game(sowing.kalah)
  report = study(game, StudyPlan {
    first: casual,
    second: Strength { playouts: 1 },
    games: 100,
    seed: 0,
    changes_sides: true,
  })

  is_true(game, report)
    and report.records.count(record => record.south == :first) == 50
    and report.first_wins >= 97
    and 47 <= report.tally.south_wins <= 53
    and report.finding is none
    and report.openings.all(opening => opening.finding is none)
    and "{report}".contains("No finding at all: the strengths differ")
}

fn evens_favors_north() -> Bool {
  game = Game(evens)
  plan = casual_games(300, seed: 1)
  report = study(game, plan)
  is_true(game, report)
    and report.finding == :favors_north
    and report.south_share.value < 0.06
    and report.records[..100] == study(game, StudyPlan { ..plan, games: 100 }).records
    and plain_study.seeds_of([report, study(game, StudyPlan { ..plan, seed: 2 })]).size == 1200
}

fn any_opening_comes_first() -> Bool {
  game = Game(sowing.kalah)
  var counts = [0; 6]
  for seed in 0..6000 {
    plan = StudyPlan {
      first: beginner,
      second: beginner,
      games: 1,
      seed: u32(seed),
      tries_every_opening: true,
    }

    counts[study(game, plan).records[0].moves[0]] += 1
  }

  Console.print("The pits opened {counts[..]} times")
  counts.all(count => 850 <= count <= 1150)
}

fn congkak_drags_on() -> Bool {
  game = Game(sowing.congkak)
  report = study(game, casual_games(300, seed: 0))
  is_true(game, report) and 10 * report.late_moves > 4 * report.total_moves
}

// South's share is about 80% with no bonus, and 35% if the points are only added afterward.
fn bonus_evens_congkak() -> Bool {
  game = Game(Rules { ..sowing.congkak, bonus: Bonus { player: :north, points: 22 } })
  report = study(game, casual_games(300, seed: 2))
  is_true(game, report) and report.south_share.low < 0.5 < report.south_share.high
}

fn largest_study_is_played() -> Bool {
  report = study(Game(one_seed_each), casual_games(1_000_000))
  report.records.size == 1_000_000 and report.tally.draws == 1_000_000
}

// The first is on the widest board. The others are smaller, since with wide boards, relays and a
// late cut-off, one game can take minutes.
fn confirm_invented_studies() {
  for design in 0..400 {
    game = if design == 0 {
      Game(Rules { pits_per_side: 126, seeds: :each(1) })
    } else {
      invented.on_board(u64(design), 1 + design % 17, :small)
    }

    if game.outcome() is not none { continue }
    plan = StudyPlan {
      first: beginner,
      second: Strength { playouts: [30, 1, 100][design % 3] },
      games: 8 + design % 7,
      seed: u32(design),
      changes_sides: design % 2 == 1,
      tries_every_opening: design % 4 >= 2,
    }

    confirm("the study of design {design} is true", is_true(game, study(game, plan)))
  }
}

// Prints a report in full, and checks it against the plain rules.
fn is_true(start: Game, report: Report) -> Bool {
  Console.print("{report}")
  for record in report.records {
    Console.print("{record.south} {record.south_seed} {record.north_seed} {record.moves}")
  }

  plain_study.has_true_records(start, report)
    and plain_study.has_true_figures(start, report)
    and (not report.plan.tries_every_opening or plain_study.opens_in_rounds(start, report))
}
