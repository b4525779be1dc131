// A computer opponent for seed-sowing games that you invent. README.md has a guide.

pub module

import ./engine/board
import ./engine/game
import ./engine/opponent
import ./engine/playouts
import ./engine/report
import ./engine/rules
import ./engine/series
import ./engine/share
import ./engine/verdict

pub type Rules = rules.Rules
pub type Seeds = rules.Seeds
pub type Direction = rules.Direction
pub type SownStores = rules.SownStores
pub type Capture = rules.Capture
pub type CaptureRow = rules.CaptureRow
pub type Counts = rules.Counts
pub type Prize = rules.Prize
pub type Ending = rules.Ending
pub type Leftovers = rules.Leftovers
pub type Goal = rules.Goal
pub type Bonus = rules.Bonus
pub type Limit = rules.Limit
pub type RulesError = rules.RulesError

pub type Game = game.Game
pub type Player = board.Player
pub type Position = game.Position
pub type PositionError = game.PositionError
pub type MoveError = game.MoveError
pub type Outcome = game.Outcome
pub type EndReason = game.EndReason

pub type Opponent = opponent.Opponent
pub type Strength = opponent.Strength
pub type Advice = opponent.Advice
pub type Verdict = verdict.Verdict

pub type StudyPlan = series.StudyPlan
pub type StudyError = series.StudyError
pub type Entrant = series.Entrant
pub type Record = series.Record
pub type Report = report.Report
pub type Tally = report.Tally
pub type Opening = report.Opening
pub type Endings = report.Endings
pub type Lengths = report.Lengths
pub type Share = share.Share
pub type Finding = share.Finding

pub const beginner: Strength = Strength { playouts: 30 }
pub const casual: Strength = Strength { playouts: 1000 }
pub const strong: Strength = Strength {}

// Plays a random game from this position for each seed, side by side, and returns how each ended.
// That's just what `Game.play_out` would return for its seed.
pub fn playouts(position: Game, seeds: [u32]) -> List<Outcome> {
  claim never panics
  claim terminates
  claim result == playouts.plain_playouts(position, seeds)
  claim every outcome in result { outcome.is_scored_by(position.rules) }

  playouts.playouts(position, seeds)
}

// Has new opponents play the plan's games from this position, on all cores, and reports on them.
pub fn study(position: Game, plan: StudyPlan) -> Report fails StudyError {
  claim never panics
  claim terminates
  claim (fails :too_few_games) == (plan.games < 1)
  claim (fails :game_over) == (plan.games >= 1 and position.outcome() is not none)
  claim succeeds == (1 <= plan.games <= 1_000_000 and position.outcome() is none)
  claim if succeeds {
    result.records.size == plan.games
      and every number, record in result.records { record.is_game_of(position, plan, number) }
  }

  // No seed is used twice in a study, and none could be another study's.
  claim if succeeds {
    every number, record in result.records {
      record.south_seed != record.north_seed
        and record.south_seed / (1 << 32) == plan.seed
        and record.north_seed / (1 << 32) == plan.seed
        and every earlier in result.records[..number] {
          max(earlier.south_seed, earlier.north_seed) < min(record.south_seed, record.north_seed)
        }
    }
  }

  claim if succeeds {
    result.counts_its_records(position) and result.counts_each_game_once()
  }

  claim if succeeds { result.has_findings_for(plan) }

  report.summarize(position, plan, series.play_all(position, plan))
}

// Three known games, to start an invention from.

pub const kalah: Rules = Rules {}

// The Abapa rules, except that the limit on quiet moves stands in for spotting a repeated position.
pub const oware: Rules = Rules {
  sown_stores: :neither,
  skips_origin: true,
  must_feed: true,
  capture: Capture {
    row: :other,
    counts: :between(2, 3),
    takes: :landing,
    needs_facing_seeds: false,
    chains: true,
    spares_last_seeds: true,
  },
  ending: :mover_stuck,
  target: 25,
}

// One round of it, with the players taking turns from the start.
pub const congkak: Rules = Rules {
  pits_per_side: 7,
  seeds: :each(7),
  direction: :clockwise,
  max_relays: 255,
  ending: :both_stuck,
}
