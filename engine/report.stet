// What a study found. Every figure is worked out from the records.

part report_page

import unicode

import ./board { Player }
import ./game { Game }
import ./opponent { Strength }
import ./rules { Bonus }
import ./series { Record, StudyPlan, max_games }
import ./share { Finding, Share }

pub data Report {
  plan: StudyPlan,
  // The game's bonus, if it's above 0.
  bonus: Bonus? = none,
  records: List<Record>,

  tally: Tally,
  south_share: Share,
  // This is none if the strengths differ, or if openings were imposed.
  finding: Finding?,

  // Who made the first move, and each legal one from their left.
  opener: Player,
  openings: List<Opening>,

  // How the two strengths did, on whichever side they played.
  first_wins: Int,
  second_wins: Int,
  first_share: Share,

  endings: Endings,
  lengths: Lengths,
  different_games: Int,
  total_moves: Int,
  // The moves that were made when a store already held more than half of the seeds.
  late_moves: Int,
}

pub data Tally { south_wins: Int, north_wins: Int, draws: Int }

// The games that began with one move. If there were none, it has no share and no finding.
pub data Opening {
  pit: Int,
  tally: Tally,
  south_share: Share?,
  // This is also none if the strengths differ.
  finding: Finding?,
}

// How many games ended for each reason.
pub data Endings { target_reached: Int, row_empty: Int, stuck: Int, cut_off: Int }

// These are in moves. With an even number of games, the median is the lower of the middle two.
pub data Lengths { shortest: Int, median: Int, longest: Int }

pub fn Tally.games(self) -> Int { @south_wins + @north_wins + @draws }

pub fn summarize(start: Game, plan: StudyPlan, take records: List<Record>) -> Report {
  require start.turn() is not none, 1 <= records.size <= max_games
  require every record in records { 0 <= record.late_moves <= record.moves.size < 1 << 16 }

  claim never panics
  claim terminates
  claim identical(result.records, old records)
  claim result.counts_its_records(start) and result.counts_each_game_once()
  claim result.has_findings_for(plan)

  tally = tally_of(records, _ => true)
  south_share = tally.south_share()
  first_wins = records.count(record => record.winner() == :first)
  second_wins = records.count(record => record.winner() == :second)
  Report {
    plan,
    bonus: start.rules.normalized().bonus,
    tally,
    south_share,
    finding: if plan.tries_every_opening { none } else { finding_for(plan, south_share) },
    opener: start.turn() else panic("a game that's over isn't studied"),
    openings: start.legal_moves().map(pit => opening(plan, records, pit)),
    first_wins,
    second_wins,
    first_share: Share.of(first_wins, tally.draws, second_wins),
    endings: endings_of(records),
    lengths: lengths_of(records),
    different_games: Set.of(records.map(record => record.moves[..])).size,
    total_moves: records.sum(record => record.moves.size),
    late_moves: records.sum(record => record.late_moves),
    records,
  }
}

fn opening(plan: StudyPlan, records: [Record], pit: Int) -> Opening {
  tally = tally_of(records, record => record.moves.first() == pit)
  if tally.games() == 0 {
    return Opening { pit, tally, south_share: none, finding: none }
  }

  south_share = tally.south_share()
  Opening { pit, tally, south_share, finding: finding_for(plan, south_share) }
}

// With different strengths, a lead might be down to the players and not the game.
fn finding_for(plan: StudyPlan, south_share: Share) -> Finding? {
  if plan.first == plan.second { Finding.of(south_share) } else { none }
}

fn tally_of(records: [Record], includes: fn(Record) -> Bool) -> Tally {
  Tally {
    south_wins: records.count(record => includes(record) and record.outcome.winner == :south),
    north_wins: records.count(record => includes(record) and record.outcome.winner == :north),
    draws: records.count(record => includes(record) and record.outcome.winner is none),
  }
}

fn Tally.south_share(self) -> Share { Share.of(@south_wins, @draws, @north_wins) }

fn endings_of(records: [Record]) -> Endings {
  Endings {
    target_reached: records.count(record => record.outcome.reason == :target_reached),
    row_empty: records.count(record => record.outcome.reason == :row_empty),
    stuck: records.count(record => record.outcome.reason == :stuck),
    cut_off: records.count(record => record.outcome.reason == :cut_off),
  }
}

fn lengths_of(records: [Record]) -> Lengths {
  sizes = records.map(record => record.moves.size).sorted()
  last = sizes.size - 1
  Lengths { shortest: sizes[0], median: sizes[last / 2], longest: sizes[last] }
}

// The claims are written in terms of these definitions, which are never compiled.

pub spec fn Report.counts_its_records(self, start: Game) -> Bool {
  @tally.south_wins == @records.count(record => record.outcome.winner == :south)
    and @tally.north_wins == @records.count(record => record.outcome.winner == :north)
    and @tally.draws == @records.count(record => record.outcome.winner is none)
    and @first_wins == @records.count(
      record => record.outcome.winner
        == if record.south == :first { Player.south } else { Player.north }
    )
    and @second_wins == @records.count(
      record => record.outcome.winner
        == if record.south == :first { Player.north } else { Player.south }
    )
    and @endings.target_reached
      == @records.count(record => record.outcome.reason == :target_reached)
    and @endings.row_empty == @records.count(record => record.outcome.reason == :row_empty)
    and @endings.stuck == @records.count(record => record.outcome.reason == :stuck)
    and @endings.cut_off == @records.count(record => record.outcome.reason == :cut_off)
    and @total_moves == @records.sum(record => record.moves.size)
    and @openings.map(opening => opening.pit) == start.legal_moves()
    and every opening in @openings { opening.counts(@records) }
}

spec fn Opening.counts(self, records: [Record]) -> Bool {
  @tally.south_wins
      == records.count(record => record.moves.first() == @pit and record.outcome.winner == :south)
    and @tally.north_wins
      == records.count(record => record.moves.first() == @pit and record.outcome.winner == :north)
    and @tally.draws
      == records.count(record => record.moves.first() == @pit and record.outcome.winner is none)
}

pub spec fn Report.counts_each_game_once(self) -> Bool {
  Endings { target_reached, row_empty, stuck, cut_off } = @endings
  @tally.south_wins + @tally.north_wins + @tally.draws == @records.size
    and @first_wins + @second_wins + @tally.draws == @records.size
    and target_reached + row_empty + stuck + cut_off == @records.size
}

// Whether it has a finding just where one would be about the game.
pub spec fn Report.has_findings_for(self, plan: StudyPlan) -> Bool {
  are_alike = plan.first.playouts == plan.second.playouts
    and plan.first.exploration == plan.second.exploration
    and plan.first.max_positions == plan.second.max_positions
  (@finding is not none) == (are_alike and not plan.tries_every_opening)
    and every opening in @openings {
      was_played = opening.tally.south_wins + opening.tally.north_wins + opening.tally.draws > 0
      (opening.south_share is not none) == was_played
        and (opening.finding is not none) == (are_alike and was_played)
    }
}
