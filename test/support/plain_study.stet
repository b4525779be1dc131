// Checks a study against the rules for one, in the plainest way. It uses only what a caller can.
import sowing { Endings, Game, Opponent, Record, Report, Share, StudyPlan, Tally }

// Whether the report has a record for each game, with the right sides, that can be played again.
pub fn has_true_records(start: Game, report: Report) -> Bool {
  var south_is_first = true
  for record in report.records {
    if (record.south == :first) != south_is_first { return false }
    if not replays(start, report.plan, record) { return false }
    if report.plan.changes_sides { south_is_first = not south_is_first }
  }

  report.records.size == report.plan.games
}

// Whether two new opponents play just this game.
fn replays(start: Game, plan: StudyPlan, record: Record) -> Bool {
  is_first = record.south == :first
  var south = Opponent(if is_first { plan.first } else { plan.second }, record.south_seed)
  var north = Opponent(if is_first { plan.second } else { plan.first }, record.north_seed)
  var game = copy start
  for index, pit in record.moves {
    if index > 0 or not plan.tries_every_opening {
      choice = if game.turn() == :south { south.choose(game) } else { north.choose(game) }
      if choice != pit { return false }
    }

    game.play(pit) catch _ { return false }
  }

  game.outcome() == record.outcome
}

// Whether no opening comes twice in a round, or if sides change, whether each comes twice running.
pub fn opens_in_rounds(start: Game, report: Report) -> Bool {
  var untried = List<Int>()
  for games in report.records.chunks(if report.plan.changes_sides { 2 } else { 1 }) {
    if untried.is_empty() { untried = start.legal_moves() }
    pit = games[0].moves[0]
    if games.any(record => record.moves[0] != pit) or not untried.has(pit) { return false }
    untried.retain(other => other != pit)
  }

  true
}

// Whether every count, share and length is that of the records.
pub fn has_true_figures(start: Game, report: Report) -> Bool {
  has_true_tallies(start, report)
    and has_true_wins(report)
    and has_true_endings(report)
    and has_true_lengths(report)
    and has_true_moves(start, report)
}

fn has_true_tallies(start: Game, report: Report) -> Bool {
  nothing = Tally { south_wins: 0, north_wins: 0, draws: 0 }
  var overall = copy nothing, by_pit = List.filled(start.rules.pits_per_side, nothing)
  for record in report.records {
    count_in(edit overall, record)
    count_in(edit by_pit[record.moves[0]], record)
  }

  report.tally == overall
    and is_share(report.south_share, overall.south_wins, overall.draws, overall.north_wins)
    and report.openings.map(opening => opening.pit) == start.legal_moves()
    and report.openings.all(opening => {
      tally = by_pit[opening.pit]
      opening.tally == tally and match opening.south_share {
        some(share) => is_share(share, tally.south_wins, tally.draws, tally.north_wins)
        none => tally == nothing
      }
    })
}

fn count_in(edit tally: Tally, record: Record) {
  match record.outcome.winner {
    some(:south) => tally.south_wins += 1
    some(:north) => tally.north_wins += 1
    none => tally.draws += 1
  }
}

fn has_true_wins(report: Report) -> Bool {
  var first = 0, second = 0, draws = 0
  for record in report.records {
    match (record.south, record.outcome.winner) {
      (:first, some(:south)) | (:second, some(:north)) => first += 1
      (:first, some(:north)) | (:second, some(:south)) => second += 1
      (_, none) => draws += 1
    }
  }

  (report.first_wins, report.second_wins) == (first, second)
    and is_share(report.first_share, first, draws, second)
}

fn has_true_endings(report: Report) -> Bool {
  var endings = Endings { target_reached: 0, row_empty: 0, stuck: 0, cut_off: 0 }
  for record in report.records {
    match record.outcome.reason {
      :target_reached => endings.target_reached += 1
      :row_empty => endings.row_empty += 1
      :stuck => endings.stuck += 1
      :cut_off => endings.cut_off += 1
    }
  }

  report.endings == endings
}

// The median is the least length that half of the games don't exceed.
fn has_true_lengths(report: Report) -> Bool {
  sizes = report.records.map(record => record.moves.size)
  median = report.lengths.median
  sizes.min() == report.lengths.shortest
    and sizes.max() == report.lengths.longest
    and 2 * sizes.count(size => size < median)
      < sizes.size
      <= 2 * sizes.count(size => size <= median)
}

fn has_true_moves(start: Game, report: Report) -> Bool {
  var different = 0, total = 0, late = 0
  for number, record in report.records {
    if report.records[..number].all(earlier => earlier.moves != record.moves) { different += 1 }
    var game = copy start, late_here = 0
    for pit in record.moves {
      (south, north) = (Int(game.store(:south)), Int(game.store(:north)))
      in_pits =
        game.row(:south).sum(seeds => Int(seeds)) + game.row(:north).sum(seeds => Int(seeds))
      if south > north + in_pits or north > south + in_pits { late_here += 1 }
      game.play(pit) catch _ { return false }
      total += 1
    }

    if record.late_moves != late_here { return false }
    late += late_here
  }

  (report.different_games, report.total_moves, report.late_moves) == (different, total, late)
}

// Each end of a Wilson interval is 1.96 of its own standard errors from the share.
fn is_share(share: Share, wins: Int, draws: Int, losses: Int) -> Bool {
  games = F64(wins + draws + losses)
  share.value == F64(2 * wins + draws) / (2.0 * games)
    and share.low < share.high
    and [share.low, share.high].all(end => {
      (games * (end - share.value).powi(2) - 1.96 * 1.96 * end * (1.0 - end)).abs() < 1e-9
    })
}

// The seeds of all of these studies' opponents, without repeats.
pub fn seeds_of(reports: [Report]) -> Set<u64> {
  var seeds = Set<u64>()
  for report in reports {
    for record in report.records { seeds.extend([record.south_seed, record.north_seed]) }
  }

  seeds
}
