// Checks a study against the rules for one, in the plainest way. It uses only what a caller can.
import sowing { Game, Opponent, Record, Report, Share, StudyPlan, Tally }

// Whether the report has a record for each game, with the right sides, that can be played again.
pub fn has_true_records(start: Game, report: Report) -> Bool {
  var south_is_first = true
  for record in report.records {
    if (record.south == :first) != south_is_first { return false }
    if not replays(start, report.plan, record) { return false }
    if report.plan.changes_sides { south_is_first = not south_is_first }
  }

  report.records.size == report.plan.games
}

// Whether two new opponents play just this game.
fn replays(start: Game, plan: StudyPlan, record: Record) -> Bool {
  is_first = record.south == :first
  var south = Opponent(if is_first { plan.first } else { plan.second }, record.south_seed)
  var north = Opponent(if is_first { plan.second } else { plan.first }, record.north_seed)
  var game = copy start
  for index, pit in record.moves {
    if index > 0 or not plan.tries_every_opening {
      choice = if game.turn() == :south { south.choose(game) } else { north.choose(game) }
      if choice != pit { return false }
    }

    game.play(pit) catch _ { return false }
  }

  game.outcome() == record.outcome
}

// Whether no opening comes twice in a round, or if sides change, whether each comes twice running.
pub fn opens_in_rounds(start: Game, report: Report) -> Bool {
  var untried = List<Int>()
  for games in report.records.chunks(if report.plan.changes_sides { 2 } else { 1 }) {
    if untried.is_empty() { untried = start.legal_moves() }
    pit = games[0].moves[0]
    if games.any(record => record.moves[0] != pit) or not untried.has(pit) { return false }
    untried.retain(other => other != pit)
  }

  true
}

// Whether the counts and shares are those of the records, overall and for each opening.
pub fn has_true_tallies(start: Game, report: Report) -> Bool {
  nothing = Tally { south_wins: 0, north_wins: 0, draws: 0 }
  var overall = copy nothing, by_pit = List.filled(start.rules.pits_per_side, nothing)
  for record in report.records {
    count_in(edit overall, record)
    count_in(edit by_pit[record.moves[0]], record)
  }

  report.tally == overall
    and is_share(report.south_share, overall.south_wins, overall.draws, overall.north_wins)
    and report.openings.map(opening => opening.pit) == start.legal_moves()
    and report.openings.all(opening => {
      tally = by_pit[opening.pit]
      opening.tally == tally and match opening.south_share {
        some(share) => is_share(share, tally.south_wins, tally.draws, tally.north_wins)
        none => tally == nothing
      }
    })
}

fn count_in(edit tally: Tally, record: Record) {
  match record.outcome.winner {
    some(:south) => tally.south_wins += 1
    some(:north) => tally.north_wins += 1
    none => tally.draws += 1
  }
}

// Each end of a Wilson interval is 1.96 of its own standard errors from the share.
fn is_share(share: Share, wins: Int, draws: Int, losses: Int) -> Bool {
  games = F64(wins + draws + losses)
  share.value == F64(2 * wins + draws) / (2.0 * games)
    and share.low < share.high
    and [share.low, share.high].all(end => {
      (games * (end - share.value).powi(2) - 1.96 * 1.96 * end * (1.0 - end)).abs() < 1e-9
    })
}

// The seeds of all of these studies' opponents, without repeats.
pub fn seeds_of(reports: [Report]) -> Set<u64> {
  var seeds = Set<u64>()
  for report in reports {
    for record in report.records { seeds.extend([record.south_seed, record.north_seed]) }
  }

  seeds
}
