// Checks a study against the rules for one, in the plainest way. It uses only what a caller can.
import sowing { Game, Opponent, Record, Report, StudyPlan }

// Whether the report has a record for each game, with the right sides, that can be played again.
pub fn has_true_records(start: Game, report: Report) -> Bool {
  var south_is_first = true
  for record in report.records {
    if (record.south == :first) != south_is_first { return false }
    if not replays(start, report.plan, record) { return false }
    if report.plan.changes_sides { south_is_first = not south_is_first }
  }

  report.records.size == report.plan.games
}

// Whether two new opponents play just this game.
fn replays(start: Game, plan: StudyPlan, record: Record) -> Bool {
  is_first = record.south == :first
  var south = Opponent(if is_first { plan.first } else { plan.second }, record.south_seed)
  var north = Opponent(if is_first { plan.second } else { plan.first }, record.north_seed)
  var game = copy start
  for index, pit in record.moves {
    if index > 0 or not plan.tries_every_opening {
      choice = if game.turn() == :south { south.choose(game) } else { north.choose(game) }
      if choice != pit { return false }
    }

    game.play(pit) catch _ { return false }
  }

  game.outcome() == record.outcome
}

// Whether no opening comes twice in a round, or if sides change, whether each comes twice running.
pub fn opens_in_rounds(start: Game, report: Report) -> Bool {
  var untried = List<Int>()
  for games in report.records.chunks(if report.plan.changes_sides { 2 } else { 1 }) {
    if untried.is_empty() { untried = start.legal_moves() }
    pit = games[0].moves[0]
    if games.any(record => record.moves[0] != pit) or not untried.has(pit) { return false }
    untried.retain(other => other != pit)
  }

  true
}

// The seeds of all of these studies' opponents, without repeats.
pub fn seeds_of(reports: [Report]) -> Set<u64> {
  var seeds = Set<u64>()
  for report in reports {
    for record in report.records { seeds.extend([record.south_seed, record.north_seed]) }
  }

  seeds
}
