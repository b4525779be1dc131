// What a study found. Every figure is worked out from the records.
import ./game { Game }
import ./series { Record, StudyPlan }
import ./share { Finding, Share }

pub data Report {
  plan: StudyPlan,
  records: List<Record>,

  tally: Tally,
  south_share: Share,
  // This is none if the strengths differ, or if openings were imposed.
  finding: Finding?,
  // There's one for each legal first move, from the mover's left.
  openings: List<Opening>,
}

pub data Tally { south_wins: Int, north_wins: Int, draws: Int }

// The games that began with one move. If there were none, it has no share and no finding.
pub data Opening {
  pit: Int,
  tally: Tally,
  south_share: Share?,
  // This is also none if the strengths differ.
  finding: Finding?,
}

pub fn Tally.games(self) -> Int { @south_wins + @north_wins + @draws }

pub fn summarize(start: Game, plan: StudyPlan, take records: List<Record>) -> Report {
  tally = tally_of(records, _ => true)
  south_share = tally.south_share()
  Report {
    plan,
    tally,
    south_share,
    finding: if plan.tries_every_opening { none } else { finding_for(plan, south_share) },
    openings: start.legal_moves().map(pit => opening(plan, records, pit)),
    records,
  }
}

fn opening(plan: StudyPlan, records: [Record], pit: Int) -> Opening {
  tally = tally_of(records, record => record.moves.first() == pit)
  if tally.games() == 0 {
    return Opening { pit, tally, south_share: none, finding: none }
  }

  south_share = tally.south_share()
  Opening { pit, tally, south_share, finding: finding_for(plan, south_share) }
}

// With different strengths, a lead might be down to the players and not the game.
fn finding_for(plan: StudyPlan, south_share: Share) -> Finding? {
  if plan.first == plan.second { Finding.of(south_share) } else { none }
}

fn tally_of(records: [Record], includes: fn(Record) -> Bool) -> Tally {
  Tally {
    south_wins: records.count(record => includes(record) and record.outcome.winner == :south),
    north_wins: records.count(record => includes(record) and record.outcome.winner == :north),
    draws: records.count(record => includes(record) and record.outcome.winner is none),
  }
}

fn Tally.south_share(self) -> Share { Share.of(@south_wins, @draws, @north_wins) }
