test "a percentage has one decimal place, and a half is rounded up" {
  expect [0.0, 1.0 / 3.0, 2.0 / 3.0, 1.0].map(share => percent(share))
    == ["0.0%", "33.3%", "66.7%", "100.0%"]
  for draws in 0..=2000 {
    tenths = (draws + 1) / 2
    expect percent(F64(draws) / 2000.0) == "{tenths / 10}.{tenths % 10}%"
  }
}

// No two of its figures are alike, so none can be shown in another's place.
test "the page shows each figure of a report" {
  report = Report {
    plan: StudyPlan {
      first: Strength { playouts: 30 },
      second: Strength { playouts: 1, exploration: 0.25, max_positions: 500 },
      games: 1200,
      seed: 77,
      changes_sides: true,
    },
    records: [],
    tally: Tally { south_wins: 700, north_wins: 400, draws: 100 },
    south_share: Share { value: 0.625, low: 0.59726, high: 0.65194 },
    finding: none,
    opener: :north,
    openings: [
      Opening {
        pit: 1,
        tally: Tally { south_wins: 0, north_wins: 0, draws: 0 },
        south_share: none,
        finding: none,
      },
      Opening {
        pit: 4,
        tally: Tally { south_wins: 11, north_wins: 12, draws: 13 },
        south_share: Share { value: 0.2, low: 0.1, high: 0.3 },
        finding: none,
      },
    ],
    first_wins: 1099,
    second_wins: 1,
    first_share: Share { value: 0.9575, low: 0.94455, high: 0.96753 },
    endings: Endings { target_reached: 21, row_empty: 22, stuck: 23, cut_off: 24 },
    lengths: Lengths { shortest: 31, median: 32, longest: 33 },
    different_games: 41,
    total_moves: 42_000,
    late_moves: 43,
  }

  expect "{report}" == """
    A study of 1,200 games between computer players, with seed 77
    First strength: 30 playouts a move, exploration 0.5, up to 1,000,000 positions
    Second strength: 1 playout a move, exploration 0.25, up to 500 positions
    The first strength played South and North by turns.
    The players chose their own first moves.

    No finding at all: the strengths differ, so a lead may be down to skill.
    South had 700 wins, and North had 400 wins, with 100 draws.
    South's share: 62.5% (59.7% to 65.2%)

    By North's first move, with pits counted from 0 at North's left:
    Pit  South won  North won  Drawn           South's share  Finding
      1          0          0      0                          none: never played
      4         11         12     13  20.0% (10.0% to 30.0%)  none: strengths differ

    The first strength had 1,099 wins, and the second had 1 win.
    The first strength's share: 95.8% (94.5% to 96.8%)

    Games ended by a store reaching the target                    21
    Games ended by an empty row                                   22
    Games ended by a player having no move                        23
    Games cut off, after too many moves that stored no seed       24
    Different games, going by their moves                         41
    Moves in the shortest game                                    31
    Moves in the median game                                      32
    Moves in the longest game                                     33
    Moves in all                                              42,000
    Late moves, made once a store had over half of the seeds      43

    {how_to_read}
    """
}
