fn finding(wins: Int, draws: Int, losses: Int) -> Finding {
  Finding.of(Share.of(wins, draws, losses))
}

// A share of `twentieths` / 20 is in the interval unless it's more than 1.96 of its own standard
// errors from the one that was seen. This compares the two exactly, and is negative if it's nearer.
fn beyond(twentieths: i128, wins: i128, draws: i128, losses: i128) -> i128 {
  games = wins + draws + losses
  gap = 20 * wins + 10 * draws - twentieths * games
  10_000 * gap * gap - 196 * 196 * twentieths * (20 - twentieths) * games
}

fn exact_finding(wins: Int, draws: Int, losses: Int) -> Finding {
  if 10 * (wins - losses).abs() < wins + draws + losses
      and beyond(9, wins, draws, losses) >= 0
      and beyond(11, wins, draws, losses) >= 0 {
    return :even
  }

  if beyond(10, wins, draws, losses) <= 0 { return :unclear }
  if wins > losses { :favors_south } else { :favors_north }
}

test "every share of up to 700 games has the exact finding, and an interval within 0 to 1" {
  for games in 1..=700 {
    for points in 0..=2 * games {
      (wins, draws) = (points / 2, points % 2)
      losses = games - wins - draws
      share = Share.of(wins, draws, losses)
      expect 0.0 <= share.low <= share.value <= share.high <= 1.0
      expect Finding.of(share) == exact_finding(wins, draws, losses)
    }
  }
}

test "the interval is the textbook's" (wins: u32, draws: u32, losses: u32) {
  n = F64(Int(wins) + draws + losses)
  if n == 0.0 { return }
  (p, z) = ((F64(wins) + F64(draws) / 2.0) / n, 1.96)
  center = (p + z * z / (2.0 * n)) / (1.0 + z * z / n)
  margin = z * (p * (1.0 - p) / n + z * z / (4.0 * n * n)).sqrt() / (1.0 + z * z / n)
  share = Share.of(wins, draws, losses)
  expect share.value == p and 0.0 <= share.low <= p <= share.high <= 1.0
  expect (share.low - (center - margin)).abs() < 1e-12
  expect (share.high - (center + margin)).abs() < 1e-12
  expect Finding.of(share) == exact_finding(wins, draws, losses)
}

test "a clean sweep's interval ends at exactly 0 or 1" {
  games = each(1, 3, 4, 1_000_003, (1 << 31) - 1, 1 << 31)
  expect Share.of(games, 0, 0).high == 1.0 and Share.of(0, 0, games).low == 0.0
}

test "an interval that ends at exactly 0.5 favors nobody" {
  expect Share.of(337, 0, 288).low == 0.5 and Share.of(288, 0, 337).high == 0.5
  expect finding(337, 0, 288) == :unclear and finding(288, 0, 337) == :unclear
  expect finding(337, 1, 287) == :favors_south and finding(287, 1, 337) == :favors_north
}

test "an interval that ends at exactly 0.45 or 0.55 is even" {
  expect beyond(9, 77_748, 0, 94_127) == 0
  expect finding(77_748, 0, 94_127) == :even and finding(94_127, 0, 77_748) == :even
  expect finding(77_747, 1, 94_127) == :favors_north and finding(94_127, 1, 77_747) == :favors_south
}
