// A share of some games, how far it can be trusted, and what it says about a game's balance.

// Wins plus half the draws, over the games. `low` to `high` is its 95% Wilson interval.
pub data Share { value: F64, low: F64, high: F64 }

pub type Finding = even | favors_south | favors_north | unclear

// The interval is worked out with z in hundredths, since a float can't hold 1.96. That makes an end
// that should be 0, 0.5 or 1 exactly so, where the usual formula can stray to either side.
pub fn Share.of(wins: Int, draws: Int, losses: Int) -> Share {
  games = F64(wins) + F64(draws) + F64(losses)
  won = F64(wins) + F64(draws) / 2.0
  lost = games - won
  z = 196.0
  center = 10_000.0 * won + z * z / 2.0
  margin = z * (10_000.0 * won * lost / games + z * z / 4.0).sqrt()
  whole = 10_000.0 * games + z * z
  Share { value: won / games, low: (center - margin) / whole, high: (center + margin) / whole }
}

// What South's share says about the game.
pub fn Finding.of(south: Share) -> Finding {
  if 0.45 <= south.low and south.high <= 0.55 { return :even }
  if south.low > 0.5 { :favors_south } else if south.high < 0.5 { :favors_north } else { :unclear }
}
