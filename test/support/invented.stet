// Makes up valid games and strengths for the tests, drawing on every rule and setting.
import random
import sowing {
  Bonus, Capture, CaptureRow, Counts, Direction, Ending, Game, Goal, Leftovers, Player, Position,
  Prize, Rules, SownStores, Strength,
}

import ./games { position_of }

// Every line of a `tiny` game can be tried. A `small` one is quick enough for vector code that
// hasn't been optimized. With `unbounded`, most boards are of an ordinary size, and a few are as
// wide, as full or as slow as the limits allow.
pub type Scale = tiny | small | unbounded

pub fn any_game(design: u64, scale: Scale) -> Game {
  var rng = random.new(design)
  (pits, total) = any_size(edit rng, scale)
  game_of_size(edit rng, pits, total, scale)
}

// A game with this many pits on each side.
pub fn on_board(design: u64, pits: Int, scale: Scale) -> Game {
  var rng = random.new(design)
  total = if scale == :unbounded {
    any_total(edit rng, pits)
  } else {
    rng.between(2 * pits, 4 * pits)
  }

  game_of_size(edit rng, pits, total, scale)
}

// A game that differs from this unfinished one in at most one rule, or one part of its position.
pub fn lookalike(game: Game, edit rng: random.Rng) -> Game {
  var rules = game.rules.value, position = position_of(game)
  total = position.south.sum() + position.north.sum() + position.south_store + position.north_store
  other = any_rules(edit rng, rules, total, :tiny)
  match rng.below(18) {
    0 => rules.direction = other.direction
    1 => rules.sown_stores = other.sown_stores
    2 => rules.skips_origin = not rules.skips_origin
    3 => rules.max_relays = other.max_relays
    4 => rules.must_feed = not rules.must_feed
    5 => rules.capture = other.capture
    6 => rules.extra_turn_in_store = not rules.extra_turn_in_store
    7 => rules.extra_turn_on_capture = not rules.extra_turn_on_capture
    8 => rules.ending = other.ending
    9 => rules.target = other.target
    10 => rules.max_quiet_moves = other.max_quiet_moves
    11 => rules.leftovers = other.leftovers
    12 => rules.goal = other.goal
    13 => rules.bonus = other.bonus
    14 => position.turn = position.turn.other
    15 => position.quiet_moves = u8(rng.below(rules.max_quiet_moves))
    16 => swap(edit position.south_store, edit position.north_store)
    else => swap(edit position.south, edit position.north)
  }

  Game.at(rules, position)
}

// It has from 1 playout up to one of these ceilings, which are equally likely.
pub fn any_strength(edit rng: random.Rng, ceilings: [Int]) -> Strength {
  (most_playouts, full_tree) = (pick(edit rng, ceilings), pick(edit rng, [100, 300]))
  Strength {
    playouts: rng.between(1, most_playouts),
    exploration: pick(edit rng, [0.5, 0.5, 0.5, 0.0, 1e-300, 3.0, 1e18, F64.infinity()]),
    max_positions: if rng.below(4) == 0 { rng.below(full_tree) } else { 1_000_000 },
  }
}

fn game_of_size(edit rng: random.Rng, pits: Int, total: Int, scale: Scale) -> Game {
  (south, north) = scatter(edit rng, pits, total)
  rules =
    any_rules(edit rng, Rules { pits_per_side: pits, seeds: :rows(south, north) }, total, scale)
  if rng.chance(0.5) { return Game(rules) }

  south_store = rng.between(0, total / 2)
  north_store = rng.between(0, total / 2)
  (south_now, north_now) = scatter(edit rng, pits, total - south_store - north_store)
  Game.at(rules, Position {
    south: south_now,
    north: north_now,
    south_store,
    north_store,
    turn: pick(edit rng, Player.all),
    quiet_moves: pick(edit rng, [u8(0), 0, 0, 1, 2, 29, 254, 255]),
  })
}

// Returns the pits on each side, and the seeds in all.
fn any_size(edit rng: random.Rng, scale: Scale) -> (Int, Int) {
  if scale == :tiny { return (rng.between(2, 4), rng.between(4, 10)) }
  if scale == :small { return (rng.between(1, 4), rng.between(0, 24)) }
  pits = if rng.below(16) == 0 {
    pick(edit rng, [31, 63, 64, 125, 126])
  } else if rng.below(12) == 0 {
    // The code for playouts, snapshots and promises each changes at one of these widths.
    rng.between(13, 17)
  } else {
    rng.between(1, 12)
  }

  (pits, any_total(edit rng, pits))
}

fn any_total(edit rng: random.Rng, pits: Int) -> Int {
  if rng.below(6) == 0 { 255 } else { min(rng.between(0, 10 * pits), 255) }
}

// Sometimes the seeds go one at a time, and sometimes in heaps.
fn scatter(edit rng: random.Rng, pits: Int, total: Int) -> (List<Int>, List<Int>) {
  var counts = List.filled(2 * pits, 0), left = total
  heap = pick(edit rng, [1, 1, 1, 4, 255])
  while left > 0 {
    seeds = min(left, heap)
    pit = rng.below(2 * pits)
    counts[pit] += seeds
    left -= seeds
  }

  (copy counts[..pits], copy counts[pits..])
}

fn any_rules(edit rng: random.Rng, board: Rules, total: Int, scale: Scale) -> Rules {
  longest: u8 = if scale == :unbounded { 255 } else { 6 }
  Rules {
    ..board,
    direction: pick(edit rng, Direction.all),
    sown_stores: pick(edit rng, SownStores.all),
    skips_origin: rng.chance(0.5),
    max_relays: pick(edit rng, [u8(0), 0, 0, 0, 1, 2, 4, longest]),
    must_feed: rng.chance(0.5),
    capture: if rng.chance(0.9) { any_capture(edit rng) } else { none },
    extra_turn_in_store: rng.chance(0.5),
    extra_turn_on_capture: rng.chance(0.5),
    ending: pick(edit rng, Ending.all),
    target: if rng.chance(0.25) { u8(rng.between(1, max(total, 1))) } else { none },
    max_quiet_moves: pick(edit rng, [u8(1), 3, 8, 12, 12, 12, longest]),
    leftovers: pick(edit rng, Leftovers.all),
    goal: pick(edit rng, Goal.all),
    bonus: if rng.chance(0.4) { any_bonus(edit rng, total) } else { none },
  }
}

// Most are small enough to leave the game in doubt.
fn any_bonus(edit rng: random.Rng, total: Int) -> Bonus {
  most = pick(edit rng, [2, 2, total / 4, total / 4, total / 2, total])
  Bonus {
    player: pick(edit rng, Player.all),
    points: if rng.below(20) == 0 { 255 } else { u8(rng.between(0, most)) },
  }
}

fn any_capture(edit rng: random.Rng) -> Capture {
  low = u8(rng.below(5))
  high = u8(rng.below(7))
  Capture {
    row: pick(edit rng, CaptureRow.all),
    counts: pick(edit rng, [
      Counts.even,
      :odd,
      :between(1, 1),
      :between(low, max(high, max(low, 1))),
      :between(low, 255),
    ]),
    takes: pick(edit rng, Prize.all),
    needs_facing_seeds: rng.chance(0.5),
    chains: rng.chance(0.5),
    spares_last_seeds: rng.chance(0.5),
  }
}

fn pick<T: Copy>(edit rng: random.Rng, choices: [T]) -> T { choices[rng.below(choices.size)] }
