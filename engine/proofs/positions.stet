// Why a position that was saved is the one that gets loaded.
part of positions

// The bytes that are copied for each position, which are whole chunks.
spec fn copied(rules: Rules) -> Int { (snapshot_model.used(rules) + chunk - 1) / chunk * chunk }

spec fn holds_game(rules: Rules, game: Snapshot, positions: [u8], start: Int) -> Bool {
  is_open(rules, game)
    and 0 <= start <= positions.size - copied(rules)
    and every byte in 0..snapshot_model.used(rules) { positions[start + byte] == game[byte] }
}

spec fn holds_games(rules: Rules, games: [Snapshot], positions: [u8]) -> Bool {
  opaque

  claim if games.size == 0 { result }

  every number, game in games {
    holds_game(rules, game, positions, number * snapshot_model.used(rules))
  }
}

proof fn game_is_held(rules: Rules, games: [Snapshot], positions: [u8], number: Int) {
  require holds_games(rules, games, positions), 0 <= number <= games.size

  spec start = number * snapshot_model.used(rules)

  claim start <= positions.size
  claim if number < games.size { holds_game(rules, games[number], positions, start) }
}

proof fn game_is_added(rules: Rules, games: [Snapshot], before: [u8], after: [u8], game: Snapshot) {
  spec size = snapshot_model.used(rules)
  spec start = games.size * size

  require holds_games(rules, games, before), holds_game(rules, game, after, start)
  require start <= before.size, after[..start] == before[..start]

  claim holds_games(rules, games + [game], after)

  prove every number in 0..games.size { holds_game(rules, games[number], after, number * size) }
}
