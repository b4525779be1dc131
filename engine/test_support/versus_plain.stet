// Compares the search's snapshots and its lanes with the plain version, pit by pit. It's only for
// tests, and is under engine/ because it calls functions that are internal to that folder.
import random

import ../batch { Batch }
import ../game { Game }
import ../lanes { lane_count }
import ../snapshot { Referee, Stores }

// Plays a game at random in both versions, and compares them after every move.
pub fn moves_agree(take game: Game, edit rng: random.Rng) -> Bool {
  referee = Referee(game.rules)
  while game.turn() is some(mover) {
    var position = referee.snapshot(game), playable = List<u8>()
    referee.each_pit(position, (_, hole, is_playable) => {
      if is_playable { playable.push(hole) }
    })

    if playable != game.legal_moves().map(pit => referee.hole_of(mover, pit)) { return false }
    pit = any_move(game, edit rng)
    proof snapshot.moves_match(referee, game, position, pit)
    stores = referee.play(edit position, referee.hole_of(mover, pit))
    game.play(pit)
    if stores != game.outcome().map(ended => Stores { south: ended.south, north: ended.north }) {
      return false
    }

    if stores is none and position != referee.snapshot(game) { return false }
  }

  true
}

// Fills a batch with different positions of one game, and compares every hole of every lane with
// the plain version. The batch is used twice, so that the second run meets what the first left
// behind.
pub fn lanes_agree(start: Game, edit rng: random.Rng) -> Bool {
  if start.turn() is none { return true }

  var batch = Batch(start.rules)
  referee = Referee(start.rules)
  for size in [lane_count, rng.between(1, 9)] {
    var game = copy start, expected = List<Game>(), seeds = [u32(0); lane_count]
    batch.clear()
    while batch.size < size {
      invariant identical(game.rules.value, referee.rules) and game.turn() is not none

      batch.add(referee.snapshot(game), min(rng.between(1, 5), size - batch.size))
      for lane in expected.size..batch.size {
        seeds[lane] = u32.wrap(rng.next())
        expected.push(game)
        _ = expected[lane].play_out(seeds[lane])
      }

      game.play(any_move(game, edit rng))
      if game.turn() is none { game = start }
    }

    batch.play_out(seeds)
    for lane, plain in expected {
      if plain.outcome() != batch.outcome(lane) { return false }

      // The last byte is whose turn it is, which a finished game doesn't have.
      compared = referee.layout.turn()
      if batch.rows[..compared].map(row => row[lane]) != referee.snapshot(plain)[..compared] {
        return false
      }
    }
  }

  true
}

fn any_move(game: Game, edit rng: random.Rng) -> Int {
  claim game.is_legal(result)

  pits = game.legal_moves()
  pits[rng.below(pits.size)]
}
