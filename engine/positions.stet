// The positions of a search tree, packed end to end with just the bytes that their layout uses.

part proofs/positions

import ./layout { Layout }
import ./rules { Rules }
import ./snapshot { Referee, Snapshot, chunk }
import ./snapshot_model { is_open, standing_in }

pub type Positions {
  layout: Layout,
  count: Size = 0,
  // Copying whole chunks is quickest, so the last position is followed by the rest of its last one.
  bytes: List<u8> = [],

  // These are only for the proofs.
  pub readonly rules: ProofOnly<Rules>,
  pub readonly games: ProofOnly<List<Snapshot>> = proof_only([]),
}
  claim @layout.pits == @rules.pits_per_side and @count == @games.size
  // Each is a game that isn't over, with all of its seeds.
  claim holds_games(@rules, @games, @bytes)

pub fn Positions.new(referee: Referee) -> Positions {
  claim identical(result.rules, referee.rules) and result.games.size == 0

  Positions { layout: referee.layout, rules: proof_only(referee.rules) }
}

pub fn Positions.reserve(edit self, count: Size) {
  claim identical(self, old self)

  // Rounding up lets boards of different sizes use the same memory, one after another.
  @bytes.reserve(count * @layout.size.round_up(chunk))
}

internal inline fn Positions.push(edit self, position: Snapshot) {
  proved require @games.size <= 1 << 48, is_open(@rules, position)

  claim never panics
  claim @games == old @games + [position] and identical(@rules, old @rules)

  proof game_is_held(@rules, @games, @bytes, @count)
  start = @count * @layout.size
  @bytes.truncate(start)
  for at in 0..@layout.size by chunk {
    invariant @bytes.size == start + at and at <= 256
    invariant @bytes[..start] == (old @bytes)[..start]
      and every byte in 0..at { @bytes[start + byte] == position[byte] }

    @bytes.extend(position[at..at + chunk])
  }

  proof game_is_added(@rules, @games, old @bytes, @bytes, position)
  @count += 1
  @games = proof_only(@games + [position])
}

// Copies one of them into a snapshot, whose unused bytes may then hold anything.
internal inline fn Positions.load(self, number: Int, edit position: Snapshot) {
  proved require 0 <= number < @games.size <= 1 << 48

  claim never panics
  claim is_open(@rules, position)
    and standing_in(@rules, position) == standing_in(@rules, @games[number])

  start = number * @layout.size
  for at in 0..@layout.size by chunk {
    position[at..at + chunk].copy_from(@bytes[start + at..start + at + chunk])
  }

  proof snapshot_model.used_bytes_decide(@rules, position, @games[number])
}
