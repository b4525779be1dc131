import ./board { Board, Player }
import ./rules { Direction }

// A board's counts, in the order that `Boards.load` takes.
pub fn as_seen_by(board: Board, mover: Player, direction: Direction) -> List<u8> {
  var counts = List<u8>()
  for owner in [mover, mover.other] {
    row = board.row(owner)
    counts.append(if direction.is_clockwise_for(mover) { row.reversed() } else { copy row })
  }

  counts + [board.seeds(:store(mover)), board.seeds(:store(mover.other))]
}
