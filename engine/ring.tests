import ./board { Board, Player }
import ./lanes { lane_count, lanes_where }
import ./move
import ./pits { any_width }
import ./rules { Direction, SownStores }

// A board's counts, in the order that `Boards.load` takes.
pub fn as_seen_by(board: Board, mover: Player, direction: Direction) -> List<u8> {
  var counts = List<u8>()
  for owner in [mover, mover.other] {
    row = board.row(owner)
    counts.append(if direction.is_clockwise_for(mover) { row.reversed() } else { copy row })
  }

  counts + [board.seeds(:store(mover)), board.seeds(:store(mover.other))]
}

test "laps are counted exactly, for every handful and every ring" {
  skips_origin = each(false, true)
  for pits_per_side in 1..=126 {
    for sown_stores in SownStores.all {
      ring = Ring(Rules { pits_per_side, sown_stores, skips_origin })
      for seeds in 0..=255 {
        expect ring.laps_in(u8(seeds)) == max(seeds - Int(skips_origin), 0) / ring.lap
      }
    }
  }
}

test "each lane sows as the plain version does, and can be turned round" {
  rules = Rules {
    pits_per_side: each(1, 3),
    direction: each(Direction.all),
    sown_stores: each(SownStores.all),
    skips_origin: each(false, true),
    capture: none,
  }

  // Handfuls are looked up if they're all small, and otherwise multiplied.
  pits = rules.pits_per_side
  most = each(63, 255 - 2 * pits)
  var holes = List.filled(2 * pits + 2, splat(0))
  var origin = Spot { place: splat(0), seeds: splat(0) }
  var boards = List<Board>()
  for lane in 0..lane_count {
    pit = lane % pits
    handful = most - (if most == 63 { lane % 63 } else { 4 * lane % 200 })
    south = List.filled_by(pits, each_pit => if each_pit == pit { handful } else { 1 })
    var board = Board.of(south, List.filled(pits, 1), 1, 0) else panic("these seeds fit")
    for hole, count in as_seen_by(board, :south, rules.direction) { holes[hole][lane] = count }
    origin.place[lane] =
      u8(if rules.direction.is_clockwise_for(:south) { pits - 1 - pit } else { pit })
    origin.seeds[lane] = u8(handful)

    // Every fifth lane sits idle.
    if lane % 5 != 0 { _ = move.make(rules, edit board, :south, pit) }
    boards.push(board)
  }

  var side_by_side = Boards<any_width>.load(holes)
  _ = Ring(rules).sow(edit side_by_side, origin, lanes_where(lane => lane % 5 == 0))
  side_by_side.turn_round(lane => lane % 2 == 1, rules.direction == :opposed)
  side_by_side.save(edit holes)
  for lane, board in boards {
    expect holes.map(row => row[lane]) == as_seen_by(board, Player.all[lane % 2], rules.direction)
  }
}
