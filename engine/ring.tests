import ./lanes { lane_count, lanes_where }
import ./move
import ./rules { Direction, SownStores }

test "laps are counted exactly, for every handful and every ring" {
  for lap in 1..=254 {
    for seeds in 0..=255 {
      expect whole_laps(u8(seeds), u16(0xffff / lap)) == max(seeds - 1, 0) / lap
    }
  }
}

fn all_holes(pits: Int) -> List<Hole> {
  Player.all.flat_map(
    player => List.filled_by(pits, pit => Hole.pit(player, pit)) + [:store(player)]
  )
}

test "each lane sows as the plain version does, and can be turned round" {
  rules = Rules {
    pits_per_side: each(1, 3),
    direction: each(Direction.all),
    sown_stores: each(SownStores.all),
    skips_origin: each(false, true),
    capture: none,
  }

  pits = rules.pits_per_side
  is_clockwise = rules.direction.is_clockwise_for(:south)
  var ring = Ring(rules), origin = Spot { place: splat(nowhere), seeds: splat(0) }
  var boards = List<Board>()
  for lane in 0..lane_count {
    pit = lane % pits
    south = List.filled_by(pits, each_pit => if each_pit == pit {
      255 - 2 * pits - 4 * lane % 200
    } else {
      1
    })

    var board = Board.of(south, List.filled(pits, 1), 1, 0) else panic("these seeds fit")
    for hole in all_holes(pits) {
      ring.holes[ring.place_of(hole, :south, is_clockwise)][lane] = board.seeds(hole)
    }

    // Every fifth lane sits idle.
    if lane % 5 != 0 {
      origin.place[lane] = u8(ring.place_of(:pit(:south, pit), :south, is_clockwise))
      origin.seeds[lane] = u8(south[pit])
      _ = move.make(rules, edit board, :south, pit)
    }

    boards.push(board)
  }

  _ = ring.sow(origin)
  ring.turn_round(lanes_where(lane => lane % 2 == 1))
  for lane, board in boards {
    mover = Player.all[lane % 2]
    for hole in all_holes(pits) {
      place = ring.place_of(hole, mover, rules.direction.is_clockwise_for(mover))
      expect ring.holes[place][lane] == board.seeds(hole)
    }
  }
}
