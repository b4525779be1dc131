import ./board { Board, Hole, Player }
import ./lanes { lane_count }
import ./move
import ./rules { CaptureRow, Counts, Prize, Rules }

const pits = 3

// Each lane has different counts, from 0 to 3, and South's first pit has from 1 to 8 seeds.
fn board_for(lane: Int) -> Board {
  south = [1 + lane % 8, lane / 8 % 2, lane / 16]
  north = [lane / 8 % 3, lane / 32, lane / 4 % 4]
  Board.of(south, north, 0, 0) else panic("these seeds fit")
}

test "every kind of capture takes what the plain version takes" {
  capture = Capture {
    row: each(CaptureRow.all),
    counts: each(Counts.even, Counts.odd, Counts.between(0, 2), Counts.between(3, 2)),
    takes: each(Prize.all),
    needs_facing_seeds: each(false, true),
    chains: each(false, true),
    spares_last_seeds: each(false, true),
  }

  rules = Rules {
    pits_per_side: pits,
    capture,
    extra_turn_in_store: false,
    extra_turn_on_capture: true,
  }

  holes = Player.all.flat_map(
    owner => List.filled_by(pits, pit => Hole.pit(owner, pit)) + [:store(owner)]
  )
  var ring = Ring(rules)
  for lane in 0..lane_count {
    board = board_for(lane)
    for hole in holes {
      ring.holes[ring.place_of(hole, :south, false)][lane] = board.seeds(hole)
    }
  }

  last = ring.sow(Spot { place: splat(0), seeds: ring.holes[0] })
  captured = Capturer(capture).apply(edit ring, last)
  for lane in 0..lane_count {
    var board = board_for(lane)
    expect (captured[lane] != 0) == move.make(rules, edit board, :south, 0)
    for hole in holes {
      expect ring.holes[ring.place_of(hole, :south, false)][lane] == board.seeds(hole)
    }
  }
}
