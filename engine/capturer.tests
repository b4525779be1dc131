import ./board { Board }
import ./lanes { lane_count }
import ./move
import ./ring { Boards, Ring, as_seen_by }
import ./rules { CaptureRow, Counts, Prize, Rules }

const width = 3

// Each lane has different counts, from 0 to 3, and South's first pit has from 1 to 8 seeds.
fn board_for(lane: Int) -> Board {
  south = [1 + lane % 8, lane / 8 % 2, lane / 16]
  north = [lane / 8 % 3, lane / 32, lane / 4 % 4]
  Board.of(south, north, 0, 0) else panic("these seeds fit")
}

test "every kind of capture takes what the plain version takes" {
  capture = Capture {
    row: each(CaptureRow.all),
    counts: each(Counts.even, Counts.odd, Counts.between(0, 2), Counts.between(3, 2)),
    takes: each(Prize.all),
    needs_facing_seeds: each(false, true),
    chains: each(false, true),
    spares_last_seeds: each(false, true),
  }

  rules = Rules {
    pits_per_side: width,
    capture,
    extra_turn_in_store: false,
    extra_turn_on_capture: true,
  }

  var holes = List.filled(2 * width + 2, splat(0))
  for lane in 0..lane_count {
    for hole, count in as_seen_by(board_for(lane), :south, rules.direction) {
      holes[hole][lane] = count
    }
  }

  ring = Ring(rules)
  var boards = Boards<width>.load(holes)
  last = ring.sow(edit boards, Spot { place: splat(0), seeds: holes[0] }, splat(0))
  (won, _) = Capturer(capture).apply(ring, edit boards, last)
  boards.save(edit holes)
  for lane in 0..lane_count {
    var board = board_for(lane)
    expect (won[lane] != 0) == move.make(rules, edit board, :south, 0)
    expect holes.map(row => row[lane]) == as_seen_by(board, :south, rules.direction)
  }
}
