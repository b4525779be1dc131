// Makes a move on a board with empty stores. In the answer, each row is followed by its store.
fn after(rules: Rules, south: [Int], north: [Int], mover: Player, pit: Int) -> Text {
  var board = Board.of(south, north, 0, 0) else panic("the test has too many seeds")
  again = if make(rules, edit board, mover, pit) { ", again" } else { "" }
  sides =
    Player.all.map(player => "{board.row(player).map(n => Int(n))} {board.seeds(:store(player))}")
  sides.join(", ") + again
}

test "seeds go to the right, into the mover's store, and along the other row" {
  expect after(Rules {}, [1, 5, 1], [0, 0, 0], :south, 1) == "[1, 0, 2] 1, [1, 1, 1] 0"
  expect after(Rules {}, [0, 0, 0], [0, 0, 3], :north, 2) == "[1, 1, 0] 0, [0, 0, 0] 1"
}

test "the rules say which stores are sown" {
  expect after(Rules { sown_stores: :neither }, [1, 3], [0, 0], :south, 1) == "[2, 0] 0, [1, 1] 0"
  expect after(Rules { sown_stores: :own }, [1, 4], [0, 0], :south, 1) == "[2, 0] 1, [1, 1] 0"
  expect after(Rules { sown_stores: :both }, [1, 4], [0, 0], :south, 1) == "[1, 0] 1, [1, 1] 1"
}

test "clockwise sowing goes to the left" {
  rules = Rules { direction: :clockwise }
  expect after(rules, [1, 3, 1], [0, 0, 0], :south, 1) == "[2, 0, 1] 1, [0, 0, 1] 0"
  expect after(rules, [0, 0, 0], [1, 3, 1], :north, 1) == "[0, 0, 1] 0, [2, 0, 1] 1"
}

test "opposed players sow opposite ways" {
  rules = Rules { direction: :opposed }
  expect after(rules, [1, 3, 1], [0, 0, 0], :south, 1) == "[1, 0, 2] 1, [1, 0, 0] 0"
  expect after(rules, [0, 0, 0], [1, 3, 1], :north, 1) == "[0, 0, 1] 0, [2, 0, 1] 1"
}

test "a long sowing fills or skips the pit that it came from" {
  expect after(Rules {}, [11, 0], [0, 0], :south, 0) == "[2, 3] 2, [2, 2] 0"
  expect after(Rules { skips_origin: true }, [11, 0], [0, 0], :south, 0) == "[0, 3] 3, [3, 2] 0"
}

test "ending in your own store earns a turn, if the rules say so" {
  expect after(Rules {}, [2, 0], [1, 1], :south, 0) == "[0, 1] 1, [1, 1] 0, again"
  no_extra = Rules { extra_turn_in_store: false }
  expect after(no_extra, [2, 0], [1, 1], :south, 0) == "[0, 1] 1, [1, 1] 0"
}

test "a last seed in an empty pit of your own takes the seeds across from it" {
  expect after(Rules {}, [1, 0, 0], [2, 5, 3], :south, 0) == "[0, 0, 0] 6, [2, 0, 3] 0"
  expect after(Rules {}, [7, 5, 3], [0, 1, 0], :north, 1) == "[0, 5, 3] 0, [0, 0, 0] 8"
  expect after(Rules {}, [5, 0], [1, 1], :south, 0) == "[0, 1] 4, [2, 0] 0"
}

test "it takes nothing from a pit that had seeds, from the other row, or across from no seeds" {
  expect after(Rules {}, [1, 1, 0], [2, 5, 3], :south, 0) == "[0, 2, 0] 0, [2, 5, 3] 0"
  expect after(Rules {}, [4, 3], [0, 0], :south, 1) == "[4, 0] 1, [1, 1] 0"
  expect after(Rules {}, [1, 0, 0], [2, 0, 3], :south, 0) == "[0, 1, 0] 0, [2, 0, 3] 0"
  expect after(Rules { capture: none }, [1, 0], [2, 5], :south, 0) == "[0, 1] 0, [2, 5] 0"
}

fn capturing(capture: Capture) -> Rules {
  Rules { sown_stores: :neither, capture, extra_turn_on_capture: true }
}

test "the rules say which pits are taken" {
  expect after(capturing(Capture { takes: :facing }), [1, 0], [2, 5], :south, 0)
    == "[0, 1] 2, [0, 5] 0, again"
  expect after(capturing(Capture { takes: :landing }), [1, 0], [2, 5], :south, 0)
    == "[0, 0] 1, [2, 5] 0, again"
  expect after(capturing(Capture { needs_facing_seeds: false }), [1, 0], [0, 5], :south, 0)
    == "[0, 0] 1, [0, 5] 0, again"
}

test "taking no seeds isn't a capture" {
  rules = capturing(Capture { takes: :facing, needs_facing_seeds: false })
  expect after(rules, [1, 0], [0, 5], :south, 0) == "[0, 1] 0, [0, 5] 0"
}

const twos_and_threes = Capture {
  row: :other,
  counts: :between(2, 3),
  takes: :landing,
  needs_facing_seeds: false,
  chains: true,
}

test "a chain goes backward until a pit doesn't qualify, or the row ends" {
  rules = capturing(twos_and_threes)
  expect after(rules, [0, 0, 0, 4], [1, 3, 2, 1], :south, 3)
    == "[0, 0, 0, 0] 5, [2, 4, 0, 0] 0, again"
  expect after(rules, [3, 1], [1, 2], :south, 0) == "[0, 2] 5, [0, 0] 0, again"
  expect after(Rules { ..rules, direction: :clockwise }, [2, 0, 0], [2, 1, 2], :south, 0)
    == "[0, 0, 0] 5, [2, 0, 0] 0, again"
}

test "even and odd counts capture in either row, and an empty pit ends a chain" {
  even = Capture { ..twos_and_threes, row: :either, counts: :even }
  expect after(capturing(even), [4, 1, 5], [1, 1, 1], :south, 1)
    == "[4, 0, 0] 6, [1, 1, 1] 0, again"
  odd = Capture { ..even, counts: :odd }
  expect after(capturing(odd), [0, 2], [1, 4], :south, 1) == "[0, 0] 5, [2, 0] 0, again"
}

test "a capture of the other player's last seeds can be forfeited" {
  rules = capturing(Capture { ..twos_and_threes, spares_last_seeds: true })
  expect after(rules, [0, 0, 2], [1, 2, 0], :south, 2) == "[0, 0, 0] 0, [2, 3, 0] 0"
  expect after(rules, [0, 0, 2], [1, 2, 1], :south, 2) == "[0, 0, 0] 5, [0, 0, 1] 0, again"
}

test "a relay goes on until a seed falls in an empty pit or a store, or captures" {
  rules = Rules { max_relays: 9 }
  expect after(rules, [1, 3, 0], [1, 0, 0], :south, 0) == "[0, 0, 1] 1, [2, 1, 0] 0"
  expect after(rules, [1, 1, 0], [1, 0, 0], :south, 0) == "[0, 0, 1] 1, [1, 0, 0] 0, again"
  expect after(rules, [0, 2], [1, 4], :south, 1) == "[0, 0] 7, [0, 0] 0"
}

test "a relay is cut off at its limit" {
  rules = Rules { sown_stores: :neither, capture: none, max_relays: 1 }
  expect after(rules, [1, 1], [1, 1], :south, 0) == "[0, 0] 0, [2, 2] 0"
  expect after(Rules { ..rules, max_relays: 2 }, [1, 1], [1, 1], :south, 0) == "[1, 1] 0, [2, 0] 0"
}

fn playable(rules: Rules, south: [Int], north: [Int]) -> List<Int> {
  board = Board.of(south, north, 0, 0) else panic("the test has too many seeds")
  [-1, 0, 1, 2, 3].filter(pit => is_playable(rules, board, :south, pit))
}

test "any pit with seeds can be played, unless the other player has to be fed" {
  feeding = Rules { must_feed: true }
  expect playable(Rules {}, [3, 0, 2], [0, 0, 0]) == [0, 2]
  expect playable(feeding, [3, 0, 2], [0, 1, 0]) == [0, 2]
  expect playable(feeding, [3, 0, 2], [0, 0, 0]) == [2]
  expect playable(Rules { ..feeding, direction: :clockwise }, [3, 0, 2], [0, 0, 0]) == [0]
  expect playable(Rules { ..feeding, sown_stores: :neither }, [3, 1, 1], [0, 0, 0]) == [0, 2]
}
