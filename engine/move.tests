// Makes a move on a board with empty stores. In the answer, each row is followed by its store.
fn after(rules: Rules, south: [Int], north: [Int], mover: Player, pit: Int) -> Text {
  var board = Board.of(south, north, 0, 0) else panic("the test has too many seeds")
  again = if make(rules, edit board, mover, pit) { ", again" } else { "" }
  sides =
    Player.all.map(player => "{board.row(player).map(n => Int(n))} {board.seeds(:store(player))}")
  sides.join(", ") + again
}

test "seeds go to the right, into the mover's store, and along the other row" {
  expect after(Rules {}, [1, 5, 1], [0, 0, 0], :south, 1) == "[1, 0, 2] 1, [1, 1, 1] 0"
  expect after(Rules {}, [0, 0, 0], [0, 0, 3], :north, 2) == "[1, 1, 0] 0, [0, 0, 0] 1"
}

test "the rules say which stores are sown" {
  expect after(Rules { sown_stores: :neither }, [1, 3], [0, 0], :south, 1) == "[2, 0] 0, [1, 1] 0"
  expect after(Rules { sown_stores: :own }, [1, 4], [0, 0], :south, 1) == "[2, 0] 1, [1, 1] 0"
  expect after(Rules { sown_stores: :both }, [1, 4], [0, 0], :south, 1) == "[1, 0] 1, [1, 1] 1"
}

test "clockwise sowing goes to the left" {
  rules = Rules { direction: :clockwise }
  expect after(rules, [1, 3, 1], [0, 0, 0], :south, 1) == "[2, 0, 1] 1, [0, 0, 1] 0"
  expect after(rules, [0, 0, 0], [1, 3, 1], :north, 1) == "[0, 0, 1] 0, [2, 0, 1] 1"
}

test "opposed players sow opposite ways" {
  rules = Rules { direction: :opposed }
  expect after(rules, [1, 3, 1], [0, 0, 0], :south, 1) == "[1, 0, 2] 1, [1, 0, 0] 0"
  expect after(rules, [0, 0, 0], [1, 3, 1], :north, 1) == "[0, 0, 1] 0, [2, 0, 1] 1"
}

test "a long sowing fills or skips the pit that it came from" {
  expect after(Rules {}, [11, 0], [0, 0], :south, 0) == "[2, 3] 2, [2, 2] 0"
  expect after(Rules { skips_origin: true }, [11, 0], [0, 0], :south, 0) == "[0, 3] 3, [3, 2] 0"
}

test "ending in your own store earns a turn, if the rules say so" {
  expect after(Rules {}, [2, 0], [1, 1], :south, 0) == "[0, 1] 1, [1, 1] 0, again"
  no_extra = Rules { extra_turn_in_store: false }
  expect after(no_extra, [2, 0], [1, 1], :south, 0) == "[0, 1] 1, [1, 1] 0"
}
