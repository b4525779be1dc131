test "moving seeds changes only the two holes" {
  var board = Board.of([1, 2], [3, 4], 5, 6) else panic("these seeds fit")
  board.move_seeds(:pit(:north, 1), :pit(:south, 0), 3)
  board.move_all(:pit(:south, 1), :store(:north))
  board.move_all(:pit(:north, 0), :pit(:north, 0))
  expect board.row(:south) == [4, 0] and board.row(:north) == [3, 1]
  expect board.seeds(:store(:south)) == 5 and board.seeds(:store(:north)) == 8
}
