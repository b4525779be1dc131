fn start(pits_per_side: Int, take seeds: Seeds) -> Board {
  Rules { pits_per_side, seeds }.starting_board()
}

test "the seeds start where the rules put them" {
  board = start(3, :rows([1, 2, 3], [0, 9, 4]))
  expect board.row(:south) == [1, 2, 3] and board.row(:north) == [0, 9, 4]
  expect board.seeds(:store(:south)) == 0 and board.seeds(:store(:north)) == 0
  expect start(2, :each(5)).row(:north) == [5, 5]
}

test "255 seeds are accepted, and 256 are refused" {
  expect start(1, :rows([255], [0])).total == 255
  expect start(2, :rows([100, 100], [50, 5])).total == 255
  expect start(1, :rows([255], [1])) fails :too_many_seeds
  expect start(1, :rows([0], [256])) fails :too_many_seeds
  expect start(8, :each(16)) fails :too_many_seeds
}

test "counts that would overflow or cancel out are refused" {
  expect start(6, :each(Int.max_value())) fails :too_many_seeds
  expect start(1, :rows([300], [-100])) fails :negative_seeds
  expect start(1, :rows([-1], [5])) fails :negative_seeds
}

test "a board has to have a shape" {
  expect start(126, :each(1)).total == 252
  expect start(each(-1, 0, 127, Int.max_value()), :each(0)) fails :pits_out_of_range
  expect start(2, :rows([1, 1], [1])) fails :wrong_row_size
  expect start(2, :rows([1], [1, 1])) fails :wrong_row_size
}
