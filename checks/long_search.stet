// Runs the longest search that keeps its counts in 32 bits, and the shortest that doesn't. They
// make the same choices until the second one's last playout, so their advice has to differ by just
// that.
import sowing { Advice, Game, Opponent, Strength, kalah }

import ../test/support/failure { confirm }

const most_narrow_playouts = 1 << 24

fn advice_by_pit(playouts: Int) -> List<Advice> {
  var opponent = Opponent(Strength { playouts })
  opponent.advise(Game(kalah)).sorted_by(move => move.pit)
}

fn main() {
  (narrow, wide) = (advice_by_pit(most_narrow_playouts), advice_by_pit(most_narrow_playouts + 1))
  var changed = 0
  for index, move in wide { changed += Int(move != narrow[index]) }
  Console.print("{changed} of {wide.size} moves changed")
  confirm("one more playout changes just one move", changed == 1)
  confirm(
    "each search draws on all of its playouts",
    narrow.sum(move => move.playouts) == most_narrow_playouts
      and wide.sum(move => move.playouts) == most_narrow_playouts + 1,
  )
}
