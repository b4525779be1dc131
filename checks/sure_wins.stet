// Follows opponents from a sure win to the end of the game, which they then have to win.
import parallel
import sowing { Game, Opponent, Player, Position, casual, kalah, oware, strong }

fn main() -> u8 {
  results = [every_seed_follows_up(), long_win_is_won(), ordinary_games_are_won()]
  if results.has(false) { 1 } else { 0 }
}

// North's pit 4 earns another turn, and then only pit 0 wins.
fn every_seed_follows_up() -> Bool {
  var found = 0, followed = 0
  for seed in 0..1000 {
    var opponent = Opponent(casual, seed)
    var game = Game.at(kalah, Position {
      south: [2, 0, 0, 0, 2, 0],
      north: [4, 0, 0, 0, 2, 10],
      south_store: 19,
      north_store: 9,
      turn: :north,
    })

    best = opponent.advise(game)[0]
    if best.verdict != :win { continue }
    game.play(best.pit)
    found += 1
    followed += Int(best.pit == 4 and opponent.choose(game) == 0)
  }

  Console.print("{followed} of {found} seeds follow up a win in Kalah")
  found == 748 and followed == found
}

// South wins against another opponent, and when its own chooses for both sides.
fn long_win_is_won() -> Bool {
  winners = [false, true].map(plays_both_sides => {
    var opponent = Opponent(strong, 53), other = Opponent(strong, 0)
    var game = Game.at(oware, Position {
      south: [0, 0, 1, 0, 1, 1],
      north: [0, 0, 0, 0, 2, 0],
      south_store: 21,
      north_store: 22,
      quiet_moves: 51,
    })

    best = opponent.advise(game)[0]
    if best.pit != 2 or best.verdict != :win { return "no sure win" }
    game.play(2)
    while game.turn() is some(mover) {
      pit = if mover == :south or plays_both_sides {
        opponent.choose(game)
      } else {
        other.choose(game)
      }

      game.play(pit else panic("an unfinished game has a move"))
    }

    game.outcome()?.winner?.name else "a draw"
  })

  Console.print("A long win in Oware goes to {winners}")
  winners == ["south", "south"]
}

fn ordinary_games_are_won() -> Bool {
  games = parallel.filled_by(2000, seed => play_oware(seed))
  (found, won) = (games.sum(game => game.0), games.sum(game => game.1))
  Console.print("{won} of {found} sure wins are won in games of Oware")
  won == found and found > 1800
}

// Returns how many of the two players are told of a sure win, and how many of those win.
fn play_oware(seed: Int) -> (Int, Int) {
  var game = Game(oware) catch _ { panic("Oware's rules are accepted") }
  var opponents = [Opponent(casual, seed), Opponent(casual, seed + 1_000_003)]
  var told = Set<Player>()
  while game.turn() is some(mover) {
    best = opponents[Int(mover)].advise(game)[0]
    if best.verdict == :win { told.add(mover) }
    game.play(best.pit) catch _ { panic("the move is legal") }
  }

  (told.size, told.count(player => game.outcome()?.winner == player))
}
