// Follows opponents from a sure win to the end of the game, which they then have to win.
import parallel
import random
import sowing { Game, Opponent, Player, Position, casual, kalah, oware, strong }

import ../test/support/failure { confirm }
import ../test/support/follow_through { Habits }
import ../test/support/invented
import ../test/support/samples { narrow_win }

const designs = 4000

fn main() {
  confirm("every seed that finds a win in Kalah follows it up", every_seed_follows_up())
  confirm("a long win in Oware is won", long_win_is_won())
  confirm("sure wins are won in ordinary games", ordinary_games_are_won())
  confirm("sure wins are won in every line of invented games", invented_games_are_won())
}

fn every_seed_follows_up() -> Bool {
  var found = 0, followed = 0
  for seed in 0..1000 {
    var game = Game.at(kalah, narrow_win), opponent = Opponent(casual, seed)
    best = opponent.advise(game)[0]
    if best.verdict != :win { continue }
    game.play(best.pit)
    found += 1
    followed += Int(best.pit == 4 and opponent.choose(game) == 0)
  }

  Console.print("{followed} of {found} seeds follow up a win in Kalah")
  found == 748 and followed == found
}

// South wins against another opponent, and when its own chooses for both sides.
fn long_win_is_won() -> Bool {
  winners = [false, true].map(plays_both_sides => {
    var opponent = Opponent(strong, 53), other = Opponent(strong, 0)
    var game = Game.at(oware, Position {
      south: [0, 0, 1, 0, 1, 1],
      north: [0, 0, 0, 0, 2, 0],
      south_store: 21,
      north_store: 22,
      quiet_moves: 51,
    })

    best = opponent.advise(game)[0]
    if best.pit != 2 or best.verdict != :win { return "no sure win" }
    game.play(2)
    while game.turn() is some(mover) {
      pit = if mover == :south or plays_both_sides {
        opponent.choose(game)
      } else {
        other.choose(game)
      }

      game.play(pit else panic("an unfinished game has a move"))
    }

    game.outcome()?.winner?.name else "a draw"
  })

  Console.print("A long win in Oware goes to {winners}")
  winners == ["south", "south"]
}

fn ordinary_games_are_won() -> Bool {
  games = parallel.filled_by(2000, seed => play_oware(seed))
  (found, won) = (games.sum(game => game.0), games.sum(game => game.1))
  Console.print("{won} of {found} sure wins are won in games of Oware")
  won == found and found > 1800
}

// Returns how many of the two players are told of a sure win, and how many of those win.
fn play_oware(seed: Int) -> (Int, Int) {
  var game = Game(oware) catch _ { panic("Oware's rules are accepted") }
  var opponents = [Opponent(casual, seed), Opponent(casual, seed + 1_000_003)]
  var told = Set<Player>()
  while game.turn() is some(mover) {
    best = opponents[Int(mover)].advise(game)[0]
    if best.verdict == :win { told.add(mover) }
    game.play(best.pit) catch _ { panic("the move is legal") }
  }

  (told.size, told.count(player => game.outcome()?.winner == player))
}

fn invented_games_are_won() -> Bool {
  results = parallel.filled_by(designs, design => play_invented(design)).flat_map(each => each)
  won = results.count(is_won => is_won)
  Console.print("{won} of {results.size} sure wins are won in every line of invented games")

  // An opponent that found no sure wins would never throw one away.
  won == results.size and won > designs
}

// One opponent plays a game twice and then another, so it may have an earlier win in mind.
fn play_invented(design: Int) -> List<Bool> {
  var rng = random.stream(design, 1)
  strength = invented.any_strength(edit rng, [3, 30, 300, 3000])
  habits = Habits {
    chooses: rng.chance(0.5),
    asks_twice: rng.chance(0.5),
    asks_for_both_sides: rng.chance(0.5),
    skips_forced_moves: rng.chance(0.5),
  }

  var opponent = Opponent(strength, design)
  [design, design, design + 1].filter_map(number => {
    game = invented.on_board(u64(number), 2 + number % 16, :small) catch _ {
      panic("an invented game is valid")
    }

    follow_through.wins_as_promised(edit opponent, game, habits)
  })
}
