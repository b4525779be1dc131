# sowing

This package is a computer opponent for seed-sowing games that you invent, in the family of Kalah
and Oware. You describe the rules, and it picks a move in any position, so you have someone to play
against before anyone knows the strategy. It can also play many games against itself, and report
whether your game is fair. It uses Monte Carlo tree search, with 64 random playouts running side by
side.

## Getting started
This program invents a game, and has the opponent play both sides. Save it as main.stet in a new
folder.

```stet
import games/sowing { Capture, Game, Opponent, Rules }

fn main() {
  // Anything that you leave out is as in Kalah.
  rules = Rules {
    pits_per_side: 4,
    seeds: :each(5),
    direction: :opposed,
    capture: Capture { row: :other, counts: :between(2, 3), chains: true },
  }

  var game = Game(rules), opponent = Opponent(sowing.strong, seed: 1), moves = List<Int>()
  while opponent.choose(game) is some(pit) {
    game.play(pit)
    moves.push(pit)
  }

  Console.print("The pits played were {moves}.")
  if game.outcome() is some(outcome) {
    Console.print("South stored {outcome.south} seeds, and North stored {outcome.north}.")
  }
}
```

Run these commands in that folder, with the path of this package in place of `FOLDER`.

```sh
echo 'stet 55' > package.stet
stet add FOLDER games/sowing
stet build main.stet -o tmp/main
tmp/main
```

The program takes about half a second, and prints the same game every time:

```text
The pits played were [1, 0, 0, 0, 2, 3, 2, 1, 3, 3, 1, 1, 1, 1, 3, 0, 0, 2, 2, 2, 1, 0, 2, 0, 3, 2, 2, 1, 1, 1, 0].
South stored 29 seeds, and North stored 11.
```

The times on this page are all for a built program. `stet run` doesn't optimize, and can take 40
times as long. To play against the opponent yourself, run
`stet build demo/main.stet -o tmp/demo && tmp/demo` in this package's folder.

| Call | What it does |
|-|-|
| `Game(rules)`, `Game.at(rules, position)` | Starts a game with South to move, or sets one up. A `Position` has the `south` and `north` rows, and may give the `south_store`, `north_store`, `turn` and `quiet_moves` so far. It has to hold exactly the seeds that the rules start with. |
| `game.row(player)`, `store(player)`, `turn()` | Show how it stands. |
| `game.outcome()` | Once it's over, gives the seeds in the `south` and `north` stores, the `south_score` and `north_score`, the `winner` and the `reason` why it ended. |
| `game.legal_moves()`, `is_legal(pit)`, `play(pit)` | A move is a pit in the mover's own row, counted from 0 at their left. |
| `Opponent(strength, seed)` | Makes an opponent. The same strength and seed, asked the same things, give the same answers. |
| `opponent.choose(game)` | Returns a pit, or none if the game is over. |
| `opponent.advise(game)` | Lists each legal move, best first, with a score if it was tried, and its exact result if that was found. It stops at the first sure win. |
| `sowing.study(game, plan)` | Plays many games between opponents, and returns a `Report`. |
| `sowing.playouts(game, seeds)` | Plays a random game for each random seed. Random play can't tell you whether a game is fair, so use a study for that. |
| `game.play_out(seed)` | Plays one of those the plain way, leaving the game at its end. |

## The rules on offer
Two players, `:south` and `:north`, each have a row of pits and a store. A move empties one of the
mover's pits, and drops its seeds one by one into the holes that follow. You can start from
`sowing.kalah`, `sowing.oware` or `sowing.congkak`, as in
`Rules { ..sowing.oware, direction: :opposed }`. The default comes first in each line.

| Field of `Rules` | Choices |
|-|-|
| `pits_per_side` | 6, or any number from 1 to 126 |
| `seeds` | `:each(4)`, or `:rows(south, north)` with a count for each pit. At most 255 in all |
| `direction` | `:counterclockwise` (to the mover's right), `:clockwise`, or `:opposed`, where only North sows clockwise |
| `sown_stores` | `:own`, `:neither` or `:both` |
| `skips_origin` | `false`, or `true` to leave out the emptied pit when a sowing goes all the way round |
| `max_relays` | 0, or up to 255 times in a move that a last seed which falls among others is sown on with them |
| `must_feed` | `false`, or `true` if a player has to sow into the other's row when it's empty |
| `capture` | A `Capture`, or `none` |
| `extra_turn_in_store` | `true`, for another turn after ending in your own store, or `false` |
| `extra_turn_on_capture` | `false` or `true` |
| `ending` | `:either_row_empty`, `:mover_stuck`, or `:both_stuck`, where a player with no move passes |
| `target` | `none`, or the count in a store that ends the game, once the move is finished |
| `max_quiet_moves` | 100, or from 1 to 255. A game is cut off after this many moves in a row that store no seed |
| `leftovers` | Seeds left in a row go `:to_owner`, `:to_other` or `:to_last_mover`, or are `:uncounted` |
| `goal` | `:most_seeds` or `:fewest_seeds` in your store |
| `bonus` | `none`, or a `Bonus { player, points }` of 0 to 255 points for `:south` or `:north` |

| Field of `Capture` | Choices |
|-|-|
| `row` | The last seed has to fall in the mover's `:own` row, the `:other` or `:either` |
| `counts` | It has to leave that pit with `:between(1, 1)` seeds, or another range, or an `:even` or `:odd` number |
| `takes` | `:both`, the `:landing` pit, or the one `:facing` it |
| `needs_facing_seeds` | `true`, if the facing pit has to hold seeds, or `false` |
| `chains` | `false`, or `true` to go on backward along the row while each pit qualifies |
| `spares_last_seeds` | `false`, or `true` to forfeit a capture that would leave the other player's row empty |

- A player's score is the seeds in their store at the end, after any leftovers, plus their bonus.
  Where the fewest seeds win, the bonus is taken off instead, and the score may go below 0. The
  better score wins and equal scores draw, however the game ended.
- A bonus doesn't change which moves are legal or when a game ends, so it doesn't count toward a
  `target`.
- A `target` never stops a move partway. The move is finished first, with its relays and captures,
  so a store may end well above the target. One above the number of seeds is accepted, but it's
  never reached.
- With `must_feed`, a move feeds the other player if its first sowing reaches their empty row, even
  if it then captures all that it fed. To prevent that capture, set `spares_last_seeds`.
- A `:between(low, high)` whose `low` is above its `high`, or whose `high` is 0, could never
  capture, so `Game` and `Game.at` refuse it with `:empty_capture_range`.
- The default `max_quiet_moves` is the same on every board, so raise it on a very wide one. On 126
  pits a side, it cuts off about 1 in 7 random games of Kalah that would have finished.

NOTES.md has the finer points.

## The opponent
`sowing.beginner`, `sowing.casual` and `sowing.strong` draw on 30, 1,000 and 100,000 playouts a
move, and `Strength { playouts: n }` sets any number from 1 up. With 1 it picks a move at random,
and another at random if the first would lose at once. A strength's `exploration` (0.5) trades depth
for breadth, and its `max_positions` (a million) limits the tree. The opponent's seed decides among
moves that look equally good.

Once an opponent advises or chooses a move as a sure win, that player wins by following its choices,
whatever the other player does. That holds at every strength, through extra turns, passes and forced
moves, and also if it plays both sides or is asked twice about a position. It remembers how to win,
so keep the same opponent for the whole game. If it's asked about another game in between, or after
a move is taken back, it may forget the win, though its verdicts are still true. A sure draw makes
no such promise, since the opponent may still gamble for a win.

A search runs on one core, and stops early once it has solved the position. These are its times for
100,000 playouts from the opening, on a 2 GHz core with AVX-512. With only AVX2, the first two
columns are about twice as long. Longer games take longer, so try a new one at a low strength first.

| Board | A whole move | The playouts, side by side | One game at a time |
|-|-:|-:|-:|
| Kalah, 12 pits | 15 ms | 8 ms | 0.5 s |
| Congkak, 14 pits | 16 ms | 19 ms | 0.7 s |
| Oware, 12 pits | 35 ms | 27 ms | 1.2 s |
| Kalah, 24 pits of 10 seeds | 45 ms | 42 ms | 3.5 s |
| Kalah, 252 pits of 1 seed | 1.7 s | 1.8 s | 29 s |

On boards of a dozen or two pits, a strong search takes about 2 MB, and a full tree about 30 MB. On
the widest, it can pass 150 MB. The package adds about 2 MB to a program's file.

## Is your game fair?
A study plays a game to its end many times, from any position, on all cores. Each game has two new
opponents. This one studies the demo's game, in about half a second:

```stet
import games/sowing { Capture, Game, Rules, StudyPlan, casual }

fn main() {
  game = Game(Rules {
    pits_per_side: 5,
    seeds: :rows([2, 3, 4, 5, 6], [2, 3, 4, 5, 6]),
    capture: Capture { row: :other, counts: :even, takes: :landing, needs_facing_seeds: false },
    ending: :both_stuck,
  })

  report = sowing.study(game, StudyPlan { first: casual, second: casual, games: 300, seed: 1 })
  Console.print("{report}")
}
```

Its page has every figure of the report, and says how to read them. This is part of it:

```text
Finding: favors North
South had 2 wins, and North had 296 wins, with 2 draws.
South's share: 1.0% (0.3% to 2.9%)

By South's first move, with pits counted from 0 at South's left:
Pit  South won  North won  Drawn         South's share  Finding
  0          0         83      1   0.6% (0.1% to 5.4%)  favors North
  1          0          0      0                        none: never played
  2          0          1      0  0.0% (0.0% to 79.3%)  unclear
  3          0         16      0  0.0% (0.0% to 19.4%)  favors North
  4          2        196      1   1.3% (0.4% to 4.0%)  favors North
```

| Field of `StudyPlan` | What it sets |
|-|-|
| `first`, `second` | The two strengths. The first plays South. If they differ in any setting, the study shows whether skill tells, and gives no finding at all |
| `games` | How many to play, from 1 to 1,000,000. A longer study begins with the games of a shorter one |
| `seed` | Any `u32`. The same plan gives the same report, and another seed gives other opponents |
| `changes_sides` | `false`, or `true` for the first strength to play North in the second game, the fourth and so on |
| `tries_every_opening` | `false`, or `true` to impose each legal first move once a round, in an order drawn from the seed. With `changes_sides`, each is played twice running. There's then no overall finding |

| Field of `Report` | What it holds |
|-|-|
| `plan`, `records` | What was asked, and each game in order: which strength played `south`, the `south_seed` and `north_seed`, the `moves`, the number of `late_moves` and the `outcome` |
| `bonus` | The game's bonus, if it's above 0. The page then says who has it, and how many points it is |
| `tally` | `south_wins`, `north_wins` and `draws` |
| `south_share` | Its `value` is South's wins plus half the draws, over the games. `low` to `high` is its 95% Wilson interval |
| `finding` | `:even` if that interval is within 0.45 to 0.55. Otherwise `:favors_south` or `:favors_north` if it's wholly above or below 0.5, and else `:unclear` |
| `opener`, `openings` | Who moved first, and those three for each legal first `pit`. One that was never played has no share or finding |
| `first_wins`, `second_wins`, `first_share` | How the strengths did, on whichever side |
| `endings` | How many games ended as `target_reached`, `row_empty`, `stuck` and `cut_off` |
| `lengths` | The `shortest`, `median` and `longest` game, in moves from the given position. Of two middle games, the median is the shorter |
| `different_games` | How many there were, going by their moves |
| `total_moves`, `late_moves` | A late move is made when a store already holds more than half of the seeds, whatever the bonus |

A study fails with `:too_few_games` for fewer than 1, or else with `:game_over`, or else with
`:too_many_games` for more than 1,000,000. It keeps every record, so a million games of Kalah take
about 600 MB, and longer games take more. On four cores, 1,000 casual games of Kalah take about 1 s.

If a study favors one side, give the other a `bonus` and study the game again. Don't add the points
to the old results, since those opponents weren't playing for that margin.

1. Use the same strength for both players, and impose no openings, or there's no overall finding.
2. Start with large steps and a few hundred games. Raise the bonus while the same side is favored,
   and lower it once the other is.
3. Try each bonus near the change with a few thousand games, and take the one whose share is nearest
   to 0.5. One point can move the share a long way, so there may be none that's `:even`.
4. Check it with another seed, and at the strength that you expect of your players.

For example, South takes about 80% of Congkak between casual opponents. With
`Rules { ..sowing.congkak, bonus: Bonus { player: :north, points: 22 } }`, a study of 4,000 games
with seed 2 finds it even. Between beginners, the same 22 points give North about 75%.

## What's proved
These hold for all rules and positions, on every size of board, as long as memory doesn't run out.
They don't cover building a value that its type rules out. A `playouts` or `max_quiet_moves` of 0
panics in your own code, and so does converting 300 to a bonus's `u8`, so check a number that
someone has typed.

**Games**
- Legal moves, sowing, relays, captures, turns, passes, endings, leftovers and final stores follow
  one written model of the rules, in a `Game`, in playouts and in the opponent's search.
- Seeds are never created or lost in any of those, and a store never loses one.
- Every move ends, and no game or playout can go on forever.
- Rules are accepted just when they have 1 to 126 pits a side, a count of 0 or more for each, at
  most 255 seeds, and no capture range that could never capture. The error is
  `:empty_capture_range` just when that range is their only fault.
- `Game.at` accepts exactly the positions that fit the board and hold the rules' number of seeds.
  Unless it's over already, a new or set-up game has each seed where you put it, and starts with
  the right player.
- `play` accepts exactly the legal moves, and one that it refuses changes nothing. Starting, setting
  up and playing a `Game` never panic.
- A legal move is a pit with seeds in the mover's row. Only `must_feed` ever rules one of those out,
  and it leaves just the pits whose first sowing reaches the empty row. The rest of that move may
  empty the row again.
- With `spares_last_seeds`, no capture empties the other player's row.
- `sowing.playouts` returns just what `Game.play_out` would for each seed.

**Scores**
- In the outcome of a `Game`, a playout or a study's record, each score is that player's store with
  their bonus added, or taken off if the fewest seeds win. The better score wins, and it's a draw
  just when they're equal.
- From the same final stores, giving a player a bonus or raising theirs never makes their result
  worse, and a bonus of 0 gives the same winner as none.

**The opponent**
- `choose` and `advise` end and never panic, at any strength.
- `choose` only picks a legal move, and has one whenever the game isn't over.
- If `advise` calls any move a sure win, it lists a sure win first.
- A playout that the search stops early has the winner that it would have had at its end.

**Studies**
- A study ends and never panics. It's refused just for too few games, a game that's over or more
  than 1,000,000 games, in that order.
- It has a record for each game, which names the right strength as South and begins with a legal
  move.
- No opponent's seed is recorded twice in a study, or by studies with different seeds.
- A report's wins, draws and endings, and its total of moves, are those of its records, with each
  game counted once. It lists each legal opening, with the wins and draws of the games that began
  with it.
- A report has an overall finding just when the strengths are the same in every setting and no
  opening was imposed. An opening has one just when they're the same and it was played.

## What's only tested
- The model of the rules says what the tables above say.
- A game that's over as soon as it's started or set up has the right outcome, and no other game is
  taken to be over then.
- A bonus changes no legal move and no ending, and one of 0 changes no playout, advice or report.
- The opponent's advice is what a plain search would give, `choose` plays the first move in it, and
  more playouts beat fewer.
- Its sure wins, draws and losses are true, and it goes on to win after a sure win.
- No pit is favored for its place in the row, by the opponent or by a study, and the random moves of
  a playout are evenly spread.
- Each record of a study is the game that its strengths and seeds would play, and imposed openings
  come in rounds.
- A report's shares, intervals, lengths, late moves and different games agree with its records. It
  gives the right finding, and its page shows each figure.
- A longer study begins with a shorter one, and a report is the same on one core and on four.
- The processor's vector instructions, with and without AVX-512, do what the source says. The proofs
  are about the source.

## Working on the package
AGENTS.md says where each part of the code is, where a test goes, and what a change has to pass.
