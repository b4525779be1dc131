# Notes

## What must always hold
1. The opponent only ever picks a legal move, and it has one for every game that isn't over.
2. Seeds are never created or lost, and a seed never leaves a store. Stopping a playout early, and
   the cut-off, both rely on that.
3. Rules with more than 255 seeds are refused before any game starts.
4. Given the same random choices, a playout that runs beside others ends exactly as it would alone,
   in the plain one-game version. The search may stop one once its winner is certain, so long as the
   advice is just what whole playouts would give. Those that a caller asks for always run to the
   end.
5. Every move ends, and so does every game, whatever the rules.
6. A move that's refused changes nothing.
7. Every outcome's winner is the player with the better score, and it's a draw just when the scores
   are equal, however the game ended. That goes for games, playouts, the opponent and studies.
8. A bonus always helps its player, and never changes which moves are legal or when a game ends. One
   of 0 is the same as none: every answer is the same, seed for seed, and comes as fast.
9. A verdict is the result with best play on both sides, whatever the opponent was asked before.
10. The opponent never passes over a sure win that it has found, on that move or a later one. A
    player who follows its choices in that game wins, and on each of their turns its advice lists a
    sure win first. That's promised for one game at a time, and not for a sure draw.
11. A pit's place in the row gives it no advantage, at any strength, for either player. So the
    opponent treats a game and its mirror alike, and so does a study, with either option. They match
    in their odds, and not seed for seed.
12. The same strength and seed, asked the same things, give the same answers, and the same study
    gives the same report. That holds on every run and every machine, with any number of cores. A
    longer study begins with exactly the games of a shorter one.
13. Each record of a study is exactly what two new opponents with its strengths and seeds would play
    alone, after any imposed move. Every figure agrees with the records, and counts each game once.
14. No opponent's seed is used twice in a study, or by a study with another seed.
15. A finding is about the game. There's none at all if the strengths differ in any setting, and no
    overall one if openings were imposed.

## Other rules
These are the ones that neither SPEC.md nor README.md gives.

### Games
- A player's store comes after their row, whichever way the seeds are going.
- Rules that have an empty capture range and another fault get the other fault's error. `Game.at`
  reports the rules before the position.
- A new or set-up game is treated as if the other player had just moved, so it may be over already,
  or begin with a pass.
- Captured seeds go to the mover's store. A capture that would take no seeds isn't one.
- A chain of captures stops at the end of the row that it began in, and at an empty pit.
- With `spares_last_seeds`, the move is still legal. Nothing is captured while the other row is empty.
- A capture or a store ends a relay. At `max_relays`, the last seed stays where it fell.
- With `must_feed`, a player who can't reach the empty row is stuck.
- A pass isn't a move, so it doesn't count toward `max_quiet_moves`, and a whole relay counts once.
- A game that's cut off is scored like any other, leftovers included.
- When a store reaches `target`, the seeds in the pits don't count. The scores still decide who has
  won, so the player who reached it may lose.
- If a game ends for several reasons at once, its outcome gives the first of: the target, an empty
  row, being stuck, the cut-off.
- A bonus above the number of seeds is accepted, and its player wins every game.

### The opponent
- It plays to win, and not for the widest margin. With one legal move, `choose` doesn't search.
- Advice puts a sure win first, a sure loss last, and a sure draw below the moves that score more
  than 0.5. Otherwise it goes by total points (2 for a won playout, 1 for a draw), then score, then
  playouts. So a well-tried move can come before one with a higher score.
- On the way to a sure win, it doesn't search on the winner's turns. Its advice has the playouts,
  scores and verdicts that the search which found the win gave to that position's moves.
- Where the search can't tell moves apart, each is equally likely to be tried, to get a spare
  playout, to be listed first and to be played.
- A search draws on at most 2^61 playouts, however many its strength allows.
- An `exploration` below 1e-9 counts as 1e-9, and one above 1e9 as 1e9.

### Studies
- A bonus stays with its side, whoever moves first and whichever strength plays there. With opposed
  sowing, the players change places in a game's mirror, and so does the bonus.
- Each round of openings has an order of its own, and a study may stop partway through a round.
- An imposed move counts as a move, and may be late. Neither opponent is asked about it. It's
  imposed even if it's the only legal one, so there's no overall finding then either.
- An opening's counts, share and finding are about South, even if North moves first.
- A finding goes by the interval before it's rounded for the page. One that ends at exactly 0.45 or
  0.55 can be even, and one that ends at exactly 0.5 favors nobody.
- A move is late by the seeds in the stores, whatever the `goal`, the `target` or the `bonus`.

### The demo
- It takes a line of over 1,000 bytes, not counting its ending, as one wrong answer. It plays
  nothing from it, and asks again.
