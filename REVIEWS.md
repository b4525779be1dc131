# Reviews

## 2027-01-06
Two bugs were found in the opponent's choice of move, and fixed. The plain search shared both, so
comparing with it couldn't show them. The questions for the owner are at the top of NOTES.md.
1. With an `exploration` of 0 in a short search, or an infinite one, it played its leftmost pit.
2. Of two moves with equal points, the one that had lost more playouts was listed first.

These were tried from a program that imports the package, and showed no bug:
- A model written in Python agreed with `Game` in 413,000 positions of 12,000 invented games, half
  of them set up by `Game.at`.
- In a million playouts each of Kalah and Oware, with seeds at random or evenly spaced, South's
  share of wins was within 0.2 percentage points of its share with std's generator.
- Strong searches of 2,500 invented games took at most 3.2 s and 3 MB, and none panicked.
- The README's example ran, and so did the largest `playouts` and `max_positions`.

## 2027-01-07
No bug was found. These were tried from a program that imports the package:
- A Python model, written separately, agreed with 441,000 positions and the outcomes of 15,800
  invented games, of up to 126 pits a side and 255 seeds. Four in five had a bonus, many of them at
  or next to the number of seeds. Its solver agreed with all 19,000 verdicts that it could check.
- It replayed the records of 520 studies, with either option or both, and got the same counts,
  intervals, findings, lengths and late moves.
- In 529 solved positions where the move matters, `beginner` gave up the best result in 96, `casual`
  in 18 and `strong` in 1. With 2,000,000 playouts it never did.
- In studies of Kalah, South's share rose as the bonus went from 12 for North to 12 for South, with
  either `goal`.
- Time grew about in step with `playouts`, also at the limits of `exploration` and `max_positions`.
  Of 8,800 invented games with long cut-offs, the slowest took 0.7 s for 2,000 playouts.
- The README's three programs gave its figures. The demo asked again after bad UTF-8, a NUL or a
  huge number.

For the owner to decide:
1. Should a `target` stop a move partway? The README says that it ends the game "at once", but the
   move is finished first, relays and all, and that can change the result.
   - In Congkak with a target of 1 and a bonus of 5 for North, South's pit 0 relays on to a store of
     10, and wins 10 to 5. Stopped at the target, it would lose 1 to 5.
   - Take Kalah with `sown_stores: :both`, a target of 20, stores of 19 each, and rows of
     `[1, 0, 0, 0, 0, 8]` and `[1, 0, 0, 0, 0, 0]`. South's pit 5 reaches the target first, then
     sows North's store too, and draws.
2. Should a move count as feeding if it captures all that it fed? With `must_feed` and without
   `spares_last_seeds`, it does. Take Kalah with `must_feed`, `ending: :mover_stuck` and
   `Capture { row: :other, takes: :landing, needs_facing_seeds: false }`. South has
   `[0, 0, 0, 0, 5, 2]` and 20 stored, and North has only 21 stored. Pit 5 is legal, leaves North
   stuck and wins 27 to 21, though pit 4 would have left North a move.
3. Should a study that's too large for memory be refused? One of 2^31 games is within the limit, but
   ends the caller's program at once, out of memory, with no failure to catch.

## 2027-01-07, second review
One bug was found, by following an opponent from one move to the next.

1. **The opponent throws away a sure win that it has already found, and may then lose.** It should
   win every game in which it reports one and plays its own choices. NOTES.md's rule 9 says that it
   "never passes over a sure win that it has found". That holds within one call of `advise`, but not
   for the moves that the win still needs.
   - Set up Kalah with South's row `[2, 0, 0, 0, 2, 0]` and 19 stored, North's `[4, 0, 0, 0, 2, 10]`
     and 9 stored, and North to move. `Opponent(casual, 7)` advises pit 4 as a sure win, and it
     earns another turn. The same opponent should then play pit 0, the only move that wins. It plays
     pit 5, which loses by force, and goes on to lose 17 to 31 against `Opponent(strong, 0)`. Of
     seeds 0 to 999, 748 report that win, and 91 of those then play pit 5.
   - Set up Oware with South's row `[0, 0, 1, 0, 1, 1]` and 21 stored, North's `[0, 0, 0, 0, 2, 0]`
     and 22 stored, and `quiet_moves: 51`. As South, `Opponent(strong, 53)` advises pit 2 as a sure
     win. With `choose` from then on, against `Opponent(strong, 0)`, the game goes 2, 4, 0, 5, 5, 0,
     0, 1. Now only pit 4 wins, but South plays pit 1, and loses 23 to 25.
   - It happens in ordinary games from the opening, between equal strengths. Of those in which a
     player reported a sure win, that player didn't win in 3 of 170 of Kalah and 3 of 87 of Oware at
     `strong`, and in 3 of 1,842 and 22 of 1,874 at `casual`.
   - The verdicts weren't at fault. Separate solvers confirmed the win in all 27 such games that
     were checked.

These showed no bug. All but the demo were tried from a program that adds the package:
- Advice, playouts and study pages for 1,000 invented games were the same, bit for bit, with and
  without AVX-512, and as WebAssembly. A development build and JavaScript agreed as far as they got
  in 400 s, which was about 600 and 280 games. ARM wasn't tried.
- In 6,000 studies of 100 games, the 95% interval held South's long-run share 95% to 97% of the
  time, for each known game at two strengths.
- Studies gave the same reports alone, in tasks side by side, and inside a parallel loop. A caller's
  CPU limit stopped a search and a study, and the next study was unharmed.
- A game that was set up again by `Game.at` got the same advice, at each move of some 2,000 games.
- A study of a million games of Kalah took 604 MB, as the README implies. Strong searches with long
  relays or nearly forced lines took at most 2.6 s, and ten million playouts on 24 pits took 4.9 s.
- In 12 games of the demo at a terminal, all 397 pictures agreed with a model of its rules.
- The README's first program passed `stet release`.

For the owner to decide, besides the three questions above:
1. Is rule 9 meant to last from one move to the next? This review takes it so. If it's only about a
   single search, the bug is in its words, and the README should warn that a sure win may be lost.
2. Should the README say that its times need `stet build`? With `stet run`, its first program takes
   26 s in place of 0.9 s, and the study that "takes about half a second" takes 22 s.
