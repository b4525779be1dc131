# Reviews

## 2027-01-06
Two bugs were found in the opponent's choice of move, and fixed. The plain search shared both, so
comparing with it couldn't show them. The questions for the owner are at the top of NOTES.md.
1. With an `exploration` of 0 in a short search, or an infinite one, it played its leftmost pit.
2. Of two moves with equal points, the one that had lost more playouts was listed first.

These were tried from a program that imports the package, and showed no bug:
- A model written in Python agreed with `Game` in 413,000 positions of 12,000 invented games, half
  of them set up by `Game.at`.
- In a million playouts each of Kalah and Oware, with seeds at random or evenly spaced, South's
  share of wins was within 0.2 percentage points of its share with std's generator.
- Strong searches of 2,500 invented games took at most 3.2 s and 3 MB, and none panicked.
- The README's example ran, and so did the largest `playouts` and `max_positions`.

## 2027-01-07
No bug was found. These were tried from a program that imports the package:
- A Python model, written separately, agreed with 441,000 positions and the outcomes of 15,800
  invented games, of up to 126 pits a side and 255 seeds. Four in five had a bonus, many of them at
  or next to the number of seeds. Its solver agreed with all 19,000 verdicts that it could check.
- It replayed the records of 520 studies, with either option or both, and got the same counts,
  intervals, findings, lengths and late moves.
- In 529 solved positions where the move matters, `beginner` gave up the best result in 96, `casual`
  in 18 and `strong` in 1. With 2,000,000 playouts it never did.
- In studies of Kalah, South's share rose as the bonus went from 12 for North to 12 for South, with
  either `goal`.
- Time grew about in step with `playouts`, also at the limits of `exploration` and `max_positions`.
  Of 8,800 invented games with long cut-offs, the slowest took 0.7 s for 2,000 playouts.
- The README's three programs gave its figures. The demo asked again after bad UTF-8, a NUL or a
  huge number.

For the owner to decide:
1. Should a `target` stop a move partway? The README says that it ends the game "at once", but the
   move is finished first, relays and all, and that can change the result.
   - In Congkak with a target of 1 and a bonus of 5 for North, South's pit 0 relays on to a store of
     10, and wins 10 to 5. Stopped at the target, it would lose 1 to 5.
   - Take Kalah with `sown_stores: :both`, a target of 20, stores of 19 each, and rows of
     `[1, 0, 0, 0, 0, 8]` and `[1, 0, 0, 0, 0, 0]`. South's pit 5 reaches the target first, then
     sows North's store too, and draws.
2. Should a move count as feeding if it captures all that it fed? With `must_feed` and without
   `spares_last_seeds`, it does. Take Kalah with `must_feed`, `ending: :mover_stuck` and
   `Capture { row: :other, takes: :landing, needs_facing_seeds: false }`. South has
   `[0, 0, 0, 0, 5, 2]` and 20 stored, and North has only 21 stored. Pit 5 is legal, leaves North
   stuck and wins 27 to 21, though pit 4 would have left North a move.
3. Should a study that's too large for memory be refused? One of 2^31 games is within the limit, but
   ends the caller's program at once, out of memory, with no failure to catch.
