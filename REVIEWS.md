# Reviews

## 2027-01-06
Two bugs were found in the opponent's choice of move, and fixed. The plain search shared both, so
comparing with it couldn't show them. The questions for the owner are at the top of NOTES.md.
1. With an `exploration` of 0 in a short search, or an infinite one, it played its leftmost pit.
2. Of two moves with equal points, the one that had lost more playouts was listed first.

These were tried from a program that imports the package, and showed no bug:
- A model written in Python agreed with `Game` in 413,000 positions of 12,000 invented games, half
  of them set up by `Game.at`.
- In a million playouts each of Kalah and Oware, with seeds at random or evenly spaced, South's
  share of wins was within 0.2 percentage points of its share with std's generator.
- Strong searches of 2,500 invented games took at most 3.2 s and 3 MB, and none panicked.
- The README's example ran, and so did the largest `playouts` and `max_positions`.
