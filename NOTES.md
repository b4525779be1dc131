# Notes

## Open questions
None.

## What must always hold
1. The opponent only ever picks a legal move, and it has one for every game that isn't over.
2. Seeds are never created or lost.
3. Rules with more than 255 seeds are refused before any game starts.
4. Given the same random choices, a playout that runs beside others ends exactly as it would alone,
   in the plain one-game version.
5. Every move ends, and so does every game, whatever the rules.
6. A move that's refused changes nothing.
