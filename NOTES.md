# Notes

## Open questions
- **What is a night?** Taken to be a numbered week: the league bowls one night a week. A postponed match keeps its week, so its games count as that week's, whenever they were bowled.
- **Does a change of the handicap settings reach back?** Only if the secretary says so: settings hold from a week that the secretary names, until the next week that has its own.
- **Who may ask for a correction?** Taken to be either captain of the match. The secretary only approves or rejects, so that nobody can change a confirmed game alone.
- **What if the opposing captain never confirms?** The games don't count, and the match stays undecided. The secretary can name another captain, but can't confirm.

## Rules that must always hold
1. My game is scored by the ordinary ten-pin rules, and a game that can't be bowled is refused.
2. My handicap for a night comes only from my confirmed games of earlier nights, whatever order they were entered in.
3. Captains never confirm their own submissions. Only the opposing captain does, and what gets confirmed is exactly what they were shown.
4. A confirmed game changes only when the secretary approves a correction.
5. After a correction, every average, handicap, result and standing is what it would have been if the game had been right all along.
6. The higher team total, handicaps included, wins, and a team's total is what its bowlers contributed.
7. Nobody outside the league sees or changes anything.
