# Notes

## Open questions
- **What is a night?** Taken to be a numbered week: the league bowls one night a week. A postponed match keeps its week, so its games count as that week's, whenever they were bowled.
- **Does a change of the handicap settings reach back?** Only if the secretary says so: settings hold from a week that the secretary names, until the next week that has its own.
- **Who may ask for a correction?** Taken to be either captain of the match. The secretary only approves or rejects.
- **Is the secretary trusted not to act as a captain?** Taken to be so. The secretary issues every token, and so could issue a captain's and use it to confirm a sheet or ask for a correction. That captain's own token would then stop working, but the sheet or the correction would bear their name. The alternative is a token that the secretary never sees, sent to the bowler directly.
- **What if the opposing captain never confirms?** The games don't count, and the match stays undecided. The secretary can name another captain, but can't confirm. It's the same if a captain never submits. The alternative is to let the secretary declare a forfeit.
- **What if a match was scheduled wrongly, and has a confirmed sheet?** Its week, teams and limits can't be changed, and it can't be canceled. Only its games can be corrected. The alternative is to let the secretary move or void it.
- **Should games that were saved before the database checked scores be checked again?** They aren't. The proved scorer gave their scores, so one could only be wrong if it was written by hand. The alternative is a check at startup, which would keep the server from starting if it found one.

## Rules that must always hold
1. My game is scored by the ordinary ten-pin rules, and a game that can't be bowled is refused.
2. My handicap for a night comes only from my confirmed games of earlier nights, whatever order they were entered in.
3. Captains never confirm their own submissions. Only the opposing captain does, and what gets confirmed is exactly what they were shown.
4. A confirmed game changes only when the secretary approves a correction.
5. After a correction, every average, handicap, result and standing is what it would have been if the game had been right all along.
6. The higher team total, handicaps included, wins, and a team's total is what its bowlers contributed.
7. Nobody outside the league sees or changes anything. A bowler's token stops working as soon as the secretary has issued another, even for a request that's still arriving.

## Other rules
- Weeks run from 1 to 520. A base is 0 to 300, and a percentage is a whole number from 0 to 100.
- A match can't be scheduled in a week that has no settings. Settings for a week that has been played recalculate its results.
- A match says how many bowlers a team may have in each game, and how many games there are, up to 10 of each. A substitute may take over for later games.
- A game that isn't bowled scores nothing, and earns no handicap. An empty sheet is a forfeit, with a total of 0, so two forfeits are a tie.
- A confirmed sheet counts toward averages at once, even while the other team's is pending. It counts toward the standings only when the match is decided.
- In the standings, a bowler's average includes the week that was asked for. Today's teams and bowlers are all listed, with zeros if they hadn't bowled by then.
- A bowler stays on one team. A captain who's replaced loses a captain's rights at once. The secretary isn't a bowler.
- A correction can't be approved if its game has been corrected since it was asked for, or if it would put too many bowlers in a game. So to credit a game to another bowler, strike it off first.
- A captain may send 100 sheets for a match, and ask for 200 corrections to a sheet. Each captain has their own count, so naming another always lets a match be finished.
- Everyone in the league can read every sheet and correction, including pending ones.
