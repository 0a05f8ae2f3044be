# Notes

## Open questions
None.

## Rules that must always hold
1. My game is scored by the ordinary ten-pin rules, and a game that can't be bowled is refused.
2. My handicap for a night comes only from my confirmed games of earlier nights, whatever order they were entered in.
3. Captains never confirm their own submissions, even after changing teams. Only the opposing captain does, and what gets confirmed is exactly what they were shown.
4. A confirmed game or absence changes only when the secretary approves a correction.
5. After a correction, every average, handicap, absence's score, forfeit, result and standing is what it would have been if the game had been right all along.
6. A team's total is its bowlers' totals plus what its empty places scored. Unless a team forfeits, the higher total, handicaps included, wins.
7. Nobody outside the league sees or changes anything. A bowler's token stops working as soon as the secretary has issued another, even for a request that's still arriving.
8. An absence or an empty place never enters an average, so it never changes anyone's handicap.
9. My absence's score comes only from that night's settings and confirmed games, and my confirmed games of earlier nights.
10. A move changes no average, handicap or result, and no team's points or total. What I scored stays with the team that I scored it for.
11. In the standings, a team's total is its rows' totals plus its `vacancy_points`.
12. Once my team has sent a sheet, no move stops us from sending the same games for that match again.
13. A pending sheet is never erased unless the secretary asks to discard it.
14. Leaving a number out of a week's settings never changes its value for any week that already had settings in force.

## Other rules
- A night is a numbered week, from 1 to 520. A postponed match keeps its week, so its games count as that week's, whenever they were bowled.
- Settings hold from the week that the secretary names, until the next week that has its own. They're whole numbers: `base`, `absent_penalty` and `vacancy_score` are 0 to 300, `percent` is 0 to 100, and `min_bowlers` is 1 to 10.
- If `absent_penalty`, `vacancy_score` or `min_bowlers` is left out, the value that held for that week is saved as its own, so a later change to an earlier week doesn't reach it. If no settings held, they're 10, 0 and 1, as are those of settings that were saved before there were any. None of them may be null.
- A match can't be scheduled in a week that has no settings. Settings for a week that has been played recalculate its results.
- A match says how many bowlers a team may have in each game, and how many games there are, up to 10 of each. A substitute may take over for later games.
- A match that has a confirmed sheet stays as it was scheduled, and can't be canceled, even with `discard`. Only its games and absences can be corrected.
- Canceling a match erases its disputed and replaced sheets, with no need for `discard`. Any value of that but `true` is the same as leaving it out.
- An absence takes a place in its game, and is refused wherever a game would be, with the same status and code. Nobody both bowls and misses a game on one sheet. Absences are confirmed, disputed and replaced with their sheet.
- An absence scores the bowler's average for that night less `absent_penalty`, but not below 0, plus their handicap. With no average, it scores `vacancy_score` and no handicap.
- A place with neither a bowled game nor an absence is empty, and scores `vacancy_score` and no handicap.
- In a game that fewer than `min_bowlers` of the team bowled, its absences and empty places score nothing, and what was bowled counts as usual. That's every game of a match that has fewer places than `min_bowlers`.
- A captain may gain by leaving an absence off, if an empty place scores more. That isn't refused.
- A team whose confirmed sheet has no bowled game forfeits and takes a loss, and its opponent wins, even with a total of 0. If both forfeit, both take a loss. That goes for matches that were played before this rule too.
- A confirmed sheet counts toward averages at once, even while the other team's is pending. It counts toward the standings only when the match is decided.
- In the standings, a bowler's average includes the week that was asked for. Today's teams and bowlers are all listed, with zeros if they hadn't bowled by then. A bowler whose games and absences for a former team have all been struck off has no row under it.
- A move has no week. A bowler's present team can put them on a new sheet for any week, so they may be on both sheets of one match. Neither of a week's series counts toward the other's handicap.
- A move is checked for an unknown bowler, then an unknown team, and then for a captain.
- A captain may confirm a sheet that has games of their own for a former team, if someone else sent it. If they sent it themselves, they may dispute it, and confirming it gets 403 `not_opponent`.
- If a bowler moves before any of their team's sheets for a match has named them, the secretary has to move them back until one is sent.
- A captain who's replaced loses a captain's rights at once. The secretary isn't a bowler.
- The secretary is trusted not to act as a captain, though they issue every token.
- A match stays undecided while a captain won't submit or confirm. The secretary can name another captain, but can't confirm a sheet or declare a forfeit.
- Either captain of a match may ask for a correction, and the secretary only approves or rejects it. It sends either `frames` or `"absent": true`, and never both, even with one of them null.
- A bowler who has left may be named for any game number, as a game or an absence, wherever README.md lets their old team name them. A game or absence that was only asked for, in a pending or rejected correction, gives no such right.
- A correction can't be approved if its game or absence has been corrected since it was asked for, or if it would put too many bowlers in a game, counting the absent ones. So to credit a game to another bowler, strike it off first.
- A captain may send 100 of a team's sheets for a match, and ask for 200 corrections to a sheet. Each captain has their own count, so naming another always lets a match be finished.
- Everyone in the league can read every sheet and correction, including pending ones.
- Scores that were saved before the database checked them aren't checked again.
