# Notes

## Open questions
None.

## Rules that must always hold
1. My game is scored by the ordinary ten-pin rules, and a game that can't be bowled is refused.
2. My average and handicap for a night come only from the confirmed games that I bowled on earlier nights, whatever order they were entered in. An absence or an empty place never enters them.
3. My absence's score comes only from that night's settings and confirmed games, and my confirmed games of earlier nights.
4. A team's total, in a match and in the standings, is its bowlers' totals plus what its empty places scored. Unless a team forfeits, the higher total in a match, handicaps included, wins.
5. Captains never confirm their own submissions, even after changing teams. Only the opposing captain does, and what gets confirmed is exactly what they were shown.
6. A confirmed game or absence changes only when the secretary approves a correction. Every average, handicap, absence's score, forfeit, result and standing is then what it would have been if the game had been right all along.
7. Nobody outside the league sees or changes anything. A bowler's token stops working as soon as the secretary has issued another, even for a request that's still arriving.
8. A move changes no average, handicap or result, and no team's points or total. What I scored stays with the team that I scored it for.
9. Once my team has sent a sheet, no move stops us from sending the same games for that match again.
10. A pending sheet is never erased unless the secretary asks to discard it.
11. Leaving a number out of a week's settings never changes its value for any week that already had settings in force.

## Other rules

### People
- A team's or a bowler's name has 1 to 100 characters, and isn't blank. No two teams have exactly the same name, but "Owls" and "owls" are two names.
- The secretary isn't a bowler, and is trusted not to act as a captain, though they issue every token.
- A captain who's replaced loses a captain's rights at once.
- Everyone in the league can read every sheet and correction, including pending ones.

### Weeks and settings
- A night is a numbered week, from 1 to 520. A postponed match keeps its week, so its games count as that week's, whenever they were bowled.
- Settings are whole numbers, and never null. `base`, `absent_penalty` and `vacancy_score` are 0 to 300, `percent` is 0 to 100, and `min_bowlers` is 1 to 10.
- A number that's left out is saved as that week's own, so a later change to an earlier week doesn't reach it. Where none was ever given, `absent_penalty` is 10, `vacancy_score` is 0 and `min_bowlers` is 1.
- A week that has no settings can't have a match, and `/handicaps` gets 409 for it. Settings for a week that has been played recalculate its results.

### Matches and sheets
- A match says how many bowlers a team may have in each game, and how many games there are, up to 10 of each. That never changes once it's scheduled. A substitute may take over for later games.
- Canceling a match erases its disputed and replaced sheets, with no need for `discard`. Any value of that but `true` is the same as leaving it out.
- An absence takes a place in its game, and is refused wherever a game would be, with the same status and code. It's confirmed, disputed and replaced with its sheet.
- A captain may leave an absence off, even if the empty place scores more.
- If a match has fewer places than `min_bowlers`, none of its absences and empty places score.
- A confirmed sheet counts toward averages at once, even while the other team's is pending. It counts toward the standings only when the match is decided.
- A match stays undecided while a captain won't submit or confirm. The secretary can name another captain, but can't confirm a sheet or declare a forfeit.
- A captain may send 100 of a team's sheets for a match, and ask for 200 corrections to a sheet. Each captain has their own count, so naming another always lets a match be finished.

### Corrections
- A correction has a `reason` of 1 to 500 characters. It sends either `frames` or `"absent": true`, and never both, even with one of them null. The secretary only approves or rejects it.
- A correction can't be approved if its game or absence has been corrected since it was asked for, or if it would put too many bowlers in a game, counting the absent ones. So to credit a game to another bowler, strike it off first.

### Moves
- A move is checked for an unknown bowler, then an unknown team, and then for a captain.
- A move has no week. A bowler's present team can give them a game or an absence in any week, even one from before they joined. So they may be on both sheets of one match, and neither of that week's series counts toward the other's handicap.
- Where a team may name a bowler who has left, it may do so for any game number, as a game or an absence. One that was only asked for, in a pending or rejected correction, gives no such right. If no sheet for the match has named them, the secretary has to move them back until one is sent.
- A new sheet that names someone whom the team may not name gets 400 `not_on_team`, even if the team already has a confirmed sheet, and would otherwise get 409 `confirmed`.
- A captain may confirm a sheet that has games of their own for a former team, if someone else sent it. If they sent it themselves, they may dispute it, and confirming it gets 403 `not_opponent`.

### Standings and lists
- In the standings, a bowler's average includes the week that was asked for. Today's teams and bowlers are all listed, with zeros if they hadn't bowled by then. A bowler whose games and absences for a former team have all been struck off has no row under it.
- Matches are listed by week, and corrections in the order that they were asked for. A page has up to 200, and `limit` asks for fewer.
