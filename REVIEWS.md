# Reviews

## 2027-01-06, after "Let a bowler change teams" (a35d62a)

**No bug found.**

### Tried, on the built server with Postgres
- Fifteen random leagues, with about 9,700 writes in all, against a model written for this review. They mixed moves, new captains, late, disputed and replaced sheets, absences, forfeits, extreme settings and corrections. Every status, result, handicap and standing agreed.
- Strangers, the wrong role and an ended token. Odd names, ids, weeks and JSON, bodies near the size limit, both quotas, and paging through 520 matches and 202 corrections.
- Eight races, 60 times each, across two copies of the server. They included a move against a sheet, a correction and a new captain, and two approvals for a game's last place.
- Repeated idempotency keys, and killing the server while sheets were arriving. After the retries, each sheet was there once, with the frames that were sent.
- A database filled by the build from before moves. It opened with the same replies, its pending sheet and correction survived a move, and the old build then refused to start.
- 40 teams for 520 weeks, entered through the API, with five bowlers and with ten. With five, all 40 captains submitted at once for the first 52 weeks, and none was refused.

### For the owner to decide
None of these breaks a written rule, but each could hurt someone. Gaps that a ticket has already settled are left out.

1. **A captain who moves can undo their old team's win.** Ann sends the Owls' sheet, with 300 each for her and Al, against the Foxes' 390. She moves to the Foxes, is named captain, and disputes it. The same sheet from the Owls' new captain gets 400 `not_on_team`, as does a correction that adds her, so they lose 300 to 390. The win came back only after the secretary named another Foxes' captain, moved her back and approved a correction. Both of NOTES.md's open questions meet here. Should a new sheet be allowed to name whoever was on the disputed one?
2. **A recruit can score for a week before they joined, without bowling.** The Foxes have a confirmed 189 in week 3, and the Cats, who bowled 90 and were a bowler short, haven't sent their sheet. Ann, whose average is 300, then moves to the Cats. They list her as absent in week 3, and win 380 to 189. The ticket allows any week, so only the opposing captain or a correction stops this. Should it allow absences too?
3. **A captain can confirm their own games, if someone else sent them.** A bowler on the Owls' pending sheet moved, was named the opposing captain, and confirmed it. He then entered himself on the Foxes' sheet, and beat himself 300 to 90. Should either be refused?
4. **Sending a week's settings again can change a result without warning.** A week had `vacancy_score` 120, and a short team had won 210 to 180. The same `base` and `percent`, sent alone, reset it to 0, and that team lost 90 to 180. Should numbers that are left out keep their values?
5. **A mistyped week gives the latest standings.** `/standings?weak=1` and `/standings?week=` both get 200, and the reply doesn't say which week it's for. Should it?
6. **The standings of a very large, old league time out in a crowd.** With 40 teams of ten after 520 weeks, on four cores, one request takes about 5 s. Of 20 at once, 10 got 504 after 30 s. Of 40, about 35 failed, with 504, 429 or once 500, and `/teams` took about 5 s meanwhile. With teams of five after 52 weeks, 40 at once were all answered within a second. Will a league keep ten years in one database? The 500 that the author once saw from `/handicaps` didn't come back in 260 requests at the larger size, with one game a night.

## 2027-01-06, a second look at the same code (5f9ad51)

**No bug found.**

### Tried, where the first review didn't
- Cutting the database's connections at random, about 900 times, during 100 matches with corrections. After retries with idempotency keys, everything was saved once, and the totals were right.
- Upgrading a database from the first release (1d36743), and killing the server again and again while it migrated that one and a new one. Results, a pending sheet, a pending correction and an idempotency key all survived.
- Dumping and restoring a small league and a large one. Two leagues in separate schemas, where the second refused the first's tokens.
- About 4,000 reads of the reports while corrections and settings changed. None mixed two states.
- 3,000 random requests and approvals of corrections, piled onto games with one place, against a model. Every stale, full and approved answer agreed.
- One idempotency key across callers, routes, bodies and tokens, and 30 times at once.
- Bodies that are chunked or cut short, pipelined requests, two tokens in a request, other methods, repeated fields, one list's `next` in another, and odd values of SECRETARY_TOKEN.
- 40 teams of ten with three games a night for 520 weeks, which is 624,000 games. Alone, the standings took about 2 s and `/handicaps` about 1 s, even straight after a restore. `/handicaps` never failed, even with 40 at once on one core.

### For the owner to decide
These go on from the six above.

7. **README.md promises a little too much for a repeated write.** It says that one with the same `Idempotency-Key` gets its first reply. The server library does that for a day, and only if the write succeeded. With the saved keys aged by 25 hours in the database, a repeat of Ann's sheet with 90 replaced her newer, pending one with 300. A move that got 409 `is_captain` was made when it was repeated, once another captain had been named. A replaced captain's repeat gets 409 `already_done`. Is a day enough, and should README.md give these limits?
8. **Settings for a mistyped week can't be removed.** The secretary sends `percent` 100 for week 30, meaning week 3, and later sets 50 from week 10. In week 30 it's back at 100, and the games that lost 205 to 225 in week 29 win 230 to 225. Week 30's can be overwritten, but that has to be remembered at each such change. Should there be a way to delete them?
9. **Canceling a match erases its pending sheets without warning.** Both teams had sent theirs. `DELETE /matches/:id` got 204, and both sheets then got 404, so a mistyped id loses a night's frames. A captain's repeat under the same key still got 201, with the sheet that was gone. Should a match with a pending sheet be harder to cancel?
10. **Restoring a backup revives tokens that have ended since.** A captain's token was replaced after the dump, and got 401. After the restore it confirmed a sheet, and the new one got 401. Should a restore end every token, or README.md say to issue them again?
11. **A team or a bowler can't be renamed or removed.** "Owls", "owls" and "Owls " were taken as three teams, and one that's entered by mistake stays in the standings. Should the secretary be able to mend those?
12. **The crowd in question 6 also needs a lot of memory.** At 520 weeks, 40 requests for the standings at once took the server to 3 GB. With STET_MEMORY=512M, one was answered, but ten at once all got 500 or 503. The server stayed up, and as of week 156 it answered all 40. Should they wait their turn?
