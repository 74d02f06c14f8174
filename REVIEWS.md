# Reviews

## 2027-01-07, at 519d03f
**No bug found.**

### Tried, on the built server
- A separate model, written from NOTES.md, on 500 random federations of 220 steps each. They had
  tied starts, a change of season, transfers, loans, continued suspensions, and sheets that were
  moved or withdrawn. Verdicts, returns, warnings, overviews, violations and both lists of changes
  all agreed.
- Malformed times, the years 0 and 9999, the largest numbers, odd logins and names, and paging
  through 450 matches with one start.
- A stranger, an unappointed account, a rival coach, and a repeat by a coach who has changed club.
- 100 races of two sheets for one start, a kill while writing, a second server on the same data, and
  a data file cut short.
- 400 clubs, 80,000 players and 44,000 matches, where each sheet and each timed read took under
  10 ms. With the same 50 players in all 1,600 of a club's lineups, the slowest write took 0.7 s.

### For the owner to decide
Each of these was seen, and is how the notes or the server library say that it works. The bar is 2
matches in 21 days, and the likeliest harm comes first.

1. **Overdue sheets clear a barred player with no warning.** gog-1's matches on 2 and 5 January have
   no lineups, and no sheets yet. Ida played in both, but gog-2's lineup for 9 January clears her.
   When the sheets come in, only the registrar is told. Should a coach be told that a stronger
   team's sheets are missing?
2. **Moving a scheduled match can spoil its lineup, and nobody is told.** Ida is cleared for gog-2 on
   6 February. `PUT /matches/:id` moves that to 10 January, where she's barred, and its reply doesn't
   say so. New rules report nothing either.
3. **A transfer can leave a suspension that never ends.** Eva has one match to serve with gog-1, and
   moves to fif. She stays `suspended`, with no expected return, until the registrar adds
   `continues`. The transfer's reply doesn't mention it.
4. **A suspension is over a minute after its last match begins.** gog-1 plays without Lea at 14:00,
   and she's eligible on gog-2's sheet at 14:30. A player whose license has expired serves too.
5. **Records that can't be true are accepted.** One match entered twice, at 14:00 and 14:01, serves
   two matches of a suspension. A player can be on two sheets with the same start, with nothing
   reported. A suspended player is cleared under a second id with the same name and birth date.
6. **A team's rank can't change once it has a match** (`team_in_use`). So a wrong rank, which decides
   who is barred, stays wrong for the matches that were played.
7. **A coach can learn of a suspension from before the player joined,** by an earlier `at`.
8. **The server can run with no registrar.** Start it without `REGISTRAR_NAME`, join as `registrar`,
   and restart with that name. It logs a warning and serves, and `GET /registrars` gets 403. Rule 8
   in NOTES.md doesn't allow for this. The warning says to start with a new name.
9. **A data file that's cut short after a kill opens with what's left,** here 184 of 500 clubs. The
   log mentions only a torn last line. After a clean stop, the server refuses to start on such a file.
10. **The largest replies can be lost.** A sheet's report of over 1 MiB isn't sent again when the
    request is repeated with its `Idempotency-Key` (409). A month's overview of those 1,600 lineups
    gets 507 if the bar is 365 days. Both took far more lineups for each player than a club would save.

## 2027-01-07, at 4550e2a
**No bug found.** This one looked where the review above didn't.

### Tried, on the built server
- Upgrades. 24 random federations were saved by the builds at 6a00d84, 397bb15 and b77d03f, alone and
  in turn, and stopped cleanly or killed. Today's build gave the same answers on their data as on data
  of its own. An old bar of 2^56 days still applies, and going back to before `continues` is refused.
- Eight callers at once, with 32,000 requests in all, most of them to sheets, the calendar, licenses,
  loans and suspensions. Their `changed_verdicts` added up to exactly the final violations.
- Changing a password, logging out, and old tokens after a kill. Logins that differ in case or accents,
  another caller's `Idempotency-Key`, guessed passwords, and two registrars dismissing each other.
- Misspelled, doubled and null fields, other encodings, odd paths, 3,000 damaged cursors, and
  README.md's example.
- Data reached through a link, with a flipped bit, replaced or removed while in use, and unable to
  grow. Damaged data is refused at the start. Data that can't grow gets 507, and loses nothing.
- A club with 8,000 players, 42 teams, 21 seasons and 660 suspensions, about a quarter of them of
  10,000 matches. Alone, each timed write took at most 0.5 s, and a current squad 0.4 s. The slowest
  reads were the teams of a player with 60 suspensions (4 s), and a squad of 20 years ago (8 s).

### For the owner to decide
These add to the ten above. Each was seen, and is how the notes or the server library say that it
works, or is something that they leave open. The likeliest harm comes first.

11. **A youth player who outgrows her team stays suspended.** Mia, born in 2011, gets one match with
    gog-u15 (`max_age` 14) after its last match in April 2026. Next season she's too old for it. She
    sits out eight matches each of gog-u15 and gog-u17, and in January is still `suspended`, with no
    expected return. Unlike in 3, no record was edited, so no reply could tell the registrar. No route
    lists the suspensions that need `continues`, and this can happen every summer.
12. **A reused id replaces a record, and the reply doesn't say so.** Ida has three matches to serve
    under `red-card`, the id in README.md. A second card of one match under that id leaves her just
    one. A new match under a scheduled match's id replaces it, and deletes the lineups of the teams
    that it takes out. Putting the match back doesn't restore them. `If-None-Match: *` is ignored.
13. **A birth date in the future is accepted.** A player born on 2062-01-01, a slip for 1962, is
    cleared for gog-u17, which has only a `max_age`.
14. **`/healthz` says `ok` while nothing can be saved.** Replace the data file or remove its folder
    while the server runs. Writes then get 503, but reads and `/healthz` get 200, so a monitor sees
    nothing. README.md doesn't say how to back up or restore.
15. **A player can be refused for a match and expected back in that same match.** Ida has one match
    to serve, and gog-1 plays on 10 and 11 February. The lineup for the 11th says `suspended`, with
    that match as `first_match`. She's cleared only once the registrar has entered the 10th's sheet,
    which a weekend may not leave time for.
16. **A misspelled query is ignored.** `GET /players/ida/teams?date=2027-02-01` answers for now, which
    only the reply's `at` shows. A misspelled field in a body gets 400.
