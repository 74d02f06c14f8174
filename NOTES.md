# Notes

## Open questions
None.

## What must always hold
1. A postponed match never counts toward a suspension. A suspension is served only in matches that were played without the player, by the team that it was with at that time, and that they could have been picked for. No match counts twice.
2. A player is registered to exactly one club on any date from their first license on. Only a recorded loan lets them play for another, and never for two at once.
3. A coach is told that a player may play exactly when no rule stands in the way: license, club, transfer, age group, category, suspension or bar.
4. A correction to a sheet or to a player's records rechecks every appearance and lineup that depended on it, at a moved match's old start or its new one, and the registrar is told which verdicts changed.
5. The expected return is the earliest time at which the player could play, if the calendar holds.
6. A player who's cleared with no warning is still eligible once the sheets are in, if they keep to the saved lineups and starts and nothing else has changed. Nor does having played in unreported matches, at their scheduled starts, bar them.
7. Only the registrar changes the federation's records, and a coach sees only their own club's players and lineups.
8. A lineup never changes anyone's eligibility, or anything that another club's coach is sent.
9. A server that was started with `REGISTRAR_NAME` never serves without a registrar, and from then on there's always at least one. A dismissed one has none of a registrar's rights.
10. A sheet and its start are saved together or not at all. Once it has moved its match, the records are as if the match had been scheduled for that time all along.
11. Without `replace`, no save changes a suspension's start or takes a team out of a match.

## Other rules
### Seasons and players
- A season's rules stay in force until a later season has its own. A match is judged by the rules of its own season, also when the transfer or the earlier matches were in the season before. A player's age is the one that they reach in the year in which the season begins.
- A match can be scheduled only if its season has rules for both teams' age groups, and a team can only be put in an age group that some season has. If those rules are later taken away, the match can still be postponed, canceled or given a sheet at its own start, and the team renamed.
- A player whose license has expired stays registered to the club, but may not play. The wait after a transfer also applies to a loan during it. A first license, a renewal and a loan start no wait.
- A loan includes both of its dates. It can't share a day with another loan, begin before the first license, go to the player's own club, or span a transfer. Meanwhile the player may play only for the borrowing club.
- A correction to the person of a player who's stored with a future birth date has to mend the date. A taken id (409) or an unknown player (404) is refused before the date is.

### Bars and suspensions
- A bar compares only a club's teams of different rank in the same age group and category, so playing up an age group bars nobody from their own. The day of the match is the last of its `within_days`. An appearance counts even if the player wasn't eligible for it.
- A player could be picked for a match unless `not_in_club`, `wrong_category`, `too_young` or `too_old` applies to that team on that date. No other reason keeps it from serving a suspension, or from counting toward an expected return. A walkover is recorded as canceled, and serves nothing. Several suspensions are served one after another, in the order of their starts. The player is free for any match that starts after the last one served, even on the same day.
- Only `continues` moves a suspension to another team, and what was served earlier stays served. Each `from` has to be later than `starts` and than the one before. Replies leave `continues` out if it's empty, and saving a suspension without it removes it.
- A suspension may be with a team that the player can't be picked for. A correction to a license, a loan or a team's club that would take away their tie to its club is refused, so lift the suspension first, and record it again afterward.
- The expected return supposes that every scheduled match, including one whose sheet is overdue, is played without the player. But whether a suspension has stalled goes by the sheets from before `at`, and one isn't listed just because its team has no matches, or because it waits behind another. A page covers 500 suspensions, stalled or not, so send the same `at` with each `cursor`.

### Matches, sheets and corrections
- A team can't have two matches with the same start, unless one is postponed or canceled. Withdrawing a sheet makes its match scheduled again, and only then can the match be edited.
- A sheet may list a player who wasn't eligible. Its refusals come in this order: `match_is_off` for a match that's postponed or canceled, `not_started`, `no_rules`, `double_booked`, and then 400 for an unknown player. A new start is checked in place of the old, and a `starts` that's null, or the one that the match has, is like none.
- `taken` for a suspension or a match comes after every other refusal, and also protects a suspension that's been served and a match that's postponed or canceled. A suspension's id is its player's own. `replace` lifts no other refusal, does nothing under an unused id, and is never in a reply.
- `changed_verdicts` and `changed_lineups` are in the order of their starts. For a match that moved, `was` is judged at the old start and `now` at the new, and there's no entry if they're the same. An ineligible player whom a sheet puts on the other side gets an entry for each team, even with the same reasons.
- `changed_lineups` has the reasons as the lineup shows them. It leaves out a change in warnings alone, and the match whose sheet was edited. Changing the rules or the calendar, or adding a player, reports nothing, so look at /violations and the clubs' overviews afterward.

### Lineups and warnings
- Lineups and squads are only for scheduled matches. A lineup is saved even if it has ineligible players. It holds up to 50, as does each side of a sheet. It counts again, at the match's current start, if the match is scheduled again or its sheet is withdrawn.
- Warnings come only from the club's own lineups, unreported matches and sides of sheets. An ineligible player gets them too, but an id that isn't one of the club's own players gets none. A squad judges each player as if they were in that lineup.
- A warning goes by the bar of the weaker team's match, by its season, and there's none where `no_rules` applies. A match between two of the club's teams counts once. `sheet_missing` names it if either stronger team's side is unreported, even if the player is planned on the other. Any of the club's own players may have played in an unreported match, even one who wasn't eligible.
- A clash's 90 minutes are by the clock, also across midnight and when summer time begins or ends.
- Matches outside an overview's dates still cause warnings in it, and an empty lineup is `missing`. An overview whose warnings name millions of matches gets 507, so ask for fewer days.

### Accounts
- An account opens nothing until the registrar appoints it, to one club. Anyone can take any free login, even an email address, so the registrar should get it from the coach. A coach who forgets their password joins again under a new name.
- A registrar's dismissal holds at once, in open sessions and for repeated requests, and a start with that name in `REGISTRAR_NAME` doesn't undo it. An empty name there is like none. If there's a registrar already, a start with a taken name or a bad password only logs a warning.
- A coach's own players are those who are registered or lent to the club on the date asked about, or later. So a coach can look back to before a player joined the club, and learn of old suspensions. Any other id in a lineup gets just `not_in_club`, whether or not it exists. So does one on the coach's side of a sheet, where only the registrar sees the name and the other reasons.
