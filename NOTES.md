# Notes

## Open questions
None.

## What must always hold
1. A postponed match never counts toward a suspension. A suspension is served only in matches that were played without the player, by the team that it was with at that time, and that they could have been picked for. No match counts twice.
2. A player is registered to exactly one club on any date from their first license on. Only a recorded loan lets them play for another, and never for two at once.
3. A coach is told that a player may play exactly when no rule stands in the way: license, club, transfer, age group, category, suspension or matches for a stronger team.
4. When an old match sheet is corrected, every later appearance that depended on it, at its old start or its new one, is checked again, and the registrar is told which verdicts changed.
5. The expected return is the earliest time at which the player could play, if the calendar holds.
6. Only the registrar changes the federation's records, and a coach sees only their own club's players and lineups.
7. A correction to a player's licenses, loans, person or suspensions that changes what was served reports every verdict that it changes.
8. A server that was started with `REGISTRAR_NAME` never serves without a registrar, and from then on there's always at least one. A dismissed one has none of a registrar's rights.
9. A player who's cleared with no warning is still eligible once the sheets are in, if they list nobody beyond the saved lineups, give no new start, and nothing else has changed.
10. A lineup never changes anyone's eligibility, or anything that another club's coach is sent.
11. When a sheet or a correction to a player makes a planned player ineligible, the registrar is told.
12. Once a sheet has given a match a new start, the records are as if the match had been scheduled for that time all along.
13. A refused sheet changes neither the sheet nor the start.
14. Without `replace`, no save changes a suspension's start or takes a team out of a match.
15. A player who's cleared with no warning isn't barred by having played in a team's unreported matches, at their scheduled starts.

## Other rules
- A season's rules stay in force until a later season has its own. A match is judged by the rules of its own season, also when the transfer or the earlier matches were in the season before. Changing the rules reports no changed verdicts, so look at /violations afterward.
- A match can be scheduled only if its season has rules for both teams' age groups, and a team can only be put in an age group that some season has. If those rules are later taken away, the match can still be postponed or canceled, and the team renamed.
- A player's age is the one that they reach in the year in which the season begins.
- A player who's already stored with a birth date in the future is judged by it, and their licenses, loans and suspensions can be edited. A correction to their person has to mend the date. A taken id (409) or an unknown player (404) is refused before the date is.
- A player whose license has expired stays registered to the club, but may not play.
- The wait after a transfer also applies to a loan during it. A first license, a renewal and a loan start no wait.
- A loan includes both of its dates. It can't share a day with another loan, begin before the first license, go to the player's own club, or span a transfer. Meanwhile the player may play only for the borrowing club.
- A bar is a number of matches for stronger teams within a number of days. Only a club's teams in the same age group and category are compared, so playing up an age group bars nobody from their own.
- A bar's `within_days` can be at most 365, and 0 turns the bar off. Rules that were stored with more still apply.
- The day of the match is the last of a bar's `within_days`. Teams of equal rank don't bar each other. Only recorded sheets count toward a bar, and lineups don't. An appearance counts even if the player wasn't eligible for it.
- A suspension is with the team that the registrar names, and then with each team in its `continues`, from that entry's `from` on. What was served earlier stays served. A transfer or a loan doesn't move it. Until it's served the player may play for no team, and no later suspension of theirs is served.
- `continues` has up to ten entries, each with a known team and a `from` that's later than `starts` and than the entry before. Replies leave it out if it's empty, and saving a suspension without it removes it.
- A player could be picked for a match unless `not_in_club`, `wrong_category`, `too_young` or `too_old` applies to that team on that date. No other reason keeps a match from serving a suspension, or from counting toward an expected return. A suspension with a team that the player can't be picked for is accepted.
- A stalled suspension's matches to serve are counted by the sheets from before `at`, and not by the calendar. One isn't listed just because its team has no matches, or because it waits behind another. A page covers 500 suspensions, stalled or not, so send the same `at` with each `cursor`.
- A match that a suspended player takes part in doesn't serve the suspension. Nor does a walkover, which is recorded as canceled. Several suspensions are served one after another, in the order of their starts. The player is free for any match that starts after the last one served, even on the same day.
- Each of a suspension's teams has to belong to a club that the player has a license or a loan with. A correction to a license, a loan or a team's club that would break this is refused, so lift the suspension first, and record it again afterward.
- Eligibility rests only on matches that have a sheet. One whose sheet is overdue can only cause warnings. The expected return supposes that every scheduled match, including one whose sheet is overdue, is played without the player. It's left out if the records and the calendar give no date.
- A sheet may list a player who wasn't eligible. It's refused before the match starts, and for a match that's postponed or canceled.
- A sheet's `starts` becomes the match's start, earlier or later, when it's recorded or corrected. A new start is checked in place of the old: `not_started`, then `no_rules`, then `double_booked`. Those come after `match_is_off`, and before the 400 for an unknown player. A `starts` that's null, or the one that the match has, is like none, so that sheet needs no rules.
- In `changed_verdicts`, an entry for a match that the sheet moved has the new start, even for a player who was taken off. `was` is judged at the old start and `now` at the new, and there's no entry if they're the same. An ineligible player whom the sheet puts on the other side gets an entry for each team, even with the same reasons.
- Apart from its sheet and the start that it gives, a played match can't be edited until the sheet is withdrawn. That makes it scheduled again, at the start that it then has. A team can't have two matches with the same start, unless one is postponed or canceled.
- `taken` for a suspension or a match comes after every other refusal, and also protects a suspension that's been served and a match that's postponed or canceled. A suspension's id is its player's own. `replace` lifts no other refusal, does nothing under an unused id, and is never in a reply.
- A team that has matches can only be renamed. Clubs, teams, players and matches are never deleted.
- Lineups and squads are only for scheduled matches. A lineup is saved even if it has ineligible players. It holds up to 50 players, as does each side of a sheet. It's deleted if its team is taken out of the match.
- A player is planned for a team in a match while they're in its saved lineup and the match is scheduled, even if its sheet is overdue or they're ineligible. If a postponed or canceled match is scheduled again, or a sheet is withdrawn, its lineups count again, at its current start.
- Warnings come only from the club's own lineups, unreported matches and sides of sheets, and refuse nothing. `GET /players/:player/teams` has none. An ineligible player gets them too, but an id that isn't one of the club's own players gets none. A squad judges each player as if they were in that lineup.
- A match counts once toward `may_be_barred`, even if the player is in both of its lineups. The bar is that of the weaker team's match, by its season, and there's none where `no_rules` applies.
- A match is unreported from the minute that it starts. Any of the club's own players may have played in it, even one who wasn't eligible. A match between two of the club's teams counts once toward `sheet_missing`, which names it if either stronger team's side is unreported, even if the player is planned on the other. Unreported matches cause no `would_bar` and no `clash`.
- `would_bar` doesn't name a match where the player is already barred, or is no longer one of the club's own, since they get no `may_be_barred` there.
- A clash's 90 minutes are by the clock, also across midnight and when summer time begins or ends. Two matches for the same team don't clash.
- A club's overview covers up to 31 days, and matches outside them still cause warnings. An empty lineup is `missing`. An overview whose warnings name millions of matches gets 507, so ask for fewer days.
- `changed_lineups` has the reasons as the lineup shows them, so just `not_in_club` for a player who isn't the club's own. It leaves out a change in warnings alone, and the match whose sheet was recorded or withdrawn. Changing the rules or the calendar, or adding a player, reports no changed lineups, so look at the clubs' overviews afterward.
- An account opens nothing until the registrar appoints it, to one club. Anyone can take any free login, even an email address, so the registrar should get it from the coach. A coach who forgets their password joins again under a new name.
- A registrar can dismiss any registrar but themselves. The account is then like one that has just joined, and loses any appointment as a coach that it had. That holds at once, in open sessions and for repeated requests, and a start with its name in `REGISTRAR_NAME` doesn't undo it.
- An empty `REGISTRAR_NAME` is like none. If there's a registrar already, a start with a taken name or a bad `REGISTRAR_PASSWORD` only logs a warning.
- Each id is a player, with a club and suspensions of its own. Nothing stops one person from having two.
- A coach's own players are those who are registered or lent to the club on the date asked about, or later. So a coach can look back to before a player joined the club, and learn of old suspensions. Any other id in a lineup gets just `not_in_club`, whether or not it exists. So does one on the coach's side of a sheet, where only the registrar sees the name and the other reasons.
