# Notes

## Open questions
SPEC.md doesn't settle these. Each has the answer that the program uses until the owner says otherwise.

- **What is "playing repeatedly for a stronger team"?** A number of matches within a number of days, both set by the registrar. A rule such as "both of the first team's last two matches" can't be expressed.
- **Does playing up an age group bar a player from their own?** No. Only a club's teams in the same age group and category are compared.
- **Whose matches serve a suspension?** Those of one team, which the registrar names. That doesn't change with a transfer or a loan. Meanwhile the player may play for no team.
- **May a player on loan also play for their own club?** No, only for the borrowing club.
- **Does a walkover serve a suspension?** No. It's recorded as canceled, since it wasn't played.

## What must always hold
1. A postponed match never counts toward a suspension. Only a match that was played, without the player, does.
2. A player is registered to exactly one club on any date from their first license on. Only a recorded loan lets them play for another, and never for two at once.
3. A coach is told that a player may play exactly when no rule stands in the way: license, club, transfer, age group, category, suspension or matches for a stronger team.
4. When an old match sheet is corrected, every later appearance that depended on it is checked again, and the registrar is told which verdicts changed.
5. The expected return is the earliest time at which the player could play, if the calendar holds.
6. Only the registrar changes the federation's records, and a coach sees only their own club's players and lineups.
