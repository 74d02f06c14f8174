// The rules that every change to the stored data has to follow. A route refuses a bad request
// itself, so these are for the day that one has a bug. Each is checked on every change, and
// `proved require` also asks for a proof that no route can break it. That line only works in
// `rules`.
part of state

pub State is saved_state.Stored {
  keeps_members = true

  fn rules(before: State, after: State, edit tx: Tx) {
    kept_records = tx.keeps_rule(
      "only the registrar changes the federation's records",
      only_registrar_changes_records(before, after, tx),
    )
    proved require kept_records

    // This is only guarded, since a proof doesn't know that a change begins with no new roles.
    tx.guard_rule(
      "a registrar is dismissed by one who remains, and isn't left a coach",
      dismissals_leave_a_registrar(after, tx),
    )

    kept_lineups = tx.keeps_rule(
      "a coach changes only their own club's lineups",
      coach_changes_only_own_lineups(before, after, tx),
    )
    proved require kept_lineups

    kept_swaps = tx.keeps_rule(
      "a team that enters or leaves a match has no lineup for it",
      swapped_teams_have_no_lineups(before, after),
    )
    proved require kept_swaps

    kept_sheets = tx.keeps_rule(
      "only a scheduled match can become a played one",
      only_scheduled_matches_are_played(before, after),
    )
    proved require kept_sheets

    kept_played = tx.keeps_rule(
      "a played match only changes its sheet, and the start that it gives",
      played_matches_change_only_by_sheet(before, after),
    )
    proved require kept_played

    kept_teams = tx.keeps_rule(
      "a team that has matches can only be renamed",
      teams_with_matches_are_only_renamed(before, after),
    )
    proved require kept_teams

    kept_ties = tx.keeps_rule(
      "a suspension stays with a club that the player has been with",
      suspensions_keep_their_ties(before, after),
    )
    proved require kept_ties

    kept_births = tx.keeps_rule(
      "no player is given a birth date after today",
      no_birth_date_is_after_today(before, after, tx),
    )
    proved require kept_births

    kept_rows = tx.keeps_rule(
      "no club, team, player or match is deleted",
      no_club_team_player_or_match_is_deleted(before, after),
    )
    proved require kept_rows
  }
}

fn only_registrar_changes_records(before: State, after: State, tx: Tx) -> Bool {
  // A new table won't compile until it's listed here.
  State { clubs, coaches, rules_by_season, teams, players, matches, suspensions, lineups: _ } =
    after
  tx.role >= registrar_role
    or (clubs.all_changes(before.clubs, (_, _, _) => false)
      and coaches.all_changes(before.coaches, (_, _, _) => false)
      and rules_by_season.all_changes(before.rules_by_season, (_, _, _) => false)
      and teams.all_changes(before.teams, (_, _, _) => false)
      and players.all_changes(before.players, (_, _, _) => false)
      and matches.all_changes(before.matches, (_, _, _) => false)
      and suspensions.all_changes(before.suspensions, (_, _, _) => false))
}

fn dismissals_leave_a_registrar(after: State, tx: Tx) -> Bool {
  tx.members.new_roles().all(it => {
    it.role >= registrar_role
      or (tx.members.get(tx.user_id) is some(caller)
        and caller.role >= registrar_role
        and not after.coaches.has(it.id))
  })
}

fn coach_changes_only_own_lineups(before: State, after: State, tx: Tx) -> Bool {
  tx.role >= registrar_role or after.lineups.all_changes(before.lineups, ((_, team), _, _) => {
    before.coaches.get(tx.user_id) is some(club) and before.teams.get(team)?.club == club
  })
}

fn swapped_teams_have_no_lineups(before: State, after: State) -> Bool {
  after.matches.all_changes(before.matches, (id, old_match, new_match) => {
    was = old_match else return true
    now = new_match else return true
    [was.home, was.away, now.home, now.away].all(
      team => (was.has_team(team) and now.has_team(team)) or not after.lineups.has((id, team))
    )
  })
}

fn only_scheduled_matches_are_played(before: State, after: State) -> Bool {
  after.matches.all_changes(before.matches, (_, old_match, new_match) => {
    new_match?.status is not some(:played(_)) or old_match?.status is some(:scheduled | :played(_))
  })
}

// Any other edit would change later verdicts, and only a sheet's own routes recheck those.
fn played_matches_change_only_by_sheet(before: State, after: State) -> Bool {
  after.matches.all_changes(before.matches, (_, old_match, new_match) => {
    was = old_match else return true
    if was.status is not :played(_) { return true }
    now = new_match else return false
    now == Match { ..was, status: :scheduled }
      or (now.status is :played(_)
        and Match { ..now, status: was.status, starts: was.starts } == was)
  })
}

fn teams_with_matches_are_only_renamed(before: State, after: State) -> Bool {
  after.teams.all_changes(before.teams, (id, old_team, new_team) => {
    was = old_team else return true
    not before.has_matches(id) or (new_team is some(now) and Team { ..was, name: now.name } == now)
  })
}

// An edit to any of three tables can break this. A suspension that's older than the rule may break
// it already, and that mustn't block other edits.
fn suspensions_keep_their_ties(before: State, after: State) -> Bool {
  saved_suspensions_have_ties(before, after)
    and edited_players_keep_ties(before, after)
    and edited_teams_keep_ties(before, after)
}

fn saved_suspensions_have_ties(before: State, after: State) -> Bool {
  after.suspensions.all_changes(before.suspensions, ((player, _), _, new_suspension) => {
    suspension = new_suspension else return true
    suspension.teams().all(team => after.may_serve_in(player, team))
  })
}

fn edited_players_keep_ties(before: State, after: State) -> Bool {
  after.players.all_changes(before.players, (player, _, _) => {
    after.suspensions_of(player)
      .all(it => it.teams().all(team => keeps_tie(before, after, player, team)))
  })
}

fn edited_teams_keep_ties(before: State, after: State) -> Bool {
  after.teams.all_changes(before.teams, (team, _, _) => {
    after.suspended_in(team).all(player => keeps_tie(before, after, player, team))
  })
}

fn keeps_tie(before: State, after: State, player: Str, team: Str) -> Bool {
  after.may_serve_in(player, team) or not before.may_serve_in(player, team)
}

// A date that's older than the rule may break it already, and that mustn't block other edits.
fn no_birth_date_is_after_today(before: State, after: State, tx: Tx) -> Bool {
  after.players.all_new_values(
    before.players,
    player => player.person.born,
    born => born <= wall_time.in_denmark(tx.now).date,
  )
}

fn no_club_team_player_or_match_is_deleted(before: State, after: State) -> Bool {
  after.clubs.all_changes(before.clubs, (_, _, club) => club is not none)
    and after.teams.all_changes(before.teams, (_, _, team) => team is not none)
    and after.players.all_changes(before.players, (_, _, player) => player is not none)
    and after.matches.all_changes(before.matches, (_, _, game) => game is not none)
}
