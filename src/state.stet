// The stored data, and the rules that every change to it has to follow.
import time
import server/saved_state { Tx }
import server/store
import ./matches { Match, Players }
import ./names { Id, Name }
import ./player { Player }
import ./rulebook { Edition, Rulebook, Rules }
import ./suspension { Suspension }
import ./team { Team }
import ./wall_time { WallTime }

pub const registrar_role = 1

pub data Club { name: Name }
pub data Lineup { players: Players }

pub data TeamIndexes { club: store.Index<Text> }

pub TeamIndexes is store.Indexes<Text, Team> {
  fn add_keys(edit self, _id: Text, team: Team) { @club.add(team.club) }
}

pub data PlayerIndexes { club: store.Index<Text> }

pub PlayerIndexes is store.Indexes<Text, Player> {
  fn add_keys(edit self, _id: Text, player: Player) {
    for club in player.registration.clubs() { @club.add(club) }
  }
}

pub data MatchIndexes {
  team: store.Index<(Text, WallTime)>,
  player: store.Index<(Text, WallTime)>,
  played: store.Index<WallTime>,
  scheduled: store.Index<(Text, WallTime)>,  // by team
  // A match that was entered twice would serve two matches of a suspension.
  booking: store.Index<(Text, WallTime)>,
}

pub MatchIndexes is store.Indexes<Text, Match> {
  fn add_keys(edit self, _id: Text, game: Match) {
    // A proof can't tell what an index has if a loop here adds to it.
    @team.add((game.home, game.starts))
    @team.add((game.away, game.starts))
    if game.is_on() {
      @booking.add_unique((game.home, game.starts))
      @booking.add_unique((game.away, game.starts))
    }

    if game.status is :scheduled {
      @scheduled.add((game.home, game.starts))
      @scheduled.add((game.away, game.starts))
    }

    if game.status is :played(_) { @played.add(game.starts) }
    add_appearances(edit @player, game)
  }
}

fn add_appearances(edit index: store.Index<(Text, WallTime)>, game: Match) {
  for player in game.players() { index.add((player, game.starts)) }
}

pub data SuspensionIndexes { team: store.Index<Text> }

pub SuspensionIndexes is store.Indexes<(Text, Text), Suspension> {
  fn add_keys(edit self, _key: (Text, Text), suspension: Suspension) {
    claim every team: Text {
      @team.has(team) == ((old @team).has(team) or suspension.names(team))
    }

    for team in suspension.teams() { @team.add(team) }
  }
}

pub type State {
  pub clubs: store.Table<Text, Club> = store.Table(),
  pub coaches: store.Table<Text, Text> = store.Table(),  // each coach's club, by account id
  pub rules_by_season: store.Table<time.Year, Rules> = store.Table(),
  pub teams: store.Table<Text, Team, store.InMemory, TeamIndexes> = store.Table(),
  pub players: store.Table<Text, Player, store.InMemory, PlayerIndexes> = store.Table(),
  pub matches: store.Table<Text, Match, store.InMemory, MatchIndexes> = store.Table(),
  pub lineups: store.Table<(Text, Text), Lineup> = store.Table(),  // by match and team
  // by player and id
  pub suspensions: store.Table<(Text, Text), Suspension, store.InMemory, SuspensionIndexes> =
    store.Table(),
}

pub State is store.Tables

pub const database = saved_state.Database<State>.new()

pub fn State.rulebook(self) -> Rulebook {
  editions = @rules_by_season.all().to_list().map(((season, rules)) => Edition { season, rules })
  Rulebook { editions }
}

// These two are for an id that's known to exist, such as one that's stored in another row.
pub fn State.team(self, id: Str) -> Team { @teams.get(id) else panic("teams are never removed") }

pub fn State.player(self, id: Str) -> Player {
  @players.get(id) else panic("players are never removed")
}

pub fn State.teams_of(self, club: Str) -> List<(Text, Team)> {
  @teams.all_with_key(it => it.club, club).to_list()
}

// The players who are registered or lent to a club on this date or later.
pub fn State.squad(self, club: Str, from: time.Date) -> List<Id> {
  ever = @players.all_with_key(it => it.club, club).keys()
  ever.filter(id => @has_player(club, id, from)).map(id => Id(id))
}

pub fn State.has_player(self, club: Str, player_id: Str, from: time.Date) -> Bool {
  @players.get(player_id) is some(player) and player.registration.has_ties_to(club, from)
}

// The players who have, or once had, a suspension to serve in this team's matches.
pub fn State.suspended_in(self, team: Str) -> List<Id> {
  claim every player: Id {
    every id: Text {
      if @suspensions.row((player, id)) is some(suspension) and suspension.names(team) {
        result.has(player)
      }
    }
  }

  @suspensions.all_with_key(it => it.team, team).keys().map(((player, _)) => Id(player))
}

pub fn State.suspensions_of(self, player: Str) -> List<Suspension> {
  @suspensions.all().under(player).values()
}

// Whether the team belongs to a club that the player has a license or a loan with, on any date.
pub fn State.may_serve_in(self, player_id: Str, team_id: Str) -> Bool {
  @players.get(player_id) is some(player)
    and @teams.get(team_id) is some(team)
    and player.registration.clubs().has(team.club)
}

pub fn State.has_matches(self, team: Str) -> Bool {
  @matches.all_by(it => it.team).under(team).limit(1).count() > 0
}

pub State is saved_state.Stored {
  keeps_members = true

  fn rules(before: State, after: State, edit tx: Tx) {
    // A new table won't compile until it's listed here.
    State { clubs, coaches, rules_by_season, teams, players, matches, lineups, suspensions } = after

    records_untouched = clubs.all_changes(before.clubs, (_, _, _) => false)
      and coaches.all_changes(before.coaches, (_, _, _) => false)
      and rules_by_season.all_changes(before.rules_by_season, (_, _, _) => false)
      and teams.all_changes(before.teams, (_, _, _) => false)
      and players.all_changes(before.players, (_, _, _) => false)
      and matches.all_changes(before.matches, (_, _, _) => false)
      and suspensions.all_changes(before.suspensions, (_, _, _) => false)
    is_registrar = tx.role >= registrar_role
    kept_records = tx.keeps_rule(
      "only the registrar changes the federation's records",
      is_registrar or records_untouched,
    )
    proved require kept_records

    // This is only guarded, since a proof doesn't know that a change begins with no new roles.
    by_another = tx.members.new_roles().all(it => {
      it.role >= registrar_role
        or (tx.members.get(tx.user_id) is some(caller)
          and caller.role >= registrar_role
          and not coaches.has(it.id))
    })

    tx.guard_rule("a registrar is dismissed by one who remains, and isn't left a coach", by_another)

    own_lineups = lineups.all_changes(before.lineups, ((_, team), _, _) => {
      before.coaches.get(tx.user_id) is some(club) and before.teams.get(team)?.club == club
    })

    kept_own_lineups =
      tx.keeps_rule("a coach changes only their own club's lineups", is_registrar or own_lineups)
    proved require kept_own_lineups

    none_inherited = matches.all_changes(before.matches, (id, old_match, new_match) => {
      was = old_match else return true
      now = new_match else return true
      [was.home, was.away, now.home, now.away].all(
        team => (was.has_team(team) and now.has_team(team)) or not lineups.has((id, team))
      )
    })

    kept_none_inherited =
      tx.keeps_rule("a team that enters or leaves a match has no lineup for it", none_inherited)
    proved require kept_none_inherited

    sheets_fit = matches.all_changes(before.matches, (_, old_match, new_match) => {
      new_match?.status is not some(:played(_))
        or old_match?.status is some(:scheduled | :played(_))
    })

    kept_sheets_fit = tx.keeps_rule("only a scheduled match can become a played one", sheets_fit)
    proved require kept_sheets_fit

    // Any other edit would change later verdicts, and only a sheet's own routes recheck those.
    played_stays = matches.all_changes(before.matches, (_, old_match, new_match) => {
      was = old_match else return true
      if was.status is not :played(_) { return true }
      now = new_match else return false
      now == Match { ..was, status: :scheduled }
        or (now.status is :played(_)
          and Match { ..now, status: was.status, starts: was.starts } == was)
    })

    kept_played_stays = tx.keeps_rule(
      "a played match only changes its sheet, and the start that it gives",
      played_stays,
    )
    proved require kept_played_stays

    only_renamed = teams.all_changes(before.teams, (id, old_team, new_team) => {
      was = old_team else return true
      not before.has_matches(id)
        or (new_team is some(now) and Team { ..was, name: now.name } == now)
    })

    kept_only_renamed = tx.keeps_rule("a team that has matches can only be renamed", only_renamed)
    proved require kept_only_renamed

    // An edit to any of three tables can break this. A suspension that's older than the rule may
    // break it already, and that mustn't block other edits.
    suspensions_fit = suspensions.all_changes(
      before.suspensions,
      ((player, _), _, new_suspension) => {
        suspension = new_suspension else return true
        suspension.teams().all(team => after.may_serve_in(player, team))
      },
    )

    players_fit = players.all_changes(before.players, (player, _, _) => {
      after.suspensions_of(player)
        .all(suspension => suspension.teams().all(team => keeps_tie(before, after, player, team)))
    })

    teams_fit = teams.all_changes(before.teams, (team, _, _) => {
      after.suspended_in(team).all(player => keeps_tie(before, after, player, team))
    })

    kept_suspensions_fit = tx.keeps_rule(
      "a suspension stays with a club that the player has been with",
      suspensions_fit and players_fit and teams_fit,
    )
    proved require kept_suspensions_fit

    // A date that's older than the rule may break it already, and that mustn't block other edits.
    all_born = players.all_new_values(
      before.players,
      player => player.person.born,
      born => born <= wall_time.in_denmark(tx.now).date,
    )

    kept_all_born = tx.keeps_rule("no player is given a birth date after today", all_born)
    proved require kept_all_born

    none_deleted = clubs.all_changes(before.clubs, (_, _, club) => club is not none)
      and teams.all_changes(before.teams, (_, _, team) => team is not none)
      and players.all_changes(before.players, (_, _, player) => player is not none)
      and matches.all_changes(before.matches, (_, _, game) => game is not none)
    kept_none_deleted = tx.keeps_rule("no club, team, player or match is deleted", none_deleted)
    proved require kept_none_deleted
  }
}

fn keeps_tie(before: State, after: State, player: Str, team: Str) -> Bool {
  after.may_serve_in(player, team) or not before.may_serve_in(player, team)
}
