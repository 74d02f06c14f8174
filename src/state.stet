// The stored data. store_rules.stet has the rules that every change to it has to follow.
import time
import server/saved_state { Tx }
import server/store
import ./matches { Match, Players }
import ./names { Id, Name }
import ./player { Player }
import ./rulebook { Edition, Rulebook, Rules }
import ./suspension { Suspension }
import ./team { Team }
import ./wall_time { WallTime }

part store_rules

pub const registrar_role = 1

pub data Club { name: Name }
pub data Lineup { players: Players }

pub data TeamIndexes { club: store.Index<Text> }

pub TeamIndexes is store.Indexes<Text, Team> {
  fn add_keys(edit self, _id: Text, team: Team) { @club.add(team.club) }
}

pub data PlayerIndexes { club: store.Index<Text> }

pub PlayerIndexes is store.Indexes<Text, Player> {
  fn add_keys(edit self, _id: Text, player: Player) {
    for club in player.registration.clubs() { @club.add(club) }
  }
}

pub data MatchIndexes {
  team: store.Index<(Text, WallTime)>,
  player: store.Index<(Text, WallTime)>,
  played: store.Index<WallTime>,
  scheduled: store.Index<(Text, WallTime)>,  // by team
  // A match that was entered twice would serve two matches of a suspension.
  booking: store.Index<(Text, WallTime)>,
}

pub MatchIndexes is store.Indexes<Text, Match> {
  fn add_keys(edit self, _id: Text, game: Match) {
    // A proof can't tell what an index has if a loop here adds to it.
    @team.add((game.home, game.starts))
    @team.add((game.away, game.starts))
    if game.is_on() {
      @booking.add_unique((game.home, game.starts))
      @booking.add_unique((game.away, game.starts))
    }

    if game.status is :scheduled {
      @scheduled.add((game.home, game.starts))
      @scheduled.add((game.away, game.starts))
    }

    if game.status is :played(_) { @played.add(game.starts) }
    add_appearances(edit @player, game)
  }
}

fn add_appearances(edit index: store.Index<(Text, WallTime)>, game: Match) {
  for player in game.players() { index.add((player, game.starts)) }
}

pub data SuspensionIndexes { team: store.Index<Text> }

pub SuspensionIndexes is store.Indexes<(Text, Text), Suspension> {
  fn add_keys(edit self, _key: (Text, Text), suspension: Suspension) {
    claim every team: Text {
      @team.has(team) == ((old @team).has(team) or suspension.names(team))
    }

    for team in suspension.teams() { @team.add(team) }
  }
}

pub type State {
  pub clubs: store.Table<Text, Club> = store.Table(),
  pub coaches: store.Table<Text, Text> = store.Table(),  // each coach's club, by account id
  pub rules_by_season: store.Table<time.Year, Rules> = store.Table(),
  pub teams: store.Table<Text, Team, store.InMemory, TeamIndexes> = store.Table(),
  pub players: store.Table<Text, Player, store.InMemory, PlayerIndexes> = store.Table(),
  pub matches: store.Table<Text, Match, store.InMemory, MatchIndexes> = store.Table(),
  pub lineups: store.Table<(Text, Text), Lineup> = store.Table(),  // by match and team
  // by player and id
  pub suspensions: store.Table<(Text, Text), Suspension, store.InMemory, SuspensionIndexes> =
    store.Table(),
}

pub State is store.Tables

pub const database = saved_state.Database<State>.new()

pub fn State.rulebook(self) -> Rulebook {
  editions = @rules_by_season.all().to_list().map(((season, rules)) => Edition { season, rules })
  Rulebook { editions }
}

// These two are for an id that's known to exist, such as one that's stored in another row.
pub fn State.team(self, id: Str) -> Team { @teams.get(id) else panic("teams are never removed") }

pub fn State.player(self, id: Str) -> Player {
  @players.get(id) else panic("players are never removed")
}

pub fn State.teams_of(self, club: Str) -> List<(Text, Team)> {
  @teams.all_with_key(it => it.club, club).to_list()
}

// The players who are registered or lent to a club on this date or later.
pub fn State.squad(self, club: Str, from: time.Date) -> List<Id> {
  ever = @players.all_with_key(it => it.club, club).keys()
  ever.filter(id => @has_player(club, id, from)).map(id => Id(id))
}

pub fn State.has_player(self, club: Str, player_id: Str, from: time.Date) -> Bool {
  @players.get(player_id) is some(player) and player.registration.has_ties_to(club, from)
}

// The players who have, or once had, a suspension to serve in this team's matches.
pub fn State.suspended_in(self, team: Str) -> List<Id> {
  claim every player: Id {
    every id: Text {
      if @suspensions.row((player, id)) is some(suspension) and suspension.names(team) {
        result.has(player)
      }
    }
  }

  @suspensions.all_with_key(it => it.team, team).keys().map(((player, _)) => Id(player))
}

pub fn State.suspensions_of(self, player: Str) -> List<Suspension> {
  @suspensions.all().under(player).values()
}

// Whether the team belongs to a club that the player has a license or a loan with, on any date.
pub fn State.may_serve_in(self, player_id: Str, team_id: Str) -> Bool {
  @players.get(player_id) is some(player)
    and @teams.get(team_id) is some(team)
    and player.registration.clubs().has(team.club)
}

pub fn State.has_matches(self, team: Str) -> Bool {
  @matches.all_by(it => it.team).under(team).limit(1).count() > 0
}
