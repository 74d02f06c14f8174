// Gathers from the store what a verdict depends on, and no more, since a career can be decades
// long.
import ./eligibility { Appearance, Career }
import ./names { Id }
import ./rulebook { Rulebook }
import ./state { State }
import ./suspension { Fixture, Sentence, Suspension }
import ./wall_time { WallTime }

// Returns a career that can be judged at any time from `from` to `through`.
pub fn load(
  state: State,
  rulebook: Rulebook,
  player_id: Id,
  from: WallTime,
  through: WallTime,
) -> Career {
  since = from.date.plus_days(-rulebook.longest_window()) else wall_time.earliest.date
  Career {
    player: state.player(player_id),
    appearances: appearances(state, player_id, WallTime { date: since }, through),
    terms: suspension.serve(sentences(state, player_id)),
  }
}

fn appearances(state: State, player_id: Id, from: WallTime, through: WallTime) -> List<Appearance> {
  var found = List<Appearance>()
  played = state.matches.all_by(it => it.player)
  for row in played.from((player_id, from)).through((player_id, through)) {
    game = row.value()
    team_id = game.team_of(player_id) else panic("the index only has players who are on the sheet")
    found.push(Appearance {
      match_id: row.key(),
      team_id,
      team: state.team(team_id),
      starts: game.starts,
    })
  }

  found
}

// Returns a player's suspensions in the order in which they're served, which is that of their
// starts, and then of their ids.
pub fn sentences(state: State, player_id: Id) -> List<Sentence> {
  bans = state.suspensions.all().under(player_id).to_list().sorted_by(((_, ban)) => ban.starts)
  var found = List<Sentence>(), taken_through = wall_time.earliest
  for ((_, id), ban) in bans {
    fixtures = fixtures_for(state, player_id, ban, taken_through)
    if fixtures.last() is some(last) { taken_through = max(taken_through, last.starts) }
    found.push(Sentence { id, suspension: ban, fixtures })
  }

  found
}

// Stops once there are enough matches to serve the suspension, even if earlier suspensions take
// every one up to `taken_through`.
fn fixtures_for(
  state: State,
  player_id: Id,
  ban: Suspension,
  taken_through: WallTime,
) -> List<Fixture> {
  var found = List<Fixture>(), free = 0
  for row in state.matches.all_by(it => it.team).under(ban.team).from((ban.team, ban.starts)) {
    if free == ban.matches { break }
    fixture = suspension.fixture_for(player_id, row.key(), row.value())
    if fixture.outcome is :sat_out and fixture.starts > taken_through { free += 1 }
    found.push(fixture)
  }

  found
}
