// Gathers from the store what a verdict depends on.
import ./eligibility { Appearance, Career }
import ./names { Id }
import ./rulebook { Rulebook }
import ./state { State }
import ./suspension { Fixture, Sentence, Suspension }
import ./wall_time { WallTime }

// Returns a career that can be judged at `from` or any later time. It leaves out the appearances
// that are too old to matter by then.
pub fn load(state: State, rulebook: Rulebook, player_id: Id, from: WallTime) -> Career {
  since = from.date.plus_days(-rulebook.longest_window()) else wall_time.earliest.date
  Career {
    player: state.player(player_id),
    appearances: appearances_since(state, player_id, WallTime { date: since }),
    terms: suspension.serve(sentences(state, player_id)),
  }
}

fn appearances_since(state: State, player_id: Id, since: WallTime) -> List<Appearance> {
  var found = List<Appearance>()
  for row in state.matches.all_by(it => it.player).under(player_id).from((player_id, since)) {
    game = row.value()
    team_id = game.team_of(player_id) else panic("the index only has players who are on the sheet")
    found.push(Appearance {
      match_id: row.key(),
      team_id,
      team: state.team(team_id),
      starts: game.starts,
    })
  }

  found
}

// Returns a player's suspensions in the order in which they're served, which is that of their
// starts, and then of their ids.
pub fn sentences(state: State, player_id: Id) -> List<Sentence> {
  var found = state.suspensions.all().under(player_id).to_list().map((((_, id), ban)) => {
    Sentence { id, suspension: ban, fixtures: fixtures_for(state, player_id, ban) }
  })

  found.sort_by(sentence => sentence.suspension.starts)
  found
}

fn fixtures_for(state: State, player_id: Id, ban: Suspension) -> List<Fixture> {
  var found = List<Fixture>()
  for row in state.matches.all_by(it => it.team).under(ban.team).from((ban.team, ban.starts)) {
    found.push(suspension.fixture_for(player_id, row.key(), row.value()))
  }

  found
}
