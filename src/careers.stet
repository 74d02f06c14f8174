// Gathers from the store what a verdict depends on.
import ./eligibility { Appearance, Career }
import ./rulebook { Rulebook }
import ./state { State }
import ./wall_time { WallTime }

// Returns a career that can be judged at `from` or any later time. It leaves out the appearances
// that are too old to matter by then.
pub fn load(state: State, rulebook: Rulebook, player_id: Str, from: WallTime) -> Career {
  player = state.players.get(player_id) else panic("players are never removed")
  since = from.date.plus_days(-rulebook.longest_window()) else wall_time.earliest.date
  Career { player, appearances: appearances_since(state, player_id, WallTime { date: since }) }
}

fn appearances_since(state: State, player_id: Str, since: WallTime) -> List<Appearance> {
  var found = List<Appearance>()
  for row in state.matches.all_by(it => it.player).under(player_id).from((player_id, since)) {
    game = row.value()
    team_id = game.team_of(player_id) else panic("the index only has players who are on the sheet")
    found.push(Appearance {
      match_id: row.key(),
      team_id,
      team: state.team(team_id),
      starts: game.starts,
    })
  }

  found
}
