// Refuses a field of a request that names a record that isn't stored.
import error
import ./state { State }
import ./team { Team }

pub fn check_club(state: State, id: Str) {
  _ = error.check_field("club", state.clubs.get(id), "isn't a known club")
}

pub fn check_player(state: State, field: Str, id: Str) {
  _ = error.check_field(field, state.players.get(id), "isn't a known player")
}

// Returns the team.
pub fn check_team(state: State, field: Str, id: Str) -> Team {
  error.check_field(field, state.teams.get(id), "isn't a known team")
}
