// Gathers from the store what a verdict depends on.
import ./eligibility { Career }
import ./state { State }

pub fn load(state: State, player_id: Str) -> Career {
  Career { player: state.players.get(player_id) else panic("players are never removed") }
}
