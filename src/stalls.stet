// When a suspension has stalled: it has matches to serve, but its team's matches can't serve it.
import ./careers
import ./eligibility { can_be_picked }
import ./names { Id }
import ./state { State }
import ./suspension { Term }
import ./wall_time { WallTime }

// Returns the team that the suspension is with at this time, if it's stalled then.
pub fn stalled_with(state: State, player: Id, term: Term, at: WallTime) -> Id? {
  claim every team: Id {
    (result == team)
      == (eligibility.is_suspended([term], at)
        and term.suspension.is_with(team, at)
        and not careers.is_candidate(player, team, at, state))
  }

  if term.matches_left(at) == 0 { return none }
  team = term.suspension.stint_from(at).team
  if can_be_picked(state.player(player), state.rulebook(), state.team(team), at) { return none }
  team
}
