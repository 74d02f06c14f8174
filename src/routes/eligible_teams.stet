// The route that says which teams a player may appear for.
import error
import format
import json { Json }
import server/http { Request, SignedIn }
import server/verbs { Verbs }
import /src/access
import /src/names { Id }
import /src/state { database }
import /src/verdicts { Verdict, verdict_for }
import /src/wall_time { WallTime }

pub fn add_routes(edit router: http.Router<Text>) {
  router.read("GET /players/:player/teams", list_teams)
}

data Wanted is http.Query { at: WallTime? = none }
data TeamVerdict is Json { team: Text, verdict: format.Flat<Verdict> }
data TeamVerdicts is Json { at: WallTime, teams: List<TeamVerdict> }

fn list_teams(
  caller: SignedIn<Text>,
  request: Request,
  player: Id,
  wanted: Wanted,
) -> TeamVerdicts {
  at = wanted.at else wall_time.in_denmark(Clock.now())
  database.read(request, state => {
    viewer = access.viewer_for(state, caller)
    registration = error.found(state.players.get(player)).registration
    clubs = registration.clubs()
      .filter(club => viewer.acts_for(club) and registration.has_ties_to(club, at.date))

    // Another club's player looks the same as one who doesn't exist.
    if clubs.is_empty() { fail error.not_found() }

    rulebook = state.rulebook()
    teams = clubs.flat_map(club => state.teams_of(club)).map(((team, _)) => {
      TeamVerdict { team, verdict: format.Flat(verdict_for(state, rulebook, player, team, at)) }
    })

    TeamVerdicts { at, teams }
  })
}
