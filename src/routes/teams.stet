// The routes for a club's teams.
import error
import format
import json { Json }
import server/http { Request, Response, SignedIn, Staff }
import server/verbs { Verbs }
import /src/access
import /src/known
import /src/names { Id }
import /src/state { database }
import /src/team { Team }

pub fn add_routes(edit router: http.Router<Text>) {
  router.read("GET /clubs/:club/teams", list_teams)

  // allow(mass-assignment): the registrar sets every field of a team.
  router.write("PUT /teams/:team", save_team)
}

data TeamView is Json { id: Text, team: format.Flat<Team> }
data TeamList is Json { teams: List<TeamView> }

fn list_teams(caller: SignedIn<Text>, request: Request, club: Id) -> TeamList {
  database.read(request, state => {
    _ = access.viewer_for(state, caller)
    _ = error.found(state.clubs.get(club))
    teams = state.teams_of(club).map(((id, team)) => TeamView { id, team: format.Flat(team) })
    TeamList { teams }
  })
}

fn save_team(registrar: Staff<Text>, request: Request, team: Id, input: Team) -> Response {
  database.write(request, registrar, (state, _) => {
    known.check_club(state, input.club)
    if state.teams.get(team)?.age_group != input.age_group {
      edition = state.rulebook().editions.find_where(it => it.rules.age_groups.has(input.age_group))
      _ = error.check_field("age_group", edition, "isn't in any season's rules")
    }

    // Any other edit would change old verdicts behind the registrar's back.
    if state.teams.get(team) is some(stored)
        and Team { ..stored, name: input.name } != input
        and state.has_matches(team) {
      fail error.conflict("a team that has matches can only be renamed", code: "team_in_use")
    }

    if state.teams.get(team)?.club != input.club
        and state.suspended_in(team)
          .any(id => not state.player(id).registration.clubs().has(input.club)) {
      fail error.conflict(
        "a player who has never been with that club has a suspension with the team",
        code: "team_in_use",
      )
    }

    state.teams.put(team, input)
    http.json_of(200, TeamView { id: team, team: format.Flat(input) })
  })
}
