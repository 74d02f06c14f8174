// The registrar's routes for suspensions.
import error
import json { Json }
import server/http { Request, Response, Staff }
import server/verbs { Verbs }
import /src/careers
import /src/names { Id }
import /src/recheck { ChangedVerdict }
import /src/rulebook { MatchCount }
import /src/state { State, database }
import /src/suspension { Suspension }
import /src/wall_time { WallTime }

pub fn add_routes(edit router: http.Router<Text>) {
  router.read("GET /players/:player/suspensions", list_suspensions)
  router.write("PUT /players/:player/suspensions/:id", save_suspension)
  router.write("DELETE /players/:player/suspensions/:id", lift_suspension)
}

data SuspensionView is Json {
  id: Text,
  team: Text,
  starts: WallTime,
  matches: Int,
  served_in: List<Text>,
}

data SuspensionList is Json { suspensions: List<SuspensionView> }

fn view(state: State, player: Id) -> SuspensionList {
  suspensions = careers.terms(state, player).map(term => {
    Suspension { team, starts, matches } = term.suspension
    SuspensionView { id: term.id, team, starts, matches, served_in: term.served.map(it => it.id) }
  })

  SuspensionList { suspensions }
}

fn list_suspensions(_: Staff<Text>, request: Request, player: Id) -> SuspensionList {
  database.read(request, state => {
    _ = error.found(state.players.get(player))
    view(state, player)
  })
}

data SuspensionInput is Json { team: Id, starts: WallTime, matches: MatchCount }

fn save_suspension(
  registrar: Staff<Text>,
  request: Request,
  player: Id,
  id: Id,
  input: SuspensionInput,
) -> Response {
  database.write(request, registrar, (state, _) => {
    registration = error.found(state.players.get(player)).registration
    team = error.check_field("team", state.teams.get(input.team), "isn't a known team")
    if not registration.clubs().has(team.club) {
      fail error.conflict("the player has never been with that team's club", code: "not_in_club")
    }

    ban = Suspension { team: input.team, starts: input.starts, matches: input.matches }
    change(edit state, player, draft => draft.suspensions.put((player, id), ban))
  })
}

fn lift_suspension(registrar: Staff<Text>, request: Request, player: Id, id: Id) -> Response {
  database.write(request, registrar, (state, _) => {
    _ = error.found(state.suspensions.get((player, id)))
    change(edit state, player, draft => draft.suspensions.remove((player, id)))
  })
}

data Rechecked is Json { suspensions: List<SuspensionView>, changed_verdicts: List<ChangedVerdict> }

fn change(edit state: State, player: Id, make_edit: fn(edit State)) -> Response {
  changed_verdicts = recheck.edit_player(edit state, player, make_edit)
  http.json_of(200, Rechecked { suspensions: view(state, player).suspensions, changed_verdicts })
}
