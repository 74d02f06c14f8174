// The registrar's routes for suspensions.
import error
import format
import json { Json }
import server/http { Request, Response, Staff }
import server/verbs { Verbs }
import /src/careers
import /src/known
import /src/names { Id }
import /src/recheck/player_edits { edit_player }
import /src/recheck/report { Report }
import /src/rulebook { MatchCount }
import /src/stalls { stalled_with }
import /src/state { State, database }
import /src/suspension { Continuations, Suspension }
import /src/wall_time { WallTime }

pub fn add_routes(edit router: http.Router<Text>) {
  router.read("GET /players/:player/suspensions", list_suspensions)
  router.read("GET /suspensions/stalled", list_stalled)
  router.write("PUT /players/:player/suspensions/:id", save_suspension)
  router.write("DELETE /players/:player/suspensions/:id", lift_suspension)
}

data SuspensionView is Json {
  id: Text,
  team: Text,
  starts: WallTime,
  matches: Int,
  continues: Continuations?,
  served_in: List<Text>,
}

data SuspensionList is Json { suspensions: List<SuspensionView> }

fn view(state: State, player: Id) -> SuspensionList {
  suspensions = careers.terms(state, player).map(term => {
    Suspension { team, starts, matches, continues } = term.suspension
    SuspensionView {
      id: term.id,
      team,
      starts,
      matches,
      continues: if continues.is_empty() { none } else { continues },
      served_in: term.served.map(it => it.id),
    }
  })

  SuspensionList { suspensions }
}

fn list_suspensions(_: Staff<Text>, request: Request, player: Id) -> SuspensionList {
  database.read(request, state => {
    _ = error.found(state.players.get(player))
    view(state, player)
  })
}

// A page covers this many suspensions, however few are stalled, so that its work is bounded.
const suspensions_per_page = 500

data Wanted is http.Query { at: WallTime? = none, cursor: Text = "" }
data Stalled is Json { player: Text, id: Text, team: Text }
data StalledPage is Json { suspensions: List<Stalled>, next: Text? }

fn list_stalled(_: Staff<Text>, request: Request, wanted: Wanted) -> StalledPage {
  at = wanted.at else wall_time.in_denmark(Clock.now())
  database.read(request, state => {
    page = state.suspensions.all().page(wanted.cursor, suspensions_per_page, (key, _) => key)

    // A player's suspensions are served in turn, so they're worked out together.
    suspensions = Set.of(page.items.map(((player, _)) => Id(player)))
      .keys()
      .flat_map(player => stalled_for(state, player, at))
      .filter(it => page.items.has((it.player, it.id)))
    StalledPage { suspensions, next: page.next }
  })
}

fn stalled_for(state: State, player: Id, at: WallTime) -> List<Stalled> {
  careers.terms(state, player)
    .filter_map(term => Stalled {
      player,
      id: term.id,
      team: try stalled_with(state, player, term, at),
    })
    .sorted_by(it => it.id[..])
}

data SuspensionInput is Json {
  team: Id,
  starts: WallTime,
  matches: MatchCount,
  continues: Continuations = [],
  replace: Bool = false,
}

fn save_suspension(
  registrar: Staff<Text>,
  request: Request,
  player: Id,
  id: Id,
  input: SuspensionInput,
) -> Response {
  SuspensionInput { team, starts, matches, continues, .. } = input
  error.check(
    suspension.are_in_order(starts, continues),
    "each from must be later than starts, and than the one before",
  )
  suspension = Suspension { team, starts, matches, continues }
  database.write(request, registrar, (state, _) => {
    _ = error.found(state.players.get(player))
    _ = known.check_team(state, "team", team)
    for at, it in continues { _ = known.check_team(state, "continues[{at}].team", it.team) }
    if not suspension.teams().all(it => state.may_serve_in(player, it)) {
      fail error.conflict("the player has never been with that team's club", code: "not_in_club")
    }

    put_suspension(edit state, player, id, suspension, may_replace: input.replace)
  })
}

// One with another start is most likely for another card, and was given a used id by mistake.
fn put_suspension(
  edit state: State,
  player: Id,
  id: Id,
  suspension: Suspension,
  may_replace: Bool,
) -> Response {
  claim if succeeds { state.suspensions.row((player, id)) == suspension }
  claim every key: (Text, Text) {
    if not may_replace and (old state).suspensions.row(key) is some(was) {
      state.suspensions.row(key)?.starts == was.starts
    }
  }

  if not may_replace
      and state.suspensions.get((player, id)) is some(stored)
      and stored.starts != suspension.starts {
    fail error.conflict(
      "a suspension with another start has that id, so use another or send replace",
      code: "taken",
    )
  }

  change(edit state, player, draft => draft.suspensions.put((player, id), suspension))
}

fn lift_suspension(registrar: Staff<Text>, request: Request, player: Id, id: Id) -> Response {
  database.write(request, registrar, (state, _) => {
    _ = error.found(state.suspensions.get((player, id)))
    change(edit state, player, draft => draft.suspensions.remove((player, id)))
  })
}

data Rechecked is Json { suspensions: List<SuspensionView>, report: format.Flat<Report> }

fn change(edit state: State, player: Id, make_edit: fn(edit State)) -> Response {
  report = format.Flat(edit_player(edit state, player, make_edit))
  http.json_of(200, Rechecked { suspensions: view(state, player).suspensions, report })
}
