// The routes for match sheets. Recording one is what makes a match played.
import error
import json { Json }
import server/http { Request, Response, SignedIn, Staff }
import server/verbs { Verbs }
import /src/access { Viewer }
import /src/calendar
import /src/eligibility { Reason }
import /src/known
import /src/matches { Match, Players, Sheet }
import /src/names { Id }
import /src/recheck/sheet_edits { edit_sheet }
import /src/state { State, database }
import /src/verdicts { reasons_for }
import /src/wall_time { WallTime }

pub fn add_routes(edit router: http.Router<Text>) {
  router.read("GET /matches/:id/sheet", show_sheet)
  router.write("PUT /matches/:id/sheet", record_sheet)
  router.write("DELETE /matches/:id/sheet", withdraw_sheet)
}

data AppearanceView is Json { player: Text, name: Text?, eligible: Bool, reasons: List<Reason> }

// A coach is only shown their own club's side.
data SheetView is Json { home: List<AppearanceView>?, away: List<AppearanceView>? }

fn show_sheet(caller: SignedIn<Text>, request: Request, id: Id) -> SheetView {
  database.read(request, state => {
    viewer = access.viewer_for(state, caller)
    game = error.found(state.matches.get(id))
    if not viewer.acts_for(state.team(game.home).club) { viewer.permit(state.team(game.away).club) }
    :played(sheet) = game.status else fail error.not_found("the match has no sheet")
    SheetView {
      home: side_view(state, viewer, game.home, game.starts, sheet.home),
      away: side_view(state, viewer, game.away, game.starts, sheet.away),
    }
  })
}

fn side_view(
  state: State,
  viewer: Viewer,
  team_id: Str,
  starts: WallTime,
  players: Players,
) -> List<AppearanceView>? {
  team = state.team(team_id)
  if not viewer.acts_for(team.club) { return none }
  rulebook = state.rulebook()
  players.map(player => {
    // A mistyped id on a sheet mustn't show a coach another club's player.
    if not viewer.may_see(state, player, starts.date) {
      return AppearanceView { player, name: none, eligible: false, reasons: [:not_in_club] }
    }

    name = state.player(player).person.name
    reasons = reasons_for(state, rulebook, player, team, starts)
    AppearanceView { player, name, eligible: reasons.is_empty(), reasons }
  })
}

// `starts` is when the match really began, for one that the clubs moved.
data SheetInput is Json { home: Players, away: Players, starts: WallTime? = none }

// A sheet says what happened, so it may list a player who wasn't eligible.
fn record_sheet(registrar: Staff<Text>, request: Request, id: Id, input: SheetInput) -> Response {
  error.check(not input.home.any(player => input.away.has(player)), "a player is on both sides")
  database.write(request, registrar, (state, tx) => {
    game = error.found(state.matches.get(id))
    if not game.is_on() {
      fail error.conflict("the match has to be scheduled again first", code: "match_is_off")
    }

    starts = input.starts else game.starts
    if starts > wall_time.in_denmark(tx.now) {
      fail error.conflict("the match hasn't started yet", code: "not_started")
    }

    // A match that stays where it is can have its sheet even if its season's rules are gone.
    if starts != game.starts { calendar.check_fits(state, id, Match { ..game, starts }) }

    check_players(state, "home", input.home)
    check_players(state, "away", input.away)
    sheet = Sheet { home: input.home, away: input.away }
    played = Match { ..game, status: :played(sheet), starts }
    http.json_of(200, edit_sheet(edit state, id, game, played))
  })
}

fn check_players(state: State, side: Str, players: Players) {
  for at, player in players { known.check_player(state, "{side}[{at}]", player) }
}

fn withdraw_sheet(registrar: Staff<Text>, request: Request, id: Id) -> Response {
  database.write(request, registrar, (state, _) => {
    game = error.found(state.matches.get(id))
    if game.status is not :played(_) { fail error.not_found("the match has no sheet") }
    http.json_of(200, edit_sheet(edit state, id, game, Match { ..game, status: :scheduled }))
  })
}
