// The routes for the match calendar.
import error
import json { Json }
import time
import server/http { Request, Response, SignedIn, Staff }
import server/verbs { Verbs }
import /src/access
import /src/calendar
import /src/matches { Match, Status }
import /src/names { Id }
import /src/state { State, database }
import /src/wall_time { WallTime }

pub fn add_routes(edit router: http.Router<Text>) {
  router.read("GET /teams/:team/matches", list_matches)
  router.read("GET /matches/:id", show_match)
  router.write("PUT /matches/:id", save_match)
}

data MatchView is Json { id: Text, home: Text, away: Text, starts: WallTime, status: Text }

fn view(id: Str, game: Match) -> MatchView {
  status = match game.status {
    :scheduled => "scheduled"
    :postponed => "postponed"
    :canceled => "canceled"
    :played(_) => "played"
  }

  MatchView { id, home: game.home, away: game.away, starts: game.starts, status }
}

const page_size = 200

data Wanted is http.Query { from: time.Date? = none, cursor: Text = "" }
data MatchPage is Json { matches: List<MatchView>, next: Text? }

fn list_matches(caller: SignedIn<Text>, request: Request, team: Id, wanted: Wanted) -> MatchPage {
  database.read(request, state => {
    _ = access.viewer_for(state, caller)
    _ = error.found(state.teams.get(team))
    from = wanted.from.map(date => WallTime { date }) else wall_time.earliest
    rows = state.matches.all_by(it => it.team).under(team).from((team, from))
    page = rows.page(wanted.cursor, page_size, (id, game) => view(id, game))
    MatchPage { matches: page.items, next: page.next }
  })
}

fn show_match(caller: SignedIn<Text>, request: Request, id: Id) -> MatchView {
  database.read(request, state => {
    _ = access.viewer_for(state, caller)
    view(id, error.found(state.matches.get(id)))
  })
}

// The statuses that can be set without a sheet.
type UnplayedStatus = scheduled | postponed | canceled

table status_of(unplayed: UnplayedStatus) -> Status {
  :scheduled => :scheduled
  :postponed => :postponed
  :canceled  => :canceled
}

data MatchInput is Json {
  home: Id,
  away: Id,
  starts: WallTime,
  status: UnplayedStatus = :scheduled,
  replace: Bool = false,
}

fn save_match(registrar: Staff<Text>, request: Request, id: Id, input: MatchInput) -> Response {
  error.check(input.home != input.away, "a team can't play itself")
  status = status_of(input.status)
  game = Match { home: input.home, away: input.away, starts: input.starts, status }
  database.write(request, registrar, (state, _) => {
    if state.matches.get(id)?.status is some(:played(_)) {
      fail error.conflict("the match's sheet has to be withdrawn first", code: "already_played")
    }

    calendar.check_fits(state, id, game)
    put_match(edit state, id, game, may_replace: input.replace)
    http.json_of(200, view(id, game))
  })
}

// A match with other teams is most likely another match, which was given a used id by mistake.
fn put_match(edit state: State, id: Str, game: Match, may_replace: Bool) {
  claim if succeeds { state.matches.row(id) == game }
  claim every key: Text {
    if not may_replace and (old state).matches.row(key) is some(was) {
      state.matches.row(key) is some(now) and now.has_team(was.home) and now.has_team(was.away)
    }
  }

  if not may_replace
      and state.matches.get(id) is some(stored)
      and not (game.has_team(stored.home) and game.has_team(stored.away)) {
    fail error.conflict(
      "a match with other teams has that id, so use another or send replace",
      code: "taken",
    )
  }

  drop_lineups_of_replaced_teams(edit state, id, game)
  state.matches.put(id, game)
}

// A team that has no matches can move to another club, whose coach mustn't inherit its lineups.
// This covers a team that enters the match too, since old data may still have a lineup for it.
fn drop_lineups_of_replaced_teams(edit state: State, id: Str, game: Match) {
  stored = state.matches.get(id) else return
  for team in [stored.home, stored.away, game.home, game.away] {
    if stored.has_team(team) != game.has_team(team) { state.lineups.remove((id, team)) }
  }
}
