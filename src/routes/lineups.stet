// The routes by which a coach asks who may play. A lineup is saved without its verdicts, which are
// worked out each time that it's read.
import error
import format
import json { Json }
import time { Date }
import server/http { Request, Response, SignedIn }
import server/verbs { Verbs }
import /src/access { Viewer }
import /src/eligibility { Appearance }
import /src/matches { Players }
import /src/names { Id }
import /src/plans { Plan }
import /src/rulebook { Rulebook }
import /src/state { Lineup, State, database }
import /src/verdicts { Verdict, verdict_for }
import /src/wall_time { WallTime }
import /src/warnings { Outlook, Warning }

pub fn add_routes(edit router: http.Router<Text>) {
  router.read("GET /matches/:id/squads/:team", show_squad)
  router.read("GET /matches/:id/lineups/:team", show_lineup)
  router.write("PUT /matches/:id/lineups/:team", submit_lineup)
  router.read("GET /clubs/:club/lineups", show_overview)
}

// The appearance that a player would make for this team, in a match that's still to be played.
fn planned_appearance(state: State, viewer: Viewer, match_id: Str, team_id: Str) -> Appearance {
  team = error.found(state.teams.get(team_id))
  viewer.permit(team.club)
  game = error.found(state.matches.get(match_id))
  if not game.has_team(team_id) { fail error.not_found("the team isn't in that match") }

  if game.status is not :scheduled {
    fail error.conflict("the match is postponed, canceled or already played", code: "not_scheduled")
  }

  Appearance { match_id, team_id, team, starts: game.starts }
}

data PlayerVerdict is Json {
  player: Text,
  name: Text?,
  verdict: format.Flat<Verdict>,
  warnings: List<Warning>? = none,
}

data Verdicts is Json { starts: WallTime, all_eligible: Bool, players: List<PlayerVerdict> }

fn judge(state: State, appearance: Appearance, players: [Id], now: WallTime) -> Verdicts {
  rulebook = state.rulebook()
  outlooks = plans.outlooks(state, rulebook, [Plan { appearance, players }], now)
  judged = players.map(player => judge_player(state, rulebook, outlooks, appearance, player))
  all_eligible = judged.all(it => it.verdict.value.eligible)
  Verdicts { starts: appearance.starts, all_eligible, players: judged }
}

fn judge_player(
  state: State,
  rulebook: Rulebook,
  outlooks: Map<Id, Outlook>,
  appearance: Appearance,
  player: Id,
) -> PlayerVerdict {
  // A coach can type any id, so another club's player looks the same as one who doesn't exist.
  if not state.has_player(appearance.team.club, player, appearance.starts.date) {
    stranger = Verdict { eligible: false, reasons: [:not_in_club] }
    return PlayerVerdict { player, name: none, verdict: format.Flat(stranger) }
  }

  outlook = outlooks.get(player) else panic("each known player has an outlook")
  warnings = outlook.warnings(appearance)
  PlayerVerdict {
    player,
    name: state.player(player).person.name,
    verdict: format.Flat(
      verdict_for(state, rulebook, player, appearance.team_id, appearance.starts)
    ),
    warnings: if warnings.is_empty() { none } else { warnings },
  }
}

data LineupInput is Json { players: Players }

fn submit_lineup(
  caller: SignedIn<Text>,
  request: Request,
  id: Id,
  team: Id,
  input: LineupInput,
) -> Response {
  database.write(request, caller, (state, tx) => {
    appearance = planned_appearance(state, access.writer_for(state, tx), id, team)
    state.lineups.put((id, team), Lineup { players: input.players })
    http.json_of(200, judge(state, appearance, input.players, wall_time.in_denmark(tx.now)))
  })
}

fn show_lineup(caller: SignedIn<Text>, request: Request, id: Id, team: Id) -> Verdicts {
  now = wall_time.in_denmark(Clock.now())
  database.read(request, state => {
    appearance = planned_appearance(state, access.viewer_for(state, caller), id, team)
    judge(state, appearance, error.found(state.lineups.get((id, team))).players, now)
  })
}

// The verdicts of all of the club's players, for a coach who has yet to pick a lineup.
fn show_squad(caller: SignedIn<Text>, request: Request, id: Id, team: Id) -> Verdicts {
  now = wall_time.in_denmark(Clock.now())
  database.read(request, state => {
    appearance = planned_appearance(state, access.viewer_for(state, caller), id, team)
    judge(state, appearance, state.squad(appearance.team.club, appearance.starts.date), now)
  })
}

const max_overview_days = 31

// Both are needed, and one refusal covers both. If each had its own, access.tests would try each of
// its words in all three inputs at once, which is a million requests and more than a test may send.
data Dates is http.Query { from: Date? = none, through: Date? = none }

type Readiness = missing | ineligible | warning | clear

// `players` has just those who are ineligible or have a warning.
data Entry {
  match_id: Text,
  team: Text,
  starts: WallTime,
  status: Readiness,
  players: List<PlayerVerdict>,
}

Entry is Json { match_id as "match" }
data Overview is Json { lineups: List<Entry> }

fn show_overview(caller: SignedIn<Text>, request: Request, club: Id, dates: Dates) -> Overview {
  (some(from), some(through)) =
    (dates.from, dates.through) else fail error.bad_request("from and through are both needed")
  error.check(from <= through, "from can't be after through")
  error.check(
    time.days_between(from, through) < max_overview_days,
    "from and through can cover at most {max_overview_days} days",
  )
  now = wall_time.in_denmark(Clock.now())
  database.read(request, state => {
    viewer = access.viewer_for(state, caller)
    _ = error.found(state.clubs.get(club))
    viewer.permit(club)
    overview(state, club, from, through, now)
  })
}

fn overview(state: State, club: Str, from: Date, through: Date, now: WallTime) -> Overview {
  rulebook = state.rulebook()
  asked = plans.between(state, club, WallTime { date: from }, wall_time.end_of(through))
  outlooks = plans.outlooks(state, rulebook, asked, now)
  lineups = asked.map(plan => {
    appearance = plan.appearance
    judged = plan.players.map(player => judge_player(state, rulebook, outlooks, appearance, player))
    Entry {
      match_id: appearance.match_id,
      team: appearance.team_id,
      starts: appearance.starts,
      status: readiness(judged),
      players: judged.filter(it => not it.verdict.value.eligible or it.warnings is not none),
    }
  })

  Overview { lineups }
}

fn readiness(lineup: [PlayerVerdict]) -> Readiness {
  if lineup.is_empty() { return :missing }
  if lineup.any(it => not it.verdict.value.eligible) { return :ineligible }
  if lineup.any(it => it.warnings is not none) { :warning } else { :clear }
}
