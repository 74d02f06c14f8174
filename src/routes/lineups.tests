import random
import server/scenarios
import /src/club_scenes { ClubScene, with_weekend }
import /src/federations { pick, random_busy_world, stored, time_of }
import /src/model { World }
import /src/scenes {
  add_player, appoint_coach, expect_refusal, save, schedule, set_up_federation, with_server,
}

with scenarios

const lineup = "/matches/saturday/lineups/gog-2"

// Ann coaches gog, whose second team plays on Saturday. Ida is a senior there.
fn before_saturday(scene: fn(scenarios.TestClient, scenarios.TestClient)) {
  with_server(() => {
    registrar = set_up_federation()
    add_player(registrar, "ida", "gog")
    schedule(registrar, "saturday", "gog-2", "2027-03-06T14:00")
    scene(registrar, appoint_coach(registrar, "ann", "gog"))
  })
}

test "a coach gets each player's verdict, and a fresh one on reading it again" {
  before_saturday((registrar, ann) => {
    add_player(registrar, "mie", "gog", born: "2012-04-04")
    verdicts = save(ann, lineup, `{"players":["ida","mie"]}`)
    expect verdicts.json_at("all_eligible") == "false"
    expect verdicts.json_at("players.0.eligible") == "true"
    expect verdicts.json_at("players.1.reasons") == `["too_young"]`

    _ = save(registrar, "/players/mie", `{"name":"Mie","born":"2002-04-04","gender":"female"}`)
    expect ann.get(lineup).json_at("all_eligible") == "true"
  })
}

test "a lineup tells nothing about another club's player, or one who has left" {
  before_saturday((registrar, ann) => {
    unknown = save(ann, lineup, `{"players":["liv"]}`).body
    add_player(registrar, "liv", each("ajax", "gog"), born: "2012-04-04")
    _ = save(registrar, "/players/liv/licenses/2027-03-06", `{"club":"ajax"}`)
    expect ann.get(lineup).body == unknown
  })
}

test "only the club's own coach can submit or read its lineup" {
  before_saturday((registrar, ann) => {
    _ = save(ann, lineup, `{"players":["ida"]}`)
    bo = appoint_coach(registrar, "bo", "ajax")
    expect bo.get(lineup).status() == 403 and bo.put(lineup, `{"players":[]}`).status() == 403
    expect ann.put("/matches/saturday/lineups/gog-1", `{"players":[]}`).status() == 404
  })
}

test "a lineup follows its match through a postponement" {
  before_saturday((registrar, ann) => {
    _ = save(ann, lineup, `{"players":["ida"]}`)
    schedule(registrar, "saturday", "gog-2", "2027-03-06T14:00", "postponed")
    expect_refusal(ann.get(lineup), "not_scheduled")
    schedule(registrar, "saturday", "gog-2", "2027-03-20T14:00")
    expect ann.get(lineup).text_at("starts") == "2027-03-20T14:00"
  })
}

test "a second match for the first team bars a player from the second, at home or away" {
  before_saturday((registrar, ann) => {
    _ = scenes.play(registrar, "m1", "gog-1", "2027-02-14T00:00", ["ida"])
    expect save(ann, lineup, `{"players":["ida"]}`).json_at("all_eligible") == "true"

    _ = save(registrar, "/matches/m2", scenes.match_json("ajax-1", "gog-1", "2027-02-27T14:00"))
    _ = save(registrar, "/matches/m2/sheet", `{"home":[],"away":["ida"]}`)
    expect ann.get(lineup).json_at("players.0.reasons") == `["played_for_stronger_team"]`
  })
}

test "a postponement puts a suspended player's return off by a match" {
  before_saturday((registrar, ann) => {
    _ = scenes.suspend(registrar, "ida", "gog-2", "2027-03-01T00:00", 2)
    for day in [13, 20, 27] {
      schedule(registrar, "march-{day}", "gog-2", "2027-03-{day}T14:00")
    }

    expect save(ann, lineup, `{"players":["ida"]}`).json_at("players.0.expected_return")
      == `{"from":"2027-03-13T14:01","first_match":"march-20","starts":"2027-03-20T14:00"}`

    schedule(registrar, "march-13", "gog-2", "2027-03-13T14:00", "postponed")
    expect ann.get(lineup).text_at("players.0.expected_return.first_match") == "march-27"

    // The calendar now has too few matches to tell.
    for day in [20, 27] {
      schedule(registrar, "march-{day}", "gog-2", "2027-03-{day}T14:00", "canceled")
    }

    expect not ann.get(lineup).contains("expected_return")
  })
}

test "a player is expected for Saturday, but not cleared, until Wednesday's match is played" {
  before_saturday((registrar, ann) => {
    _ = scenes.suspend(registrar, "ida", "gog-1", "2027-03-01T00:00", 1)
    schedule(registrar, "wednesday", "gog-1", "2027-03-03T19:00")
    verdicts = save(ann, lineup, `{"players":["ida"]}`)
    expect verdicts.json_at("players.0.eligible") == "false"
    expect verdicts.text_at("players.0.expected_return.first_match") == "saturday"

    scenarios.wait(72h)
    _ = scenes.record_sheet(registrar, "wednesday", [])
    expect ann.get(lineup).json_at("players.0.eligible") == "true"
  })
}

test "a squad has the club's own players and those that it borrows" {
  before_saturday((registrar, ann) => {
    for player in ["liv", "sif"] { add_player(registrar, player, "ajax") }
    _ = save(registrar, "/players/liv/loans/2027-03-06", `{"club":"gog","through":"2027-03-06"}`)
    _ = save(registrar, "/players/sif/loans/2027-03-05", `{"club":"gog","through":"2027-03-05"}`)
    squad = ann.get("/matches/saturday/squads/gog-2")
    expect squad.int_at("players.size") == 2 and squad.text_at("players.1.player") == "liv"
    expect squad.json_at("all_eligible") == "true"
    expect ann.get("/matches/saturday/squads/ajax-2").status() == 403
  })
}

test "a suspension that begins on the day of the match applies from its own minute" {
  before_saturday((registrar, ann) => {
    (clock, reasons) = each(("09:00", `["suspended"]`), ("14:00", `["suspended"]`), ("14:01", "[]"))
    _ = scenes.suspend(registrar, "ida", "gog-1", "2027-03-06T{clock}", 1)
    expect save(ann, lineup, `{"players":["ida"]}`).json_at("players.0.reasons") == reasons
    expect ann.get(lineup).json_at("players.0.reasons") == reasons
    expect ann.get("/matches/saturday/squads/gog-2").json_at("players.0.reasons") == reasons
  })
}

test "the first team's match in the morning counts toward a bar in the afternoon" {
  before_saturday((registrar, ann) => {
    _ = scenes.play(registrar, "m1", "gog-1", "2027-02-27T14:00", ["ida"])
    scenarios.wait(5 * 24h + 2h)
    _ = scenes.play(registrar, "m2", "gog-1", "2027-03-06T10:00", ["ida"])
    expect save(ann, lineup, `{"players":["ida"]}`).json_at("players.0.reasons")
      == `["played_for_stronger_team"]`
  })
}

fn replace_saturday(registrar: scenarios.TestClient, home: Str, away: Str) {
  body = scenes.match_json(home, away, "2027-03-06T14:00")
  _ = save(registrar, "/matches/saturday", scenes.replacing(body))
}

test "a lineup stays when its match changes sides or gets a new opponent" {
  before_saturday((registrar, ann) => {
    _ = save(ann, lineup, `{"players":["ida"]}`)
    (home, away) = each(("ajax-2", "gog-2"), ("gog-2", "ajax-1"))
    replace_saturday(registrar, home, away)
    expect ann.get(lineup).text_at("players.0.player") == "ida"
  })
}

test "a lineup doesn't pass to another club with a team that was taken out of its match" {
  before_saturday((registrar, ann) => {
    _ = save(ann, lineup, `{"players":["ida"]}`)
    replace_saturday(registrar, "gog-1", "ajax-1")
    _ = save(registrar, "/teams/gog-2", scenes.team_json("ajax", "senior", 3))
    replace_saturday(registrar, "gog-2", "ajax-2")
    expect appoint_coach(registrar, "bo", "ajax").get(lineup).status() == 404
  })
}

// The club's overview

fn overview_path(from: Str, through: Str, club: Str = "gog") -> Text {
  "/clubs/{club}/lineups?from={from}&through={through}"
}

// A line for each entry, such as "a1 warning: ida".
fn entries(gog: ClubScene, from: Str, through: Str) -> List<Text> {
  reply = gog.coach.get(overview_path(from, through))
  List.filled_by(reply.int_at("lineups.size"), at => {
    players = List.filled_by(
      reply.int_at("lineups.{at}.players.size"),
      number => reply.text_at("lineups.{at}.players.{number}.player"),
    )
    "{reply.text_at("lineups.{at}.match")} {reply.text_at("lineups.{at}.status")}: {players.join(" ")}"
  })
}

test "an overview says which of the weekend's lineups need attention, and for whom" {
  with_weekend(gog => {
    (saturday, sunday) = ("2026-10-10", "2026-10-11")
    schedule(gog.registrar, "c1", "gog-3", "2026-10-10T14:00")
    expect entries(gog, saturday, sunday) == ["a1 warning: ida", "c1 missing: ", "b1 warning: ida"]
    both_days = gog.coach.get(overview_path(saturday, sunday))
    expect both_days.json_at("lineups.1")
      == `{"match":"c1","team":"gog-3","starts":"2026-10-10T14:00","status":"missing","players":[]}`
    expect both_days.json_at("lineups.2.players.0")
      == gog.lineup("b1", "gog-2").json_at("players.0")
    expect gog.coach.get(overview_path(sunday, sunday)).json_at("lineups")
      == "[{both_days.json_at("lineups.2")}]"

    _ = scenes.suspend(gog.registrar, "eva", "gog-1", "2026-10-08T00:00", 1)
    expect entries(gog, saturday, sunday)
      == ["a1 ineligible: ida eva", "c1 missing: ", "b1 ineligible: ida eva"]

    _ = gog.submit("b1", "gog-2", ["ida"])
    _ = gog.submit("a1", "gog-1", [])
    expect entries(gog, saturday, sunday) == ["a1 missing: ", "c1 missing: ", "b1 warning: ida"]

    // Until a1 begins, its sheet isn't missing. Setting the clock back ends the coach's session.
    scenes.set_clock("2026-10-09T12:00:00Z")
    friday = ClubScene { ..gog, coach: scenes.log_in("ann") }
    expect entries(friday, saturday, sunday) == ["a1 missing: ", "c1 missing: ", "b1 clear: "]
  })
}

test "an overview has its dates from the first minute to the last" {
  with_weekend(gog => {
    for at, starts in ["04T23:59", "05T00:00", "06T23:59", "07T00:00"] {
      schedule(gog.registrar, "m{at}", "gog-1", "2026-12-{starts}")
    }

    expect entries(gog, "2026-12-05", "2026-12-06") == ["m1 missing: ", "m2 missing: "]
    expect gog.coach.get(overview_path("9999-12-31", "9999-12-31")).body == `{"lineups":[]}`
  })
}

test "an overview needs two dates, in order, that cover at most 31 days" {
  with_weekend(gog => {
    expect gog.coach.get(overview_path("2026-10-01", "2026-10-31")).status() == 200
    path = each(
      overview_path("2026-10-01", "2026-11-01"),
      overview_path("2026-10-11", "2026-10-10"),
      overview_path("2026-10-10", ""),
      "/clubs/gog/lineups?from=2026-10-10",
      "/clubs/gog/lineups?through=2026-10-10",
    )
    expect gog.coach.get(path).status() == 400
    expect gog.coach.get(overview_path("2026-10-01", "2026-11-01")).text_at("message")
      == "from and through can cover at most 31 days"
  })
}

test "an overview is for the club's own coach and the registrar" {
  with_weekend(gog => {
    path = overview_path("2026-10-10", "2026-10-11")
    expect gog.registrar.get(path).body == gog.coach.get(path).body
    expect appoint_coach(gog.registrar, "bo", "ajax").get(path).status() == 403
    expect scenes.sign_up("cy").get(path).status() == 403
    for client in [gog.coach, gog.registrar] {
      expect client.get(overview_path("2026-10-10", "2026-10-11", "kif")).status() == 404
    }
  })
}

// Generated federations

// Calls `check` for each team in each scheduled match.
fn each_side(world: World, check: fn(model.Match, model.Team)) {
  for game in world.matches.filter(it => it.status is :scheduled) {
    for side in game.sides { check(game, side.team) }
  }
}

fn appearance_for(game: model.Match, team: model.Team) -> Appearance {
  Appearance {
    match_id: game.id,
    team_id: team.id,
    team: federations.team_of(team),
    starts: time_of(game.starts),
  }
}

fn judge_all(state: State, world: World, game: model.Match, team: model.Team) -> Verdicts {
  judge(state, appearance_for(game, team), world.players.map(it => Id(it.id)), time_of(world.now))
}

test "warnings agree with the model" (seed: u64) {
  var rng = random.new(seed)
  world = random_busy_world(edit rng)
  state = stored(world)
  each_side(world, (game, team) => {
    for at, sent in judge_all(state, world, game, team).players {
      expect federations.model_warnings(sent.warnings else [])
        == world.warnings(world.players[at], game, team)
    }
  })
}

// Anyone may have played in a match that has begun with no lineup.
fn may_have_played(world: World, game: model.Match, team: model.Team) -> List<Text> {
  if world.is_unreported(game, team) {
    world.players.map(it => it.id)
  } else {
    world.lineup(game, team)
  }
}

test "once the sheets are in, a player who had no warning has no new reason" (seed: u64) {
  var rng = random.new(seed)
  var world = random_busy_world(edit rng)
  if rng.below(2) == 0 { world.lineups.retain((_, _) => rng.below(2) == 0) }
  var played = copy world
  for edit game in played.matches {
    if game.status is not :scheduled { continue }
    home = may_have_played(world, game, game.sides[0].team)
    away = may_have_played(world, game, game.sides[1].team)
    game.status = :played
    game.sides[0].players = home.filter(id => rng.below(if away.has(id) { 2 } else { 8 }) > 0)
    game.sides[1].players = away.filter(id => not game.sides[0].players.has(id))
  }

  (before, after) = (stored(world), stored(played))
  each_side(world, (game, team) => {
    for sent in judge_all(before, world, game, team).players {
      if sent.name is none or sent.warnings is not none { continue }
      at = time_of(game.starts)
      later = verdict_for(after, after.rulebook(), Id(sent.player), team.id, at)
      expect later.reasons.all(it => sent.verdict.value.reasons.has(it))
    }
  })
}

test "a club's lineups change no eligibility, and nothing that another club is sent" (seed: u64) {
  var rng = random.new(seed)
  world = random_busy_world(edit rng)
  club = pick(edit rng, world.teams).club
  var without = copy world
  without.lineups.retain(((_, id), _) => world.teams.any(it => it.id == id and it.club != club))

  (one, other) = (stored(world), stored(without))
  each_side(world, (game, team) => {
    (was, now) = (judge_all(one, world, game, team), judge_all(other, world, game, team))
    expect was.all_eligible == now.all_eligible
    expect was.players.map(it => it.verdict.value) == now.players.map(it => it.verdict.value)
    if team.club != club { expect json.encode(was) == json.encode(now) }
  })
}

test "a lineup that old data has for a team that's no longer in the match plans nobody" (
  seed: u64,
) {
  var rng = random.new(seed)
  world = random_busy_world(edit rng)
  var stale = copy world
  for game in world.matches {
    for team in world.teams.filter(team => game.sides.all(it => it.team != team)) {
      stale.lineups[(game.id, team.id)] = world.players.map(it => it.id)
    }
  }

  (one, other) = (stored(world), stored(stale))
  each_side(world, (game, team) => {
    expect json.encode(judge_all(one, world, game, team))
      == json.encode(judge_all(other, world, game, team))
  })
}

test "an overview shows each lineup on its dates as the lineup's own reply does" (seed: u64) {
  var rng = random.new(seed)
  world = random_busy_world(edit rng)
  (state, club, first) = (stored(world), pick(edit rng, world.teams).club, 8 + rng.below(12))
  (last, now) = (first + rng.below(8), time_of(world.now))

  var expected = List<Entry>()
  each_side(world, (game, team) => {
    if team.club != club or not first <= game.starts / model.day <= last { return }
    own = judge(state, appearance_for(game, team), world.lineup(game, team).map(id => Id(id)), now)
    players = own.players.filter(it => it.verdict.value.reasons != [] or it.warnings is not none)
    var status = Readiness.clear
    if not players.is_empty() { status = :warning }
    if not own.all_eligible { status = :ineligible }
    if own.players.is_empty() { status = :missing }
    expected.push(Entry { match_id: game.id, team: team.id, starts: own.starts, status, players })
  })

  (from, through) = (federations.date_of(first), federations.date_of(last))
  expect json.encode(overview(state, club, from, through, now).lineups)
    == json.encode(expected.sorted_by(it => (it.starts, it.match_id[..], it.team[..])))
}
