import random
import server/scenarios
import /src/federations { pick, random_busy_world, stored }
import /src/model { World }
import /src/scenes { add_player, appoint_coach, save, schedule, set_up_federation, with_server }

with scenarios

const lineup = "/matches/saturday/lineups/gog-2"

// Ann coaches gog, whose second team plays on Saturday. Ida is a senior there.
fn before_saturday(scene: fn(scenarios.TestClient, scenarios.TestClient)) {
  with_server(() => {
    registrar = set_up_federation()
    add_player(registrar, "ida", "gog")
    schedule(registrar, "saturday", "gog-2", "2027-03-06T14:00")
    scene(registrar, appoint_coach(registrar, "ann", "gog"))
  })
}

test "a coach gets each player's verdict, and a fresh one on reading it again" {
  before_saturday((registrar, ann) => {
    add_player(registrar, "mie", "gog", born: "2012-04-04")
    verdicts = save(ann, lineup, `{"players":["ida","mie"]}`)
    expect verdicts.json_at("all_eligible") == "false"
    expect verdicts.json_at("players.0.eligible") == "true"
    expect verdicts.json_at("players.1.reasons") == `["too_young"]`

    _ = save(registrar, "/players/mie", `{"name":"Mie","born":"2002-04-04","gender":"female"}`)
    expect ann.get(lineup).json_at("all_eligible") == "true"
  })
}

test "a lineup tells nothing about another club's player, or one who has left" {
  before_saturday((registrar, ann) => {
    unknown = save(ann, lineup, `{"players":["liv"]}`).body
    add_player(registrar, "liv", each("ajax", "gog"), born: "2012-04-04")
    _ = save(registrar, "/players/liv/licenses/2027-03-06", `{"club":"ajax"}`)
    expect ann.get(lineup).body == unknown
  })
}

test "only the club's own coach can submit or read its lineup" {
  before_saturday((registrar, ann) => {
    _ = save(ann, lineup, `{"players":["ida"]}`)
    bo = appoint_coach(registrar, "bo", "ajax")
    expect bo.get(lineup).status() == 403 and bo.put(lineup, `{"players":[]}`).status() == 403
    expect ann.put("/matches/saturday/lineups/gog-1", `{"players":[]}`).status() == 404
  })
}

test "a lineup follows its match through a postponement" {
  before_saturday((registrar, ann) => {
    _ = save(ann, lineup, `{"players":["ida"]}`)
    schedule(registrar, "saturday", "gog-2", "2027-03-06T14:00", "postponed")
    expect ann.get(lineup).text_at("error") == "not_scheduled"
    schedule(registrar, "saturday", "gog-2", "2027-03-20T14:00")
    expect ann.get(lineup).text_at("starts") == "2027-03-20T14:00"
  })
}

test "a second match for the first team bars a player from the second, at home or away" {
  before_saturday((registrar, ann) => {
    _ = scenes.play(registrar, "m1", "gog-1", "2027-02-14T00:00", ["ida"])
    expect save(ann, lineup, `{"players":["ida"]}`).json_at("all_eligible") == "true"

    _ = save(registrar, "/matches/m2", scenes.match_json("ajax-1", "gog-1", "2027-02-27T14:00"))
    _ = save(registrar, "/matches/m2/sheet", `{"home":[],"away":["ida"]}`)
    expect ann.get(lineup).json_at("players.0.reasons") == `["played_for_stronger_team"]`
  })
}

test "a postponement puts a suspended player's return off by a match" {
  before_saturday((registrar, ann) => {
    _ = scenes.suspend(registrar, "ida", "gog-2", "2027-03-01T00:00", 2)
    for day in [13, 20, 27] {
      schedule(registrar, "march-{day}", "gog-2", "2027-03-{day}T14:00")
    }

    expect save(ann, lineup, `{"players":["ida"]}`).json_at("players.0.expected_return")
      == `{"from":"2027-03-13T14:01","first_match":"march-20","starts":"2027-03-20T14:00"}`

    schedule(registrar, "march-13", "gog-2", "2027-03-13T14:00", "postponed")
    expect ann.get(lineup).text_at("players.0.expected_return.first_match") == "march-27"

    // The calendar now has too few matches to tell.
    for day in [20, 27] {
      schedule(registrar, "march-{day}", "gog-2", "2027-03-{day}T14:00", "canceled")
    }

    expect not ann.get(lineup).contains("expected_return")
  })
}

test "a player is expected for Saturday, but not cleared, until Wednesday's match is played" {
  before_saturday((registrar, ann) => {
    _ = scenes.suspend(registrar, "ida", "gog-1", "2027-03-01T00:00", 1)
    schedule(registrar, "wednesday", "gog-1", "2027-03-03T19:00")
    verdicts = save(ann, lineup, `{"players":["ida"]}`)
    expect verdicts.json_at("players.0.eligible") == "false"
    expect verdicts.text_at("players.0.expected_return.first_match") == "saturday"

    scenarios.wait(72h)
    _ = scenes.record_sheet(registrar, "wednesday", [])
    expect ann.get(lineup).json_at("players.0.eligible") == "true"
  })
}

test "a squad has the club's own players and those that it borrows" {
  before_saturday((registrar, ann) => {
    for player in ["liv", "sif"] { add_player(registrar, player, "ajax") }
    _ = save(registrar, "/players/liv/loans/2027-03-06", `{"club":"gog","through":"2027-03-06"}`)
    _ = save(registrar, "/players/sif/loans/2027-03-05", `{"club":"gog","through":"2027-03-05"}`)
    squad = ann.get("/matches/saturday/squads/gog-2")
    expect squad.int_at("players.size") == 2 and squad.text_at("players.1.player") == "liv"
    expect squad.json_at("all_eligible") == "true"
    expect ann.get("/matches/saturday/squads/ajax-2").status() == 403
  })
}

test "a suspension that begins on the day of the match applies from its own minute" {
  before_saturday((registrar, ann) => {
    (clock, reasons) = each(("09:00", `["suspended"]`), ("14:00", `["suspended"]`), ("14:01", "[]"))
    _ = scenes.suspend(registrar, "ida", "gog-1", "2027-03-06T{clock}", 1)
    expect save(ann, lineup, `{"players":["ida"]}`).json_at("players.0.reasons") == reasons
    expect ann.get(lineup).json_at("players.0.reasons") == reasons
    expect ann.get("/matches/saturday/squads/gog-2").json_at("players.0.reasons") == reasons
  })
}

test "the first team's match in the morning counts toward a bar in the afternoon" {
  before_saturday((registrar, ann) => {
    _ = scenes.play(registrar, "m1", "gog-1", "2027-02-27T14:00", ["ida"])
    scenarios.wait(5 * 24h + 2h)
    _ = scenes.play(registrar, "m2", "gog-1", "2027-03-06T10:00", ["ida"])
    expect save(ann, lineup, `{"players":["ida"]}`).json_at("players.0.reasons")
      == `["played_for_stronger_team"]`
  })
}

test "a lineup stays when its match changes sides or gets a new opponent" {
  before_saturday((registrar, ann) => {
    _ = save(ann, lineup, `{"players":["ida"]}`)
    (home, away) = each(("ajax-2", "gog-2"), ("gog-2", "ajax-1"))
    _ = save(registrar, "/matches/saturday", scenes.match_json(home, away, "2027-03-06T14:00"))
    expect ann.get(lineup).text_at("players.0.player") == "ida"
  })
}

test "a lineup doesn't pass to another club with a team that was taken out of its match" {
  before_saturday((registrar, ann) => {
    _ = save(ann, lineup, `{"players":["ida"]}`)
    schedule(registrar, "saturday", "gog-1", "2027-03-06T14:00")
    _ = save(registrar, "/teams/gog-2", scenes.team_json("ajax", "senior", 3))
    schedule(registrar, "saturday", "gog-2", "2027-03-06T14:00")
    expect appoint_coach(registrar, "bo", "ajax").get(lineup).status() == 404
  })
}

// Generated federations

// Calls `check` for each team in each scheduled match.
fn each_side(world: World, check: fn(model.Match, model.Team)) {
  for game in world.matches.filter(it => it.status is :scheduled) {
    for side in game.sides { check(game, side.team) }
  }
}

fn judge_all(state: State, world: World, game: model.Match, team: model.Team) -> Verdicts {
  side = Appearance {
    match_id: game.id,
    team_id: team.id,
    team: federations.team_of(team),
    starts: federations.time_of(game.starts),
  }

  judge(state, side, world.players.map(it => Id(it.id)))
}

test "warnings agree with the model" (seed: u64) {
  var rng = random.new(seed)
  world = random_busy_world(edit rng)
  state = stored(world)
  each_side(world, (game, team) => {
    for at, sent in judge_all(state, world, game, team).players {
      expect federations.model_warnings(sent.warnings else [])
        == world.warnings(world.players[at], game, team)
    }
  })
}

test "whoever is cleared with no warning is still eligible once the sheets are in" (seed: u64) {
  var rng = random.new(seed)
  world = random_busy_world(edit rng)
  var played = copy world
  for edit game in played.matches {
    if game.status is not :scheduled { continue }
    (home, away) = (world.lineup(game, game.sides[0].team), world.lineup(game, game.sides[1].team))
    game.status = :played
    game.sides[0].players = home.filter(id => rng.below(if away.has(id) { 2 } else { 8 }) > 0)
    game.sides[1].players = away.filter(id => not game.sides[0].players.has(id))
  }

  (before, after) = (stored(world), stored(played))
  each_side(world, (game, team) => {
    for sent in judge_all(before, world, game, team).players {
      if not sent.verdict.value.eligible or sent.warnings is not none { continue }
      at = federations.time_of(game.starts)
      expect verdict_for(after, after.rulebook(), Id(sent.player), team.id, at).eligible
    }
  })
}

test "a club's lineups change no eligibility, and nothing that another club is sent" (seed: u64) {
  var rng = random.new(seed)
  world = random_busy_world(edit rng)
  club = pick(edit rng, world.teams).club
  var without = copy world
  without.lineups.retain(((_, id), _) => world.teams.any(it => it.id == id and it.club != club))

  (one, other) = (stored(world), stored(without))
  each_side(world, (game, team) => {
    (was, now) = (judge_all(one, world, game, team), judge_all(other, world, game, team))
    expect was.all_eligible == now.all_eligible
    expect was.players.map(it => it.verdict.value) == now.players.map(it => it.verdict.value)
    if team.club != club { expect json.encode(was) == json.encode(now) }
  })
}

test "a lineup that old data has for a team that's no longer in the match plans nobody" (
  seed: u64,
) {
  var rng = random.new(seed)
  world = random_busy_world(edit rng)
  var stale = copy world
  for game in world.matches {
    for team in world.teams.filter(team => game.sides.all(it => it.team != team)) {
      stale.lineups[(game.id, team.id)] = world.players.map(it => it.id)
    }
  }

  (one, other) = (stored(world), stored(stale))
  each_side(world, (game, team) => {
    expect json.encode(judge_all(one, world, game, team))
      == json.encode(judge_all(other, world, game, team))
  })
}
