// Tests of the whole server: who may call what, races, crashes, and generated requests.
import json
import tasks
import server/access_test { Customer }
import server/request_search
import server/scenarios { Reply, TestClient }
import ./names { Id }
import ./samples
import ./scenes {
  add_player, log_in, play, save, schedule, set_up_federation, suspend, with_server,
}
import ./suspension { Continuation }

with scenarios

test "the health check needs no account" {
  with_server(() => {
    reply = scenarios.anonymous().get("/healthz")
    expect reply.status() == 200 and reply.body.trim() == "ok"
  })
}

test "of two overlapping loans that are sent at once, one is refused" {
  with_server(() => {
    registrar = set_up_federation()
    add_player(registrar, "ida", "gog")
    statuses = simulate(only: [], () => tasks.map_index(2, i => {
      loan = `{"club":"ajax","through":"2027-04-30"}`
      registrar.put("/players/ida/loans/2027-04-0{i + 1}", loan).status()
    }))

    expect statuses.sorted() == [200, 409]
    expect registrar.get("/players/ida").int_at("loans.size") == 1
  })
}

test "of two cards that are sent at once under one id, one is refused" {
  with_server(() => {
    registrar = set_up_federation()
    add_player(registrar, "ida", "gog")
    statuses = simulate(only: [], () => tasks.map_index(2, i => {
      card = scenes.suspension_json("gog-1", "2027-02-0{i + 1}T00:00", i + 1)
      registrar.put("/players/ida/suspensions/red-card", card).status()
    }))

    expect statuses.sorted() == [200, 409]
    expect registrar.get("/players/ida/suspensions").int_at("suspensions.0.matches")
      == if statuses[0] == 200 { 1 } else { 2 }
  })
}

test "when a postponement races with a sheet, the match serves only if the sheet won" {
  with_server(() => {
    registrar = set_up_federation()
    add_player(registrar, "ida", "gog")
    _ = suspend(registrar, "ida", "gog-1", "2027-02-01T00:00", 1)
    schedule(registrar, "m1", "gog-1", "2027-02-06T14:00")
    requests: List<(Text, Text)> = [
      ("/matches/m1/sheet", `{"home":[],"away":[]}`),
      ("/matches/m1", scenes.match_json("gog-1", "ajax-1", "2027-02-06T14:00", "postponed")),
    ]

    statuses = simulate(
      only: [],
      () => tasks.map_index(2, i => registrar.put(requests[i].0, requests[i].1).status()),
    )
    expect statuses.sorted() == [200, 409]
    served = registrar.get("/players/ida/suspensions").int_at("suspensions.0.served_in.size")
    expect served == if statuses[0] == 200 { 1 } else { 0 }
  })
}

test "of two sheets that move a team's matches to one start at once, one is refused whole" {
  with_server(() => {
    registrar = set_up_federation()
    for i in 0..2 {
      schedule(registrar, "m{i}", "gog-1", "2027-02-0{i + 1}T14:00")
    }

    statuses = simulate(only: [], () => tasks.map_index(2, i => {
      scenes.send_sheet_at(registrar, "m{i}", "2027-02-06T14:00", []).status()
    }))

    expect statuses.sorted() == [200, 409]
    for i, status in statuses {
      game = registrar.get("/matches/m{i}")
      expect "{game.text_at("status")} {game.text_at("starts")}"
        == if status == 200 {
          "played 2027-02-06T14:00"
        } else {
          "scheduled 2027-02-0{i + 1}T14:00"
        }
    }
  })
}

test "whatever fails, a sheet and its start are saved together or not at all" {
  with_server(() => {
    registrar = set_up_federation()
    schedule(registrar, "m1", "gog-1", "2027-02-06T14:00")
    reply = simulate(() => scenes.send_sheet_at(registrar, "m1", "2027-02-07T14:00", []))

    game = registrar.get("/matches/m1")
    is_played = game.text_at("status") == "played"
    expect is_played or reply.end is not :status(200)
    expect game.text_at("starts") == if is_played { "2027-02-07T14:00" } else { "2027-02-06T14:00" }
  })
}

fn take_ida_off(registrar: TestClient) -> Reply {
  registrar.with_header("idempotency-key", "k").put("/matches/m1/sheet", `{"home":[],"away":[]}`)
}

test "whatever fails, a correction is kept, and a retry still reports what it changed" {
  with_server(() => {
    registrar = set_up_federation()
    add_player(registrar, "ida", "gog")
    _ = play(registrar, "m1", "gog-1", "2027-01-09T14:00", ["ida"])
    _ = play(registrar, "m2", "gog-1", "2027-01-16T14:00", ["ida"])
    _ = play(registrar, "m3", "gog-2", "2027-01-23T14:00", ["ida"])

    reply = simulate(() => take_ida_off(registrar))
    if reply.end is :status(200) {
      expect registrar.get("/violations?from=2027-01-01").json_at("violations") == "[]"
    }

    expect take_ida_off(registrar).text_at("changed_verdicts.0.match") == "m3"
    expect registrar.get("/violations?from=2027-01-01").json_at("violations") == "[]"
  })
}

fn with_federation(scene: fn()) {
  with_server(() => {
    _ = set_up_federation()

    // Each club's set-up dismisses one of these.
    for name in access_test.names {
      scenarios.start(["REGISTRAR_NAME=deputy-{name[0]}", "REGISTRAR_PASSWORD=deputy password"])
    }

    scene()
  })
}

// Gives a club a player with one record of each kind. Her name is how a leak is recognized.
fn add_player_with_records(registrar: TestClient, player: Str, club: Str, name: Str) {
  add_player(registrar, player, club)
  person = json.object().put("name", "Ida {name}").put("born", "2000-05-05").put("gender", "female")
  _ = save(registrar, "/players/{player}", person.finish())
  renewal = json.object().put("club", club).finish()
  _ = save(registrar, "/players/{player}/licenses/2027-01-01", renewal)
  loan = `{"club":"ajax","through":"2027-05-31"}`
  _ = save(registrar, "/players/{player}/loans/2027-05-01", loan)
  continued = Continuation { team: Id("{club}-2"), from: samples.at("2027-03-01T00:00") }
  _ = suspend(registrar, player, "{club}-1", "2027-01-01T00:00", 2, [continued])
}

// A customer is a club, with a coach, a player, a played match and a lineup for the next.
fn set_up_club(name: Str) -> Customer {
  registrar = log_in("registrar")
  (club, player) = ("club-{name[0]}", "player-{name[0]}")
  _ = save(registrar, "/rules/2025", json.encode(samples.standard_rules()))
  scenes.add_club(registrar, club)
  for category in ["men", "mixed"] {
    _ = save(registrar, "/teams/{club}-{category}", scenes.team_json(club, "senior", 1, category))
  }

  add_player_with_records(registrar, player, club, name)
  for (id, starts) in [("{club}-played", "2027-02-06T14:00"), ("{club}-next", "2027-03-06T14:00")] {
    _ = save(registrar, "/matches/{id}", scenes.match_json("{club}-1", "{club}-2", starts))
  }

  for number in 2..=4 { add_player(registrar, "{player}{number}", club) }
  sheet = json.object().put("home", [player, "{player}2"]).put("away", ["{player}3", "{player}4"])
  _ = save(
    registrar,
    "/matches/{club}-played/sheet",
    sheet.put("starts", "2027-02-07T14:00").finish(),
  )

  spare = scenes.appoint_coach(registrar, "{name}-spare", club)
  first_session = scenes.appoint_coach(registrar, name, club)
  change = json.object().put("old_password", "{name} password").put("new_password", "left wing 7")
  coach = first_session.with_login(save(first_session, "/password", change.finish()))
  lineup = json.object().put("players", [player]).finish()
  _ = save(coach, "/matches/{club}-next/lineups/{club}-1", lineup)
  expect coach.get("/matches/{club}-next/squads/{club}-1").status() == 200
  expect coach.get("/clubs/{club}/lineups?from=2027-03-01&through=2027-03-31").status() == 200
  expect coach.get("/players/{player}/teams?at=2027-03-06T14:00").status() == 200
  expect registrar.get("/suspensions/stalled?at=2027-05-01T00:00").contains(player)
  expect registrar.delete("/registrars/deputy-{name[0]}").status() == 204

  Customer {
    people: [coach],
    staff: [registrar],
    staff_only: [
      "/coaches/*",
      "/registrars/*",
      "/violations",
      "/suspensions/stalled",
      "PUT DELETE /rules/:season",
      "PUT /clubs/:club",
      "PUT /teams/:team",
      "PUT /matches/:id",
      "PUT DELETE /matches/:id/sheet",
      "/players/* except /players/:player/teams",
    ],
    leavers: [(spare, registrar.new_request("DELETE", "/coaches/{name}-spare", ""))],
  }
}

test "a coach can use no route of the registrar's, and see no other club's players" {
  set_time_limit(5m)
  access_test.run(with_federation, set_up_club, [
    // The rules, the clubs, their teams and the calendar are the same for every coach.
    :shared("GET /rules"),
    :shared("GET /clubs"),
    :shared("GET /clubs/:club/teams"),
    :shared("GET /teams/:team/matches"),
    :shared("GET /matches/:id"),
  ])
}

test "no sequence of requests breaks a rule" (seed: request_search.Seed) {
  set_time_limit(5m)
  request_search.run(with_federation, seed, set_up_club)
}
