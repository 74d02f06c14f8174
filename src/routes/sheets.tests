import server/scenarios { TestClient }
import /src/scenes {
  add_player, appoint_coach, expect_bad_field, expect_refusal, match_json, play, save, schedule,
  send_sheet_at, set_up_federation, with_server,
}

with scenarios

test "a coach sees only their own side of a sheet" {
  with_server(() => {
    registrar = set_up_federation()
    add_player(registrar, "ida", "gog")
    add_player(registrar, "liv", "ajax")
    schedule(registrar, "m1", "gog-1", "2027-02-06T14:00")
    _ = save(registrar, "/matches/m1/sheet", `{"home":["ida"],"away":["liv"]}`)
    expect registrar.get("/matches/m1").text_at("status") == "played"

    seen = appoint_coach(registrar, "ann", "gog").get("/matches/m1/sheet")
    expect seen.contains("ida") and not seen.contains("liv")
    expect registrar.get("/matches/m1/sheet").contains("liv")

    scenes.add_club(registrar, "kif")
    expect appoint_coach(registrar, "cy", "kif").get("/matches/m1/sheet").status() == 403
  })
}

test "only the registrar is told about another club's player who is on a coach's side" {
  with_server(() => {
    registrar = set_up_federation()
    add_player(registrar, "liv", "ajax", born: "2012-04-04")
    _ = play(registrar, "m1", "gog-1", "2027-02-06T14:00", ["liv"])
    expect appoint_coach(registrar, "ann", "gog").get("/matches/m1/sheet").json_at("home.0")
      == `{"player":"liv","eligible":false,"reasons":["not_in_club"]}`
    expect registrar.get("/matches/m1/sheet").json_at("home.0")
      == `{"player":"liv","name":"liv Hansen","eligible":false,"reasons":["not_in_club","too_young"]}`
  })
}

test "a match that's off, or hasn't started in Denmark, can't have a sheet" {
  with_server(() => {
    (registrar, empty) = (set_up_federation(), `{"home":[],"away":[]}`)
    schedule(registrar, "m1", "gog-1", "2027-02-06T14:00", each("postponed", "canceled"))
    expect_refusal(registrar.put("/matches/m1/sheet", empty), "match_is_off")

    schedule(registrar, "m1", "gog-1", "2027-03-01T10:30")
    expect_refusal(registrar.put("/matches/m1/sheet", empty), "not_started")
    schedule(registrar, "m1", "gog-1", "2027-03-01T09:30")
    _ = save(registrar, "/matches/m1/sheet", empty)
  })
}

test "a sheet lists known players, once each" {
  with_server(() => {
    registrar = set_up_federation()
    add_player(registrar, "ida", "gog")
    schedule(registrar, "m1", "gog-1", "2027-02-06T14:00")
    path = "/matches/m1/sheet"
    expect registrar.put(path, `{"home":["ida","ida"],"away":[]}`).status() == 400
    expect registrar.put(path, `{"home":["ida"],"away":["ida"]}`).status() == 400
    expect_bad_field(registrar.put(path, `{"home":["ida","liv"],"away":[]}`), "home[1]")
  })
}

test "a played match can't be changed until its sheet is withdrawn" {
  with_server(() => {
    registrar = set_up_federation()
    _ = play(registrar, "m1", "gog-1", "2027-02-06T14:00", [])
    status = each("postponed", "canceled", "scheduled")
    edited = match_json("gog-1", "ajax-1", "2027-02-06T14:00", status)
    expect_refusal(registrar.put("/matches/m1", edited), "already_played")
    expect registrar.get("/matches/m1/sheet").status() == 200

    expect registrar.delete("/matches/m1/sheet").status() == 200
    expect registrar.get("/matches/m1/sheet").status() == 404
    _ = save(registrar, "/matches/m1", edited)
  })
}

test "a sheet shows who wasn't eligible, by the records as they are now" {
  with_server(() => {
    registrar = set_up_federation()
    add_player(registrar, "ida", "ajax")
    _ = play(registrar, "m1", "gog-1", "2027-02-06T14:00", ["ida"])
    expect registrar.get("/matches/m1/sheet").json_at("home.0.reasons") == `["not_in_club"]`

    _ = save(registrar, "/players/ida/loans/2027-02-01", `{"club":"gog","through":"2027-02-28"}`)
    expect registrar.get("/matches/m1/sheet").json_at("home.0.eligible") == "true"
  })
}

test "a sheet is judged at its throw-off, after what happened earlier that day" {
  with_server(() => {
    registrar = set_up_federation()
    for player in ["ida", "liv", "sif"] { add_player(registrar, player, "gog") }
    _ = play(registrar, "m1", "gog-1", "2027-01-30T14:00", ["ida"])
    _ = play(registrar, "m2", "gog-1", "2027-02-06T10:00", ["ida"])
    _ = scenes.suspend(registrar, "liv", "gog-1", "2027-02-06T14:00", 1)
    _ = scenes.suspend(registrar, "sif", "gog-1", "2027-02-06T14:01", 1)
    _ = play(registrar, "m3", "gog-2", "2027-02-06T14:00", ["ida", "liv", "sif"])

    sheet = registrar.get("/matches/m3/sheet")
    expect sheet.json_at("home.0.reasons") == `["played_for_stronger_team"]`
    expect sheet.json_at("home.1.reasons") == `["suspended"]`
    expect sheet.json_at("home.2.reasons") == "[]"
  })
}

// A sheet that gives the match's real start

// gog-1 is at home to fif-1 in m1, on 17 October. Eva came to gog from fif on 1 October.
fn with_m1(scene: fn(TestClient)) {
  with_server(() => {
    registrar = set_up_federation()
    scenes.add_club(registrar, "fif")
    add_player(registrar, "ida", "gog")
    add_player(registrar, "eva", "fif")
    _ = save(registrar, "/players/eva/licenses/2026-10-01", `{"club":"gog"}`)
    _ = save(registrar, "/matches/m1", match_json("gog-1", "fif-1", "2026-10-17T14:00"))
    scene(registrar)
  })
}

// Its status and start, such as "played 2026-10-17T14:00".
fn m1(registrar: TestClient) -> Text {
  game = registrar.get("/matches/m1")
  "{game.text_at("status")} {game.text_at("starts")}"
}

// Sends m1's sheet, with Ida alone.
fn played_at(client: TestClient, starts: Str) -> scenarios.Reply {
  send_sheet_at(client, "m1", starts, ["ida"])
}

const no_changes = `{"changed_verdicts":[]}`

test "a sheet's start shows in the match and in both teams' calendars, also after a restart" {
  with_m1(registrar => {
    expect played_at(registrar, "2026-10-18T15:30").body == no_changes
    if each(false, true) {
      scenarios.kill()
      scenarios.start([])
    }

    expect m1(registrar) == "played 2026-10-18T15:30"
    for team in ["gog-1", "fif-1"] {
      for query in ["", "?from=2026-10-18"] {
        expect registrar.get("/teams/{team}/matches{query}").json_at("matches")
          == "[{registrar.get("/matches/m1").body}]"
      }
    }
  })
}

test "a correction can move the match, and one without a start leaves it where it is" {
  with_m1(registrar => {
    _ = scenes.record_sheet(registrar, "m1", ["ida"])
    expect played_at(registrar, "2026-10-17T14:00").body == no_changes
    expect m1(registrar) == "played 2026-10-17T14:00"

    expect played_at(registrar, "2026-10-10T14:00").body == no_changes
    expect m1(registrar) == "played 2026-10-10T14:00"
    expect registrar.get("/teams/gog-1/matches?from=2026-10-11").json_at("matches") == "[]"

    without = each(`{"home":["ida"],"away":[]}`, `{"home":["ida"],"away":[],"starts":null}`)
    _ = save(registrar, "/matches/m1/sheet", without)
    expect m1(registrar) == "played 2026-10-10T14:00"
  })
}

test "a moved match's own verdicts are reported at its new start, if their reasons changed" {
  with_m1(registrar => {
    both: List<Text> = ["ida", "eva"]
    expect scenes.record_sheet(registrar, "m1", both).body == no_changes
    sheet = registrar.get("/matches/m1/sheet")
    expect sheet.json_at("home.0.eligible") == "true" and sheet.json_at("home.1.eligible") == "true"

    expect send_sheet_at(registrar, "m1", "2026-10-14T14:00", both).json_at("changed_verdicts")
      == `[{"player":"eva","match":"m1","team":"gog-1","starts":"2026-10-14T14:00","was":[],"now":["transfer_wait"]}]`

    expect send_sheet_at(registrar, "m1", "2026-10-13T14:00", both).body == no_changes
    expect registrar.get("/violations?from=2026-07-01").json_at("violations")
      == `[{"player":"eva","match":"m1","team":"gog-1","starts":"2026-10-13T14:00","reasons":["transfer_wait"]}]`

    // Taking her off the sheet is reported just as the end of her wait is.
    players = if each(true, false) { both } else { ["ida"] }
    expect send_sheet_at(registrar, "m1", "2026-10-15T00:00", players).json_at("changed_verdicts")
      == `[{"player":"eva","match":"m1","team":"gog-1","starts":"2026-10-15T00:00","was":["transfer_wait"],"now":[]}]`
  })
}

test "it's the new start that can't be in the future" {
  with_m1(registrar => {
    _ = save(registrar, "/matches/m1", match_json("gog-1", "fif-1", "2099-01-10T14:00"))
    expect_refusal(registrar.put("/matches/m1/sheet", `{"home":["ida"],"away":[]}`), "not_started")
    expect played_at(registrar, "2026-11-07T14:00").status() == 200

    expect_refusal(send_sheet_at(registrar, "m1", "2099-01-10T14:00", ["eva"]), "not_started")
    expect m1(registrar) == "played 2026-11-07T14:00"
    expect registrar.get("/matches/m1/sheet").json_at("home")
      == `[{"player":"ida","name":"ida Hansen","eligible":true,"reasons":[]}]`
  })
}

test "a sheet can't move its match onto another of either team's, unless that one is off" {
  with_m1(registrar => {
    (home, away) = each(("fif-2", "fif-1"), ("gog-1", "gog-2"))
    _ = save(registrar, "/matches/m2", match_json(home, away, "2026-10-24T14:00"))
    expect_refusal(played_at(registrar, "2026-10-24T14:00"), "double_booked")
    expect m1(registrar) == "scheduled 2026-10-17T14:00"
    expect played_at(registrar, "2026-10-24T14:01").status() == 200

    _ = save(registrar, "/matches/m2", match_json(home, away, "2026-10-24T14:00", "postponed"))
    expect played_at(registrar, "2026-10-24T14:00").status() == 200
  })
}

test "a new start needs rules, a real time, the registrar and a match that's on" {
  with_m1(registrar => {
    expect_refusal(played_at(registrar, "2025-06-30T14:00"), "no_rules")
    for malformed in ["2026-10-17T24:00", "2026-10-17", "2026-10-17T14:00Z", ""] {
      expect played_at(registrar, malformed).status() == 400
    }

    expect played_at(appoint_coach(registrar, "ann", "gog"), "2026-10-18T14:00").status() == 403
    expect m1(registrar) == "scheduled 2026-10-17T14:00"

    off = each("postponed", "canceled")
    _ = save(registrar, "/matches/m1", match_json("gog-1", "fif-1", "2026-10-17T14:00", off))
    for starts in ["2026-10-18T14:00", "2099-01-10T14:00"] {
      expect_refusal(played_at(registrar, starts), "match_is_off")
    }

    expect m1(registrar) == "{off} 2026-10-17T14:00"
  })
}

test "a moved match frees its old start, and keeps its new one when the sheet is withdrawn" {
  with_m1(registrar => {
    _ = save(registrar, "/matches/m1/lineups/gog-1", `{"players":["ida"]}`)
    expect played_at(registrar, "2026-10-18T14:00").body == no_changes
    same = match_json("gog-1", "fif-1", "2026-10-18T14:00")
    expect_refusal(registrar.put("/matches/m1", same), "already_played")
    schedule(registrar, "m2", "gog-1", "2026-10-17T14:00")
    other = match_json("gog-1", "ajax-1", "2026-10-18T14:00")
    expect_refusal(registrar.put("/matches/m3", other), "double_booked")

    expect registrar.delete("/matches/m1/sheet").body == no_changes
    expect m1(registrar) == "scheduled 2026-10-18T14:00"
    lineup = registrar.get("/matches/m1/lineups/gog-1")
    expect lineup.text_at("starts") == "2026-10-18T14:00"
    expect lineup.text_at("players.0.player") == "ida" and lineup.json_at("all_eligible") == "true"
  })
}

test "a new start gets the first refusal that applies, and only a new one needs rules" {
  with_m1(registrar => {
    _ = save(registrar, "/teams/fif-u15", scenes.team_json("fif", "u15", 1))
    _ = save(
      registrar,
      "/matches/m1",
      scenes.replacing(match_json("gog-1", "fif-u15", "2026-10-17T14:00")),
    )
    schedule(registrar, "past", "gog-1", "2026-10-24T14:00")
    schedule(registrar, "future", "gog-1", "2099-01-10T14:00")
    expect_refusal(send_sheet_at(registrar, "m1", "2026-10-24T14:00", ["unknown"]), "double_booked")

    _ = save(registrar, "/rules/2026", scenes.rules_json_without(each("u15", "senior")))
    expect_refusal(played_at(registrar, "2099-01-10T14:00"), "not_started")
    expect_refusal(played_at(registrar, "2026-10-24T14:00"), "no_rules")
    expect played_at(registrar, "2026-10-17T14:00").status() == 200
    _ = scenes.record_sheet(registrar, "m1", [])
  })
}

test "a sheet with an unknown player doesn't move its match" {
  with_m1(registrar => {
    expect send_sheet_at(registrar, "m1", "2026-10-18T14:00", ["unknown"]).status() == 400
    expect m1(registrar) == "scheduled 2026-10-17T14:00"
  })
}
