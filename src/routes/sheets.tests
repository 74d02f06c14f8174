import server/scenarios
import /src/scenes {
  add_player, appoint_coach, match_json, play, save, schedule, set_up_federation, with_server,
}

with scenarios

test "a coach sees only their own side of a sheet" {
  with_server(() => {
    registrar = set_up_federation()
    add_player(registrar, "ida", "gog")
    add_player(registrar, "liv", "ajax")
    schedule(registrar, "m1", "gog-1", "2027-02-06T14:00")
    _ = save(registrar, "/matches/m1/sheet", `{"home":["ida"],"away":["liv"]}`)
    expect registrar.get("/matches/m1").text_at("status") == "played"

    seen = appoint_coach(registrar, "ann", "gog").get("/matches/m1/sheet")
    expect seen.contains("ida") and not seen.contains("liv")
    expect registrar.get("/matches/m1/sheet").contains("liv")

    scenes.add_club(registrar, "kif")
    expect appoint_coach(registrar, "cy", "kif").get("/matches/m1/sheet").status() == 403
  })
}

test "only the registrar is told about another club's player who is on a coach's side" {
  with_server(() => {
    registrar = set_up_federation()
    add_player(registrar, "liv", "ajax", born: "2012-04-04")
    _ = play(registrar, "m1", "gog-1", "2027-02-06T14:00", ["liv"])
    expect appoint_coach(registrar, "ann", "gog").get("/matches/m1/sheet").json_at("home.0")
      == `{"player":"liv","eligible":false,"reasons":["not_in_club"]}`
    expect registrar.get("/matches/m1/sheet").json_at("home.0")
      == `{"player":"liv","name":"liv Hansen","eligible":false,"reasons":["not_in_club","too_young"]}`
  })
}

test "a match that's off, or hasn't started in Denmark, can't have a sheet" {
  with_server(() => {
    (registrar, empty) = (set_up_federation(), `{"home":[],"away":[]}`)
    schedule(registrar, "m1", "gog-1", "2027-02-06T14:00", each("postponed", "canceled"))
    expect registrar.put("/matches/m1/sheet", empty).text_at("error") == "match_is_off"

    schedule(registrar, "m1", "gog-1", "2027-03-01T10:30")
    expect registrar.put("/matches/m1/sheet", empty).text_at("error") == "not_started"
    schedule(registrar, "m1", "gog-1", "2027-03-01T09:30")
    _ = save(registrar, "/matches/m1/sheet", empty)
  })
}

test "a sheet lists known players, once each" {
  with_server(() => {
    registrar = set_up_federation()
    add_player(registrar, "ida", "gog")
    schedule(registrar, "m1", "gog-1", "2027-02-06T14:00")
    path = "/matches/m1/sheet"
    expect registrar.put(path, `{"home":["ida","ida"],"away":[]}`).status() == 400
    expect registrar.put(path, `{"home":["ida"],"away":["ida"]}`).status() == 400
    expect registrar.put(path, `{"home":["ida","liv"],"away":[]}`).text_at("field") == "home[1]"
  })
}

test "a played match can't be changed until its sheet is withdrawn" {
  with_server(() => {
    registrar = set_up_federation()
    _ = play(registrar, "m1", "gog-1", "2027-02-06T14:00", [])
    status = each("postponed", "canceled", "scheduled")
    edited = match_json("gog-1", "ajax-1", "2027-02-06T14:00", status)
    expect registrar.put("/matches/m1", edited).text_at("error") == "already_played"
    expect registrar.get("/matches/m1/sheet").status() == 200

    expect registrar.delete("/matches/m1/sheet").status() == 200
    expect registrar.get("/matches/m1/sheet").status() == 404
    _ = save(registrar, "/matches/m1", edited)
  })
}

test "a sheet shows who wasn't eligible, by the records as they are now" {
  with_server(() => {
    registrar = set_up_federation()
    add_player(registrar, "ida", "ajax")
    _ = play(registrar, "m1", "gog-1", "2027-02-06T14:00", ["ida"])
    expect registrar.get("/matches/m1/sheet").json_at("home.0.reasons") == `["not_in_club"]`

    _ = save(registrar, "/players/ida/loans/2027-02-01", `{"club":"gog","through":"2027-02-28"}`)
    expect registrar.get("/matches/m1/sheet").json_at("home.0.eligible") == "true"
  })
}

test "a sheet is judged at its throw-off, after what happened earlier that day" {
  with_server(() => {
    registrar = set_up_federation()
    for player in ["ida", "liv", "sif"] { add_player(registrar, player, "gog") }
    _ = play(registrar, "m1", "gog-1", "2027-01-30T14:00", ["ida"])
    _ = play(registrar, "m2", "gog-1", "2027-02-06T10:00", ["ida"])
    _ = scenes.suspend(registrar, "liv", "gog-1", "2027-02-06T14:00", 1)
    _ = scenes.suspend(registrar, "sif", "gog-1", "2027-02-06T14:01", 1)
    _ = play(registrar, "m3", "gog-2", "2027-02-06T14:00", ["ida", "liv", "sif"])

    sheet = registrar.get("/matches/m3/sheet")
    expect sheet.json_at("home.0.reasons") == `["played_for_stronger_team"]`
    expect sheet.json_at("home.1.reasons") == `["suspended"]`
    expect sheet.json_at("home.2.reasons") == "[]"
  })
}
