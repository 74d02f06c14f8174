import server/scenarios { Reply, TestClient }
import /src/club_scenes { with_club }
import /src/scenes {
  expect_bad_field, expect_refusal, player_json, save, set_up_federation, with_server,
}

with scenarios

test "a player is licensed, transferred and corrected" {
  with_server(() => {
    registrar = set_up_federation()
    scenes.add_player(registrar, "ida", "gog")
    _ = save(registrar, "/players/ida/licenses/2027-01-01", `{"club":"ajax"}`)
    _ = save(registrar, "/players/ida", `{"name":"Ida Ø","born":"2001-02-03","gender":"female"}`)

    ida = registrar.get("/players/ida")
    expect ida.text_at("name") == "Ida Ø" and ida.text_at("born") == "2001-02-03"
    expect ida.json_at("licenses")
      == `[{"club":"gog","from":"2026-07-01"},{"club":"ajax","from":"2027-01-01"}]`

    expect registrar.delete("/players/ida/licenses/2027-01-01").int_at("licenses.size") == 1
    expect registrar.delete("/players/ida/licenses/2027-01-01").status() == 404
    expect_refusal(registrar.delete("/players/ida/licenses/2026-07-01"), "last_license")
  })
}

test "a taken id, an unknown club and a license that ends before it begins are refused" {
  with_server(() => {
    registrar = set_up_federation()
    scenes.add_player(registrar, "ida", "gog")
    expect_refusal(registrar.post("/players", player_json("ida", "ajax")), "taken")
    expect registrar.post("/players", player_json("liv", "nowhere")).status() == 400

    path = "/players/ida/licenses/2027-01-01"
    expect registrar.put(path, `{"club":"nowhere"}`).status() == 400
    expect registrar.put(path, `{"club":"gog","valid_through":"2026-12-31"}`).status() == 400
  })
}

test "a transfer has to wait until the loan is shortened" {
  with_server(() => {
    registrar = set_up_federation()
    scenes.add_player(registrar, "ida", "gog")
    (loan, transfer) = ("/players/ida/loans/2027-02-01", "/players/ida/licenses/2027-03-01")
    expect registrar.put(loan, `{"club":"ajax","through":"2027-01-31"}`).status() == 400
    _ = save(registrar, loan, `{"club":"ajax","through":"2027-04-30"}`)
    expect_refusal(registrar.put(transfer, `{"club":"ajax"}`), "transfer_during_loan")

    _ = save(registrar, loan, `{"club":"ajax","through":"2027-02-28"}`)
    expect save(registrar, transfer, `{"club":"ajax"}`).text_at("loans.0.through") == "2027-02-28"
    expect registrar.delete(loan).int_at("loans.size") == 0
  })
}

fn lend_ida(registrar: TestClient, club: Str, from: Str, through: Str) -> Reply {
  loan = json.object().put("club", club).put("through", through).finish()
  registrar.put("/players/ida/loans/{from}", loan)
}

test "a loan that can't stand is refused with its reason, and leaves her other loan alone" {
  with_club(gog => {
    expect lend_ida(gog.registrar, "ajax", "2026-10-01", "2026-10-31").status() == 200
    for (club, from, through, code) in [
      ("ajax", "2026-10-31", "2026-11-30", "overlapping_loans"),
      ("ajax", "2025-06-30", "2025-07-31", "loan_before_license"),
      ("gog", "2026-11-01", "2026-11-30", "loan_to_own_club"),
    ] {
      expect_refusal(lend_ida(gog.registrar, club, from, through), code)
    }

    expect gog.registrar.delete("/players/ida/loans/2026-10-02").status() == 404
    expect gog.registrar.get("/players/ida").json_at("loans")
      == `[{"club":"ajax","from":"2026-10-01","through":"2026-10-31"}]`
  })
}

// The access test in main.tests can't try this route, since each of its requests works only once.
test "a coach can't register a player, even to their own club" {
  with_server(() => {
    registrar = set_up_federation()
    ann = scenes.appoint_coach(registrar, "ann", "gog")
    expect ann.post("/players", scenes.player_json("ida", "gog")).status() == 403
    expect registrar.get("/players/ida").status() == 404
  })
}

fn born_on(date: Str) -> Text {
  json.object().put("name", "Ida").put("born", date).put("gender", "female").finish()
}

test "a player who isn't born yet can't be added, and nobody can be corrected into one" {
  with_club(gog => {
    ida = gog.registrar.get("/players/ida").body
    for born in ["2062-01-01", "2027-01-08"] {
      expect gog.registrar.post("/players", player_json("liv", "gog", born)).status() == 400
      expect gog.registrar.put("/players/ida", born_on(born)).status() == 400
    }

    expect gog.registrar.get("/players/ida").body == ida
    scenes.add_player(gog.registrar, "liv", "gog", born: "2027-01-07")
  })
}

test "a player's record with several faults gets the first refusal that applies" {
  with_club(gog => {
    (registrar, born) = (gog.registrar, "2062-01-01")
    expect_refusal(registrar.post("/players", player_json("ida", "kif", born)), "taken")
    expect_bad_field(registrar.post("/players", player_json("liv", "kif", born)), "club")
    expect registrar.put("/players/liv", born_on(born)).status() == 404

    license = "/players/liv/licenses/2027-01-01"
    expect_bad_field(registrar.put(license, `{"club":"kif"}`), "club")
    expect registrar.put(license, `{"club":"ajax"}`).status() == 404
  })
}

test "a day of birth comes at midnight in Denmark, in winter and in summer" {
  with_server(() => {
    (midnight, born) = each(("2027-03-02T23", "2027-03-03"), ("2027-07-01T22", "2027-07-02"))
    scenes.set_clock("{midnight}:00:00Z")
    scenarios.move_clock(-1m)
    registrar = set_up_federation()
    expect registrar.post("/players", player_json("ida", "gog", born)).status() == 400
    scenarios.wait(1m)
    scenes.add_player(registrar, "ida", "gog", born)
  })
}

test "a player who's stored with a birth date in the future is judged as ever, and can be corrected" {
  with_club(gog => {
    scenes.add_player(gog.registrar, "liv", "gog", born: "2027-01-07")
    scenes.set_clock("2027-01-06T11:00:00Z")
    registrar = scenes.log_in("registrar")

    expect registrar.get("/players/liv/teams").json_at("teams.3")
      == `{"team":"gog-u17","eligible":true,"reasons":[]}`
    _ = save(registrar, "/players/liv/licenses/2027-01-01", `{"club":"gog"}`)
    expect registrar.put("/players/liv", born_on("2027-01-07")).status() == 400
    expect save(registrar, "/players/liv", born_on("1962-01-01")).text_at("born") == "1962-01-01"
  })
}
