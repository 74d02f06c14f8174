import server/scenarios { Reply, TestClient }
import /src/club_scenes { ClubScene, with_club }
import /src/samples { at }
import /src/scenes {
  add_player, expect_bad_field, expect_refusal, play, replacing, save, schedule, set_up_federation,
  suspend, suspension_json, with_server,
}
import /src/suspension { Continuation }
import /src/verdicts { Return, Verdict }

with scenarios

test "a postponed match serves nothing until it has been played" {
  with_server(() => {
    registrar = set_up_federation()
    add_player(registrar, "ida", "gog")
    _ = suspend(registrar, "ida", "gog-1", "2027-02-01T00:00", 2)
    _ = play(registrar, "m1", "gog-1", "2027-02-06T14:00", [])
    schedule(registrar, "m2", "gog-1", "2027-02-13T14:00", "postponed")
    _ = play(registrar, "other-team", "gog-2", "2027-02-14T14:00", [])
    schedule(registrar, "saturday", "gog-2", "2027-03-06T14:00")

    lineup = "/matches/saturday/lineups/gog-2"
    verdicts = save(registrar, lineup, `{"players":["ida"]}`)
    expect verdicts.json_at("players.0.reasons") == `["suspended"]`
    expect verdicts.int_at("players.0.matches_to_serve") == 1

    _ = play(registrar, "m2", "gog-1", "2027-02-27T14:00", [])
    expect registrar.get(lineup).json_at("all_eligible") == "true"
    expect registrar.get("/players/ida/suspensions").json_at("suspensions.0.served_in")
      == `["m1","m2"]`
  })
}

test "a suspension follows a player to her new club, until it's lifted" {
  with_server(() => {
    registrar = set_up_federation()
    add_player(registrar, "ida", "ajax")
    _ = suspend(registrar, "ida", "ajax-2", "2026-12-01T00:00", 1)
    _ = save(registrar, "/players/ida/licenses/2027-01-01", `{"club":"gog"}`)
    _ = play(registrar, "m1", "gog-1", "2027-02-06T14:00", ["ida"])
    expect registrar.get("/matches/m1/sheet").json_at("home.0.reasons") == `["suspended"]`

    expect registrar.delete("/players/ida/suspensions/red-card").status() == 200
    expect registrar.get("/matches/m1/sheet").json_at("home.0.reasons") == "[]"
  })
}

test "a suspension is for at least one match, of a club that the player has been with" {
  with_server(() => {
    registrar = set_up_federation()
    add_player(registrar, "ida", "gog")
    path = "/players/ida/suspensions/red-card"
    expect registrar.put(path, suspension_json("gog-1", "2027-02-01T00:00", 0)).status() == 400
    expect_refusal(
      registrar.put(path, suspension_json("ajax-1", "2027-02-01T00:00", 1)),
      "not_in_club",
    )
  })
}

test "a player's last tie to a suspension's club can't be corrected away until it's lifted" {
  with_server(() => {
    registrar = set_up_federation()
    add_player(registrar, "ida", "ajax")
    _ = suspend(registrar, "ida", "ajax-1", "2027-02-01T00:00", 1)
    (license, corrected) = ("/players/ida/licenses/2026-07-01", `{"club":"gog"}`)
    expect_refusal(registrar.put(license, corrected), "suspended_in_club")

    expect registrar.delete("/players/ida/suspensions/red-card").status() == 200
    _ = save(registrar, license, corrected)
  })
}

test "a team can't take a suspension to a club that the player has never been with" {
  with_server(() => {
    registrar = set_up_federation()
    add_player(registrar, "ida", "gog")
    _ = suspend(registrar, "ida", "gog-2", "2027-02-01T00:00", 1)
    _ = save(registrar, "/teams/gog-2", scenes.team_json("gog", "senior", 3))
    moved = scenes.team_json("ajax", "senior", 3)
    expect_refusal(registrar.put("/teams/gog-2", moved), "team_in_use")

    _ = save(registrar, "/players/ida/licenses/2027-01-01", `{"club":"ajax"}`)
    _ = save(registrar, "/teams/gog-2", moved)
  })
}

// Ida and Eva are with gog, until Ida transfers to ajax on 1 October. Returns the registrar.
fn set_up_autumn() -> TestClient {
  registrar = set_up_federation()
  scenes.add_club(registrar, "fif")
  _ = save(registrar, "/teams/gog-men", scenes.team_json("gog", "senior", 1, "men"))
  for player in ["ida", "eva"] { add_player(registrar, player, "gog") }
  _ = save(registrar, "/players/ida/licenses/2026-10-01", `{"club":"ajax"}`)

  for (id, home, away, day) in [
    ("g1", "gog-1", "fif-1", "09-12"),
    ("g2", "gog-1", "fif-1", "10-03"),
    ("a1", "ajax-1", "fif-1", "09-05"),
    ("a2", "ajax-1", "fif-1", "09-19"),
    ("a3", "ajax-1", "fif-1", "10-24"),
    ("a4", "ajax-1", "fif-1", "10-31"),
    ("men", "gog-men", "fif-2", "09-12"),
    ("u15", "gog-u15", "fif-u15", "09-12"),
  ] {
    _ = save(registrar, "/matches/{id}", scenes.match_json(home, away, "2026-{day}T14:00"))
  }

  for id in ["g1", "g2", "a1", "a2", "men", "u15"] { _ = scenes.record_sheet(registrar, id, []) }

  registrar
}

const september = "2026-09-01T00:00"

fn served_in(reply: Reply) -> Text { reply.json_at("suspensions.0.served_in") }

// Expects that Ida is suspended for this match of ajax-1, and returns when she's expected back.
fn idas_return(registrar: TestClient, id: Str, to_serve: Int) -> Return? {
  lineup = save(registrar, "/matches/{id}/lineups/ajax-1", `{"players":["ida"]}`)
  verdict = json.decode<Verdict>(lineup.json_at("players.0"))
  expect verdict.reasons == [:suspended] and verdict.matches_to_serve == to_serve
  verdict.expected_return
}

test "a club's matches from before the player joined it serve nothing" {
  with_server(() => {
    registrar = set_up_autumn()
    expect served_in(suspend(registrar, "ida", "ajax-1", september, 2)) == "[]"
    expect idas_return(registrar, "a3", to_serve: 2) == Return { from: at("2026-10-31T14:01") }
  })
}

test "a club's matches after the player has left serve nothing, played or expected" {
  with_server(() => {
    registrar = set_up_autumn()
    expect served_in(suspend(registrar, "ida", "gog-1", september, 2)) == `["g1"]`
    expect idas_return(registrar, "a3", to_serve: 1) is none

    expect registrar.delete("/matches/g2/sheet").status() == 200
    expect idas_return(registrar, "a3", to_serve: 1) is none
  })
}

test "a match of another category or age group serves nothing" {
  with_server(() => {
    registrar = set_up_autumn()
    add_player(registrar, "mia", "gog", "2013-05-05")
    (player, team) = each(("eva", "gog-men"), ("eva", "gog-u15"), ("mia", "gog-1"))
    expect served_in(suspend(registrar, player, team, september, 1)) == "[]"
  })
}

test "a match serves despite a lapsed license, a wait, a bar or missing rules" {
  with_server(() => {
    registrar = set_up_autumn()
    _ = play(registrar, "second", "gog-2", "2026-09-12T14:00", [])
    license = "/players/eva/licenses/2026-07-01"
    reason = each("no_license", "transfer_wait", "played_for_stronger_team", "no_rules")
    match reason {
      "no_license" => _ = save(registrar, license, `{"club":"gog","valid_through":"2026-08-31"}`)
      "transfer_wait" => {
        _ = save(registrar, license, `{"club":"fif"}`)
        _ = save(registrar, "/players/eva/licenses/2026-09-10", `{"club":"gog"}`)
      }
      "played_for_stronger_team" => {
        for day in [29, 30] {
          _ = play(registrar, "m{day}", "gog-1", "2026-08-{day}T14:00", ["eva"])
        }
      }
      else => expect registrar.delete("/rules/2025").status() == 204
    }

    expect registrar.get("/players/eva/teams?at=2026-09-12T14:00").contains(reason)
    expect served_in(suspend(registrar, "eva", "gog-1", september, 1)) == `["g1"]`
    expect served_in(suspend(registrar, "eva", "gog-2", september, 1)) == `["second"]`
  })
}

fn with_team(team: Id, from: Str) -> Continuation { Continuation { team, from: at(from) } }

fn carry_idas_on(registrar: TestClient) -> Reply {
  suspend(registrar, "ida", "gog-1", september, 2, [with_team("ajax-1", "2026-10-01T00:00")])
}

test "the rest of a suspension is expected to be served with the team that it continues with" {
  with_server(() => {
    registrar = set_up_autumn()
    expect served_in(carry_idas_on(registrar)) == `["g1"]`
    expect idas_return(registrar, "a3", to_serve: 1)
      == Return { from: at("2026-10-24T14:01"), first_match: "a4", starts: at("2026-10-31T14:00") }

    _ = save(
      registrar,
      "/matches/a3",
      scenes.match_json("ajax-1", "fif-1", "2026-10-24T14:00", "postponed"),
    )
    expect idas_return(registrar, "a4", to_serve: 1) == Return { from: at("2026-10-31T14:01") }
  })
}

fn idas_a4(was: Str, now: Str) -> Text {
  `[{"player":"ida","match":"a4","team":"ajax-1","starts":"2026-10-31T14:00",`
    + "\"was\":{was},\"now\":{now}\}]"
}

test "whatever changes how a continued suspension was served reports the verdicts that change" {
  with_server(() => {
    registrar = set_up_autumn()
    (cleared, suspended) = (idas_a4(`["suspended"]`, "[]"), idas_a4("[]", `["suspended"]`))
    _ = suspend(registrar, "ida", "gog-1", september, 2)
    _ = scenes.record_sheet(registrar, "a3", [])
    expect scenes.record_sheet(registrar, "a4", ["ida"]).json_at("changed_verdicts") == suspended

    continued = carry_idas_on(registrar)
    expect served_in(continued) == `["g1","a3"]`
      and continued.json_at("changed_verdicts") == cleared

    (reply, still_served) = match each("loan", "sheet", "suspension") {
      "loan" => (
        save(registrar, "/players/ida/loans/2026-09-12", `{"club":"fif","through":"2026-09-12"}`),
        `["a3"]`,
      )
      "sheet" => (registrar.delete("/matches/a3/sheet"), `["g1"]`)
      else => (suspend(registrar, "ida", "gog-1", september, 2), `["g1"]`)
    }

    expect reply.json_at("changed_verdicts") == suspended
    expect served_in(registrar.get("/players/ida/suspensions")) == still_served
  })
}

test "replies show continues unless it's empty, and saving without it removes it" {
  with_server(() => {
    registrar = set_up_autumn()
    for reply in [carry_idas_on(registrar), registrar.get("/players/ida/suspensions")] {
      expect reply.json_at("suspensions.0.continues")
        == `[{"team":"ajax-1","from":"2026-10-01T00:00"}]`
    }

    body =
      `{"team":"gog-1","starts":"2026-09-01T00:00","matches":2` + each("\}", `,"continues":[]}`)
    expect not save(registrar, "/players/ida/suspensions/red-card", body).contains("continues")
    expect not registrar.get("/players/ida/suspensions").contains("continues")
  })
}

test "a match serves once, even if the suspension moves between its two teams as it starts" {
  with_server(() => {
    registrar = set_up_autumn()
    _ = save(registrar, "/matches/derby", scenes.match_json("gog-1", "gog-2", "2026-09-20T14:00"))
    _ = scenes.record_sheet(registrar, "derby", [])
    moves = [
      with_team("gog-2", "2026-09-20T{each("13:59", "14:00", "14:01")}"),
      with_team("gog-1", "2026-10-03T14:00"),
    ]
    expect served_in(suspend(registrar, "eva", "gog-1", september, 5, moves))
      == `["g1","derby","g2"]`
  })
}

fn send_evas(registrar: TestClient, continues: List<Continuation>) -> Reply {
  body = suspension_json("gog-1", september, 1, continues)
  registrar.put("/players/eva/suspensions/red-card", body)
}

test "a suspension continues up to ten times, in order, and with known teams" {
  with_server(() => {
    registrar = set_up_autumn()
    daily = List.filled_by(11, i => with_team("gog-2", "2026-10-{i + 10}T00:00"))
    expect send_evas(registrar, [with_team("gog-2", september)]).status() == 400
    expect send_evas(registrar, [with_team("gog-2", "2026-08-31T23:59")]).status() == 400
    expect send_evas(registrar, [daily[0], daily[0]]).status() == 400
    expect send_evas(registrar, [daily[0], daily[2], daily[1]]).status() == 400
    expect send_evas(registrar, [
      with_team("ajax-1", "2026-10-01T00:00"),
      with_team("gog-9", "2026-10-02T00:00"),
    ]).status() == 400
    expect send_evas(registrar, daily).status() == 400
    expect registrar.get("/players/eva/suspensions").json_at("suspensions") == "[]"

    expect send_evas(registrar, copy daily[..10]).status() == 200
    expect send_evas(registrar, [with_team("gog-2", "2026-09-01T00:01")]).status() == 200
  })
}

test "an unknown team that a suspension continues with is named by its place in the list" {
  with_club(gog => {
    continues = [with_team("gog-2", "2026-10-01T00:00"), with_team("gog-9", "2026-10-02T00:00")]
    body = suspension_json("gog-1", september, 1, continues)
    expect_bad_field(gog.registrar.put("/players/ida/suspensions/red", body), "continues[1].team")
  })
}

test "a team that a suspension continues with stays tied to the player's clubs" {
  with_server(() => {
    registrar = set_up_autumn()
    november = with_team(each(Id("ajax-1"), Id("ajax-2")), "2026-11-01T00:00")
    expect_refusal(send_evas(registrar, [november]), "not_in_club")
    loan = "/players/eva/loans/2026-11-01"
    _ = save(registrar, loan, `{"club":"ajax","through":"2026-11-30"}`)
    expect send_evas(registrar, [november]).status() == 200

    expect_refusal(registrar.delete(loan), "suspended_in_club")
    moved = registrar.put("/teams/{november.team}", scenes.team_json("fif", "senior", 3))
    expect_refusal(moved, "team_in_use")

    expect send_evas(registrar, []).status() == 200
    expect registrar.delete(loan).status() == 200
  })
}

// A reused id

const red_card = "/players/ida/suspensions/red-card"

fn idas_matches_to_serve(gog: ClubScene) -> Int {
  gog.coach.get("/players/ida/teams").int_at("teams.0.matches_to_serve")
}

test "a second card under the first one's id is refused, unless it's meant to replace it" {
  with_club(gog => {
    _ = suspend(gog.registrar, "ida", "gog-1", "2026-10-01T00:00", 3)
    second = suspension_json("gog-1", "2026-10-08T00:00", 1)
    for body in [second, replacing(second).replace("true", "false")] {
      expect_refusal(gog.registrar.put(red_card, body), "taken")
    }

    expect idas_matches_to_serve(gog) == 3

    _ = suspend(gog.registrar, "ida", "gog-1", "2026-10-01T00:00", 2)
    expect idas_matches_to_serve(gog) == 2

    replaced = save(gog.registrar, red_card, replacing(second))
    expect replaced.json_at("suspensions")
      == `[{"id":"red-card","team":"gog-1","starts":"2026-10-08T00:00","matches":1,"served_in":[]}]`
    expect not replaced.contains("replace")

    _ = save(gog.registrar, "/players/ida/suspensions/unused", replacing(second))
    expect idas_matches_to_serve(gog) == 2
  })
}

test "a suspension's id is taken only for its own player, and any other refusal comes first" {
  with_club(gog => {
    _ = suspend(gog.registrar, "ida", "gog-1", "2026-10-01T00:00", 3)
    later = "2026-10-08T00:00"
    _ = suspend(gog.registrar, "eva", "gog-1", later, 1)
    expect gog.registrar.put(red_card, suspension_json("gog-9", later, 1)).status() == 400
    expect_refusal(gog.registrar.put(red_card, suspension_json("ajax-1", later, 1)), "not_in_club")
  })
}

// Stalled suspensions

const none_stalled = `{"suspensions":[]}`

fn stalled(gog: ClubScene, query: Str = "") -> Text {
  gog.registrar.get("/suspensions/stalled{query}").body
}

test "a suspension is stalled once she has outgrown its team, until it continues with another" {
  with_club(gog => {
    gog.add_mia()
    (red, april) = ("/players/mia/suspensions/red", "2026-04-20T00:00")
    _ = save(gog.registrar, red, suspension_json("gog-u15", april, 1))
    mia = `{"suspensions":[{"player":"mia","id":"red","team":"gog-u15"}]}`
    expect stalled(gog) == mia
    expect stalled(gog, "?at=2026-06-30T23:59") == none_stalled
    expect stalled(gog, "?at=2026-07-01T00:00") == mia
    expect gog.coach.get("/suspensions/stalled").status() == 403
    expect gog.registrar.get("/suspensions/stalled?at=2026-07-01").status() == 400

    moves = [with_team("gog-u17", "2026-07-01T00:00")]
    _ = save(gog.registrar, red, suspension_json("gog-u15", april, 1, moves))
    expect stalled(gog) == none_stalled
    expect gog.coach.get("/players/mia/teams").int_at("teams.0.matches_to_serve") == 1
    expect stalled(gog, "?at=2028-07-01T00:00") == mia.replace("u15", "u17")
  })
}

test "a transfer stalls a suspension, unless it was served before" {
  with_club(gog => {
    schedule(gog.registrar, "a", "gog-1", "2026-10-03T14:00")
    card = suspension_json("gog-1", "2026-10-01T00:00", 1)
    for player in ["ida", "eva"] {
      _ = save(gog.registrar, "/players/{player}/suspensions/red", card)
      _ = save(gog.registrar, "/players/{player}/licenses/2026-10-05", `{"club":"ajax"}`)
    }

    ida = `{"player":"ida","id":"red","team":"gog-1"}`
    expect stalled(gog) == `{"suspensions":[` + ida.replace("ida", "eva") + "," + ida + "]\}"
    expect stalled(gog, "?at=2026-10-04T12:00") == none_stalled

    _ = scenes.record_sheet(gog.registrar, "a", ["ida"])
    expect stalled(gog) == `{"suspensions":[` + ida + "]\}"
  })
}

test "a loan stalls each of her suspensions, from its first minute to its last" {
  with_club(gog => {
    for (id, team, day) in [("red", "gog-1", "01"), ("blue", "gog-2", "02")] {
      card = suspension_json(team, "2026-10-{day}T00:00", 1)
      _ = save(gog.registrar, "/players/ida/suspensions/{id}", card)
    }

    loan = `{"club":"ajax","through":"2026-11-30"}`
    _ = save(gog.registrar, "/players/ida/loans/2026-11-01", loan)
    expect stalled(gog, "?at={each("2026-11-01T00:00", "2026-11-30T23:59")}")
      == `{"suspensions":[{"player":"ida","id":"blue","team":"gog-2"},{"player":"ida","id":"red","team":"gog-1"}]}`
    expect stalled(gog, "?at={each("2026-10-31T23:59", "2026-12-01T00:00")}") == none_stalled
  })
}

test "a player's stalled suspensions are listed once each, by id, even across pages" {
  with_club(gog => {
    gog.add_mia()

    // The last ids have the earliest start, and so are served first.
    ids = List.filled_by(suspensions_per_page + 2, number => "s{number.zero_pad(4)}")
    for number, id in ids {
      starts = WallTime { date: samples.date("2026-10-01"), minute: ids.size - number }
      _ = save(
        gog.registrar,
        "/players/mia/suspensions/{id}",
        suspension_json("gog-u15", "{starts}", 1),
      )
    }

    first = json.decode<StalledPage>(stalled(gog))
    second =
      json.decode<StalledPage>(stalled(gog, "?cursor={first.next else panic("there are more")}"))
    expect (first.suspensions + second.suspensions).map(it => it.id) == ids and second.next is none
  })
}
