import server/scenarios { Reply, TestClient }
import /src/samples { at }
import /src/scenes { add_player, play, save, schedule, set_up_federation, suspend, with_server }
import /src/verdicts { Return, Verdict }

with scenarios

test "a postponed match serves nothing until it has been played" {
  with_server(() => {
    registrar = set_up_federation()
    add_player(registrar, "ida", "gog")
    _ = suspend(registrar, "ida", "gog-1", "2027-02-01T00:00", 2)
    _ = play(registrar, "m1", "gog-1", "2027-02-06T14:00", [])
    schedule(registrar, "m2", "gog-1", "2027-02-13T14:00", "postponed")
    _ = play(registrar, "other-team", "gog-2", "2027-02-14T14:00", [])
    schedule(registrar, "saturday", "gog-2", "2027-03-06T14:00")

    lineup = "/matches/saturday/lineups/gog-2"
    verdicts = save(registrar, lineup, `{"players":["ida"]}`)
    expect verdicts.json_at("players.0.reasons") == `["suspended"]`
    expect verdicts.int_at("players.0.matches_to_serve") == 1

    _ = play(registrar, "m2", "gog-1", "2027-02-27T14:00", [])
    expect registrar.get(lineup).json_at("all_eligible") == "true"
    expect registrar.get("/players/ida/suspensions").json_at("suspensions.0.served_in")
      == `["m1","m2"]`
  })
}

test "a suspension follows a player to her new club, until it's lifted" {
  with_server(() => {
    registrar = set_up_federation()
    add_player(registrar, "ida", "ajax")
    _ = suspend(registrar, "ida", "ajax-2", "2026-12-01T00:00", 1)
    _ = save(registrar, "/players/ida/licenses/2027-01-01", `{"club":"gog"}`)
    _ = play(registrar, "m1", "gog-1", "2027-02-06T14:00", ["ida"])
    expect registrar.get("/matches/m1/sheet").json_at("home.0.reasons") == `["suspended"]`

    expect registrar.delete("/players/ida/suspensions/red-card").status() == 200
    expect registrar.get("/matches/m1/sheet").json_at("home.0.reasons") == "[]"
  })
}

test "a suspension is for at least one match, of a club that the player has been with" {
  with_server(() => {
    registrar = set_up_federation()
    add_player(registrar, "ida", "gog")
    path = "/players/ida/suspensions/red-card"
    expect registrar.put(path, scenes.suspension_json("gog-1", "2027-02-01T00:00", 0)).status()
      == 400
    expect registrar.put(path, scenes.suspension_json("ajax-1", "2027-02-01T00:00", 1)).status()
      == 409
  })
}

test "a player's last tie to a suspension's club can't be corrected away until it's lifted" {
  with_server(() => {
    registrar = set_up_federation()
    add_player(registrar, "ida", "ajax")
    _ = suspend(registrar, "ida", "ajax-1", "2027-02-01T00:00", 1)
    (license, corrected) = ("/players/ida/licenses/2026-07-01", `{"club":"gog"}`)
    refusal = registrar.put(license, corrected)
    expect refusal.status() == 409 and refusal.text_at("error") == "suspended_in_club"

    expect registrar.delete("/players/ida/suspensions/red-card").status() == 200
    _ = save(registrar, license, corrected)
  })
}

test "a team can't take a suspension to a club that the player has never been with" {
  with_server(() => {
    registrar = set_up_federation()
    add_player(registrar, "ida", "gog")
    _ = suspend(registrar, "ida", "gog-2", "2027-02-01T00:00", 1)
    _ = save(registrar, "/teams/gog-2", scenes.team_json("gog", "senior", 3))
    moved = scenes.team_json("ajax", "senior", 3)
    refusal = registrar.put("/teams/gog-2", moved)
    expect refusal.status() == 409 and refusal.text_at("error") == "team_in_use"

    _ = save(registrar, "/players/ida/licenses/2027-01-01", `{"club":"ajax"}`)
    _ = save(registrar, "/teams/gog-2", moved)
  })
}

// Ida and Eva are with gog, until Ida transfers to ajax on 1 October. Returns the registrar.
fn set_up_autumn() -> TestClient {
  registrar = set_up_federation()
  scenes.add_club(registrar, "fif")
  _ = save(registrar, "/teams/gog-men", scenes.team_json("gog", "senior", 1, "men"))
  for player in ["ida", "eva"] { add_player(registrar, player, "gog") }
  _ = save(registrar, "/players/ida/licenses/2026-10-01", `{"club":"ajax"}`)

  for (id, home, away, day) in [
    ("g1", "gog-1", "fif-1", "09-12"),
    ("g2", "gog-1", "fif-1", "10-03"),
    ("a1", "ajax-1", "fif-1", "09-05"),
    ("a2", "ajax-1", "fif-1", "09-19"),
    ("a3", "ajax-1", "fif-1", "10-24"),
    ("a4", "ajax-1", "fif-1", "10-31"),
    ("men", "gog-men", "fif-2", "09-12"),
    ("u15", "gog-u15", "fif-u15", "09-12"),
  ] {
    _ = save(registrar, "/matches/{id}", scenes.match_json(home, away, "2026-{day}T14:00"))
  }

  for id in ["g1", "g2", "a1", "a2", "men", "u15"] { _ = scenes.record_sheet(registrar, id, []) }

  registrar
}

const september = "2026-09-01T00:00"

fn served_in(reply: Reply) -> Text { reply.json_at("suspensions.0.served_in") }

// Expects that Ida is suspended for this match of ajax-1, and returns when she's expected back.
fn idas_return(registrar: TestClient, id: Str, to_serve: Int) -> Return? {
  lineup = save(registrar, "/matches/{id}/lineups/ajax-1", `{"players":["ida"]}`)
  verdict = json.decode<Verdict>(lineup.json_at("players.0"))
  expect verdict.reasons == [:suspended] and verdict.matches_to_serve == to_serve
  verdict.expected_return
}

test "a club's matches from before the player joined it serve nothing" {
  with_server(() => {
    registrar = set_up_autumn()
    expect served_in(suspend(registrar, "ida", "ajax-1", september, 2)) == "[]"
    expect idas_return(registrar, "a3", to_serve: 2) == Return { from: at("2026-10-31T14:01") }
  })
}

test "nor do its matches after she has left, whether they're played or expected" {
  with_server(() => {
    registrar = set_up_autumn()
    expect served_in(suspend(registrar, "ida", "gog-1", september, 2)) == `["g1"]`
    expect idas_return(registrar, "a3", to_serve: 1) is none

    expect registrar.delete("/matches/g2/sheet").status() == 200
    expect idas_return(registrar, "a3", to_serve: 1) is none
  })
}

test "a match of another category or age group serves nothing" {
  with_server(() => {
    registrar = set_up_autumn()
    add_player(registrar, "mia", "gog", "2013-05-05")
    (player, team) = each(("eva", "gog-men"), ("eva", "gog-u15"), ("mia", "gog-1"))
    expect served_in(suspend(registrar, player, team, september, 1)) == "[]"
  })
}

test "no other reason keeps a match from serving" {
  with_server(() => {
    registrar = set_up_autumn()
    _ = play(registrar, "second", "gog-2", "2026-09-12T14:00", [])
    license = "/players/eva/licenses/2026-07-01"
    reason = each("no_license", "transfer_wait", "played_for_stronger_team", "no_rules")
    match reason {
      "no_license" => _ = save(registrar, license, `{"club":"gog","valid_through":"2026-08-31"}`)
      "transfer_wait" => {
        _ = save(registrar, license, `{"club":"fif"}`)
        _ = save(registrar, "/players/eva/licenses/2026-09-10", `{"club":"gog"}`)
      }
      "played_for_stronger_team" => {
        for day in [29, 30] {
          _ = play(registrar, "m{day}", "gog-1", "2026-08-{day}T14:00", ["eva"])
        }
      }
      else => expect registrar.delete("/rules/2026").status() == 204
    }

    expect registrar.get("/players/eva/teams?at=2026-09-12T14:00").contains(reason)
    expect served_in(suspend(registrar, "eva", "gog-1", september, 1)) == `["g1"]`
    expect served_in(suspend(registrar, "eva", "gog-2", september, 1)) == `["second"]`
  })
}
