import server/scenarios
import /src/scenes { add_player, play, save, schedule, set_up_federation, suspend, with_server }

with scenarios

test "a postponed match serves nothing until it has been played" {
  with_server(() => {
    registrar = set_up_federation()
    add_player(registrar, "ida", "gog")
    _ = suspend(registrar, "ida", "gog-1", "2027-02-01T00:00", 2)
    _ = play(registrar, "m1", "gog-1", "2027-02-06T14:00", [])
    schedule(registrar, "m2", "gog-1", "2027-02-13T14:00", "postponed")
    _ = play(registrar, "other-team", "gog-2", "2027-02-14T14:00", [])
    schedule(registrar, "saturday", "gog-2", "2027-03-06T14:00")

    lineup = "/matches/saturday/lineups/gog-2"
    verdicts = save(registrar, lineup, `{"players":["ida"]}`)
    expect verdicts.json_at("players.0.reasons") == `["suspended"]`
    expect verdicts.int_at("players.0.matches_to_serve") == 1

    _ = play(registrar, "m2", "gog-1", "2027-02-27T14:00", [])
    expect registrar.get(lineup).json_at("all_eligible") == "true"
    expect registrar.get("/players/ida/suspensions").json_at("suspensions.0.served_in")
      == `["m1","m2"]`
  })
}

test "a suspension follows a player to her new club, until it's lifted" {
  with_server(() => {
    registrar = set_up_federation()
    add_player(registrar, "ida", "ajax")
    _ = suspend(registrar, "ida", "ajax-2", "2026-12-01T00:00", 1)
    _ = save(registrar, "/players/ida/licenses/2027-01-01", `{"club":"gog"}`)
    _ = play(registrar, "m1", "gog-1", "2027-02-06T14:00", ["ida"])
    expect registrar.get("/matches/m1/sheet").json_at("home.0.reasons") == `["suspended"]`

    expect registrar.delete("/players/ida/suspensions/red-card").status() == 200
    expect registrar.get("/matches/m1/sheet").json_at("home.0.reasons") == "[]"
  })
}

test "a suspension is for at least one match, of a club that the player has been with" {
  with_server(() => {
    registrar = set_up_federation()
    add_player(registrar, "ida", "gog")
    path = "/players/ida/suspensions/red-card"
    expect registrar.put(path, scenes.suspension_json("gog-1", "2027-02-01T00:00", 0)).status()
      == 400
    expect registrar.put(path, scenes.suspension_json("ajax-1", "2027-02-01T00:00", 1)).status()
      == 409
  })
}

test "a player's last tie to a suspension's club can't be corrected away until it's lifted" {
  with_server(() => {
    registrar = set_up_federation()
    add_player(registrar, "ida", "ajax")
    _ = suspend(registrar, "ida", "ajax-1", "2027-02-01T00:00", 1)
    (license, corrected) = ("/players/ida/licenses/2026-07-01", `{"club":"gog"}`)
    refusal = registrar.put(license, corrected)
    expect refusal.status() == 409 and refusal.text_at("error") == "suspended_in_club"

    expect registrar.delete("/players/ida/suspensions/red-card").status() == 200
    _ = save(registrar, license, corrected)
  })
}

test "a team can't take a suspension to a club that the player has never been with" {
  with_server(() => {
    registrar = set_up_federation()
    add_player(registrar, "ida", "gog")
    _ = suspend(registrar, "ida", "gog-2", "2027-02-01T00:00", 1)
    _ = save(registrar, "/teams/gog-2", scenes.team_json("gog", "senior", 3))
    moved = scenes.team_json("ajax", "senior", 3)
    refusal = registrar.put("/teams/gog-2", moved)
    expect refusal.status() == 409 and refusal.text_at("error") == "team_in_use"

    _ = save(registrar, "/players/ida/licenses/2027-01-01", `{"club":"ajax"}`)
    _ = save(registrar, "/teams/gog-2", moved)
  })
}
