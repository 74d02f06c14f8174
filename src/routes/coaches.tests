import server/scenarios
import /src/club_scenes { with_club }
import /src/scenes { expect_bad_field, expect_refusal, log_in, save, sign_up, with_server }

with scenarios

test "an account opens nothing before its appointment or after its dismissal" {
  with_server(() => {
    (registrar, ann) = (log_in("registrar"), sign_up("ann"))
    expect registrar.put("/clubs/gog", `{"name":"GOG"}`).status() == 200
    expect_refusal(ann.get("/clubs"), "not_a_coach", 403)
    expect ann.put("/coaches/ann", `{"club":"gog"}`).status() == 403

    expect registrar.put("/coaches/ann", `{"club":"gog"}`).status() == 200
    expect ann.get("/clubs").text_at("clubs.0.id") == "gog"
    expect registrar.get("/coaches").json_at("coaches") == `[{"login":"ann","club":"gog"}]`

    expect registrar.delete("/coaches/ann").status() == 204
    expect ann.get("/clubs").status() == 403
  })
}

test "an appointment needs an account and a club" {
  with_server(() => {
    registrar = log_in("registrar")
    expect registrar.put("/coaches/ann", `{"club":"gog"}`).status() == 404
    _ = sign_up("ann")
    expect_bad_field(registrar.put("/coaches/ann", `{"club":"gog"}`), "club")
  })
}

test "a coach whose login is an email address can be appointed and dismissed" {
  with_server(() => {
    registrar = scenes.set_up_federation()
    ann = scenes.appoint_coach(registrar, "ann@example.com", "gog")
    expect ann.get("/clubs").status() == 200
    expect registrar.delete("/coaches/ann@example.com").status() == 204
  })
}

test "a coach who moves to another club isn't sent the old one's lineup, even by a repeat" {
  with_club(gog => {
    scenes.schedule(gog.registrar, "m1", "gog-1", "2027-01-09T14:00")
    (path, lineup) = ("/matches/m1/lineups/gog-1", `{"players":["ida"]}`)
    repeater = gog.coach.with_header("idempotency-key", "k")
    first = save(repeater, path, lineup)
    expect first.contains("ida Hansen") and save(repeater, path, lineup).body == first.body

    _ = save(gog.registrar, "/coaches/ann", `{"club":"ajax"}`)
    repeat = repeater.put(path, lineup)
    expect_refusal(repeat, "already_done")
    expect not repeat.contains("Hansen")
    expect_refusal(gog.coach.get(path), "other_club", 403)
    expect gog.coach.get("/matches/m1/squads/ajax-1").status() == 200
    expect gog.registrar.get(path).text_at("players.0.player") == "ida"
  })
}
