import server/scenarios
import /src/samples
import /src/scenes { add_player, play, save, set_up_federation, with_server }

with scenarios

test "new rules change the verdicts of their own season, and not of the one before" {
  with_server(() => {
    registrar = set_up_federation()
    add_player(registrar, "ida", "gog", born: "2009-09-09")
    _ = play(registrar, "m1", "gog-1", "2027-02-06T14:00", ["ida"])
    adults_only = json.encode(samples.standard_rules()).replace(`"min_age":16`, `"min_age":18`)

    _ = save(registrar, "/rules/2027", adults_only)
    expect registrar.get("/violations?from=2026-07-01").json_at("violations") == "[]"
    _ = save(registrar, "/rules/2026", adults_only)
    expect registrar.get("/violations?from=2026-07-01").json_at("violations.0")
      == `{"player":"ida","match":"m1","team":"gog-1","starts":"2027-02-06T14:00","reasons":["too_young"]}`
    expect registrar.get("/violations?from=2027-02-07").json_at("violations") == "[]"
  })
}

test "a page with no violations still leads to the next" {
  with_server(() => {
    registrar = set_up_federation()
    add_player(registrar, "liv", "ajax")
    for minute in 0..sheets_per_page {
      starts = WallTime { date: samples.date("2027-01-09"), minute }
      _ = play(registrar, "clean-{minute}", "gog-1", "{starts}", [])
    }

    _ = play(registrar, "last", "gog-1", "2027-02-06T14:00", ["liv"])
    first = registrar.get("/violations?from=2026-07-01")
    expect first.json_at("violations") == "[]"
    second = registrar.get("/violations?from=2026-07-01&cursor={first.text_at("next")}")
    expect second.text_at("violations.0.match") == "last" and not second.contains(`"next"`)
  })
}

test "each side's players are judged for their own team, at the throw-off" {
  with_server(() => {
    registrar = set_up_federation()
    for player in ["ida", "liv", "sif"] { add_player(registrar, player, "ajax") }
    _ = scenes.suspend(registrar, "sif", "ajax-1", "2027-02-06T09:00", 1)
    scenes.schedule(registrar, "m1", "gog-1", "2027-02-06T14:00")
    _ = save(registrar, "/matches/m1/sheet", `{"home":["ida"],"away":["liv","sif"]}`)

    page = json.decode<ViolationPage>(registrar.get("/violations?from=2027-02-06").body)
    expect page.violations.map(it => "{it.player} for {it.team}: {it.reasons[0].name}")
      == ["ida for gog-1: not_in_club", "sif for ajax-1: suspended"]
  })
}
