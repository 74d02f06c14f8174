import json
import server/scenarios
import /src/samples
import /src/scenes { expect_refusal, log_in, save, schedule, with_server }

with scenarios

fn rules_json() -> Text { json.encode(samples.standard_rules()) }

test "the registrar sets and withdraws a season's rules" {
  with_server(() => {
    registrar = log_in("registrar")
    for season in [2027, 2026] {
      expect registrar.put("/rules/{season}", rules_json()).status() == 200
    }

    expect registrar.get("/rules").int_at("editions.0.season") == 2026
    expect registrar.delete("/rules/2026").status() == 204
    expect registrar.get("/rules").int_at("editions.0.season") == 2027
    expect registrar.get("/rules").int_at("editions.0.rules.age_groups.u15.max_age") == 14
  })
}

test "an age group that nobody could be in is refused" {
  with_server(() => {
    rules = rules_json().replace(`"max_age":14`, `"min_age":15,"max_age":14`)
    expect log_in("registrar").put("/rules/2026", rules).status() == 400
  })
}

test "a bar looks back up to 365 days, and 0 turns it off" {
  with_server(() => {
    registrar = scenes.set_up_federation()
    scenes.add_player(registrar, "ida", "gog")
    for day in [10, 17] {
      _ = scenes.play(registrar, "m{day}", "gog-1", "2027-01-{day}T14:00", ["ida"])
    }

    days = each(0, 365)
    _ = save(registrar, "/rules/2025", rules_json().replace(":21", ":{days}"))
    teams = registrar.get("/players/ida/teams?at=2027-01-17T18:00")
    expect teams.contains("played_for_stronger_team") == (days > 0)

    stored = registrar.get("/rules").body
    for season in [2025, 2027] {
      reply = registrar.put("/rules/{season}", rules_json().replace(":21", ":366"))
      expect reply.status() == 400 and reply.text_at("message") == "within_days can't be above 365"
    }

    expect registrar.get("/rules").body == stored
  })
}

test "when an age group loses its rules, only new teams and scheduling in it are refused" {
  with_server(() => {
    registrar = scenes.set_up_federation()
    scenes.add_player(registrar, "mia", "gog", "2013-05-05")
    _ = scenes.play(registrar, "played", "gog-u15", "2027-02-06T10:00", [])
    schedule(registrar, "next", "gog-u15", "2027-09-04T10:00")

    without = scenes.rules_json_without("u15")
    match each("withdrawn", "replaced", "followed") {
      "withdrawn" => expect registrar.delete("/rules/2025").status() == 204
      "replaced" => _ = save(registrar, "/rules/2025", without)
      else => _ = save(registrar, "/rules/2027", without)
    }

    _ = scenes.record_sheet(registrar, "played", ["mia"])
    _ = scenes.suspend(registrar, "mia", "gog-u15", "2027-02-07T00:00", 1)
    _ = save(registrar, "/matches/next/lineups/gog-u15", `{"players":["mia"]}`)
    expect registrar.delete("/matches/played/sheet").status() == 200
    team = scenes.team_json("gog", "u15", 1)
    _ = save(registrar, "/teams/gog-u15", team.replace("gog u15 1", "Piger"))
    for status in ["postponed", "canceled"] {
      schedule(registrar, "next", "gog-u15", "2027-09-04T10:00", status)
    }

    again = scenes.match_json("gog-u15", "ajax-u15", "2027-09-04T10:00")
    expect_refusal(registrar.put("/matches/next", again), "no_rules")
    is_in_a_season = registrar.get("/rules").contains("u15")
    for id in ["new", "gog-2"] {
      expect registrar.put("/teams/{id}", team).status() == if is_in_a_season { 200 } else { 400 }
    }
  })
}
