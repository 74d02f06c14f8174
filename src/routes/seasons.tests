import json
import server/scenarios
import /src/samples
import /src/scenes { log_in, with_server }

with scenarios

fn rules_json() -> Text { json.encode(samples.standard_rules()) }

test "the registrar sets and withdraws a season's rules" {
  with_server(() => {
    registrar = log_in("registrar")
    for season in [2027, 2026] {
      expect registrar.put("/rules/{season}", rules_json()).status() == 200
    }

    expect registrar.get("/rules").int_at("editions.0.season") == 2026
    expect registrar.delete("/rules/2026").status() == 204
    expect registrar.get("/rules").int_at("editions.0.season") == 2027
    expect registrar.get("/rules").int_at("editions.0.rules.age_groups.u15.max_age") == 14
  })
}

test "an age group that nobody could be in is refused" {
  with_server(() => {
    rules = rules_json().replace(`"max_age":14`, `"min_age":15,"max_age":14`)
    expect log_in("registrar").put("/rules/2026", rules).status() == 400
  })
}
