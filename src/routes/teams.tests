import server/scenarios
import /src/scenes { expect_bad_field, set_up_federation, team_json, with_server }

with scenarios

test "a club's teams are listed" {
  with_server(() => {
    teams = set_up_federation().get("/clubs/gog/teams")
    expect teams.int_at("teams.size") == 4
    expect teams.text_at("teams.1.id") == "gog-2" and teams.int_at("teams.1.rank") == 2
  })
}

test "a team needs a known club, a known age group and a rank" {
  with_server(() => {
    registrar = set_up_federation()
    expect_bad_field(registrar.put("/teams/x", team_json("nowhere", "senior", 1)), "club")
    expect_bad_field(registrar.put("/teams/x", team_json("gog", "u16", 1)), "age_group")
    expect_bad_field(registrar.put("/teams/x", team_json("gog", "senior", 0)), "rank")
  })
}
