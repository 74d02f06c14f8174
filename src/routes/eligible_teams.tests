import server/scenarios { Reply }
import /src/scenes { add_player, appoint_coach, save, set_up_federation, with_server }

with scenarios

fn open_teams(reply: Reply) -> List<Text> {
  json.decode<TeamVerdicts>(reply.body).teams
    .filter(it => it.verdict.value.eligible)
    .map(it => it.team)
}

test "a player's teams follow her loan" {
  with_server(() => {
    registrar = set_up_federation()
    add_player(registrar, "ida", "gog")
    _ = save(registrar, "/players/ida/loans/2027-04-01", `{"club":"ajax","through":"2027-04-30"}`)
    expect open_teams(registrar.get("/players/ida/teams")) == ["gog-1", "gog-2"]
    expect open_teams(registrar.get("/players/ida/teams?at=2027-04-10T14:00"))
      == ["ajax-1", "ajax-2"]
  })
}

test "a coach sees only their own club's teams, and only while the player is or will be theirs" {
  with_server(() => {
    registrar = set_up_federation()
    bo = appoint_coach(registrar, "bo", "ajax")
    unknown = bo.get("/players/ida/teams")
    add_player(registrar, "ida", "gog")
    expect unknown.status() == 404 and bo.get("/players/ida/teams").body == unknown.body

    _ = save(registrar, "/players/ida/loans/2027-04-01", `{"club":"ajax","through":"2027-04-30"}`)
    teams = bo.get("/players/ida/teams")
    expect teams.text_at("teams.0.expected_return.from") == "2027-04-01T00:00"
    expect not teams.contains("gog")
    expect bo.get("/players/ida/teams?at=2027-05-01T00:00").status() == 404
  })
}
