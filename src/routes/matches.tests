import server/scenarios
import /src/club_scenes { with_club }
import /src/samples
import /src/scenes {
  expect_bad_field, expect_refusal, match_json, replacing, save, schedule, set_up_federation,
  team_json, with_server,
}
import /src/state { Lineup }

with scenarios

test "a team's matches are listed by their start, and a postponed one can be scheduled again" {
  with_server(() => {
    registrar = set_up_federation()
    schedule(registrar, "m1", "gog-1", "2027-03-13T14:00")
    schedule(registrar, "m2", "gog-1", "2027-03-06T14:00")
    schedule(registrar, "m3", "gog-2", "2027-03-06T14:00")
    expect registrar.get("/teams/ajax-1/matches").int_at("matches.size") == 2
    expect registrar.get("/teams/gog-1/matches").text_at("matches.0.id") == "m2"
    expect registrar.get("/teams/gog-1/matches?from=2027-03-07").text_at("matches.0.id") == "m1"

    schedule(registrar, "m2", "gog-1", "2027-03-06T14:00", "postponed")
    expect registrar.get("/matches/m2").text_at("status") == "postponed"
    schedule(registrar, "m2", "gog-1", "2027-03-20T14:00")
    expect registrar.get("/teams/gog-1/matches").text_at("matches.1.id") == "m2"
  })
}

test "a team's calendar comes in pages of 200 matches" {
  with_club(gog => {
    for number in 0..201 {
      date = samples.date("2026-10-01").plus_days(number) else panic("that's in 2027")
      schedule(gog.registrar, "m{number}", "gog-1", "{date}T14:00")
    }

    path = "/teams/gog-1/matches"
    first = gog.coach.get(path)
    expect json.decode<MatchPage>(first.body).matches.map(it => it.id)
      == List.filled_by(200, number => "m{number}")

    second = json.decode<MatchPage>(gog.coach.get("{path}?cursor={first.text_at("next")}").body)
    expect second.matches.map(it => "{it.starts}") == ["2027-04-19T14:00"] and second.next is none

    later = json.decode<MatchPage>(gog.coach.get("{path}?from=2026-10-02").body)
    expect later.matches.size == 200 and later.next is none
  })
}

test "a match needs two known teams, and rules for its season" {
  with_server(() => {
    registrar = set_up_federation()
    put = "/matches/m1"
    expect registrar.put(put, match_json("gog-1", "gog-1", "2027-03-06T14:00")).status() == 400
    expect registrar.put(put, match_json("gog-1", "kif-1", "2027-03-06T14:00")).status() == 400
    too_early = match_json("gog-1", "ajax-1", "2025-06-30T14:00")
    expect_refusal(registrar.put(put, too_early), "no_rules")
  })
}

test "a match's home team is checked, and then its rules, before the away team is" {
  with_club(gog => {
    (registrar, path) = (gog.registrar, "/matches/m1")
    (early, later) = ("2025-01-01T14:00", "2026-01-01T14:00")
    expect_refusal(registrar.put(path, match_json("gog-1", "ajax-9", early)), "no_rules")
    expect_bad_field(registrar.put(path, match_json("gog-1", "ajax-9", later)), "away")
    expect_bad_field(registrar.put(path, match_json("gog-9", "ajax-1", early)), "home")
  })
}

test "a team can't have two matches at once, unless one is off" {
  with_server(() => {
    registrar = set_up_federation()
    schedule(registrar, "m1", "gog-1", "2027-03-06T14:00")
    clash = match_json("gog-2", "ajax-1", "2027-03-06T14:00")
    expect_refusal(registrar.put("/matches/m2", clash), "double_booked")
    schedule(registrar, "m1", "gog-1", "2027-03-06T14:00", each("postponed", "canceled"))
    _ = save(registrar, "/matches/m2", clash)
  })
}

test "a team that has matches can only be renamed" {
  with_server(() => {
    registrar = set_up_federation()
    _ = save(registrar, "/teams/gog-1", team_json("gog", "senior", 3))
    schedule(registrar, "m1", "gog-1", "2027-03-06T14:00")
    expect_refusal(registrar.put("/teams/gog-1", team_json("gog", "senior", 1)), "team_in_use")
    renamed = team_json("gog", "senior", 3).replace("gog senior 3", "Old Girls")
    expect save(registrar, "/teams/gog-1", renamed).text_at("name") == "Old Girls"
  })
}

test "a match can be canceled after its age group has been dropped from the rules" {
  with_server(() => {
    registrar = set_up_federation()
    schedule(registrar, "m1", "gog-u15", "2027-09-04T10:00")
    _ = save(registrar, "/rules/2027", scenes.rules_json_without("u15"))
    schedule(registrar, "m1", "gog-u15", "2027-09-04T10:00", "canceled")
    expect registrar.get("/matches/m1").text_at("status") == "canceled"
  })
}

test "another match under a match's id is refused, unless it's meant to replace it" {
  with_club(gog => {
    gog.plan("a", "gog-1", "2027-01-10T14:00", ["eva"])
    was = [gog.coach.get("/matches/a").body, gog.lineup("a", "gog-1").body]
    other = match_json("gog-2", "ajax-2", "2027-01-10T14:00")
    for body in [other, match_json("gog-1", "ajax-2", "2027-01-10T14:00")] {
      expect_refusal(gog.registrar.put("/matches/a", body), "taken")
      expect [gog.coach.get("/matches/a").body, gog.lineup("a", "gog-1").body] == was
    }

    _ = save(gog.registrar, "/matches/a", match_json("ajax-1", "gog-1", "2027-01-11T14:00"))
    expect gog.lineup("a", "gog-1").text_at("players.0.player") == "eva"

    expect save(gog.registrar, "/matches/a", replacing(other)).body
      == `{"id":"a","home":"gog-2","away":"ajax-2","starts":"2027-01-10T14:00","status":"scheduled"}`
  })
}

test "the id of a match that's off is taken too, and any other refusal comes first" {
  with_club(gog => {
    schedule(gog.registrar, "a", "gog-1", "2027-01-02T14:00", each("postponed", "canceled"))
    schedule(gog.registrar, "b", "gog-2", "2027-01-03T14:00")
    for (starts, code) in [
      ("2027-01-02T14:00", "taken"),
      ("2027-01-03T14:00", "double_booked"),
      ("2025-01-02T14:00", "no_rules"),
    ] {
      expect_refusal(gog.registrar.put("/matches/a", match_json("gog-2", "ajax-2", starts)), code)
    }

    unknown = match_json("gog-9", "ajax-1", "2027-01-02T14:00")
    expect gog.registrar.put("/matches/a", unknown).status() == 400

    _ = scenes.record_sheet(gog.registrar, "b", [])
    other = match_json("gog-1", "ajax-1", "2027-01-03T14:00")
    for body in [other, replacing(other)] {
      expect_refusal(gog.registrar.put("/matches/b", body), "already_played")
    }
  })
}

// No route makes such a lineup, but data that an earlier version saved may have one.
test "a team that's put into a match doesn't inherit a lineup that was left behind" {
  var state = State {}
  game = Match { home: "gog-1", away: "ajax-2", starts: wall_time.earliest, status: :scheduled }
  state.matches.put("m1", game)
  state.lineups.put(("m1", "gog-2"), Lineup { players: ["ida"] })
  drop_lineups_of_replaced_teams(edit state, "m1", Match { ..game, home: "gog-2" })
  expect not state.lineups.has(("m1", "gog-2"))
}
