import server/scenarios
import ./club_scenes { ClubScene, both, with_club, with_weekend }
import ./samples
import ./scenes { match_json, record_sheet, save, schedule }

with scenarios

test "Saturday's lineup warns of a bar on Sunday, and a squad does before she's picked" {
  with_weekend(gog => {
    (saturday, sunday) = (gog.lineup("a1", "gog-1"), gog.lineup("b1", "gog-2"))
    expect saturday.json_at("all_eligible") == "true" and sunday.json_at("all_eligible") == "true"
    expect sunday.json_at("players.0.warnings") == `[{"kind":"may_be_barred","matches":["a1"]}]`
    expect saturday.json_at("players.0.warnings") == `[{"kind":"would_bar","matches":["b1"]}]`
    for reply in [saturday, sunday] {
      expect reply.json_at("players.1")
        == `{"player":"eva","name":"eva Hansen","eligible":true,"reasons":[]}`
    }

    _ = gog.submit("a1", "gog-1", ["eva"])
    expect gog.warnings("b1", "gog-2") == []
    expect gog.squad_warnings("a1", "gog-1") == ["ida would_bar b1"]
  })
}

test "a postponed match plans nobody, and its lineup counts again at its new start" {
  with_weekend(gog => {
    schedule(gog.registrar, "a1", "gog-1", "2026-10-10T14:00", "postponed")
    expect gog.warnings("b1", "gog-2") == []
    schedule(gog.registrar, "a1", "gog-1", "2026-10-11T12:30")
    expect gog.warnings("b1", "gog-2") == ["ida may_be_barred a1"]
    schedule(gog.registrar, "a1", "gog-1", "2026-10-11T12:31")
    expect gog.warnings("b1", "gog-2") == ["ida may_be_barred a1", "ida clash a1", "eva clash a1"]
    schedule(gog.registrar, "a1", "gog-1", "2026-10-11T14:00")
    expect gog.warnings("b1", "gog-2") == ["ida clash a1", "eva clash a1"]
  })
}

test "a warning of a bar looks as far as the bar does, and planned matches alone can cause one" {
  with_weekend(gog => {
    schedule(gog.registrar, "b1", "gog-2", "2026-10-23T14:00")
    expect gog.warnings("b1", "gog-2") == ["ida may_be_barred a1"]
    expect gog.warnings("a1", "gog-1") == ["ida would_bar b1"]
    schedule(gog.registrar, "b1", "gog-2", "2026-10-24T14:00")
    expect gog.warnings("b1", "gog-2") == [] and gog.warnings("a1", "gog-1") == []

    gog.plan("a2", "gog-1", "2026-10-17T14:00", both)
    expect gog.warnings("b1", "gog-2") == ["ida may_be_barred a1 a2", "eva may_be_barred a1 a2"]
    for id in ["a1", "a2"] {
      expect gog.warnings(id, "gog-1") == ["ida would_bar b1", "eva would_bar b1"]
    }
  })
}

test "the bar that's warned of is that of the later match's season" {
  with_weekend(gog => {
    var rules = samples.standard_rules()
    rules.stronger_team_bar = Bar { matches: 1, within_days: 7 }
    _ = save(gog.registrar, "/rules/2027", json.encode(rules))
    gog.plan("a9", "gog-1", "2027-06-30T14:00", ["eva"])
    gog.plan("b9", "gog-2", "2027-07-01T14:00", ["eva"])
    expect gog.warnings("b9", "gog-2") == ["eva may_be_barred a9"]
    expect gog.warnings("a9", "gog-1") == ["eva would_bar b9"]
  })
}

test "no bar is warned of where there are no rules, or bars are off, but a clash still is" {
  with_weekend(gog => {
    schedule(gog.registrar, "a1", "gog-1", "2026-10-10T23:30")
    schedule(gog.registrar, "b1", "gog-2", "2026-10-11T00:30")
    var off = samples.standard_rules()
    off.stronger_team_bar.within_days = 0
    rules = each(scenes.rules_json_without("senior"), json.encode(off))
    _ = save(gog.registrar, "/rules/2026", rules)
    expect gog.warnings("b1", "gog-2") == ["ida clash a1", "eva clash a1"]
    expect gog.warnings("a1", "gog-1") == ["ida clash b1", "eva clash b1"]
  })
}

test "an ineligible player is warned, but not of a match by which she has left the club" {
  with_weekend(gog => {
    _ = scenes.suspend(gog.registrar, "ida", "gog-1", "2026-10-08T00:00", 5)
    expect gog.warnings("a1", "gog-1") == ["ida would_bar b1"]
    expect gog.warnings("b1", "gog-2") == ["ida may_be_barred a1"]

    _ = save(gog.registrar, "/players/ida/licenses/2026-10-11", `{"club":"ajax"}`)
    expect gog.warnings("a1", "gog-1") == [] and gog.warnings("b1", "gog-2") == []
  })
}

test "another club's lineup gets no warnings for the club's players, and causes none" {
  with_weekend(gog => {
    before = [gog.lineup("a1", "gog-1").body, gog.lineup("b1", "gog-2").body]
    bo = scenes.appoint_coach(gog.registrar, "bo", "ajax")
    for path in ["/matches/b1/lineups/ajax-2", "/matches/a1/lineups/ajax-1"] {
      sent = save(bo, path, `{"players":["ida","eva"]}`)
      for at, player in both {
        expect sent.json_at("players.{at}")
          == `{"player":"` + player + `","eligible":false,"reasons":["not_in_club"]}`
      }
    }

    expect [gog.lineup("a1", "gog-1").body, gog.lineup("b1", "gog-2").body] == before
  })
}

test "a match for another of the club's teams clashes if it starts within 89 minutes" {
  with_weekend(gog => {
    (here, there, is_clash) = each(
      ("2026-12-05T14:00", "2026-12-05T12:30", false),
      ("2026-12-05T14:00", "2026-12-05T12:31", true),
      ("2026-12-05T23:30", "2026-12-06T00:59", true),
      ("2026-12-05T23:30", "2026-12-06T01:00", false),
      ("2027-03-28T01:45", "2027-03-28T03:15", false),  // Summer time begins between these.
    )

    gog.plan("x", "gog-3", here, ["eva"])
    gog.plan("y", "gog-u15", there, ["eva"])
    expect gog.warnings("x", "gog-3") == if is_clash { ["eva clash y"] } else { [] }
    expect gog.warnings("y", "gog-u15") == if is_clash { ["eva clash x"] } else { [] }
  })
}

test "a clash names sheets and lineups in order, and no match of the same team or another club" {
  with_weekend(gog => {
    gog.plan("x", "gog-3", "2026-12-05T14:00", ["eva"])
    gog.plan("same-team", "gog-3", "2026-12-05T15:00", ["eva"])
    gog.plan("p", "gog-u15", "2026-12-05T14:30", ["eva"])
    for (id, team, clock) in [("q", "gog-1", "13:00"), ("o", "gog-2", "14:30")] {
      schedule(gog.registrar, id, team, "2026-12-05T{clock}")
      _ = record_sheet(gog.registrar, id, ["eva"])
    }

    other_club = match_json("ajax-1", "ajax-2", "2026-12-05T14:00")
    _ = save(gog.registrar, "/matches/other-club", other_club)
    _ = record_sheet(gog.registrar, "other-club", ["eva"])
    expect gog.warnings("x", "gog-3") == ["eva clash q o p"]
  })
}

test "a lineup causes no clash once its match is off, or was played without her" {
  with_weekend(gog => {
    gog.plan("x", "gog-3", "2026-12-05T14:00", ["eva"])
    gog.plan("y", "gog-1", "2026-12-05T14:00", ["eva"])
    expect gog.lineup("x", "gog-3").json_at("players.0.warnings")
      == `[{"kind":"clash","matches":["y"]}]`

    match each("postponed", "canceled", "played") {
      "played" => _ = record_sheet(gog.registrar, "y", [])
      status => schedule(gog.registrar, "y", "gog-1", "2026-12-05T14:00", status)
    }

    expect not gog.lineup("x", "gog-3").contains("warnings")
  })
}

test "a player in both of a match's lineups clashes there, and it counts once toward a bar" {
  with_weekend(gog => {
    _ = save(gog.registrar, "/matches/d", match_json("gog-1", "gog-2", "2026-11-07T14:00"))
    _ = gog.submit("d", "gog-1", ["eva"])
    expect gog.squad_warnings("d", "gog-2") == ["eva clash d"]

    _ = gog.submit("d", "gog-2", ["eva"])
    gog.plan("c2", "gog-3", "2026-11-08T14:00", ["eva"])
    for team in ["gog-1", "gog-2"] { expect gog.warnings("d", team) == ["eva clash d"] }
    expect gog.warnings("c2", "gog-3") == []
  })
}

test "a match can be planned in the first season that there can be, or the last minute" {
  with_weekend(gog => {
    _ = save(gog.registrar, "/rules/0", json.encode(samples.standard_rules()))
    starts = each("0000-07-01T00:00", "9999-12-31T23:59")
    for team in ["gog-1", "gog-2"] { gog.plan(team, team, starts, ["eva"]) }
    expect gog.warnings("gog-1", "gog-1") == ["eva clash gog-2"]
  })
}

// Overdue sheets

// gog-1's matches a and b have neither lineups nor sheets. gog-2 plans Ida and Eva for Saturday's
// c.
fn with_overdue_sheets(scene: fn(ClubScene)) {
  with_club(gog => {
    gog.add_mia()
    schedule(gog.registrar, "a", "gog-1", "2027-01-02T14:00")
    schedule(gog.registrar, "b", "gog-1", "2027-01-05T14:00")
    gog.plan("c", "gog-2", "2027-01-09T14:00", both)
    scene(gog)
  })
}

fn saturdays_status(gog: ClubScene) -> Text {
  gog.coach.get("/clubs/gog/lineups?from=2027-01-09&through=2027-01-09").text_at("lineups.0.status")
}

const both_warned: List<Text> = ["ida sheet_missing a b", "eva sheet_missing a b"]

test "a stronger team's missing sheets are warned of, until a sheet or a lineup says who played" {
  with_overdue_sheets(gog => {
    for reply in [gog.lineup("c", "gog-2"), gog.submit("c", "gog-2", both)] {
      expect reply.json_at("all_eligible") == "true"
      expect club_scenes.warnings_in(reply) == both_warned
      expect reply.json_at("players.0.warnings") == `[{"kind":"sheet_missing","matches":["a","b"]}]`
    }

    expect gog.squad_warnings("c", "gog-2")
      == ["eva", "ida", "mia"].map(player => "{player} sheet_missing a b")
    expect saturdays_status(gog) == "warning"

    _ = record_sheet(gog.registrar, "a", ["ida"])
    expect gog.warnings("c", "gog-2") == ["ida sheet_missing b"]
    _ = gog.submit("b", "gog-1", ["ida"])
    expect gog.warnings("c", "gog-2") == ["ida may_be_barred b"]
    _ = gog.submit("b", "gog-1", ["eva"])
    expect saturdays_status(gog) == "clear"
    _ = gog.submit("b", "gog-1", [])
    expect gog.warnings("c", "gog-2") == ["ida sheet_missing b"]
  })
}

test "no sheet is missing for a match that's off, still to come, or too long ago to count" {
  with_overdue_sheets(gog => {
    (id, starts, status, is_warned) = each(
      ("b", "2027-01-05T14:00", "postponed", false),
      ("b", "2027-01-08T14:00", "scheduled", false),
      ("b", "2027-01-07T12:01", "scheduled", false),
      ("b", "2027-01-07T12:00", "scheduled", true),
      ("a", "2026-12-19T14:00", "scheduled", false),
      ("a", "2026-12-20T14:00", "scheduled", true),
    )

    schedule(gog.registrar, id, "gog-1", starts, status)
    expect saturdays_status(gog) == if is_warned { "warning" } else { "clear" }
    for reply in [gog.lineup("c", "gog-2"), gog.submit("c", "gog-2", both)] {
      expect club_scenes.warnings_in(reply) == if is_warned { both_warned } else { [] }
    }
  })
}

test "a missing sheet adds to planned matches, is warned of last, and causes no would_bar" {
  with_overdue_sheets(gog => {
    gog.plan("b", "gog-1", "2027-01-08T14:00", ["ida"])
    gog.plan("d", "gog-u17", "2027-01-09T15:00", ["ida"])
    expect gog.warnings("c", "gog-2") == ["ida clash d", "ida sheet_missing a"]
    expect gog.warnings("b", "gog-1") == []
  })
}

test "a match between two of the club's stronger teams counts once, and is named once" {
  with_overdue_sheets(gog => {
    _ = save(gog.registrar, "/teams/gog-3", scenes.team_json("gog", "senior", 3))
    _ = save(gog.registrar, "/matches/d", match_json("gog-1", "gog-2", "2027-01-20T14:00"))
    _ = save(gog.registrar, "/matches/e", match_json("gog-3", "ajax-2", "2027-01-31T14:00"))
    _ = gog.submit("e", "gog-3", ["ida"])
    _ = gog.submit("d", "gog-1", each<List<Text>>([], ["ida"]))
    scenes.set_clock("2027-01-29T11:00:00Z")
    expect gog.warnings("e", "gog-3") == []

    schedule(gog.registrar, "f", "gog-1", "2027-01-28T14:00")
    expect gog.warnings("e", "gog-3") == ["ida sheet_missing d f"]
  })
}
