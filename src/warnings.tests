import server/scenarios
import ./samples
import ./scenes { match_json, record_sheet, save }
import ./weekend { both, with_weekend }

with scenarios

test "Saturday's lineup warns of a bar on Sunday, and a squad does before she's picked" {
  with_weekend(gog => {
    (saturday, sunday) = (gog.lineup("a1", "gog-1"), gog.lineup("b1", "gog-2"))
    expect saturday.json_at("all_eligible") == "true" and sunday.json_at("all_eligible") == "true"
    expect sunday.json_at("players.0.warnings") == `[{"kind":"may_be_barred","matches":["a1"]}]`
    expect saturday.json_at("players.0.warnings") == `[{"kind":"would_bar","matches":["b1"]}]`
    for reply in [saturday, sunday] {
      expect reply.json_at("players.1")
        == `{"player":"eva","name":"eva Hansen","eligible":true,"reasons":[]}`
    }

    _ = gog.submit("a1", "gog-1", ["eva"])
    expect gog.warnings("b1", "gog-2") == []
    expect gog.squad_warnings("a1", "gog-1") == ["ida would_bar b1"]
  })
}

test "a postponed match plans nobody, and its lineup counts again at its new start" {
  with_weekend(gog => {
    gog.schedule("a1", "gog-1", "2026-10-10T14:00", "postponed")
    expect gog.warnings("b1", "gog-2") == []
    gog.schedule("a1", "gog-1", "2026-10-11T12:30")
    expect gog.warnings("b1", "gog-2") == ["ida may_be_barred a1"]
    gog.schedule("a1", "gog-1", "2026-10-11T12:31")
    expect gog.warnings("b1", "gog-2") == ["ida may_be_barred a1", "ida clash a1", "eva clash a1"]
    gog.schedule("a1", "gog-1", "2026-10-11T14:00")
    expect gog.warnings("b1", "gog-2") == ["ida clash a1", "eva clash a1"]
  })
}

test "a warning of a bar looks as far as the bar does, and planned matches alone can cause one" {
  with_weekend(gog => {
    gog.schedule("b1", "gog-2", "2026-10-23T14:00")
    expect gog.warnings("b1", "gog-2") == ["ida may_be_barred a1"]
    expect gog.warnings("a1", "gog-1") == ["ida would_bar b1"]
    gog.schedule("b1", "gog-2", "2026-10-24T14:00")
    expect gog.warnings("b1", "gog-2") == [] and gog.warnings("a1", "gog-1") == []

    gog.plan("a2", "gog-1", "2026-10-17T14:00", both)
    expect gog.warnings("b1", "gog-2") == ["ida may_be_barred a1 a2", "eva may_be_barred a1 a2"]
    for id in ["a1", "a2"] {
      expect gog.warnings(id, "gog-1") == ["ida would_bar b1", "eva would_bar b1"]
    }
  })
}

test "the bar that's warned of is that of the later match's season" {
  with_weekend(gog => {
    var rules = samples.standard_rules()
    rules.stronger_team_bar = Bar { matches: 1, within_days: 7 }
    _ = save(gog.registrar, "/rules/2027", json.encode(rules))
    gog.plan("a9", "gog-1", "2027-06-30T14:00", ["eva"])
    gog.plan("b9", "gog-2", "2027-07-01T14:00", ["eva"])
    expect gog.warnings("b9", "gog-2") == ["eva may_be_barred a9"]
    expect gog.warnings("a9", "gog-1") == ["eva would_bar b9"]
  })
}

test "no bar is warned of where there are no rules, or bars are off, but a clash still is" {
  with_weekend(gog => {
    gog.schedule("a1", "gog-1", "2026-10-10T23:30")
    gog.schedule("b1", "gog-2", "2026-10-11T00:30")
    var off = samples.standard_rules()
    off.stronger_team_bar.within_days = 0
    rules = each(scenes.rules_json_without("senior"), json.encode(off))
    _ = save(gog.registrar, "/rules/2026", rules)
    expect gog.warnings("b1", "gog-2") == ["ida clash a1", "eva clash a1"]
    expect gog.warnings("a1", "gog-1") == ["ida clash b1", "eva clash b1"]
  })
}

test "an ineligible player is warned, but not of a match by which she has left the club" {
  with_weekend(gog => {
    _ = scenes.suspend(gog.registrar, "ida", "gog-1", "2026-10-08T00:00", 5)
    expect gog.warnings("a1", "gog-1") == ["ida would_bar b1"]
    expect gog.warnings("b1", "gog-2") == ["ida may_be_barred a1"]

    _ = save(gog.registrar, "/players/ida/licenses/2026-10-11", `{"club":"fif"}`)
    expect gog.warnings("a1", "gog-1") == [] and gog.warnings("b1", "gog-2") == []
  })
}

test "another club's lineup gets no warnings for the club's players, and causes none" {
  with_weekend(gog => {
    before = [gog.lineup("a1", "gog-1").body, gog.lineup("b1", "gog-2").body]
    bo = scenes.appoint_coach(gog.registrar, "bo", "fif")
    for path in ["/matches/b1/lineups/fif-2", "/matches/a1/lineups/fif-1"] {
      sent = save(bo, path, `{"players":["ida","eva"]}`)
      for at, player in both {
        expect sent.json_at("players.{at}")
          == `{"player":"` + player + `","eligible":false,"reasons":["not_in_club"]}`
      }
    }

    expect [gog.lineup("a1", "gog-1").body, gog.lineup("b1", "gog-2").body] == before
  })
}

test "a match for another of the club's teams clashes if it starts within 89 minutes" {
  with_weekend(gog => {
    (here, there, is_clash) = each(
      ("2026-12-05T14:00", "2026-12-05T12:30", false),
      ("2026-12-05T14:00", "2026-12-05T12:31", true),
      ("2026-12-05T23:30", "2026-12-06T00:59", true),
      ("2026-12-05T23:30", "2026-12-06T01:00", false),
      ("2027-03-28T01:45", "2027-03-28T03:15", false),  // Summer time begins between these.
    )

    gog.plan("x", "gog-3", here, ["eva"])
    gog.plan("y", "gog-u15", there, ["eva"])
    expect gog.warnings("x", "gog-3") == if is_clash { ["eva clash y"] } else { [] }
    expect gog.warnings("y", "gog-u15") == if is_clash { ["eva clash x"] } else { [] }
  })
}

test "a clash names sheets and lineups in order, and no match of the same team or another club" {
  with_weekend(gog => {
    gog.plan("x", "gog-3", "2026-12-05T14:00", ["eva"])
    gog.plan("same-team", "gog-3", "2026-12-05T15:00", ["eva"])
    gog.plan("p", "gog-u15", "2026-12-05T14:30", ["eva"])
    for (id, team, clock) in [("q", "gog-1", "13:00"), ("o", "gog-2", "14:30")] {
      gog.schedule(id, team, "2026-12-05T{clock}")
      _ = record_sheet(gog.registrar, id, ["eva"])
    }

    _ = scenes.play(gog.registrar, "other-club", "fif-1", "2026-12-05T14:00", ["eva"])
    expect gog.warnings("x", "gog-3") == ["eva clash q o p"]
  })
}

test "a lineup causes no clash once its match is off, or was played without her" {
  with_weekend(gog => {
    gog.plan("x", "gog-3", "2026-12-05T14:00", ["eva"])
    gog.plan("y", "gog-1", "2026-12-05T14:00", ["eva"])
    expect gog.lineup("x", "gog-3").json_at("players.0.warnings")
      == `[{"kind":"clash","matches":["y"]}]`

    match each("postponed", "canceled", "played") {
      "played" => _ = record_sheet(gog.registrar, "y", [])
      status => gog.schedule("y", "gog-1", "2026-12-05T14:00", status)
    }

    expect not gog.lineup("x", "gog-3").contains("warnings")
  })
}

test "a player in both of a match's lineups clashes there, and it counts once toward a bar" {
  with_weekend(gog => {
    _ = save(gog.registrar, "/matches/d", match_json("gog-1", "gog-2", "2026-11-07T14:00"))
    _ = gog.submit("d", "gog-1", ["eva"])
    expect gog.squad_warnings("d", "gog-2") == ["eva clash d"]

    _ = gog.submit("d", "gog-2", ["eva"])
    gog.plan("c2", "gog-3", "2026-11-08T14:00", ["eva"])
    for team in ["gog-1", "gog-2"] { expect gog.warnings("d", team) == ["eva clash d"] }
    expect gog.warnings("c2", "gog-3") == []
  })
}

test "a match can be planned in the first season that there can be, or the last minute" {
  with_weekend(gog => {
    _ = save(gog.registrar, "/rules/0", json.encode(samples.standard_rules()))
    starts = each("0000-07-01T00:00", "9999-12-31T23:59")
    for team in ["gog-1", "gog-2"] { gog.plan(team, team, starts, ["eva"]) }
    expect gog.warnings("gog-1", "gog-1") == ["eva clash gog-2"]
  })
}
