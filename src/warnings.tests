import server/scenarios
import ./samples
import ./scenes { match_json, record_sheet, save }
import ./weekend { with_weekend }

with scenarios

test "a match for another of the club's teams clashes if it starts within 89 minutes" {
  with_weekend(gog => {
    (here, there, is_clash) = each(
      ("2026-12-05T14:00", "2026-12-05T12:30", false),
      ("2026-12-05T14:00", "2026-12-05T12:31", true),
      ("2026-12-05T23:30", "2026-12-06T00:59", true),
      ("2026-12-05T23:30", "2026-12-06T01:00", false),
      ("2027-03-28T01:45", "2027-03-28T03:15", false),  // Summer time begins between these.
    )

    gog.plan("x", "gog-3", here, ["eva"])
    gog.plan("y", "gog-u15", there, ["eva"])
    expect gog.warnings("x", "gog-3") == if is_clash { ["eva clash y"] } else { [] }
    expect gog.warnings("y", "gog-u15") == if is_clash { ["eva clash x"] } else { [] }
  })
}

test "a clash names sheets and lineups in order, and no match of the same team or another club" {
  with_weekend(gog => {
    gog.plan("x", "gog-3", "2026-12-05T14:00", ["eva"])
    gog.plan("same-team", "gog-3", "2026-12-05T15:00", ["eva"])
    gog.plan("p", "gog-u15", "2026-12-05T14:30", ["eva"])
    for (id, team, clock) in [("q", "gog-1", "13:00"), ("o", "gog-2", "14:30")] {
      gog.schedule(id, team, "2026-12-05T{clock}")
      _ = record_sheet(gog.registrar, id, ["eva"])
    }

    _ = scenes.play(gog.registrar, "other-club", "fif-1", "2026-12-05T14:00", ["eva"])
    expect gog.warnings("x", "gog-3") == ["eva clash q o p"]
  })
}

test "a lineup causes no clash once its match is off, or was played without her" {
  with_weekend(gog => {
    gog.plan("x", "gog-3", "2026-12-05T14:00", ["eva"])
    gog.plan("y", "gog-1", "2026-12-05T14:00", ["eva"])
    expect gog.lineup("x", "gog-3").json_at("players.0.warnings")
      == `[{"kind":"clash","matches":["y"]}]`

    match each("postponed", "canceled", "played") {
      "played" => _ = record_sheet(gog.registrar, "y", [])
      status => gog.schedule("y", "gog-1", "2026-12-05T14:00", status)
    }

    expect not gog.lineup("x", "gog-3").contains("warnings")
  })
}

test "a player in both of a match's lineups clashes there, and it counts once toward a bar" {
  with_weekend(gog => {
    _ = save(gog.registrar, "/matches/d", match_json("gog-1", "gog-2", "2026-11-07T14:00"))
    _ = gog.submit("d", "gog-1", ["eva"])
    expect gog.squad_warnings("d", "gog-2") == ["eva clash d"]

    _ = gog.submit("d", "gog-2", ["eva"])
    gog.plan("c2", "gog-3", "2026-11-08T14:00", ["eva"])
    for team in ["gog-1", "gog-2"] { expect gog.warnings("d", team) == ["eva clash d"] }
    expect gog.warnings("c2", "gog-3") == []
  })
}

test "a match can be planned in the first season that there can be, or the last minute" {
  with_weekend(gog => {
    _ = save(gog.registrar, "/rules/0", json.encode(samples.standard_rules()))
    starts = each("0000-07-01T00:00", "9999-12-31T23:59")
    for team in ["gog-1", "gog-2"] { gog.plan(team, team, starts, ["eva"]) }
    expect gog.warnings("gog-1", "gog-1") == ["eva clash gog-2"]
  })
}
