import tasks
import server/scenarios { Reply }
import ./club_scenes { both, with_club, with_weekend }
import ./scenes {
  add_player, play, record_sheet, save, schedule, send_sheet_at, set_up_federation, suspend,
  with_server,
}

with scenarios

fn changes(reply: Reply) -> List<Text> { lines(json.decode<Report>(reply.body).changed_verdicts) }

fn lineup_changes(reply: Reply) -> List<Text> {
  lines(json.decode<Report>(reply.body).changed_lineups else [])
}

fn lines(changed: [ChangedVerdict]) -> List<Text> {
  changed.map(it => {
    "{it.player} in {it.match_id}: {it.was.map(r => r.name).join(" ")} -> {it.now.map(r => r.name).join(" ")}"
  })
}

test "correcting a first team's sheet rechecks the second team's later matches" {
  with_server(() => {
    registrar = set_up_federation()
    for player in ["ida", "liv"] { add_player(registrar, player, "gog") }
    _ = play(registrar, "m1", "gog-1", "2027-01-09T14:00", ["ida"])
    _ = play(registrar, "m2", "gog-1", "2027-01-16T14:00", ["ida", "liv"])
    expect changes(play(registrar, "m3", "gog-2", "2027-01-23T14:00", ["ida", "liv"]))
      == ["ida in m3:  -> played_for_stronger_team"]
    expect changes(play(registrar, "m4", "gog-2", "2027-01-30T14:00", ["ida", "liv"])) == []

    // It was Liv who played in the first match, and not Ida.
    expect changes(record_sheet(registrar, "m1", ["liv"]))
      == ["ida in m3: played_for_stronger_team -> ", "liv in m3:  -> played_for_stronger_team"]
    expect registrar.get("/matches/m3/sheet").json_at("home.1.eligible") == "false"
    expect changes(record_sheet(registrar, "m1", ["liv"])) == []
  })
}

test "a sheet that a suspended player isn't on still decides when she was back" {
  with_server(() => {
    registrar = set_up_federation()
    add_player(registrar, "ida", "gog")
    _ = suspend(registrar, "ida", "gog-1", "2027-01-01T00:00", 1)
    _ = play(registrar, "m1", "gog-1", "2027-01-09T14:00", [])
    _ = play(registrar, "m2", "gog-2", "2027-01-16T14:00", ["ida"])

    expect changes(registrar.delete("/matches/m1/sheet")) == ["ida in m2:  -> suspended"]
    expect changes(record_sheet(registrar, "m1", [])) == ["ida in m2: suspended -> "]
    expect changes(record_sheet(registrar, "m1", ["ida"]))
      == ["ida in m1:  -> suspended", "ida in m2:  -> suspended"]
  })
}

test "a sheet that moves its match rechecks the matches after both starts, however far apart" {
  with_server(() => {
    registrar = set_up_federation()
    add_player(registrar, "ida", "gog")
    _ = play(registrar, "a1", "gog-1", "2026-09-05T14:00", ["ida"])
    _ = play(registrar, "moved", "gog-1", "2026-09-12T14:00", ["ida"])
    _ = play(registrar, "b1", "gog-2", "2026-09-19T14:00", ["ida"])
    _ = play(registrar, "a2", "gog-1", "2027-01-09T14:00", ["ida"])
    _ = play(registrar, "b2", "gog-2", "2027-01-23T14:00", ["ida"])

    expect changes(send_sheet_at(registrar, "moved", "2027-01-16T14:00", ["ida"]))
      == ["ida in b1: played_for_stronger_team -> ", "ida in b2:  -> played_for_stronger_team"]
    expect changes(send_sheet_at(registrar, "moved", "2026-09-12T14:00", ["ida"]))
      == ["ida in b1:  -> played_for_stronger_team", "ida in b2: played_for_stronger_team -> "]
  })
}

test "a suspension that a moved match serves lasts until its new start" {
  with_server(() => {
    registrar = set_up_federation()
    add_player(registrar, "ida", "gog")
    _ = suspend(registrar, "ida", "gog-1", "2026-09-01T00:00", 1)
    _ = play(registrar, "moved", "gog-1", "2026-09-05T14:00", [])
    _ = play(registrar, "b1", "gog-2", "2026-11-07T14:00", ["ida"])
    _ = play(registrar, "b2", "gog-2", "2027-01-23T14:00", ["ida"])

    expect changes(send_sheet_at(registrar, "moved", "2027-01-16T14:00", []))
      == ["ida in b1:  -> suspended"]

    // Now it was played before the suspension began.
    expect changes(send_sheet_at(registrar, "moved", "2026-08-29T14:00", []))
      == ["ida in b2:  -> suspended"]
  })
}

test "a player whom a moving sheet puts on the other side is reported for both teams" {
  with_server(() => {
    registrar = set_up_federation()
    scenes.add_club(registrar, "kif")
    add_player(registrar, "ida", "kif")
    _ = play(registrar, "m1", "gog-1", "2027-01-09T14:00", ["ida"])
    swapped = `{"home":[],"away":["ida"],"starts":"2027-01-10T14:00"}`
    reply = save(registrar, "/matches/m1/sheet", swapped)
    expect changes(reply) == ["ida in m1:  -> not_in_club", "ida in m1: not_in_club -> "]
    expect reply.text_at("changed_verdicts.0.team") == "ajax-1"
  })
}

test "a backdated transfer, loan, suspension or birth date rechecks the player's appearances" {
  with_server(() => {
    registrar = set_up_federation()
    add_player(registrar, "ida", "gog")
    _ = play(registrar, "m1", "gog-1", "2027-01-09T14:00", ["ida"])

    transfer = save(registrar, "/players/ida/licenses/2026-12-01", `{"club":"ajax"}`)
    expect changes(transfer) == ["ida in m1:  -> not_in_club"]
    loan = save(registrar, "/players/ida/loans/2027-01-01", `{"club":"gog","through":"2027-01-31"}`)
    expect changes(loan) == ["ida in m1: not_in_club -> "]
    expect changes(suspend(registrar, "ida", "gog-1", "2027-01-01T00:00", 1))
      == ["ida in m1:  -> suspended"]
    expect changes(registrar.delete("/players/ida/suspensions/red-card"))
      == ["ida in m1: suspended -> "]
    birth = save(registrar, "/players/ida", `{"name":"Ida","born":"2012-01-01","gender":"female"}`)
    expect changes(birth) == ["ida in m1:  -> too_young"]
  })
}

test "an appearance that stays ineligible is reported when its reasons change" {
  with_server(() => {
    registrar = set_up_federation()
    add_player(registrar, "ida", "ajax")
    _ = play(registrar, "m1", "gog-1", "2027-01-09T14:00", ["ida"])

    expect changes(suspend(registrar, "ida", "ajax-1", "2027-01-01T00:00", 1))
      == ["ida in m1: not_in_club -> not_in_club suspended"]
    transfer = save(registrar, "/players/ida/licenses/2027-01-01", `{"club":"gog"}`)
    expect changes(transfer) == ["ida in m1: not_in_club suspended -> suspended transfer_wait"]
  })
}

test "of a player's changed verdicts with one start, those that were ineligible come first" {
  with_club(gog => {
    _ = play(gog.registrar, "a", "gog-1", "2026-10-03T14:00", ["ida"])
    _ = play(gog.registrar, "b", "gog-u17", "2026-10-03T14:00", ["ida"])
    expect changes(suspend(gog.registrar, "ida", "gog-1", "2026-10-01T00:00", 1))
      == ["ida in b: too_old -> suspended too_old", "ida in a:  -> suspended"]
    expect changes(gog.registrar.delete("/players/ida/suspensions/red-card"))
      == ["ida in a: suspended -> ", "ida in b: suspended too_old -> too_old"]
  })
}

test "the registrar is told when Saturday's sheet spoils Sunday's lineup, or mends it" {
  with_weekend(gog => {
    expect record_sheet(gog.registrar, "a1", both).json_at("changed_lineups")
      == `[{"player":"ida","match":"b1","team":"gog-2","starts":"2026-10-11T14:00","was":[],"now":["played_for_stronger_team"]}]`
    expect gog.warnings("b1", "gog-2") == []

    expect lineup_changes(record_sheet(gog.registrar, "a1", ["eva"]))
      == ["ida in b1: played_for_stronger_team -> "]
    expect gog.warnings("b1", "gog-2") == []

    expect gog.registrar.delete("/matches/a1/sheet").body == `{"changed_verdicts":[]}`
    expect gog.warnings("b1", "gog-2") == ["ida may_be_barred a1"]
    expect gog.warnings("a1", "gog-1") == ["ida would_bar b1"]
  })
}

test "the registrar is told when a sheet moves Saturday's match past Sunday's, or back" {
  with_weekend(gog => {
    (after, before) = (each("2026-10-11T14:00", "2026-12-12T14:00"), "2026-10-11T13:59")
    expect send_sheet_at(gog.registrar, "a1", after, both).body == `{"changed_verdicts":[]}`
    expect lineup_changes(send_sheet_at(gog.registrar, "a1", before, both))
      == ["ida in b1:  -> played_for_stronger_team"]
    expect lineup_changes(send_sheet_at(gog.registrar, "a1", after, both))
      == ["ida in b1: played_for_stronger_team -> "]
  })
}

test "a suspension is reported for her own club's lineups, and so is the sheet that serves it" {
  with_weekend(gog => {
    bo = scenes.appoint_coach(gog.registrar, "bo", "ajax")
    _ = save(bo, "/matches/a1/lineups/ajax-1", `{"players":["ida","eva"]}`)
    reply = suspend(gog.registrar, "eva", "gog-1", "2026-10-08T00:00", 1)
    expect changes(reply) == []
    expect lineup_changes(reply) == ["eva in a1:  -> suspended", "eva in b1:  -> suspended"]
    expect reply.text_at("changed_lineups.0.team") == "gog-1"
    expect gog.lineup("b1", "gog-2").text_at("players.1.expected_return.from") == "2026-10-11T14:00"

    expect lineup_changes(record_sheet(gog.registrar, "a1", [])) == ["eva in b1: suspended -> "]
    expect lineup_changes(gog.registrar.delete("/matches/a1/sheet")) == ["eva in b1:  -> suspended"]
  })
}

test "a transfer is reported for both clubs' lineups, with the reasons that each shows" {
  with_weekend(gog => {
    _ = save(gog.registrar, "/matches/b1/lineups/ajax-2", `{"players":["eva"]}`)
    transfer = save(gog.registrar, "/players/eva/licenses/2026-10-11", `{"club":"ajax"}`)
    expect lineup_changes(transfer)
      == ["eva in b1: not_in_club -> transfer_wait", "eva in b1:  -> not_in_club"]
    expect lineup_changes(gog.registrar.delete("/players/eva/licenses/2026-10-11"))
      == ["eva in b1: transfer_wait -> not_in_club", "eva in b1: not_in_club -> "]
  })
}

test "when a lineup races with a suspension, either its coach or the registrar is told" {
  with_weekend(gog => {
    schedule(gog.registrar, "c1", "gog-3", "2026-12-05T14:00")
    replies = simulate(only: [], () => tasks.map_index(2, i => {
      if i == 0 { return gog.submit("c1", "gog-3", ["eva"]) }
      suspend(gog.registrar, "eva", "gog-1", "2026-12-01T00:00", 1)
    }))

    was_cleared = replies[0].json_at("all_eligible") == "true"
    expect lineup_changes(replies[1]) == if was_cleared { ["eva in c1:  -> suspended"] } else { [] }
  })
}
