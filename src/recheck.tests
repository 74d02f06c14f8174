import server/scenarios { Reply }
import ./scenes { add_player, play, record_sheet, save, set_up_federation, suspend, with_server }

with scenarios

data Rechecked is Json { changed_verdicts: List<ChangedVerdict> }

fn changes(reply: Reply) -> List<Text> {
  json.decode<Rechecked>(reply.body).changed_verdicts.map(it => {
    "{it.player} in {it.match_id}: {it.was.map(r => r.name).join(" ")} -> {it.now.map(r => r.name).join(" ")}"
  })
}

test "correcting a first team's sheet rechecks the second team's later matches" {
  with_server(() => {
    registrar = set_up_federation()
    for player in ["ida", "liv"] { add_player(registrar, player, "gog") }
    _ = play(registrar, "m1", "gog-1", "2027-01-09T14:00", ["ida"])
    _ = play(registrar, "m2", "gog-1", "2027-01-16T14:00", ["ida", "liv"])
    expect changes(play(registrar, "m3", "gog-2", "2027-01-23T14:00", ["ida", "liv"]))
      == ["ida in m3:  -> played_for_stronger_team"]
    expect changes(play(registrar, "m4", "gog-2", "2027-01-30T14:00", ["ida", "liv"])) == []

    // It was Liv who played in the first match, and not Ida.
    expect changes(record_sheet(registrar, "m1", ["liv"]))
      == ["ida in m3: played_for_stronger_team -> ", "liv in m3:  -> played_for_stronger_team"]
    expect registrar.get("/matches/m3/sheet").json_at("home.1.eligible") == "false"
    expect changes(record_sheet(registrar, "m1", ["liv"])) == []
  })
}

test "a sheet that a suspended player isn't on still decides when she was back" {
  with_server(() => {
    registrar = set_up_federation()
    add_player(registrar, "ida", "gog")
    _ = suspend(registrar, "ida", "gog-1", "2027-01-01T00:00", 1)
    _ = play(registrar, "m1", "gog-1", "2027-01-09T14:00", [])
    _ = play(registrar, "m2", "gog-2", "2027-01-16T14:00", ["ida"])

    expect changes(registrar.delete("/matches/m1/sheet")) == ["ida in m2:  -> suspended"]
    expect changes(record_sheet(registrar, "m1", [])) == ["ida in m2: suspended -> "]
    expect changes(record_sheet(registrar, "m1", ["ida"]))
      == ["ida in m1:  -> suspended", "ida in m2:  -> suspended"]
  })
}

test "a backdated transfer, loan, suspension or birth date rechecks the player's appearances" {
  with_server(() => {
    registrar = set_up_federation()
    add_player(registrar, "ida", "gog")
    _ = play(registrar, "m1", "gog-1", "2027-01-09T14:00", ["ida"])

    transfer = save(registrar, "/players/ida/licenses/2026-12-01", `{"club":"ajax"}`)
    expect changes(transfer) == ["ida in m1:  -> not_in_club"]
    loan = save(registrar, "/players/ida/loans/2027-01-01", `{"club":"gog","through":"2027-01-31"}`)
    expect changes(loan) == ["ida in m1: not_in_club -> "]
    expect changes(suspend(registrar, "ida", "gog-1", "2027-01-01T00:00", 1))
      == ["ida in m1:  -> suspended"]
    expect changes(registrar.delete("/players/ida/suspensions/red-card"))
      == ["ida in m1: suspended -> "]
    birth = save(registrar, "/players/ida", `{"name":"Ida","born":"2012-01-01","gender":"female"}`)
    expect changes(birth) == ["ida in m1:  -> too_young"]
  })
}

test "an appearance that stays ineligible is reported when its reasons change" {
  with_server(() => {
    registrar = set_up_federation()
    add_player(registrar, "ida", "ajax")
    _ = play(registrar, "m1", "gog-1", "2027-01-09T14:00", ["ida"])

    expect changes(suspend(registrar, "ida", "ajax-1", "2027-01-01T00:00", 1))
      == ["ida in m1: not_in_club -> not_in_club suspended"]
    transfer = save(registrar, "/players/ida/licenses/2027-01-01", `{"club":"gog"}`)
    expect changes(transfer) == ["ida in m1: not_in_club suspended -> suspended transfer_wait"]
  })
}
