import random
import tasks
import server/scenarios
import /src/club_scenes { with_club, with_weekend }
import /src/federations { expect_changes, pick, random_world_with_lineups, stored }
import /src/model
import /src/scenes {
  add_player, play, record_sheet, save, schedule, set_up_federation, suspend, with_server,
}
import ./report { changes, lineup_changes }

with scenarios

test "a backdated transfer, loan, suspension or birth date rechecks the player's appearances" {
  with_server(() => {
    registrar = set_up_federation()
    add_player(registrar, "ida", "gog")
    _ = play(registrar, "m1", "gog-1", "2027-01-09T14:00", ["ida"])

    transfer = save(registrar, "/players/ida/licenses/2026-12-01", `{"club":"ajax"}`)
    expect changes(transfer) == ["ida in m1:  -> not_in_club"]
    loan = save(registrar, "/players/ida/loans/2027-01-01", `{"club":"gog","through":"2027-01-31"}`)
    expect changes(loan) == ["ida in m1: not_in_club -> "]
    expect changes(suspend(registrar, "ida", "gog-1", "2027-01-01T00:00", 1))
      == ["ida in m1:  -> suspended"]
    expect changes(registrar.delete("/players/ida/suspensions/red-card"))
      == ["ida in m1: suspended -> "]
    birth = save(registrar, "/players/ida", `{"name":"Ida","born":"2012-01-01","gender":"female"}`)
    expect changes(birth) == ["ida in m1:  -> too_young"]
  })
}

test "an appearance that stays ineligible is reported when its reasons change" {
  with_server(() => {
    registrar = set_up_federation()
    add_player(registrar, "ida", "ajax")
    _ = play(registrar, "m1", "gog-1", "2027-01-09T14:00", ["ida"])

    expect changes(suspend(registrar, "ida", "ajax-1", "2027-01-01T00:00", 1))
      == ["ida in m1: not_in_club -> not_in_club suspended"]
    transfer = save(registrar, "/players/ida/licenses/2027-01-01", `{"club":"gog"}`)
    expect changes(transfer) == ["ida in m1: not_in_club suspended -> suspended transfer_wait"]
  })
}

test "of a player's changed verdicts with one start, those that were ineligible come first" {
  with_club(gog => {
    _ = play(gog.registrar, "a", "gog-1", "2026-10-03T14:00", ["ida"])
    _ = play(gog.registrar, "b", "gog-u17", "2026-10-03T14:00", ["ida"])
    expect changes(suspend(gog.registrar, "ida", "gog-1", "2026-10-01T00:00", 1))
      == ["ida in b: too_old -> suspended too_old", "ida in a:  -> suspended"]
    expect changes(gog.registrar.delete("/players/ida/suspensions/red-card"))
      == ["ida in a: suspended -> ", "ida in b: suspended too_old -> too_old"]
  })
}

test "a suspension is reported for her own club's lineups, and so is the sheet that serves it" {
  with_weekend(gog => {
    bo = scenes.appoint_coach(gog.registrar, "bo", "ajax")
    _ = save(bo, "/matches/a1/lineups/ajax-1", `{"players":["ida","eva"]}`)
    reply = suspend(gog.registrar, "eva", "gog-1", "2026-10-08T00:00", 1)
    expect changes(reply) == []
    expect lineup_changes(reply) == ["eva in a1:  -> suspended", "eva in b1:  -> suspended"]
    expect reply.text_at("changed_lineups.0.team") == "gog-1"
    expect gog.lineup("b1", "gog-2").text_at("players.1.expected_return.from") == "2026-10-11T14:00"

    expect lineup_changes(record_sheet(gog.registrar, "a1", [])) == ["eva in b1: suspended -> "]
    expect lineup_changes(gog.registrar.delete("/matches/a1/sheet")) == ["eva in b1:  -> suspended"]
  })
}

test "a transfer is reported for both clubs' lineups, with the reasons that each shows" {
  with_weekend(gog => {
    _ = save(gog.registrar, "/matches/b1/lineups/ajax-2", `{"players":["eva"]}`)
    transfer = save(gog.registrar, "/players/eva/licenses/2026-10-11", `{"club":"ajax"}`)
    expect lineup_changes(transfer)
      == ["eva in b1: not_in_club -> transfer_wait", "eva in b1:  -> not_in_club"]
    expect lineup_changes(gog.registrar.delete("/players/eva/licenses/2026-10-11"))
      == ["eva in b1: transfer_wait -> not_in_club", "eva in b1: not_in_club -> "]
  })
}

test "when a lineup races with a suspension, either its coach or the registrar is told" {
  with_weekend(gog => {
    schedule(gog.registrar, "c1", "gog-3", "2026-12-05T14:00")
    replies = simulate(only: [], () => tasks.map_index(2, i => {
      if i == 0 { return gog.submit("c1", "gog-3", ["eva"]) }
      suspend(gog.registrar, "eva", "gog-1", "2026-12-01T00:00", 1)
    }))

    was_cleared = replies[0].json_at("all_eligible") == "true"
    expect lineup_changes(replies[1]) == if was_cleared { ["eva in c1:  -> suspended"] } else { [] }
  })
}

// Generated federations

test "a correction to any of a player's records reports just the verdicts that change" (seed: u64) {
  var rng = random.new(seed)
  var world = random_world_with_lineups(edit rng), state = stored(world)
  for _ in 0..10 {
    index = rng.below(world.players.size)
    player = world.players[index]
    other = federations.random_player(edit rng, player.id, world)
    corrected = pick(edit rng, [
      model.Player { ..player, licenses: other.licenses, loans: other.loans },
      model.Player { ..player, loans: [] },
      model.Player { ..player, suspensions: other.suspensions },
      model.Player { ..player, born: other.born, is_male: other.is_male },
    ])

    before = copy world
    world.players[index] = corrected
    report = edit_player(
      edit state,
      Id(player.id),
      draft => federations.store_player(edit draft, corrected),
    )
    expect_changes(report, before, world)
  }
}
