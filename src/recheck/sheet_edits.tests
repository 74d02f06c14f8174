import random
import server/scenarios
import /src/club_scenes { both, with_weekend }
import /src/federations {
  expect_changes, match_of, pick, random_world_with_lineups, stored, with_status,
}
import /src/model
import /src/scenes {
  add_player, play, record_sheet, save, send_sheet_at, set_up_federation, suspend, with_server,
}
import ./report { changes, lineup_changes }

with scenarios

test "correcting a first team's sheet rechecks the second team's later matches" {
  with_server(() => {
    registrar = set_up_federation()
    for player in ["ida", "liv"] { add_player(registrar, player, "gog") }
    _ = play(registrar, "m1", "gog-1", "2027-01-09T14:00", ["ida"])
    _ = play(registrar, "m2", "gog-1", "2027-01-16T14:00", ["ida", "liv"])
    expect changes(play(registrar, "m3", "gog-2", "2027-01-23T14:00", ["ida", "liv"]))
      == ["ida in m3:  -> played_for_stronger_team"]
    expect changes(play(registrar, "m4", "gog-2", "2027-01-30T14:00", ["ida", "liv"])) == []

    // It was Liv who played in the first match, and not Ida.
    expect changes(record_sheet(registrar, "m1", ["liv"]))
      == ["ida in m3: played_for_stronger_team -> ", "liv in m3:  -> played_for_stronger_team"]
    expect registrar.get("/matches/m3/sheet").json_at("home.1.eligible") == "false"
    expect changes(record_sheet(registrar, "m1", ["liv"])) == []
  })
}

test "a sheet that a suspended player isn't on still decides when she was back" {
  with_server(() => {
    registrar = set_up_federation()
    add_player(registrar, "ida", "gog")
    _ = suspend(registrar, "ida", "gog-1", "2027-01-01T00:00", 1)
    _ = play(registrar, "m1", "gog-1", "2027-01-09T14:00", [])
    _ = play(registrar, "m2", "gog-2", "2027-01-16T14:00", ["ida"])

    expect changes(registrar.delete("/matches/m1/sheet")) == ["ida in m2:  -> suspended"]
    expect changes(record_sheet(registrar, "m1", [])) == ["ida in m2: suspended -> "]
    expect changes(record_sheet(registrar, "m1", ["ida"]))
      == ["ida in m1:  -> suspended", "ida in m2:  -> suspended"]
  })
}

test "a sheet that moves its match rechecks the matches after both starts, however far apart" {
  with_server(() => {
    registrar = set_up_federation()
    add_player(registrar, "ida", "gog")
    _ = play(registrar, "a1", "gog-1", "2026-09-05T14:00", ["ida"])
    _ = play(registrar, "moved", "gog-1", "2026-09-12T14:00", ["ida"])
    _ = play(registrar, "b1", "gog-2", "2026-09-19T14:00", ["ida"])
    _ = play(registrar, "a2", "gog-1", "2027-01-09T14:00", ["ida"])
    _ = play(registrar, "b2", "gog-2", "2027-01-23T14:00", ["ida"])

    expect changes(send_sheet_at(registrar, "moved", "2027-01-16T14:00", ["ida"]))
      == ["ida in b1: played_for_stronger_team -> ", "ida in b2:  -> played_for_stronger_team"]
    expect changes(send_sheet_at(registrar, "moved", "2026-09-12T14:00", ["ida"]))
      == ["ida in b1:  -> played_for_stronger_team", "ida in b2: played_for_stronger_team -> "]
  })
}

test "a suspension that a moved match serves lasts until its new start" {
  with_server(() => {
    registrar = set_up_federation()
    add_player(registrar, "ida", "gog")
    _ = suspend(registrar, "ida", "gog-1", "2026-09-01T00:00", 1)
    _ = play(registrar, "moved", "gog-1", "2026-09-05T14:00", [])
    _ = play(registrar, "b1", "gog-2", "2026-11-07T14:00", ["ida"])
    _ = play(registrar, "b2", "gog-2", "2027-01-23T14:00", ["ida"])

    expect changes(send_sheet_at(registrar, "moved", "2027-01-16T14:00", []))
      == ["ida in b1:  -> suspended"]

    // Now it was played before the suspension began.
    expect changes(send_sheet_at(registrar, "moved", "2026-08-29T14:00", []))
      == ["ida in b2:  -> suspended"]
  })
}

test "a player whom a moving sheet puts on the other side is reported for both teams" {
  with_server(() => {
    registrar = set_up_federation()
    scenes.add_club(registrar, "kif")
    add_player(registrar, "ida", "kif")
    _ = play(registrar, "m1", "gog-1", "2027-01-09T14:00", ["ida"])
    swapped = `{"home":[],"away":["ida"],"starts":"2027-01-10T14:00"}`
    reply = save(registrar, "/matches/m1/sheet", swapped)
    expect changes(reply) == ["ida in m1:  -> not_in_club", "ida in m1: not_in_club -> "]
    expect reply.text_at("changed_verdicts.0.team") == "ajax-1"
  })
}

test "the registrar is told when Saturday's sheet spoils Sunday's lineup, or mends it" {
  with_weekend(gog => {
    expect record_sheet(gog.registrar, "a1", both).json_at("changed_lineups")
      == `[{"player":"ida","match":"b1","team":"gog-2","starts":"2026-10-11T14:00","was":[],"now":["played_for_stronger_team"]}]`
    expect gog.warnings("b1", "gog-2") == []

    expect lineup_changes(record_sheet(gog.registrar, "a1", ["eva"]))
      == ["ida in b1: played_for_stronger_team -> "]
    expect gog.warnings("b1", "gog-2") == []

    expect gog.registrar.delete("/matches/a1/sheet").body == `{"changed_verdicts":[]}`
    expect gog.warnings("b1", "gog-2") == ["ida may_be_barred a1"]
    expect gog.warnings("a1", "gog-1") == ["ida would_bar b1"]
  })
}

test "the registrar is told when a sheet moves Saturday's match past Sunday's, or back" {
  with_weekend(gog => {
    (after, before) = (each("2026-10-11T14:00", "2026-12-12T14:00"), "2026-10-11T13:59")
    expect send_sheet_at(gog.registrar, "a1", after, both).body == `{"changed_verdicts":[]}`
    expect lineup_changes(send_sheet_at(gog.registrar, "a1", before, both))
      == ["ida in b1:  -> played_for_stronger_team"]
    expect lineup_changes(send_sheet_at(gog.registrar, "a1", after, both))
      == ["ida in b1: played_for_stronger_team -> "]
  })
}

// Generated federations

test "a corrected sheet reports just the verdicts that change, of all that there are" (seed: u64) {
  var rng = random.new(seed)
  var world = random_world_with_lineups(edit rng), state = stored(world)
  for _ in 0..10 {
    index = rng.below(world.matches.size)
    game = world.matches[index]
    if game.status is :postponed | :canceled { continue }

    before = copy world
    corrected =
      with_status(edit rng, game, pick(edit rng, [model.Status.played, :played, :scheduled]))
    world.matches[index] = corrected
    report = edit_sheet(edit state, game.id, match_of(game), match_of(corrected))
    expect_changes(report, before, world)
  }
}

test "a sheet that moves its match reports just the verdicts that change" (seed: u64) {
  var rng = random.new(seed)
  var world = random_world_with_lineups(edit rng), state = stored(world)
  for _ in 0..10 {
    index = rng.below(world.matches.size)
    game = world.matches[index]
    if not game.is_on() { continue }

    var corrected = model.Match { ..game, status: :played }
    if rng.below(2) == 0 { corrected = with_status(edit rng, game, :played) }
    corrected.starts = federations.random_new_start(edit rng, world)
    var moved = copy world
    moved.matches[index] = corrected
    if moved.is_double_booked() { continue }

    report = edit_sheet(edit state, game.id, match_of(game), match_of(corrected))
    expect_changes(report, world, moved)
    world = moved
  }
}
