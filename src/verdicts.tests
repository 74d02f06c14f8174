// Compares the real rules with the model in model.tests, on generated federations.
import random
import ./federations {
  expect_changes, match_of, names_of, pick, random_world, stored, time_of, with_status,
}
import ./matches { Match, Sheet, Status }
import ./model { day }
import ./recheck
import ./samples

test "verdicts and returns agree with the model" (seed: u64) {
  var rng = random.new(seed)
  world = random_world(edit rng)
  state = stored(world)
  times = model.every_time().filter(it => it < 40 * day)
  for _ in 0..20 {
    (player, team, at) =
      (pick(edit rng, world.players), pick(edit rng, world.teams), pick(edit rng, times))
    verdict = verdict_for(state, state.rulebook(), Id(player.id), team.id, time_of(at))
    expect names_of(verdict.reasons) == world.reasons(player, team, at, false)
    expect verdict.eligible == verdict.reasons.is_empty()
    expect (verdict.matches_to_serve else 0) == world.matches_to_serve(player, at, false)
    if verdict.eligible { continue }

    expect verdict.expected_return?.from == world.earliest_return(player, team, at).map(time_of)
    expect verdict.expected_return?.first_match == world.first_match_back(player, team, at)
  }
}

fn random_world_with_lineups(edit rng: random.Rng) -> model.World {
  if rng.below(2) == 0 { return federations.random_busy_world(edit rng) }
  world = random_world(edit rng)
  federations.with_lineups(edit rng, world)
}

test "a corrected sheet reports just the verdicts that change, of all that there are" (seed: u64) {
  var rng = random.new(seed)
  var world = random_world_with_lineups(edit rng), state = stored(world)
  for _ in 0..10 {
    index = rng.below(world.matches.size)
    game = world.matches[index]
    if game.status is :postponed | :canceled { continue }

    before = copy world
    corrected =
      with_status(edit rng, game, pick(edit rng, [model.Status.played, :played, :scheduled]))
    world.matches[index] = corrected
    expect_changes(set_sheet(edit state, game, corrected), before, world)
  }
}

fn set_sheet(edit state: State, game: model.Match, corrected: model.Match) -> recheck.Report {
  edited = match_of(corrected)
  recheck.set_status(edit state, game.id, match_of(game), edited.status, edited.starts)
}

test "a sheet that moves its match reports just the verdicts that change" (seed: u64) {
  var rng = random.new(seed)
  var world = random_world_with_lineups(edit rng), state = stored(world)
  for _ in 0..10 {
    index = rng.below(world.matches.size)
    game = world.matches[index]
    if not game.is_on() { continue }

    var corrected = model.Match { ..game, status: :played }
    if rng.below(2) == 0 { corrected = with_status(edit rng, game, :played) }
    corrected.starts = federations.random_new_start(edit rng, world)
    var moved = copy world
    moved.matches[index] = corrected
    if moved.is_double_booked() { continue }

    expect_changes(set_sheet(edit state, game, corrected), world, moved)
    world = moved
  }
}

test "a correction to any of a player's records reports just the verdicts that change" (seed: u64) {
  var rng = random.new(seed)
  var world = random_world_with_lineups(edit rng), state = stored(world)
  for _ in 0..10 {
    index = rng.below(world.players.size)
    player = world.players[index]
    other = federations.random_player(edit rng, player.id, world)
    corrected = pick(edit rng, [
      model.Player { ..player, licenses: other.licenses, loans: other.loans },
      model.Player { ..player, loans: [] },
      model.Player { ..player, suspensions: other.suspensions },
      model.Player { ..player, born: other.born, is_male: other.is_male },
    ])

    before = copy world
    world.players[index] = corrected
    report = recheck.edit_player(
      edit state,
      Id(player.id),
      draft => federations.store_player(edit draft, corrected),
    )
    expect_changes(report, before, world)
  }
}

test "a bar that was stored with more than 365 days still applies" {
  var rules = samples.standard_rules(), state = State {}
  rules.stronger_team_bar = rulebook.Bar { matches: 1, within_days: 1000 }
  state.rules_by_season.put(2020, rules)
  for rank in 1..=2 { state.teams.put("gog-{rank}", samples.team_of("gog", rank)) }
  state.players.put("ida", samples.player("gog"))
  status = Status.played(Sheet { home: ["ida"], away: [] })
  state.matches.put("m1", Match {
    home: "gog-1",
    away: "gog-2",
    starts: samples.at("2025-01-01T14:00"),
    status,
  })

  verdict = verdict_for(state, state.rulebook(), "ida", "gog-2", samples.at("2027-01-01T14:00"))
  expect verdict.reasons == [:played_for_stronger_team]
  expect verdict.expected_return?.from == samples.at("2027-09-28T00:00")
}
