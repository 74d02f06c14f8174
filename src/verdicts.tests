// Compares the real rules with the model in model.tests, on generated federations.
import random
import ./federations { names_of, pick, random_world, stored, time_of }
import ./matches { Match, Sheet, Status }
import ./model { day }
import ./samples

test "verdicts and returns agree with the model" (seed: u64) {
  var rng = random.new(seed)
  world = random_world(edit rng)
  state = stored(world)
  times = model.every_time().filter(it => it < 40 * day)
  for _ in 0..20 {
    (player, team, at) =
      (pick(edit rng, world.players), pick(edit rng, world.teams), pick(edit rng, times))
    verdict = verdict_for(state, state.rulebook(), Id(player.id), team.id, time_of(at))
    expect names_of(verdict.reasons) == world.reasons(player, team, at, false)
    expect verdict.eligible == verdict.reasons.is_empty()
    expect (verdict.matches_to_serve else 0) == world.matches_to_serve(player, at, false)
    if verdict.eligible { continue }

    expect verdict.expected_return?.from == world.earliest_return(player, team, at).map(time_of)
    expect verdict.expected_return?.first_match == world.first_match_back(player, team, at)
  }
}

test "a bar that was stored with more than 365 days still applies" {
  var rules = samples.standard_rules(), state = State {}
  rules.stronger_team_bar = rulebook.Bar { matches: 1, within_days: 1000 }
  state.rules_by_season.put(2020, rules)
  for rank in 1..=2 { state.teams.put("gog-{rank}", samples.team_of("gog", rank)) }
  state.players.put("ida", samples.player("gog"))
  status = Status.played(Sheet { home: ["ida"], away: [] })
  state.matches.put("m1", Match {
    home: "gog-1",
    away: "gog-2",
    starts: samples.at("2025-01-01T14:00"),
    status,
  })

  verdict = verdict_for(state, state.rulebook(), "ida", "gog-2", samples.at("2027-01-01T14:00"))
  expect verdict.reasons == [:played_for_stronger_team]
  expect verdict.expected_return?.from == samples.at("2027-09-28T00:00")
}
