// These tests break each rule in `State.rules` on purpose. The routes never do, so nothing else
// would notice if a rule were weakened or removed.
import ./samples

fn team_of(club: names.Id) -> Team {
  Team { club, name: "First team", age_group: "senior", category: :women, rank: 1 }
}

fn is_allowed(user_id: Str, make_edit: fn(edit State)) -> Bool {
  before = State {}
  role = if user_id == "registrar" { registrar_role } else { 0 }
  var after = copy before, tx = saved_state.fake_tx(user_id, Moment.epoch(), role)
  make_edit(edit after)
  saved_state.run_rules(before, after, edit tx)
  tx.broken_rule is none
}

test "only the registrar changes the federation's records" {
  user = each("registrar", "ann", "")
  game = Match { home: "a", away: "b", starts: wall_time.earliest, status: :scheduled }
  may = user == "registrar"
  expect is_allowed(user, state => state.clubs.put("gog", Club { name: "GOG" })) == may
  expect is_allowed(user, state => state.coaches.put("ann", "gog")) == may
  expect is_allowed(user, state => state.rules_by_season.put(2026, Rules { age_groups: Map() }))
    == may
  expect is_allowed(user, state => state.teams.put("gog-1", team_of("gog"))) == may
  expect is_allowed(user, state => state.players.put("ida", samples.player("gog"))) == may
  expect is_allowed(user, state => state.matches.put("m1", game)) == may
}
