// These tests break each rule in `State.rules` on purpose. The routes never do, so nothing else
// would notice if a rule were weakened or removed.
import time
import server/members
import ./matches { Sheet, Status }
import ./samples

fn match_that_is(status: Status) -> Match {
  Match { home: "gog-1", away: "ajax-1", starts: wall_time.earliest, status }
}

fn played_by(home: Players) -> Match { match_that_is(:played(Sheet { home, away: [] })) }

fn suspension_in(team: Id) -> Suspension {
  Suspension { team, starts: wall_time.earliest, matches: 1 }
}

fn continued_in(team: Id) -> Suspension {
  Suspension {
    ..suspension_in("ajax-2"),
    continues: [suspension.Continuation { team, from: wall_time.latest }],
  }
}

fn born_on(date: Str) -> Player {
  var player = samples.player("gog")
  player.person.born = samples.date(date)
  player
}

// It's just after midnight on 2027-01-07 in Denmark.
fn is_allowed(user_id: Str, make_edit: fn(edit State)) -> Bool {
  var before = State {}
  before.teams.put("gog-1", samples.team_of("gog"))
  before.teams.put("gog-3", samples.team_of("gog", 3))
  before.clubs.put("ajax", Club { name: "Ajax" })
  before.players.put("liv", samples.player("ajax"))
  before.teams.put("ajax-2", samples.team_of("ajax", 2))
  before.suspensions.put(("liv", "red-card"), suspension_in("ajax-2"))
  before.suspensions.put(("liv", "older-than-its-rule"), suspension_in("gog-3"))
  before.teams.put("kif-1", samples.team_of("kif"))
  before.players.put("sif", samples.player("kif"))
  before.suspensions.put(("sif", "red-card"), continued_in("kif-1"))
  before.players.put("mistyped", born_on("2062-01-01"))
  before.coaches.put("ann", "gog")
  before.coaches.put("bo", "ajax")
  before.matches.put("off", match_that_is(:postponed))
  before.matches.put("on", match_that_is(:scheduled))
  before.matches.put("played", played_by(["liv"]))
  role = if user_id == "registrar" { registrar_role } else { 0 }
  now = time.parse("2027-01-06T23:00:00Z") else panic("that's a time")
  var after = copy before, tx = saved_state.fake_tx(user_id, now, role)
  make_edit(edit after)
  saved_state.run_rules(before, after, edit tx)
  tx.broken_rule is none
}

test "only the registrar changes the federation's records" {
  user = each("registrar", "ann", "")
  suspension = suspension_in("ajax-2")
  may = user == "registrar"
  expect is_allowed(user, state => state.clubs.put("gog", Club { name: "GOG" })) == may
  expect is_allowed(user, state => state.coaches.put("ann", "ajax")) == may
  expect is_allowed(user, state => state.rules_by_season.put(2026, samples.standard_rules())) == may
  expect is_allowed(user, state => state.teams.put("gog-2", samples.team_of("gog"))) == may
  expect is_allowed(user, state => state.players.put("ida", samples.player("gog"))) == may
  expect is_allowed(user, state => state.matches.put("on", match_that_is(:canceled))) == may
  expect is_allowed(user, state => state.suspensions.put(("liv", "blue-card"), suspension)) == may
}

test "only a scheduled match can become a played one" {
  played = match_that_is(:played(Sheet { home: [], away: [] }))
  id = each("on", "off", "new")
  expect is_allowed("registrar", state => state.matches.put(id, played)) == (id == "on")
}

test "a coach changes only their own club's lineups" {
  user = each("registrar", "ann", "bo", "")
  is_saved = is_allowed(user, state => state.lineups.put(("on", "gog-1"), Lineup { players: [] }))
  expect is_saved == (user == "registrar" or user == "ann")
}

test "a played match's sheet and start can be corrected, or its sheet withdrawn, and no more" {
  (edited, may) = each(
    (played_by([]), true),
    (match_that_is(:scheduled), true),
    (match_that_is(:postponed), false),
    (match_that_is(:canceled), false),
    (Match { ..played_by(["liv"]), starts: wall_time.latest }, true),
    (Match { ..match_that_is(:scheduled), starts: wall_time.latest }, false),
    (Match { ..played_by(["liv"]), starts: wall_time.latest, away: "gog-3" }, false),
    (Match { ..played_by(["liv"]), home: "gog-3" }, false),
    (Match { ..match_that_is(:scheduled), away: "gog-3" }, false),
  )
  expect is_allowed("registrar", state => state.matches.put("played", edited)) == may
}

test "a team that has matches can only be renamed" {
  team = samples.team_of("gog")
  expect is_allowed("registrar", state => state.teams.put("gog-1", Team {
    ..team,
    name: "Old Girls",
  }))

  edited = each(
    Team { ..team, club: "ajax" },
    Team { ..team, age_group: "u15" },
    Team { ..team, category: :mixed },
    Team { ..team, rank: 2 },
  )
  id = each("gog-1", "gog-3")
  expect is_allowed("registrar", state => state.teams.put(id, edited)) == (id == "gog-3")
}

test "no player is given a birth date after today, but one who has one can be edited" {
  (id, born) = (each("new", "mistyped"), each("2027-01-07", "2027-01-08", "2062-01-01"))
  expect is_allowed("registrar", state => state.players.put(id, born_on(born)))
    == (born == "2027-01-07" or (id == "mistyped" and born == "2062-01-01"))

  var renamed = born_on("2062-01-01")
  renamed.person.name = "Liv"
  expect is_allowed("registrar", state => state.players.put("mistyped", renamed))
}

test "no club, team, player or match is deleted" {
  expect not is_allowed("registrar", state => state.clubs.remove("ajax"))
  expect not is_allowed("registrar", state => state.teams.remove("gog-3"))
  expect not is_allowed("registrar", state => state.players.remove("liv"))
  expect not is_allowed("registrar", state => state.matches.remove("on"))
}

test "a suspension stays with a club that the player has been with" {
  (club, team) = each((Id("ajax"), Id("ajax-2")), (Id("gog"), Id("gog-1")))
  may = club == "ajax"
  suspension = suspension_in(team)
  expect is_allowed("registrar", state => state.suspensions.put(("liv", "blue-card"), suspension))
    == may

  continued = continued_in(team)
  expect is_allowed("registrar", state => state.suspensions.put(("liv", "blue-card"), continued))
    == may

  moved = samples.team_of(club, 4)
  expect is_allowed("registrar", state => state.teams.put("ajax-2", moved)) == may

  var corrected = samples.player(club)
  corrected.person.name = "Liv"
  expect is_allowed("registrar", state => state.players.put("liv", corrected)) == may
}

test "a team that a suspension continues with stays in a club that the player has been with" {
  club = each(Id("kif"), Id("gog"))
  moved = samples.team_of(club, 4)
  expect is_allowed("registrar", state => state.teams.put("kif-1", moved)) == (club == "kif")

  var corrected = samples.player(club)
  corrected.person.name = "Sif"
  expect is_allowed("registrar", state => state.players.put("sif", corrected)) == (club == "kif")
}

test "a team that enters or leaves a match has no lineup for it" {
  team = each("gog-1", "gog-3", "ajax-1")
  is_saved = is_allowed("registrar", state => {
    state.lineups.put(("on", team), Lineup { players: [] })
    state.matches.put("on", Match { ..match_that_is(:scheduled), home: "gog-3" })
  })

  expect is_saved == (team == "ajax-1")
}

fn add_account(edit tx: Tx, name: Str, role: Int) -> Text {
  id = members.add_account(edit tx, name, members.no_password(), database).id
  members.set_role(edit tx, id, role, members.allowed_by_app(), database)
  id
}

test "a registrar is dismissed by one who remains, and isn't left a coach" {
  var set_up = saved_state.fake_tx("", Moment.epoch())
  former = add_account(edit set_up, "former", registrar_role)
  successor = add_account(edit set_up, "successor", registrar_role)
  (caller, is_coach, is_mutual) = (each(former, successor), each(false, true), each(false, true))

  var state = State {}, tx = saved_state.fake_tx(caller, Moment.epoch(), registrar_role)
  if is_coach { state.coaches.put(former, "gog") }
  tx.members = set_up.members
  members.set_role(edit tx, former, 0, members.allowed_by_app(), database)
  if is_mutual {
    members.set_role(edit tx, successor, 0, members.allowed_by_app(), database)
  }

  saved_state.run_rules(state, state, edit tx)
  expect (tx.broken_rule is none) == (caller == successor and not is_coach and not is_mutual)
}
