// Enters a generated federation through the routes, and compares their replies with the model.
import json { Json }
import random { Rng }
import server/scenarios { Reply, TestClient }
import ./eligibility { Reason }
import ./federations { date_of, names_of, pick, time_of }
import ./model { World, day }
import ./recheck/report { Report }
import ./scenes { expect_refusal, save, with_server }
import ./verdicts { Return }
import ./wall_time { WallTime }
import ./warnings { Warning }

with scenarios

test "every verdict that a coach or the registrar is sent agrees with the model" (seed: u64) {
  set_time_limit(5m)
  with_server(() => {
    var rng = random.new(seed)
    world = random_enterable_world(edit rng)
    registrar = enter(world)
    expect_violations(registrar, world)
    for club in federations.clubs {
      coach = scenes.appoint_coach(registrar, "{club}-coach", club)
      for game in world.matches { expect_match(coach, club, world, game) }
      for player in world.players {
        at = pick(edit rng, model.every_time().filter(it => it < 40 * day))
        expect_teams(coach, club, world, player, at)
      }
    }
  })
}

test "a correction is refused or rechecked just as the model says" (seed: u64) {
  set_time_limit(5m)
  with_server(() => {
    var rng = random.new(seed)
    var world = random_enterable_world(edit rng)
    registrar = enter(world)
    for _ in 0..40 {
      var edited = copy world
      replaces = rng.below(2) == 0
      (reply, is_valid) = if rng.below(4) == 0 {
        move_by_sheet(edit rng, registrar, edit edited, rng.below(world.matches.size))
      } else if rng.below(3) == 0 {
        correct_match(edit rng, registrar, edit edited, rng.below(world.matches.size), replaces)
      } else {
        correct_player(
          edit rng,
          registrar,
          world,
          edit edited.players[rng.below(world.players.size)],
          replaces,
        )
      }

      is_taken = is_valid and not replaces and model.replaces_a_record(world, edited)
      expect reply.status() == if is_valid and not is_taken { 200 } else { 409 }
      expect reply.contains(`"taken"`) == is_taken
      if reply.status() == 200 {
        if reply.contains("changed_verdicts") {
          federations.expect_changes(json.decode<Report>(reply.body), world, edited)
        } else {
          // An edit to the calendar reports nothing, so it has to change no recorded verdict.
          expect model.changes(world, edited).is_empty() and reply.contains(`"status"`)
        }

        world = edited
      }

      expect_records(registrar, world)
      expect_violations(registrar, world)
    }
  })
}

test "the registrar is shown just the suspensions that the model says are stalled" (seed: u64) {
  set_time_limit(5m)
  with_server(() => {
    var rng = random.new(seed)
    world = random_enterable_world(edit rng)
    registrar = enter(world)

    // A suspension begins or moves at one of these, and may be served by one.
    suspensions = world.players.flat_map(it => it.suspensions)
    edges = suspensions.flat_map(
      suspension => [suspension.starts] + suspension.moves.map(it => it.from)
    ) + world.matches.map(it => it.starts)
    for at in edges.flat_map(it => [it - 1, it, it + 1]) + [model.next_season_day * day] {
      reply = registrar.get("/suspensions/stalled?at={time_of(at)}")
      expect reply.status() == 200
      expect json.decode<List<model.Stall>>(reply.json_at("suspensions")) == world.stalls(at)
    }
  })
}

// The routes refuse a suspension with a club that the player has never been with.
fn random_enterable_world(edit rng: Rng) -> World {
  drawn = federations.random_world(edit rng)
  var world = federations.with_lineups(edit rng, drawn)
  for index, player in copy world.players {
    world.players[index].suspensions = player.suspensions.filter(it => may_serve(world, player, it))
  }

  world
}

fn may_serve(world: World, player: model.Player, suspension: model.Suspension) -> Bool {
  world.teams.all(team => not suspension.has_team(team.id) or player.is_tied_to(team.club, 0))
}

// Entering a federation

// Returns the registrar.
fn enter(world: World) -> TestClient {
  // A sheet is refused before its match, so skip the summer.
  scenarios.kill()
  scenarios.wait(200 * 24h)
  scenarios.start([])

  registrar = scenes.log_in("registrar")
  _ = save(registrar, "/rules/2026", json.encode(federations.rules_of(world.old_rules)))
  _ = save(registrar, "/rules/2027", json.encode(federations.rules_of(world.new_rules)))
  for club in federations.clubs { _ = save(registrar, "/clubs/{club}", `{"name":"A club"}`) }
  for team in world.teams {
    _ = save(registrar, "/teams/{team.id}", json.encode(federations.team_of(team)))
  }

  for player in world.players { enter_player(registrar, player) }
  for number, game in world.matches {
    enter_lineups(registrar, world, game)
    expect put_match(registrar, game).status() == 200
    if game.status is not :played { continue }
    if number % 2 == 0 {
      expect put_sheet(registrar, game).status() == 200
    } else {
      enter_by_detour(registrar, game, is_corrected: number % 4 == 1)
    }
  }

  registrar
}

// Only a sheet brings the match to its real start. The model knows nothing of that, so the server
// agrees with it only if it's as if the match had been scheduled there all along.
fn enter_by_detour(registrar: TestClient, game: model.Match, is_corrected: Bool) {
  // It's often in the other season, and at a minute at which no other match starts.
  elsewhere = model.Match { ..game, starts: (game.starts + 18 * day) % (36 * day) + 7 }
  expect put_match(registrar, elsewhere).status() == 200
  if is_corrected { expect put_sheet(registrar, elsewhere).status() == 200 }
  expect put_sheet(registrar, game, time_of(game.starts)).status() == 200
}

// Only a scheduled match takes a lineup.
fn enter_lineups(registrar: TestClient, world: World, game: model.Match) {
  expect put_match(registrar, model.Match { ..game, status: :scheduled }).status() == 200
  for side in game.sides {
    players = world.lineups.get((game.id, side.team.id)) else continue
    _ = put_lineup(registrar, game, side.team, players)
  }
}

fn put_lineup(client: TestClient, game: model.Match, team: model.Team, ids: List<Text>) -> Reply {
  save(client, "/matches/{game.id}/lineups/{team.id}", json.object().put("players", ids).finish())
}

fn enter_player(registrar: TestClient, player: model.Player) {
  // Her first license is from before the model begins, so that it can be deleted afterward.
  scenes.add_player(registrar, player.id, "gog")
  expect put_person(registrar, player).status() == 200
  for license in player.licenses {
    expect put_license(registrar, player, license).status() == 200
  }

  expect registrar.delete("/players/{player.id}/licenses/2026-07-01").status() == 200
  for loan in player.loans { expect put_loan(registrar, player, loan).status() == 200 }
  for suspension in player.suspensions {
    expect put_suspension(registrar, player, suspension).status() == 200
  }
}

fn put_person(registrar: TestClient, player: model.Player) -> Reply {
  registrar.put("/players/{player.id}", json.encode(federations.person_of(player)))
}

fn put_license(registrar: TestClient, player: model.Player, license: model.License) -> Reply {
  body = json.object().put("club", license.club).put("valid_through", license.through.map(date_of))
  registrar.put("/players/{player.id}/licenses/{date_of(license.from)}", body.finish())
}

fn put_loan(registrar: TestClient, player: model.Player, loan: model.Loan) -> Reply {
  body = json.object().put("club", loan.club).put("through", date_of(loan.through))
  registrar.put("/players/{player.id}/loans/{date_of(loan.from)}", body.finish())
}

fn put_suspension(
  registrar: TestClient,
  player: model.Player,
  suspension: model.Suspension,
  replaces: Bool = false,
) -> Reply {
  body = scenes.suspension_json(
    suspension.team,
    "{time_of(suspension.starts)}",
    suspension.matches,
    federations.continues_of(suspension),
  )
  registrar.put(
    "/players/{player.id}/suspensions/{suspension.id}",
    if replaces { scenes.replacing(body) } else { body },
  )
}

// A played match is sent as a scheduled one, and needs its sheet next.
fn put_match(registrar: TestClient, game: model.Match, replaces: Bool = false) -> Reply {
  status = if game.status is :played { "scheduled" } else { game.status.name }
  (home, away) = (game.sides[0].team.id, game.sides[1].team.id)
  body = scenes.match_json(home, away, "{time_of(game.starts)}", status)
  registrar.put("/matches/{game.id}", if replaces { scenes.replacing(body) } else { body })
}

fn put_sheet(registrar: TestClient, game: model.Match, starts: WallTime? = none) -> Reply {
  var body = json.object().put("home", game.sides[0].players).put("away", game.sides[1].players)
  if starts is some(at) { body = body.put("starts", at) }
  registrar.put("/matches/{game.id}/sheet", body.finish())
}

// Correcting it

// Each of these makes a random edit to both the model and the server. It returns the reply, and
// whether the model allows the edit, at least with `replace`.
fn correct_match(
  edit rng: Rng,
  registrar: TestClient,
  edit world: World,
  index: Int,
  replaces: Bool,
) -> (Reply, Bool) {
  game = copy world.matches[index]
  status = pick(edit rng, model.Status.all)
  var edited = federations.with_status(edit rng, game, status)
  world.matches[index] = edited
  if status is :played { return (put_sheet(registrar, edited), game.is_on()) }
  if status is :scheduled and game.status is :played and rng.below(4) > 0 {
    return (registrar.delete("/matches/{game.id}/sheet"), true)
  }

  edited.starts = pick(edit rng, [game.starts, pick(edit rng, world.matches).starts])
  if rng.below(2) == 0 {
    home = pick(edit rng, [game.sides[rng.below(2)].team, pick(edit rng, world.teams)])
    away = pick(edit rng, world.teams.filter(it => it != home))
    edited.sides = [home, away].map(team => model.Side { team, players: [] })
    world.lineups.retain(((id, team), _) => id != game.id or team == home.id or team == away.id)
  }

  world.matches[index] = edited
  (
    put_match(registrar, edited, replaces),
    game.status is not :played and not world.is_double_booked(),
  )
}

fn move_by_sheet(
  edit rng: Rng,
  registrar: TestClient,
  edit world: World,
  index: Int,
) -> (Reply, Bool) {
  game = copy world.matches[index]
  var edited = federations.with_status(edit rng, game, :played)
  if game.status is :played and rng.below(2) == 0 { edited = game }
  edited.starts = federations.random_new_start(edit rng, world)
  world.matches[index] = edited
  reply = put_sheet(registrar, edited, time_of(edited.starts))
  (reply, game.is_on() and not world.is_double_booked())
}

type Record = person | license | loan | suspension

fn correct_player(
  edit rng: Rng,
  registrar: TestClient,
  world: World,
  edit player: model.Player,
  replaces: Bool,
) -> (Reply, Bool) {
  (path, removes) = ("/players/{player.id}", rng.below(3) == 0)

  // The new record often begins on the day that another begins or ends, or the day after.
  edges = player.licenses.map(it => it.from) + player.loans.flat_map(it => [it.from, it.through])
  from = min(pick(edit rng, [rng.below(36), pick(edit rng, edges)]) + rng.below(2), 50)
  (club, through) = (pick(edit rng, federations.clubs), from + rng.below(10))
  reply = match pick(edit rng, Record.all) {
    :person => {
      player.born = pick(edit rng, [2000, 2011, 2012])
      player.is_male = rng.below(2) == 0
      put_person(registrar, player)
    }
    :license if removes => {
      removed = player.licenses.remove(rng.below(player.licenses.size))
      registrar.delete("{path}/licenses/{date_of(removed.from)}")
    }
    :license => {
      license = model.License { club, from, through: pick(edit rng, [none, some(through)]) }
      player.licenses =
        (player.licenses.filter(it => it.from != from) + [license]).sorted_by(it => it.from)
      put_license(registrar, player, license)
    }
    :loan if removes and not player.loans.is_empty() => {
      removed = player.loans.remove(rng.below(player.loans.size))
      registrar.delete("{path}/loans/{date_of(removed.from)}")
    }
    :loan => {
      loan = model.Loan { club, from, through }
      player.loans = player.loans.filter(it => it.from != from) + [loan]
      put_loan(registrar, player, loan)
    }
    :suspension if removes and not player.suspensions.is_empty() => {
      removed = player.suspensions.remove(rng.below(player.suspensions.size))
      registrar.delete("{path}/suspensions/{removed.id}")
    }
    :suspension => {
      var suspension = federations.random_suspension(edit rng, player, world)
      suspension.id = pick(edit rng, player.suspensions + [suspension]).id
      player.suspensions = federations.with_suspension(player.suspensions, suspension)
      return (
        put_suspension(registrar, player, suspension, replaces),
        may_serve(world, player, suspension),
      )
    }
  }

  (reply, player.is_consistent() and player.suspensions.all(it => may_serve(world, player, it)))
}

// Comparing the replies

// A verdict, as any of the routes sends it.
data Sent {
  player: Text = "",
  match_id: Text = "",
  team: Text = "",
  name: Text? = none,
  eligible: Bool = false,
  reasons: List<Reason>,
  matches_to_serve: Int = 0,
  expected_return: Return? = none,
  warnings: List<Warning> = [],
}

Sent is Json { match_id as "match" }

fn sent_in(reply: Reply, field: Str) -> List<Sent> { json.decode<List<Sent>>(reply.json_at(field)) }

// A suspension or a match, as it's listed.
data Listed is Json { id: Text, starts: WallTime }

fn listed_in(reply: Reply, field: Str) -> Set<Listed> {
  Set.of(json.decode<List<Listed>>(reply.json_at(field)))
}

// Each player has just the model's suspensions, and each team its matches, with the same starts.
fn expect_records(registrar: TestClient, world: World) {
  for player in world.players {
    expect listed_in(registrar.get("/players/{player.id}/suspensions"), "suspensions")
      == Set.of(player.suspensions.map(it => Listed { id: it.id, starts: time_of(it.starts) }))
  }

  for team in world.teams {
    games = world.matches.filter(it => it.sides.any(side => side.team == team))
    expect listed_in(registrar.get("/teams/{team.id}/matches"), "matches")
      == Set.of(games.map(it => Listed { id: it.id, starts: time_of(it.starts) }))
  }
}

fn expect_violations(registrar: TestClient, world: World) {
  sent = sent_in(registrar.get("/violations?from={date_of(0)}"), "violations")
  expected = world.violations()
  expect Map.of(sent, it => ((it.player, it.match_id, it.team), names_of(it.reasons))) == expected
  expect sent.size == expected.size
}

// Reads all that the club's coach can about a match.
fn expect_match(coach: TestClient, club: Str, world: World, game: model.Match) {
  for index, side in game.sides {
    if side.team.club != club { continue }
    match game.status {
      :scheduled => expect_lineup(coach, world, game, side.team)
      :played => {
        sent =
          sent_in(coach.get("/matches/{game.id}/sheet"), if index == 0 { "home" } else { "away" })
        expect sent.map(it => it.player) == side.players
        for it in sent { expect_reasons(it, world, side.team, game.starts) }
      }
      :postponed | :canceled =>
        expect_refusal(coach.get("/matches/{game.id}/squads/{side.team.id}"), "not_scheduled")
    }
  }
}

fn expect_lineup(coach: TestClient, world: World, game: model.Match, team: model.Team) {
  (path, ids) = ("/matches/{game.id}/lineups/{team.id}", world.players.map(it => it.id))
  lineup = put_lineup(coach, game, team, ids)
  expect coach.get(path).body == lineup.body

  sent = sent_in(lineup, "players")
  expect sent.map(it => it.player) == ids
  expect lineup.json_at("all_eligible") == "{sent.all(it => it.eligible)}"
  for index, it in sent {
    expect_reasons(it, world, team, game.starts)
    expect federations.model_warnings(it.warnings)
      == world.warnings(world.players[index], game, team)
    if it.name is none {
      expect it.matches_to_serve == 0 and it.expected_return is none
    } else {
      expect_return(it, world, world.players[index], team, game.starts)
    }
  }

  // A squad says the same with the federation's own lineup back in place.
  _ = put_lineup(coach, game, team, world.lineup(game, team))
  squad = sent_in(coach.get("/matches/{game.id}/squads/{team.id}"), "players")
  expect squad == sent.filter(it => it.name is not none)
}

// A coach is told nothing about a player who isn't the club's, but for that.
fn expect_reasons(sent: Sent, world: World, team: model.Team, at: Int) {
  player = world.players.first_where(it => it.id == sent.player) else panic("it's a known player")
  expect sent.eligible == sent.reasons.is_empty()
  if player.is_tied_to(team.club, at / day) {
    expect sent.name == "{player.id} Hansen"
    expect names_of(sent.reasons) == world.reasons(player, team, at, false)
  } else {
    expect sent.name is none and sent.reasons == [:not_in_club]
  }
}

fn expect_return(sent: Sent, world: World, player: model.Player, team: model.Team, at: Int) {
  expect sent.matches_to_serve == world.matches_to_serve(player, at, false)
  if sent.eligible {
    expect sent.expected_return is none
  } else {
    expect sent.expected_return?.from == world.earliest_return(player, team, at).map(time_of)
    expect sent.expected_return?.first_match == world.first_match_back(player, team, at)
  }
}

fn expect_teams(coach: TestClient, club: Str, world: World, player: model.Player, at: Int) {
  reply = coach.get("/players/{player.id}/teams?at={time_of(at)}")
  expect reply.status() == if player.is_tied_to(club, at / day) { 200 } else { 404 }
  if reply.status() == 404 { return }

  (sent, teams) = (sent_in(reply, "teams"), world.teams.filter(it => it.club == club))
  expect sent.map(it => it.team) == teams.map(it => it.id)
  for index, it in sent {
    expect names_of(it.reasons) == world.reasons(player, teams[index], at, false)
    expect it.eligible == it.reasons.is_empty()
    expect_return(it, world, player, teams[index], at)
  }
}
