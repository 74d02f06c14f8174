// Generates federations for the model in model.tests, and turns them into the real types.
import random { Rng }
import time { Date }
import ./eligibility { Reason }
import ./matches { Match, Sheet, Status }
import ./model { World, day }
import ./names { Id, Name }
import ./player { Person, Player }
import ./recheck/report { ChangedVerdict, Report }
import ./registration { License, Loan, Registration }
import ./rulebook { AgeLimits, Bar, Rules }
import ./samples
import ./state { Lineup, State }
import ./suspension { Continuation, Continuations, Suspension }
import ./team { Category, Team }
import ./wall_time { WallTime }
import ./warnings { Warning }

pub fn names_of(reasons: [Reason]) -> List<Text> {
  reasons.map(reason => copy reason.name).sorted()
}

pub fn model_warnings(warnings: [Warning]) -> List<model.Warning> {
  warnings.map(it => model.Warning { kind: it.kind.name, matches: it.matches })
}

// Expects that the report has each change between the two worlds once, oldest first, and no others.
pub fn expect_changes(report: Report, before: World, after: World) {
  expect_listed(report.changed_verdicts, model.changes(before, after))
  lineups = report.changed_lineups else []
  expect_listed(lineups, model.lineup_changes(before, after))
  expect lineups.map(it => (it.starts, it.match_id, it.player, it.team)).is_sorted()
  expect report.changed_lineups?.size != 0
}

fn expect_listed(changes: [ChangedVerdict], expected: Set<model.Change>) {
  reported = changes.map(it => {
    model.Change {
      player: it.player,
      match_id: it.match_id,
      team: it.team,
      starts: minutes_of(it.starts),
      was: names_of(it.was),
      now: names_of(it.now),
    }
  })

  expect Set.of(reported) == expected and reported.size == expected.size
  expect reported.map(it => it.starts).is_sorted()
}

// Generating a federation

pub const clubs: List<Text> = ["gog", "ajax", "kif"]
const player_ids: List<Text> = ["ida", "liv", "sif"]

pub fn pick<T: Copy>(edit rng: Rng, choices: [T]) -> T { choices[rng.below(choices.size)] }

fn random_throw_off(edit rng: Rng) -> Int { rng.below(36) * day + pick(edit rng, [720, 960]) }

// It's often another match's start, or the minute before or after.
pub fn random_new_start(edit rng: Rng, world: World) -> Int {
  if rng.below(3) == 0 { return random_throw_off(edit rng) }
  pick(edit rng, world.matches).starts + pick(edit rng, [0, 0, -1, 1])
}

// Most teams differ from an earlier one in their rank alone, or in one thing more, since those are
// the pairs that a bar has to tell apart. Ranks may be equal.
fn random_teams(edit rng: Rng) -> List<model.Team> {
  category = pick(edit rng, [model.Category.women, :women, :men, :mixed])
  var teams: List<model.Team> = [
    model.Team { id: "t0", club: "gog", is_youth: false, category, rank: 1 },
  ]
  for number in 1..6 {
    var team = model.Team { ..pick(edit rng, teams), id: "t{number}", rank: 1 + rng.below(3) }
    match rng.below(8) {
      0 | 1 => team.club = pick(edit rng, clubs)
      2 => team.is_youth = not team.is_youth
      3 => team.category = pick(edit rng, model.Category.all)
      else => {}
    }

    teams.push(team)
  }

  teams
}

pub fn random_world(edit rng: Rng) -> World {
  teams = random_teams(edit rng)
  var matches = List<model.Match>()
  for number in 0..40 {
    (home, away, starts) =
      (pick(edit rng, teams), pick(edit rng, teams), random_throw_off(edit rng))
    is_booked =
      matches.any(it => it.starts == starts and it.sides.any(side => [home, away].has(side.team)))
    if home == away or is_booked { continue }

    sides = [home, away].map(team => model.Side { team, players: [] })
    status = pick(edit rng, [
      model.Status.played,
      :played,
      :played,
      :scheduled,
      :scheduled,
      :postponed,
      :canceled,
    ])
    matches.push(
      with_status(edit rng, model.Match { id: "m{number}", starts, status, sides }, status)
    )
  }

  (old_rules, new_rules) = (random_rules(edit rng), random_rules(edit rng))
  world = World { old_rules, new_rules, teams, players: [], matches }
  World { ..world, players: player_ids.map(id => random_player(edit rng, id, world)) }
}

// More players, who are on no sheet. They miss enough matches for a long suspension to be served.
pub fn random_bench(edit rng: Rng, world: World) -> List<model.Player> {
  List.filled_by(20, number => random_player(edit rng, "reserve{number}", world))
}

// Most sides get a lineup, whatever the match's status, and whichever club the players are with.
pub fn with_lineups(edit rng: Rng, take world: World) -> World {
  for game in copy world.matches {
    for side in game.sides {
      if rng.below(5) == 0 { continue }
      world.lineups[(game.id, side.team.id)] = player_ids.filter(_ => rng.below(3) > 0)
    }
  }

  world
}

// Has lineups, and its matches in the twelve days around the change of season. Some are 89 or 90
// minutes apart, or close to midnight. One starts now, or in a minute. The model has no expected
// returns for it, since those times aren't in `every_time`.
pub fn random_busy_world(edit rng: Rng) -> World {
  var world = random_world(edit rng)
  for game in replace(edit world.matches, []) {
    starts = (10 + rng.below(12)) * day + pick(edit rng, [20, 720, 720, 809, 810, 1430])
    status = pick(edit rng, [game.status, :scheduled])
    world.matches.push(with_status(edit rng, model.Match { ..game, starts }, status))
    if world.is_double_booked() { _ = world.matches.pop() }
  }

  world.now =
    max(pick(edit rng, world.matches).starts, pick(edit rng, world.matches).starts) - rng.below(2)
  with_lineups(edit rng, world)
}

pub fn random_world_with_lineups(edit rng: Rng) -> World {
  if rng.below(2) == 0 { return random_busy_world(edit rng) }
  world = random_world(edit rng)
  with_lineups(edit rng, world)
}

// Draws a new sheet if the status is `played`.
pub fn with_status(edit rng: Rng, game: model.Match, status: model.Status) -> model.Match {
  var sides = game.sides.map(side => model.Side { team: side.team, players: [] })
  for id in player_ids {
    if status is :played and rng.below(2) == 0 { sides[rng.below(2)].players.push(id) }
  }

  model.Match { ..game, status, sides }
}

fn random_rules(edit rng: Rng) -> model.Rules {
  model.Rules {
    wait_days: rng.below(10),
    bar_matches: 1 + rng.below(3),
    bar_days: rng.below(20),
    senior_age: 15 + rng.below(2),
    youth_age: 14 + rng.below(2),
  }
}

pub fn random_player(edit rng: Rng, id: Str, world: World) -> model.Player {
  var licenses = List<model.License>(), from = rng.below(3)
  for _ in 0..=rng.below(3) {
    through = if rng.below(4) == 0 { some(from + rng.below(15)) } else { none }
    licenses.push(model.License {
      club: pick<Text>(edit rng, ["gog", "gog", "gog", "ajax", "kif"]),
      from,
      through,
    })

    from += 1 + rng.below(15)
  }

  // Each loan falls within one license, so that it has one lender. It may begin the day after the
  // last one ends.
  var loans = List<model.Loan>()
  for number, license in licenses {
    next = licenses.get(number + 1)?.from else 50
    var first = license.from + rng.below(5)
    while first < next and rng.below(3) == 0 {
      club = pick(edit rng, clubs.filter(it => it != license.club))
      through = first + rng.below(next - first)
      loans.push(model.Loan { club, from: first, through })
      first = through + 1 + rng.below(3)
    }
  }

  born = pick(edit rng, [2000, 2000, 2000, 2011, 2012])  // The last two cross an age limit.
  is_male = (world.teams[0].category is :men) != (rng.below(5) == 0)  // Most suit the first team.
  var player = model.Player { id, born, is_male, licenses, loans, suspensions: [] }
  for _ in 0..rng.below(4) {
    player.suspensions =
      with_suspension(player.suspensions, random_suspension(edit rng, player, world))
  }

  player
}

// Its id says nothing about its start, which is often that of another suspension.
pub fn random_suspension(edit rng: Rng, player: model.Player, world: World) -> model.Suspension {
  is_tied = not player.suspensions.is_empty() and rng.below(4) == 0
  early = min(random_throw_off(edit rng), random_throw_off(edit rng))
  starts = if is_tied { pick(edit rng, player.suspensions).starts } else { early }

  // It often moves at its new team's throw-off or the minute after. That team may have had it
  // before.
  var moves = List<model.Move>(), from = starts
  while moves.size < 10 and rng.below(2) == 0 {
    team = random_serving_team(edit rng, player, world, from)
    games = world.matches.filter(it => it.sides.any(side => side.team.id == team))
    throw_offs = games.map(it => it.starts).filter(it => from < it < from + 14 * day)
    from = pick(edit rng, throw_offs + [from + day]) + pick(edit rng, [0, 0, 1])
    moves.push(model.Move { team, from })
  }

  model.Suspension {
    id: "s{rng.below(10)}",
    team: random_serving_team(edit rng, player, world, starts),
    starts,
    matches: 1 + rng.below(2 + moves.size),
    moves,
  }
}

// It's usually one that the player could be picked for, or few suspensions would ever be served.
fn random_serving_team(edit rng: Rng, player: model.Player, world: World, at: Int) -> Text {
  own = world.teams.filter(team => world.reasons_not_to_pick(player, team, at).is_empty())
  if own.is_empty() or rng.below(4) == 0 { return pick(edit rng, world.teams).id }
  pick(edit rng, own).id
}

pub fn with_suspension(
  suspensions: [model.Suspension],
  suspension: model.Suspension,
) -> List<model.Suspension> {
  (suspensions.filter(it => it.id != suspension.id) + [suspension]).sorted_by(
    it => (it.starts, it.id[..])
  )
}

// Storing it

pub fn date_of(days: Int) -> Date {
  samples.date("2027-06-15").plus_days(days) else panic("the model ends in 2028")
}

pub fn time_of(minutes: Int) -> WallTime {
  WallTime { date: date_of(minutes / day), minute: minutes % day }
}

pub fn minutes_of(at: WallTime) -> Int { time.days_between(date_of(0), at.date) * day + at.minute }

pub fn rules_of(rules: model.Rules) -> Rules {
  stronger_team_bar = Bar { matches: rules.bar_matches, within_days: rules.bar_days }
  var age_groups = Map<Id, AgeLimits>()
  age_groups["youth"] = AgeLimits { max_age: rules.youth_age }
  age_groups["senior"] = AgeLimits { min_age: rules.senior_age }
  Rules { age_groups, transfer_wait_days: rules.wait_days, stronger_team_bar }
}

pub fn team_of(team: model.Team) -> Team {
  Team {
    club: Id(team.club),
    name: Name(team.id),
    age_group: if team.is_youth { "youth" } else { "senior" },
    category: Category.from_name(team.category.name)
      else panic("the model has the same categories"),
    rank: team.rank,
  }
}

pub fn match_of(game: model.Match) -> Match {
  (home, away) = (game.sides[0], game.sides[1])
  status: Status = match game.status {
    :scheduled => :scheduled
    :postponed => :postponed
    :canceled => :canceled
    :played =>
      :played(Sheet { home: home.players.map(id => Id(id)), away: away.players.map(id => Id(id)) })
  }

  Match { home: Id(home.team.id), away: Id(away.team.id), starts: time_of(game.starts), status }
}

fn registration_of(player: model.Player) -> Registration {
  licenses = player.licenses.map(it => {
    License { club: Id(it.club), from: date_of(it.from), valid_through: it.through.map(date_of) }
  })

  var registration = Registration(licenses[0])
  for license in reverse licenses { registration = registration.with_license(license) }
  for loan in player.loans {
    registration = registration.with_loan(Loan {
      club: Id(loan.club),
      from: date_of(loan.from),
      through: date_of(loan.through),
    })
  }

  registration
}

pub fn person_of(player: model.Player) -> Person {
  Person {
    name: Name("{player.id} Hansen"),
    born: samples.date("{player.born}-09-09"),
    gender: if player.is_male { :male } else { :female },
  }
}

pub fn continues_of(suspension: model.Suspension) -> Continuations {
  suspension.moves.map(it => Continuation { team: Id(it.team), from: time_of(it.from) })
}

// Replaces all of the player's records.
pub fn store_player(edit state: State, player: model.Player) {
  for key in state.suspensions.all().under(player.id).keys() { state.suspensions.remove(key) }
  state.players.put(player.id, Player {
    person: person_of(player),
    registration: registration_of(player),
  })

  for suspension in player.suspensions {
    state.suspensions.put((player.id, suspension.id), Suspension {
      team: Id(suspension.team),
      starts: time_of(suspension.starts),
      matches: suspension.matches,
      continues: continues_of(suspension),
    })
  }
}

pub fn stored(world: World) -> State {
  var state = State {}
  state.rules_by_season.put(2026, rules_of(world.old_rules))
  state.rules_by_season.put(2027, rules_of(world.new_rules))
  for team in world.teams { state.teams.put(team.id, team_of(team)) }
  for game in world.matches { state.matches.put(game.id, match_of(game)) }
  for player in world.players { store_player(edit state, player) }
  for key, players in world.lineups {
    state.lineups.put(key, Lineup { players: players.map(id => Id(id)) })
  }

  state
}

// Agreeing with the model would mean little if these cases stopped coming up.
test "generated federations have every kind of reason, tie and loan" {
  var rng = random.new(1), seen = Map<Text, Int>()
  for _ in 0..100 {
    world = random_world(edit rng)
    var kinds = Set.of(world.violations().values().flat_map(reasons => reasons))
    for team in world.teams {
      kinds.add(team.category.name)
      if world.teams.count(it => model.Team { ..it, id: team.id } == team) > 1 {
        kinds.add("equal ranks")
      }
    }

    for player in world.players {
      if player.loans.size > 1 { kinds.add("several loans") }
      if Set.of(player.suspensions.map(it => it.starts)).size < player.suspensions.size {
        kinds.add("tied suspensions")
      }

      served = world.served(player, false)
      if Set.of(served.map(it => it.suspension)).size > 1 {
        kinds.add("several suspensions served")
      }

      for suspension in player.suspensions {
        for team in world.teams.filter(it => it.id == suspension.team) {
          kinds.extend(
            world.reasons_not_to_pick(player, team, suspension.starts).map(it => "suspension, {it}")
          )
        }
      }
    }

    for kind in kinds { seen.increment(kind) }
  }

  // Both seasons have rules for both age groups.
  reasons = Reason.all.filter(it => it is not :no_rules).map(it => copy it.name)
  of_suspensions = model.picking_reasons.map(it => "suspension, {it}")
    + ["tied suspensions", "several suspensions served"]
  for kind in reasons + of_suspensions + ["women", "men", "mixed", "equal ranks", "several loans"] {
    expect (seen.get(kind) else 0) >= 10
  }
}

test "generated suspensions are served with two teams, or in a match that starts as they move" {
  var rng = random.new(1), with_two_teams = 0, as_it_moves = 0
  for _ in 0..50 {
    world = random_world(edit rng)
    for player in random_bench(edit rng, world) {
      for suspension in player.suspensions {
        served = world.served(player, false).filter(it => it.suspension == suspension.id)
        if Set.of(served.map(it => it.team)).size > 1 { with_two_teams += 1 }
        if served.any(it => suspension.moves.any(move => move.from == it.starts)) {
          as_it_moves += 1
        }
      }
    }
  }

  expect with_two_teams >= 25 and as_it_moves >= 25
}

test "generated federations have each kind of warning, for one match and for several" {
  var rng = random.new(1), seen = Map<(Text, Bool), Int>()
  for _ in 0..100 {
    world = random_busy_world(edit rng)
    for game in world.matches.filter(it => it.status is :scheduled) {
      for warning in world.warnings(world.players[0], game, game.sides[0].team) {
        seen.increment((warning.kind, warning.matches.size > 1))
      }
    }
  }

  expect seen.size == 8 and seen.all((_, count) => count >= 10)
}
