// Generates federations for the model in model.tests, and turns them into the real types.
import random { Rng }
import time { Date }
import ./eligibility { Reason }
import ./fixture { Match, Sheet }
import ./model { World, day }
import ./names { Id }
import ./registration { License, Loan, Registration }
import ./rulebook { Bar, Rules }
import ./samples
import ./state { State }
import ./suspension { Suspension }
import ./wall_time { WallTime }

pub fn names_of(reasons: [Reason]) -> List<Text> {
  reasons.map(reason => copy reason.name).sorted()
}

// Generating a federation

pub const teams: List<model.Team> = [
  model.Team { id: "gog-1", club: "gog", is_youth: false, rank: 1 },
  model.Team { id: "gog-2", club: "gog", is_youth: false, rank: 2 },
  model.Team { id: "gog-3", club: "gog", is_youth: false, rank: 3 },
  model.Team { id: "gog-u15", club: "gog", is_youth: true, rank: 1 },
  model.Team { id: "ajax-1", club: "ajax", is_youth: false, rank: 1 },
  model.Team { id: "ajax-2", club: "ajax", is_youth: false, rank: 2 },
]

const player_ids: List<Text> = ["ida", "liv", "sif"]

pub fn pick<T: Copy>(edit rng: Rng, choices: [T]) -> T { choices[rng.below(choices.size)] }

fn random_throw_off(edit rng: Rng) -> Int { rng.below(36) * day + pick(edit rng, [720, 960]) }

pub fn random_world(edit rng: Rng) -> World {
  var matches = List<model.Match>()
  for number in 0..40 {
    (home, away, starts) =
      (pick(edit rng, teams), pick(edit rng, teams), random_throw_off(edit rng))
    is_booked =
      matches.any(it => it.starts == starts and it.sides.any(side => [home, away].has(side.team)))
    if home == away or is_booked { continue }

    sides = [home, away].map(team => model.Side { team, players: [] })
    status = pick(edit rng, [
      model.Status.played,
      :played,
      :played,
      :scheduled,
      :scheduled,
      :postponed,
      :canceled,
    ])
    matches.push(
      with_status(edit rng, model.Match { id: "m{number}", starts, status, sides }, status)
    )
  }

  players = player_ids.map(id => random_player(edit rng, id))
  World { old_rules: random_rules(edit rng), new_rules: random_rules(edit rng), players, matches }
}

// Draws a new sheet if the status is `played`.
pub fn with_status(edit rng: Rng, game: model.Match, status: model.Status) -> model.Match {
  var sides = game.sides.map(side => model.Side { team: side.team, players: [] })
  for id in player_ids {
    if status is :played and rng.below(2) == 0 { sides[rng.below(2)].players.push(id) }
  }

  model.Match { ..game, status, sides }
}

fn random_rules(edit rng: Rng) -> model.Rules {
  model.Rules { wait_days: rng.below(10), bar_matches: 1 + rng.below(3), bar_days: rng.below(20) }
}

fn random_player(edit rng: Rng, id: Str) -> model.Player {
  var licenses = List<model.License>(), from = rng.below(3)
  for _ in 0..=rng.below(3) {
    through = if rng.below(4) == 0 { some(from + rng.below(15)) } else { none }
    licenses.push(model.License {
      club: pick<Text>(edit rng, ["gog", "gog", "ajax"]),
      from,
      through,
    })

    from += 1 + rng.below(15)
  }

  // The loan falls within one license, so that it has one lender.
  var loan: model.Loan? = none
  lender = rng.below(licenses.size)
  (first, next) = (licenses[lender].from + rng.below(5), licenses.get(lender + 1)?.from else 50)
  if first < next and rng.below(2) == 0 {
    club = if licenses[lender].club == "gog" { "ajax" } else { "gog" }
    loan = model.Loan { club, from: first, through: first + rng.below(next - first) }
  }

  bans = List.filled_by(rng.below(4), _ => {
    model.Ban {
      team: pick(edit rng, teams).id,
      starts: random_throw_off(edit rng),
      matches: 1 + rng.below(2),
    }
  })

  born = pick(edit rng, [2000, 2000, 2000, 2011, 2012])  // The last two cross an age limit.
  model.Player { id, born, licenses, loan, bans: bans.sorted_by(ban => ban.starts) }
}

// Storing it

fn date_of(days: Int) -> Date {
  samples.date("2027-06-15").plus_days(days) else panic("the model ends in 2028")
}

pub fn time_of(minutes: Int) -> WallTime {
  WallTime { date: date_of(minutes / day), minute: minutes % day }
}

fn rules_of(rules: model.Rules) -> Rules {
  stronger_team_bar = Bar { matches: rules.bar_matches, within_days: rules.bar_days }
  Rules { ..samples.standard_rules(), transfer_wait_days: rules.wait_days, stronger_team_bar }
}

pub fn match_of(game: model.Match) -> Match {
  (home, away) = (game.sides[0], game.sides[1])
  status: fixture.Status = match game.status {
    :scheduled => :scheduled
    :postponed => :postponed
    :canceled => :canceled
    :played =>
      :played(Sheet { home: home.players.map(id => Id(id)), away: away.players.map(id => Id(id)) })
  }

  Match { home: Id(home.team.id), away: Id(away.team.id), starts: time_of(game.starts), status }
}

fn registration_of(player: model.Player) -> Registration {
  licenses = player.licenses.map(it => {
    License { club: Id(it.club), from: date_of(it.from), valid_through: it.through.map(date_of) }
  })

  var registration = Registration(licenses[0])
  for license in reverse licenses { registration = registration.with_license(license) }
  loan = player.loan else return registration
  registration.with_loan(Loan {
    club: Id(loan.club),
    from: date_of(loan.from),
    through: date_of(loan.through),
  })
}

pub fn stored(world: World) -> State {
  var state = State {}
  state.rules_by_season.put(2026, rules_of(world.old_rules))
  state.rules_by_season.put(2027, rules_of(world.new_rules))
  for team in teams {
    age_group = if team.is_youth { "u15" } else { "senior" }
    state.teams.put(team.id, samples.team_of(Id(team.club), team.rank, Id(age_group)))
  }

  for game in world.matches { state.matches.put(game.id, match_of(game)) }
  for player in world.players {
    var row = samples.player("gog")
    row.person.born = samples.date("{player.born}-09-09")
    row.registration = registration_of(player)
    state.players.put(player.id, row)

    // Later days get lower ids, so that serving them in the order of their ids would be noticed.
    for number, ban in player.bans {
      id = "{900 - ban.starts / day}-{ban.starts % day}-{number}"
      state.suspensions.put((player.id, id), Suspension {
        team: Id(ban.team),
        starts: time_of(ban.starts),
        matches: ban.matches,
      })
    }
  }

  state
}
