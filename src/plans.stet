// Gathers from the store whom a club plans to field. Lineups are kept after their matches, so this
// goes by the calendar, and reads just those of scheduled ones.
import ./careers
import ./eligibility { Appearance, Career }
import ./names { Id }
import ./rulebook { Rulebook }
import ./state { State }
import ./wall_time { WallTime }
import ./warnings { Outlook }

// One team's lineup for a scheduled match. Each of its players would make this `appearance`.
pub data Plan { appearance: Appearance, players: List<Id> }

// Returns a plan for each of the club's teams in each scheduled match between these times, in the
// order of start, match and team. It has no players if no lineup was saved.
pub fn between(state: State, club: Str, from: WallTime, through: WallTime) -> List<Plan> {
  var found = List<Plan>()
  for (team_id, team) in state.teams_of(club) {
    scheduled = state.matches.all_by(it => it.scheduled)
    for row in scheduled.from((team_id, from)).through((team_id, through)) {
      appearance = Appearance { match_id: row.key(), team_id, team, starts: row.value().starts }
      found.push(Plan {
        appearance,
        players: state.lineups.get((row.key(), team_id))?.players else [],
      })
    }
  }

  found.sort_by(it => (it.appearance.starts, it.appearance.match_id[..], it.appearance.team_id[..]))
  found
}

// Where these clubs plan for each of these players to be, from this time on.
pub fn of_players(
  state: State,
  clubs: [Id],
  players: [Id],
  from: WallTime,
) -> Map<Id, List<Appearance>> {
  claim every player: Id {
    every appearance: Appearance {
      if is_indexed(state)
          and is_planned(state, player, appearance)
          and clubs.has(appearance.team.club)
          and players.has(player)
          and from <= appearance.starts {
        (result.get(player) else []).has(appearance)
      }
    }
  }

  distinct_clubs = Set.of(clubs).keys()
  plans = distinct_clubs.flat_map(club => between(state, club, from, wall_time.latest))
  prove every club in distinct_clubs {
    every plan in between(state, club, from, wall_time.latest) { plans.has(plan) }
  }

  prove every player: Id {
    every appearance: Appearance {
      if is_indexed(state)
          and is_planned(state, player, appearance)
          and clubs.has(appearance.team.club)
          and from <= appearance.starts {
        any plan in plans { plan.appearance == appearance and plan.players.has(player) }
      }
    }
  } by {
    prove distinct_clubs.has(appearance.team.club)
    prove any plan in between(state, appearance.team.club, from, wall_time.latest) {
      plan.appearance == appearance and plan.players.has(player)
    }
  }

  by_player(plans, Set.of(players))
}

// Where each of these players is planned. It leaves out those who aren't.
fn by_player(plans: [Plan], players: Set<Id>) -> Map<Id, List<Appearance>> {
  claim every plan in plans { is_filed(plan.appearance, plan.players, players, result) }

  var found = Map<Id, List<Appearance>>()
  for done, plan in plans {
    for at, player in plan.players {
      invariant every it in plans[..done] { is_filed(it.appearance, it.players, players, found) }
      invariant is_filed(plan.appearance, plan.players[..at], players, found)

      if players.has(player) { found.get_or_insert(player, []).push(plan.appearance) }
    }
  }

  found
}

// Returns an outlook for each known player in these plans, which are one club's and in the order of
// their starts. They stand in for the lineups that are saved for the same teams and matches.
pub fn outlooks(
  state: State,
  rulebook: Rulebook,
  asked: [Plan],
  now: WallTime,
) -> Map<Id, Outlook> {
  first = asked.first()?.appearance else return Map()
  last = asked[asked.size - 1].appearance

  // Bars link matches up to a window apart, and a clash can cross midnight even if they're off.
  days = max(rulebook.longest_window(), 1)
  from = WallTime { date: first.starts.date.plus_days(-days) else wall_time.earliest.date }
  through = wall_time.end_of(last.starts.date.plus_days(days) else wall_time.latest.date)
  others = between(state, first.team.club, from, through)
    .filter(saved => not asked.any(it => it.appearance == saved.appearance))
  plans = others + asked
  unreported = Frozen.of(
    plans
      .filter(it => it.players.is_empty() and it.appearance.starts <= now)
      .map(it => it.appearance)
  )

  shared_rulebook = Frozen.of(rulebook)
  var found = Map<Id, Outlook>()
  for id, planned in by_player(plans, Set.of(asked.flat_map(it => it.players))) {
    player = state.players.get(id) else continue
    career = Career { player, appearances: careers.appearances(state, id, from, through) }
    found[id] = Outlook(career, planned, unreported, shared_rulebook, first.starts)
  }

  found
}

// What the claims mean by their terms

// The player is in the team's saved lineup, and the match is scheduled.
pub spec fn is_planned(state: State, player: Id, appearance: Appearance) -> Bool {
  game = state.matches.row(appearance.match_id) else return false
  lineup = state.lineups.row((appearance.match_id, appearance.team_id)) else return false
  game.status is :scheduled
    and game.starts == appearance.starts
    and game.has_team(appearance.team_id)
    and state.teams.row(appearance.team_id) == appearance.team
    and lineup.players.has(player)
}

// A club's calendar leads to every planned player. A proof can't see into the store's index, so
// plans.tests shows that this always holds.
pub spec fn is_indexed(state: State) -> Bool {
  every from: WallTime {
    every player: Id {
      every appearance: Appearance {
        if is_planned(state, player, appearance) and from <= appearance.starts {
          any plan in between(state, appearance.team.club, from, wall_time.latest) {
            plan.appearance == appearance and plan.players.has(player)
          }
        }
      }
    }
  }
}

spec fn is_filed(
  appearance: Appearance,
  lineup: [Id],
  wanted: Set<Id>,
  found: Map<Id, List<Appearance>>,
) -> Bool {
  every player in lineup {
    if wanted.has(player) { (found.get(player) else []).has(appearance) }
  }
}
