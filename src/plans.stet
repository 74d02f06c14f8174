// Gathers from the store whom a club plans to field. Lineups are kept after their matches, so this
// goes by the calendar, and reads just those of scheduled ones.
import ./careers
import ./eligibility { Appearance, Career }
import ./names { Id }
import ./rulebook { Rulebook }
import ./state { State }
import ./wall_time { WallTime }
import ./warnings { Outlook }

// One team's lineup for a scheduled match. `side` is the appearance that each player would make.
pub data Plan { side: Appearance, players: List<Id> }

// Returns a plan for each of the club's teams in each scheduled match between these times, in the
// order of start, match and team. It has no players if no lineup was saved.
pub fn between(state: State, club: Str, from: WallTime, through: WallTime) -> List<Plan> {
  var found = List<Plan>()
  for (team_id, team) in state.teams_of(club) {
    scheduled = state.matches.all_by(it => it.scheduled)
    for row in scheduled.from((team_id, from)).through((team_id, through)) {
      side = Appearance { match_id: row.key(), team_id, team, starts: row.value().starts }
      found.push(Plan { side, players: state.lineups.get((row.key(), team_id))?.players else [] })
    }
  }

  found.sort_by(it => (it.side.starts, it.side.match_id[..], it.side.team_id[..]))
  found
}

// Where these clubs plan for each of these players to be, from this time on.
pub fn of_players(
  state: State,
  clubs: [Id],
  players: [Id],
  from: WallTime,
) -> Map<Id, List<Appearance>> {
  plans = Set.of(clubs).keys().flat_map(club => between(state, club, from, wall_time.latest))
  by_player(plans, Set.of(players))
}

// Where each of these players is planned. It leaves out those who aren't.
fn by_player(plans: [Plan], players: Set<Id>) -> Map<Id, List<Appearance>> {
  var found = Map<Id, List<Appearance>>()
  for plan in plans {
    for player in plan.players {
      if players.has(player) { found.get_or_insert(player, []).push(plan.side) }
    }
  }

  found
}

// Returns an outlook for each known player in these plans, which are one club's and in the order of
// their starts. They stand in for the lineups that are saved for the same sides.
pub fn outlooks(state: State, rulebook: Rulebook, asked: [Plan]) -> Map<Id, Outlook> {
  first = asked.first()?.side else return Map()
  last = asked[asked.size - 1].side

  // Bars link matches up to a window apart, and a clash can cross midnight even if they're off.
  days = max(rulebook.longest_window(), 1)
  from = WallTime { date: first.starts.date.plus_days(-days) else wall_time.earliest.date }
  through = wall_time.end_of(last.starts.date.plus_days(days) else wall_time.latest.date)
  others = between(state, first.team.club, from, through)
    .filter(saved => not asked.any(it => it.side == saved.side))

  var found = Map<Id, Outlook>()
  for id, planned in by_player(others + asked, Set.of(asked.flat_map(it => it.players))) {
    player = state.players.get(id) else continue
    career = Career { player, appearances: careers.appearances(state, id, from, through) }
    found[id] = Outlook(career, planned, rulebook, first.starts)
  }

  found
}
