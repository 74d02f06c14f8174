// Gathers from the store what a verdict depends on, and no more, since a career can be decades
// long.
import ./eligibility { Appearance, Career, are_judged_alike }
import ./matches { Match }
import ./names { Id }
import ./rulebook { Rulebook }
import ./state { State }
import ./suspension { Sentence, Suspension, TeamMatch, Term, team_match_for }
import ./wall_time { WallTime }

// Returns a career that can be judged at any time from `from` to `through`.
pub fn load(
  state: State,
  rulebook: Rulebook,
  player_id: Id,
  from: WallTime,
  through: WallTime,
) -> Career {
  claim state.players.row(player_id) is some(player) and identical(result.player, player)
  claim result.terms == terms(state, player_id)

  // What's left out changes no verdict.
  claim every whole: Career {
    if is_whole_career(whole, state, player_id) {
      stands_in_for(result, whole, rulebook, from, through)
    }
  }

  since = from.date.plus_days(-rulebook.longest_window()) else wall_time.earliest.date
  career = Career {
    player: state.player(player_id),
    appearances: appearances(state, player_id, WallTime { date: since }, through),
    terms: terms(state, player_id),
  }

  prove every whole: Career {
    if is_whole_career(whole, state, player_id) {
      is_excerpt(career.appearances, whole.appearances, WallTime { date: since }, through)
    }
  }

  prove every whole: Career {
    every at: WallTime {
      if is_whole_career(whole, state, player_id) and from <= at <= through {
        are_judged_alike(career, whole, rulebook, at)
      }
    }
  } by {
    eligibility.only_recent_matches_matter(career, whole, rulebook, at)
  }

  career
}

pub fn appearances(
  state: State,
  player_id: Id,
  from: WallTime,
  through: WallTime,
) -> List<Appearance> {
  var found = List<Appearance>()
  played = state.matches.all_by(it => it.player)
  for row in played.from((player_id, from)).through((player_id, through)) {
    game = row.value()
    team_id = game.team_of(player_id) else panic("the index only has players who are on the sheet")
    found.push(Appearance {
      match_id: row.key(),
      team_id,
      team: state.team(team_id),
      starts: game.starts,
    })
  }

  found
}

// Returns a player's suspensions, each with the matches in which it has been served.
pub fn terms(state: State, player_id: Id) -> List<Term> {
  claim are_terms_of(result, state, player_id)
  claim suspension.are_consecutive(result)

  suspension.serve(sentences(state, player_id))
}

// Returns a player's suspensions in the order in which they're served, which is that of their
// starts, and then of their ids.
pub fn sentences(state: State, player_id: Id) -> List<Sentence> {
  claim every id: Text {
    if state.suspensions.row((player_id, id)) is some(suspension) {
      any it in result { it.id == id and it.suspension == suspension }
    }
  }

  claim every it in result { state.suspensions.row((player_id, it.id)) == it.suspension }
  claim every it in result {
    every team_match in it.team_matches { could_serve(it.suspension, team_match, state, player_id) }
  }

  suspensions = state.suspensions.all().under(player_id).to_list().sorted_by(((_, it)) => it.starts)
  var found = List<Sentence>(), taken_through = wall_time.earliest
  for ((_, id), suspension) in suspensions {
    team_matches = team_matches_for(state, player_id, suspension, taken_through)
    if team_matches.last() is some(last) { taken_through = max(taken_through, last.starts) }
    found.push(Sentence { id, suspension, team_matches })
  }

  found
}

// Leaves out the matches that the player couldn't have been picked for. Stops once there are enough
// to serve the suspension, even if earlier suspensions take every one up to `taken_through`.
fn team_matches_for(
  state: State,
  player_id: Id,
  suspension: Suspension,
  taken_through: WallTime,
) -> List<TeamMatch> {
  claim every team_match in result { could_serve(suspension, team_match, state, player_id) }

  player = state.player(player_id)
  rulebook = state.rulebook()
  var found = List<TeamMatch>(), free = 0, next = some(suspension.starts)
  while next is some(from) {
    invariant every team_match in found { could_serve(suspension, team_match, state, player_id) }

    stint = suspension.stint_from(from)
    team = state.team(stint.team)
    next = stint.until
    for row in state.matches.all_by(it => it.team).under(stint.team).from((stint.team, from)) {
      invariant every team_match in found { could_serve(suspension, team_match, state, player_id) }

      if free == suspension.matches { return found }
      team_match = row.read(game => team_match_for(player_id, row.key(), game))
      if not stint.covers(team_match.starts) { break }

      // Skip ahead, or a suspension that can't be served would read the team's whole calendar.
      if not eligibility.can_be_picked(player, rulebook, team, team_match.starts) {
        chance = eligibility.next_chance(player, team, team_match.starts)
        next = [stint.until, chance].filter_map(time => time).min()
        break
      }

      prove state.matches.row(team_match.id) is some(game)
        and game.has_team(stint.team)
        and is_on_record(team_match, game, player_id)
      prove suspension.is_with(stint.team, team_match.starts)
      prove is_candidate(player_id, stint.team, team_match.starts, state)
      if team_match.outcome is :sat_out and team_match.starts > taken_through { free += 1 }
      found.push(team_match)
    }
  }

  found
}

// What the claims mean by their terms

// The career has all of the player's records, and the store's index gives any stretch of it. A
// proof can't see into that index, so careers.tests shows that each player has such a career.
pub spec fn is_whole_career(career: Career, state: State, player_id: Id) -> Bool {
  has_every_sheet = every it: Appearance {
    career.appearances.has(it) == is_on_sheet(it, state, player_id)
  }

  is_indexed = every from: WallTime {
    every through: WallTime {
      is_excerpt(appearances(state, player_id, from, through), career.appearances, from, through)
    }
  }

  state.players.row(player_id) is some(player)
    and identical(career.player, player)
    and career.terms == terms(state, player_id)
    and career.appearances.all_distinct(it => it)
    and has_every_sheet
    and is_indexed
}

pub spec fn is_on_sheet(appearance: Appearance, state: State, player_id: Id) -> Bool {
  game = state.matches.row(appearance.match_id) else return false
  game.starts == appearance.starts
    and game.team_of(player_id) == appearance.team_id
    and state.teams.row(appearance.team_id) == appearance.team
}

spec fn is_excerpt(
  found: [Appearance],
  all: [Appearance],
  from: WallTime,
  through: WallTime,
) -> Bool {
  found.all_distinct(it => it) and every it: Appearance {
    found.has(it) == (all.has(it) and from <= it.starts <= through)
  }
}

// Between these times, the two have the same appearances and get the same verdicts.
pub spec fn stands_in_for(
  loaded: Career,
  whole: Career,
  rulebook: Rulebook,
  from: WallTime,
  through: WallTime,
) -> Bool {
  has_same_matches = every it: Appearance {
    if from <= it.starts {
      loaded.appearances.has(it) == (whole.appearances.has(it) and it.starts <= through)
    }
  }

  has_same_matches and every at: WallTime {
    if from <= at <= through { are_judged_alike(loaded, whole, rulebook, at) }
  }
}

// The terms are the player's stored suspensions, and each was served only in matches that count.
pub spec fn are_terms_of(terms: [Term], state: State, player_id: Id) -> Bool {
  has_all = every id: Text {
    if state.suspensions.row((player_id, id)) is some(suspension) {
      any term in terms { term.id == id and term.suspension == suspension }
    }
  }

  has_all and every term in terms {
    state.suspensions.row((player_id, term.id)) == term.suspension
      and every it in term.served { counts_toward(term.suspension, it, state, player_id) }
  }
}

// The serving team has played the stored match without the player, since the suspension began. So
// it wasn't postponed or canceled.
pub spec fn counts_toward(
  suspension: Suspension,
  team_match: TeamMatch,
  state: State,
  player_id: Id,
) -> Bool {
  game = state.matches.row(team_match.id) else return false
  :played(sheet) = game.status else return false
  has_serving_team(suspension, game, state, player_id)
    and suspension.starts <= game.starts
    and team_match.starts == game.starts
    and not sheet.home.has(player_id)
    and not sheet.away.has(player_id)
}

// It's a stored match that serves the suspension if the player sits it out.
pub spec fn could_serve(
  suspension: Suspension,
  team_match: TeamMatch,
  state: State,
  player_id: Id,
) -> Bool {
  game = state.matches.row(team_match.id) else return false
  is_on_record(team_match, game, player_id) and has_serving_team(suspension, game, state, player_id)
}

// One of the match's teams had the suspension at that time, and could have picked the player.
pub spec fn has_serving_team(
  suspension: Suspension,
  game: Match,
  state: State,
  player_id: Id,
) -> Bool {
  (suspension.is_with(game.home, game.starts)
      and is_candidate(player_id, game.home, game.starts, state))
    or (suspension.is_with(game.away, game.starts)
      and is_candidate(player_id, game.away, game.starts, state))
}

// By the stored records and rules, the player could have been picked for the team at this time.
pub spec fn is_candidate(player_id: Id, team_id: Id, at: WallTime, state: State) -> Bool {
  state.players.row(player_id) is some(player)
    and state.teams.row(team_id) is some(team)
    and eligibility.could_be_picked(player, state.rulebook(), team, at)
}

pub spec fn is_on_record(team_match: TeamMatch, game: Match, player_id: Id) -> Bool {
  team_match.starts == game.starts and match game.status {
    :played(sheet) => team_match.outcome
      == if sheet.home.has(player_id) or sheet.away.has(player_id) { :took_part } else { :sat_out }
    :scheduled => team_match.outcome is :still_to_play
    :postponed | :canceled => team_match.outcome is :off
  }
}
