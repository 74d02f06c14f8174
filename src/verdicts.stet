// What a coach or the registrar is told about one player and one team.
import json { Json }
import ./careers
import ./eligibility { Career, Reason }
import ./forecast
import ./names { Id }
import ./rulebook { Rulebook }
import ./state { State }
import ./team { Team }
import ./wall_time { WallTime }

// `from` is the earliest start of a match that the player could be in. The other two are about the
// first such match in the team's calendar, if it has one.
pub data Return is Json { from: WallTime, first_match: Text? = none, starts: WallTime? = none }

pub data Verdict is Json {
  eligible: Bool,
  reasons: List<Reason>,
  matches_to_serve: Int? = none,
  expected_return: Return? = none,
}

// Just the reasons, for a match that has been played, where no return is expected.
pub fn reasons_for(
  state: State,
  rulebook: Rulebook,
  player: Id,
  team: Team,
  at: WallTime,
) -> List<Reason> {
  careers.load(state, rulebook, player, at, at).reasons(rulebook, team, at)
}

pub fn verdict_for(
  state: State,
  rulebook: Rulebook,
  player: Id,
  team_id: Str,
  at: WallTime,
) -> Verdict {
  claim result.eligible == result.reasons.is_empty()
  claim every whole: Career {
    if careers.is_whole_career(whole, state, player) and state.teams.row(team_id) is some(team) {
      every reason: Reason {
        result.reasons.has(reason) == eligibility.applies(reason, whole, rulebook, team, at)
      }
    }
  }

  // Nobody is cleared for a club that they don't belong to that day, or without a valid license.
  claim if result.eligible {
    state.players.row(player) is some(stored)
      and state.teams.row(team_id) is some(team)
      and stored.registration.belongs_to(team.club, at.date)
      and stored.registration.has_valid_license(at.date)
  }

  // Nor is anyone cleared by a match that was postponed, or that is still to be played.
  claim every id: Text {
    if result.eligible
        and state.suspensions.row((player, id)) is some(suspension)
        and suspension.starts <= at {
      any term in careers.terms(state, player) {
        term.id == id
          and suspension.matches <= term.served.count(it => it.starts < at)
          and every it in term.served { careers.counts_toward(suspension, it, state, player) }
      }
    }
  }

  claim every whole: Career {
    if careers.is_whole_career(whole, state, player)
        and state.teams.row(team_id) is some(team)
        and not result.eligible {
      foreseen = forecast.as_planned(whole, careers.sentences(state, player))
      forecast.is_earliest(result.expected_return?.from, foreseen, rulebook, team, at)
    }
  }

  career = careers.load(state, rulebook, player, at, wall_time.latest)
  team = state.team(team_id)
  reasons = career.reasons(rulebook, team, at)
  if reasons.is_empty() { return Verdict { eligible: true, reasons } }

  matches_left = career.terms.sum(term => term.matches_left(at))
  planned = forecast.as_planned(career, careers.sentences(state, player))
  prove every whole: Career {
    every later: WallTime {
      if careers.is_whole_career(whole, state, player) and at <= later {
        eligibility.is_free(planned, rulebook, team, later)
          == eligibility.is_free(Career { ..whole, terms: planned.terms }, rulebook, team, later)
      }
    }
  } by {
    eligibility.alike_with_other_terms(career, whole, planned.terms, rulebook, team, later)
  }

  Verdict {
    eligible: false,
    reasons,
    matches_to_serve: if matches_left > 0 { matches_left } else { none },
    expected_return: expected_return(state, rulebook, planned, team_id, at),
  }
}

fn expected_return(
  state: State,
  rulebook: Rulebook,
  planned: Career,
  team_id: Str,
  at: WallTime,
) -> Return? {
  claim state.teams.row(team_id) is some(stored)
    and forecast.is_earliest(result?.from, planned, rulebook, stored, at)

  team = state.team(team_id)
  from = try forecast.earliest_return(planned, rulebook, team, at)
  for row in state.matches.all_by(it => it.team).under(team_id).from((team_id, from)) {
    game = row.value()
    if game.status is :scheduled and planned.reasons(rulebook, team, game.starts).is_empty() {
      return Return { from, first_match: row.key(), starts: game.starts }
    }
  }

  Return { from }
}
