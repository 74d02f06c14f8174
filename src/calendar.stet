// The rules for a match's place in the calendar, whether it's scheduled there or a sheet moves it.
import error
import ./known
import ./matches { Match }
import ./rulebook { season_of }
import ./state { State }
import ./team { Team }

// Fails unless both teams can have this match at its start.
pub fn check_fits(state: State, id: Str, game: Match) {
  check_has_rules(state, known.check_team(state, "home", game.home), game)
  check_has_rules(state, known.check_team(state, "away", game.away), game)
  if state.matches.has_conflict(id, game) {
    fail error.conflict("one of the teams has another match at that time", code: "double_booked")
  }
}

fn check_has_rules(state: State, team: Team, game: Match) {
  rulebook = state.rulebook()
  rules = rulebook.rules_for(season_of(game.starts.date))

  // A match has to be called off if its rules are gone, so only one that's on needs them.
  if game.is_on() and not (rules?.age_groups.has(team.age_group) else false) {
    fail error.conflict("that season has no rules for the team's age group", code: "no_rules")
  }
}
