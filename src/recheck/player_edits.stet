// Rechecks a player's appearances after an edit to their person, licenses, loans or suspensions.
import /src/eligibility { Appearance }
import /src/names { Id }
import /src/state { State }
import /src/wall_time
import ./effects { Effect }
import ./planned { changed_lineups, plans_for }
import ./recorded { changed_verdicts }
import ./report { Report, by_start_alone, report_of }
import ./revision { Revision }
import ./spans { Span }

// Makes an edit to one player's own records, which can't change anyone else's verdicts.
pub fn edit_player(edit state: State, player: Id, make_edit: fn(edit State)) -> Report {
  claim identical(state.rules_by_season, (old state).rules_by_season)
  claim has_same_calendar(old state, state)
  claim misses_nothing(result, Revision(old state, state), player)

  before = copy state
  make_edit(edit state)
  report_player_edit(Revision(before, state), player)
}

fn report_player_edit(revision: Revision, player: Id) -> Report {
  claim if has_same_calendar(revision.before, revision.after) {
    misses_nothing(result, revision, player)
  }

  (from, through) = (wall_time.earliest, wall_time.latest)
  verdicts = changed_verdicts(revision, player, [Span { from, through }])
  lineups =
    changed_lineups(revision, player, plans_for(revision, [player], from).get(player) else [])
  report_of(by_start_alone(verdicts), lineups)
}

// What the claims mean by their terms

// The report has every verdict of the player's that the edit changed, on a sheet or in a lineup.
spec fn misses_nothing(report: Report, revision: Revision, player: Id) -> Bool {
  Revision { after, rulebook, .. } = revision
  every effect: Effect {
    if effect.is_of(revision, player) {
      has_sheets = every it: Appearance {
        effect.sheet_change_is_listed(it, it, rulebook, report.changed_verdicts)
      }

      has_lineups = every it: Appearance {
        if effect.is_planned(it, after) {
          effect.lineup_change_is_listed(it, rulebook, report.changed_lineups else [])
        }
      }

      has_sheets and has_lineups
    }
  }
}

spec fn has_same_calendar(before: State, after: State) -> Bool {
  identical(after.matches, before.matches) and identical(after.teams, before.teams)
}
