// Rechecks a player's appearances after an edit to their person, licenses, loans or suspensions.
import /src/eligibility { Appearance }
import /src/names { Id }
import /src/plans
import /src/rulebook { Rulebook }
import /src/state { State }
import /src/wall_time
import ./effects { Effect }
import ./planned { changed_lineups, own_clubs }
import ./recorded { changed_verdicts, is_same_appearance }
import ./report { Report, by_start_alone, report_of }
import ./spans { Span }

// Makes an edit to one player's own records, which can't change anyone else's verdicts.
pub fn edit_player(edit state: State, player: Id, make_edit: fn(edit State)) -> Report {
  claim identical(state.rules_by_season, (old state).rules_by_season)
  claim identical(state.matches, (old state).matches) and identical(state.teams, (old state).teams)
  claim every effect: Effect {
    if effect.player == player and effect.is_of(old state, state) {
      every it: Appearance {
        effect.sheet_change_is_listed(it, it, state.rulebook(), result.changed_verdicts)
      }
    }
  }

  claim every effect: Effect {
    every appearance: Appearance {
      if effect.player == player
          and effect.is_of(old state, state)
          and effect.is_planned(appearance, state) {
        effect.lineup_change_is_listed(appearance, state.rulebook(), result.changed_lineups else [])
      }
    }
  }

  before = copy state
  make_edit(edit state)
  report_player_edit(before, state, state.rulebook(), player)
}

fn report_player_edit(before: State, after: State, rulebook: Rulebook, player: Id) -> Report {
  claim every effect: Effect {
    every it: Appearance {
      if effect.player == player
          and effect.is_of(before, after)
          and is_same_appearance(it, it, before, after) {
        effect.sheet_change_is_listed(it, it, rulebook, result.changed_verdicts)
      }
    }
  }

  claim every effect: Effect {
    every appearance: Appearance {
      if effect.player == player
          and effect.is_of(before, after)
          and effect.is_planned(appearance, after) {
        effect.lineup_change_is_listed(appearance, rulebook, result.changed_lineups else [])
      }
    }
  }

  (from, through) = (wall_time.earliest, wall_time.latest)
  verdicts = changed_verdicts(before, after, rulebook, player, [Span { from, through }])
  clubs = own_clubs(before, player, from) + own_clubs(after, player, from)
  appearances = plans.of_players(after, clubs, [player], from).get(player) else []
  lineups = changed_lineups(before, after, rulebook, player, appearances)
  prove every effect: Effect {
    every appearance: Appearance {
      if effect.player == player
          and effect.is_of(before, after)
          and effect.is_planned(appearance, after) {
        effect.lineup_change_is_listed(appearance, rulebook, lineups)
      }
    }
  }

  report_of(by_start_alone(verdicts), lineups)
}
