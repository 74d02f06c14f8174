// Rechecks whatever depended on a match's sheet, when that's recorded, corrected or withdrawn.
import /src/careers { is_on_sheet }
import /src/eligibility { Appearance, are_judged_alike }
import /src/matches { Match, Status }
import /src/names { Id }
import /src/plans
import /src/rulebook { Rulebook }
import /src/state { State }
import /src/wall_time { WallTime }
import ./effects { Effect, has_suspension_in }
import ./planned { changed_lineups, own_clubs }
import ./recorded { changed_verdicts, is_same_appearance }
import ./report { ChangedVerdict, Report, in_order, report_of }
import ./spans { Span, Starts, is_within, reach }

// Records, corrects or withdraws a match's sheet, and gives the match this start.
pub fn set_status(
  edit state: State,
  id: Str,
  game: Match,
  status: Status,
  starts: WallTime,
) -> Report {
  proved require state.matches.row(id) == game
  claim state.matches.row(id) == Match { ..game, status, starts }

  // No changed verdict is missed, whoever's it is, in this match,
  claim every effect: Effect {
    if effect.is_of(old state, state) and effect.spares_other_teams(game, state) {
      every it: Appearance {
        if it.match_id == id and it.starts == starts {
          formerly = Appearance { ..it, starts: game.starts }
          effect.is_reported(formerly, it, state.rulebook(), result.changed_verdicts)
        }
      }
    }
  }

  // or in any other from the earlier of its two starts on.
  claim every effect: Effect {
    if effect.is_of(old state, state) and effect.spares_other_teams(game, state) {
      every it: Appearance {
        if it.match_id != id and (game.starts <= it.starts or starts <= it.starts) {
          effect.is_reported(it, it, state.rulebook(), result.changed_verdicts)
        }
      }
    }
  }

  // Nor is a change to what a later lineup shows of a player who is planned for it.
  claim every effect: Effect {
    if effect.is_of(old state, state) and effect.spares_other_teams(game, state) {
      every appearance: Appearance {
        if (game.starts < appearance.starts or starts < appearance.starts)
            and effect.is_planned(appearance, state) {
          effect.is_told(appearance, state.rulebook(), result.changed_lineups else [])
        }
      }
    }
  }

  before = copy state
  edited = Match { ..game, status, starts }
  state.matches.put(id, edited)
  rulebook = state.rulebook()
  players = players_concerned(state, game, edited)
  both = Starts { early: min(game.starts, starts), late: max(game.starts, starts) }

  // Everyone else has the same sheets as before, and so the same verdicts.
  prove every player: Id {
    every it: Appearance {
      players.has(player) or is_on_sheet(it, before, player) == is_on_sheet(it, state, player)
    }
  }

  prove every effect: Effect {
    every at: WallTime {
      if effect.is_of(before, state)
          and effect.spares_other_teams(game, state)
          and not players.has(effect.player) {
        are_judged_alike(effect.was, effect.now, rulebook, at)
      }
    }
  } by {
    eligibility.only_recent_matches_matter(effect.was, effect.now, rulebook, at)
  }

  changed = players.flat_map(player => changed_by_sheet(before, state, rulebook, player, both))
  prove every effect: Effect {
    every was: Appearance {
      every now: Appearance {
        if effect.is_of(before, state)
            and players.has(effect.player)
            and is_same_appearance(was, now, before, state)
            and both.bear_on(was.starts, now.starts) {
          effect.is_reported(was, now, rulebook, changed)
        }
      }
    }
  }

  lineups = lineups_changed_by_sheet(before, state, rulebook, players, both)
  report_of(in_order(changed), lineups)
}

// A sheet counts toward the bars of those who are on it, and toward the suspensions that either
// team serves.
fn players_concerned(state: State, game: Match, edited: Match) -> List<Id> {
  claim every player: Id {
    if game.players().has(player)
        or edited.players().has(player)
        or has_suspension_in(game, player, state) {
      result.has(player)
    }
  }

  suspended = state.suspended_in(game.home) + state.suspended_in(game.away)
  Set.of(game.players() + edited.players() + suspended).keys()
}

// Neither a bar nor a suspension reaches back in time, so this begins at the earlier start.
fn changed_by_sheet(
  before: State,
  after: State,
  rulebook: Rulebook,
  player: Id,
  edited: Starts,
) -> List<ChangedVerdict> {
  proved require differ_only_at(before, after, edited)
  claim every effect: Effect {
    every was: Appearance {
      every now: Appearance {
        if effect.player == player
            and effect.is_of(before, after)
            and is_same_appearance(was, now, before, after)
            and edited.bear_on(was.starts, now.starts) {
          effect.is_reported(was, now, rulebook, result)
        }
      }
    }
  }

  spans = reach_for(before, after, rulebook, player, edited)
  changed_verdicts(before, after, rulebook, player, spans)
}

// A sheet only bears on later matches. So this also leaves out its own, which planned nobody either
// before the edit or after it.
fn lineups_changed_by_sheet(
  before: State,
  after: State,
  rulebook: Rulebook,
  players: [Id],
  edited: Starts,
) -> List<ChangedVerdict> {
  proved require differ_only_at(before, after, edited)
  claim every effect: Effect {
    every appearance: Appearance {
      if players.has(effect.player)
          and effect.is_of(before, after)
          and edited.early < appearance.starts
          and effect.is_planned(appearance, after) {
        effect.is_told(appearance, rulebook, result)
      }
    }
  }

  clubs = players.flat_map(player => own_clubs(after, player, edited.early))
  planned = plans.of_players(after, clubs, players, edited.early)
  prove every effect: Effect {
    every appearance: Appearance {
      if players.has(effect.player)
          and effect.is_of(before, after)
          and edited.early < appearance.starts
          and effect.is_planned(appearance, after) {
        effect.is_among(planned.get(effect.player) else [], appearance)
      }
    }
  }

  var found = List<ChangedVerdict>()
  for done, player in players {
    // Each player's lineups are judged apart, so those that are done stay reported.
    invariant every effect: Effect {
      every appearance: Appearance {
        if players[..done].has(effect.player)
            and effect.is_of(before, after)
            and edited.early < appearance.starts
            and effect.is_among(planned.get(effect.player) else [], appearance) {
          effect.is_told(appearance, rulebook, found)
        }
      }
    }

    found += lineups_within_reach(
      before,
      after,
      rulebook,
      player,
      planned.get(player) else [],
      edited,
    )
  }

  found
}

fn lineups_within_reach(
  before: State,
  after: State,
  rulebook: Rulebook,
  player: Id,
  appearances: [Appearance],
  edited: Starts,
) -> List<ChangedVerdict> {
  proved require differ_only_at(before, after, edited)
  claim every effect: Effect {
    every appearance: Appearance {
      if effect.player == player
          and effect.is_of(before, after)
          and edited.early < appearance.starts
          and effect.is_among(appearances, appearance) {
        effect.is_told(appearance, rulebook, result)
      }
    }
  }

  if appearances.is_empty() { return [] }
  later = appearances.filter(it => edited.early < it.starts)
  spans = reach_for(before, after, rulebook, player, edited)
  var found = List<ChangedVerdict>()
  for done, span in spans {
    invariant every effect: Effect {
      every appearance in later {
        if effect.player == player
            and effect.is_of(before, after)
            and is_within(spans[..done], appearance.starts) {
          effect.is_told(appearance, rulebook, found)
        }
      }
    }

    within = later.filter(it => span.from <= it.starts <= span.through)
    found += changed_lineups(before, after, rulebook, player, within)
  }

  found
}

fn reach_for(
  before: State,
  after: State,
  rulebook: Rulebook,
  player: Id,
  edited: Starts,
) -> List<Span> {
  proved require differ_only_at(before, after, edited)
  claim is_within(result, edited.early) and is_within(result, edited.late)
  claim every effect: Effect {
    every at: WallTime {
      if effect.player == player
          and effect.is_of(before, after)
          and edited.early <= at
          and not is_within(result, at) {
        are_judged_alike(effect.was, effect.now, rulebook, at)
      }
    }
  }

  spans = reach(careers.terms(before, player), careers.terms(after, player), rulebook, edited)
  prove every effect: Effect {
    every at: WallTime {
      if effect.player == player
          and effect.is_of(before, after)
          and edited.early <= at
          and not is_within(spans, at) {
        are_judged_alike(effect.was, effect.now, rulebook, at)
      }
    }
  } by {
    eligibility.only_recent_matches_matter(effect.was, effect.now, rulebook, at)
  }

  spans
}

// What the claims mean by their terms

// The two have the same players, and the same sheets but for those at these times.
spec fn differ_only_at(before: State, after: State, edited: Starts) -> Bool {
  identical(before.players, after.players) and every player: Id {
    every it: Appearance {
      it.starts == edited.early
        or it.starts == edited.late
        or is_on_sheet(it, before, player) == is_on_sheet(it, after, player)
    }
  }
}
