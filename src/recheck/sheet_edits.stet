// Rechecks whatever depended on a match's sheet, when that's recorded, corrected or withdrawn.
import /src/careers { is_on_sheet }
import /src/eligibility { Appearance, are_judged_alike }
import /src/matches { Match }
import /src/names { Id }
import /src/plans
import /src/rulebook { Rulebook }
import /src/state { State }
import /src/wall_time { WallTime }
import ./effects { Effect, has_suspension_in }
import ./planned { changed_lineups, own_clubs }
import ./recorded { changed_verdicts, is_same_appearance }
import ./report { ChangedVerdict, Report, by_start_and_ids, report_of }
import ./spans { Span, Starts, is_within, reach }

// Saves `edited` in place of `game`. Recording, correcting or withdrawing a sheet changes the
// match's status, and may change its start.
pub fn edit_sheet(edit state: State, id: Str, game: Match, edited: Match) -> Report {
  proved require state.matches.row(id) == game
  proved require edited.home == game.home and edited.away == game.away
  claim state.matches.row(id) == edited
  claim misses_nothing(result, old state, state, state.rulebook(), id, game, edited)

  before = copy state
  state.matches.put(id, edited)
  report_sheet_edit(before, state, state.rulebook(), id, game, edited)
}

fn report_sheet_edit(
  before: State,
  after: State,
  rulebook: Rulebook,
  id: Str,
  game: Match,
  edited: Match,
) -> Report {
  proved require is_sheet_edit(before, after, id, game, edited)
  claim misses_nothing(result, before, after, rulebook, id, game, edited)

  players = players_concerned(after, game, edited)
  both = Starts { early: min(game.starts, edited.starts), late: max(game.starts, edited.starts) }

  // Everyone else has the same sheets as before, and so the same verdicts.
  prove every player: Id {
    every it: Appearance {
      players.has(player) or is_on_sheet(it, before, player) == is_on_sheet(it, after, player)
    }
  }

  prove every effect: Effect {
    every at: WallTime {
      if effect.is_of(before, after)
          and effect.spares_other_teams(game, after)
          and not players.has(effect.player) {
        are_judged_alike(effect.was, effect.now, rulebook, at)
      }
    }
  } by {
    eligibility.only_recent_matches_matter(effect.was, effect.now, rulebook, at)
  }

  changed = players.flat_map(player => changed_by_sheet(before, after, rulebook, player, both))
  prove every effect: Effect {
    every was: Appearance {
      every now: Appearance {
        if effect.is_of(before, after)
            and players.has(effect.player)
            and is_same_appearance(was, now, before, after)
            and both.bear_on(was.starts, now.starts) {
          effect.sheet_change_is_listed(was, now, rulebook, changed)
        }
      }
    }
  }

  lineups = lineups_changed_by_sheet(before, after, rulebook, players, both)
  report_of(by_start_and_ids(changed), lineups)
}

// A sheet counts toward the bars of those who are on it, and toward the suspensions that either
// team serves.
fn players_concerned(state: State, game: Match, edited: Match) -> List<Id> {
  claim every player: Id {
    if game.players().has(player)
        or edited.players().has(player)
        or has_suspension_in(game, player, state) {
      result.has(player)
    }
  }

  suspended = state.suspended_in(game.home) + state.suspended_in(game.away)
  Set.of(game.players() + edited.players() + suspended).keys()
}

// Neither a bar nor a suspension reaches back in time, so this begins at the earlier start.
fn changed_by_sheet(
  before: State,
  after: State,
  rulebook: Rulebook,
  player: Id,
  edited: Starts,
) -> List<ChangedVerdict> {
  proved require differ_only_at(before, after, edited)
  claim every effect: Effect {
    every was: Appearance {
      every now: Appearance {
        if effect.player == player
            and effect.is_of(before, after)
            and is_same_appearance(was, now, before, after)
            and edited.bear_on(was.starts, now.starts) {
          effect.sheet_change_is_listed(was, now, rulebook, result)
        }
      }
    }
  }

  spans = reach_for(before, after, rulebook, player, edited)
  changed_verdicts(before, after, rulebook, player, spans)
}

// A sheet only bears on later matches. So this also leaves out its own, which planned nobody either
// before the edit or after it.
fn lineups_changed_by_sheet(
  before: State,
  after: State,
  rulebook: Rulebook,
  players: [Id],
  edited: Starts,
) -> List<ChangedVerdict> {
  proved require differ_only_at(before, after, edited)
  claim every effect: Effect {
    every appearance: Appearance {
      if players.has(effect.player)
          and effect.is_of(before, after)
          and edited.early < appearance.starts
          and effect.is_planned(appearance, after) {
        effect.lineup_change_is_listed(appearance, rulebook, result)
      }
    }
  }

  clubs = players.flat_map(player => own_clubs(after, player, edited.early))
  planned = plans.of_players(after, clubs, players, edited.early)
  prove every effect: Effect {
    every appearance: Appearance {
      if players.has(effect.player)
          and effect.is_of(before, after)
          and edited.early < appearance.starts
          and effect.is_planned(appearance, after) {
        effect.is_among(planned.get(effect.player) else [], appearance)
      }
    }
  }

  var found = List<ChangedVerdict>()
  for done, player in players {
    // Each player's lineups are judged apart, so those that are done stay reported.
    invariant every effect: Effect {
      every appearance: Appearance {
        if players[..done].has(effect.player)
            and effect.is_of(before, after)
            and edited.early < appearance.starts
            and effect.is_among(planned.get(effect.player) else [], appearance) {
          effect.lineup_change_is_listed(appearance, rulebook, found)
        }
      }
    }

    found += lineups_within_reach(
      before,
      after,
      rulebook,
      player,
      planned.get(player) else [],
      edited,
    )
  }

  found
}

fn lineups_within_reach(
  before: State,
  after: State,
  rulebook: Rulebook,
  player: Id,
  appearances: [Appearance],
  edited: Starts,
) -> List<ChangedVerdict> {
  proved require differ_only_at(before, after, edited)
  claim every effect: Effect {
    every appearance: Appearance {
      if effect.player == player
          and effect.is_of(before, after)
          and edited.early < appearance.starts
          and effect.is_among(appearances, appearance) {
        effect.lineup_change_is_listed(appearance, rulebook, result)
      }
    }
  }

  if appearances.is_empty() { return [] }
  later = appearances.filter(it => edited.early < it.starts)
  spans = reach_for(before, after, rulebook, player, edited)
  var found = List<ChangedVerdict>()
  for done, span in spans {
    invariant every effect: Effect {
      every appearance in later {
        if effect.player == player
            and effect.is_of(before, after)
            and is_within(spans[..done], appearance.starts) {
          effect.lineup_change_is_listed(appearance, rulebook, found)
        }
      }
    }

    within = later.filter(it => span.from <= it.starts <= span.through)
    found += changed_lineups(before, after, rulebook, player, within)
  }

  found
}

fn reach_for(
  before: State,
  after: State,
  rulebook: Rulebook,
  player: Id,
  edited: Starts,
) -> List<Span> {
  proved require differ_only_at(before, after, edited)
  claim is_within(result, edited.early) and is_within(result, edited.late)
  claim every effect: Effect {
    every at: WallTime {
      if effect.player == player
          and effect.is_of(before, after)
          and edited.early <= at
          and not is_within(result, at) {
        are_judged_alike(effect.was, effect.now, rulebook, at)
      }
    }
  }

  spans = reach(careers.terms(before, player), careers.terms(after, player), rulebook, edited)
  prove every effect: Effect {
    every at: WallTime {
      if effect.player == player
          and effect.is_of(before, after)
          and edited.early <= at
          and not is_within(spans, at) {
        are_judged_alike(effect.was, effect.now, rulebook, at)
      }
    }
  } by {
    eligibility.only_recent_matches_matter(effect.was, effect.now, rulebook, at)
  }

  spans
}

// What the claims mean by their terms

// The report has every verdict that the edit changed, whoever's it is.
spec fn misses_nothing(
  report: Report,
  before: State,
  after: State,
  rulebook: Rulebook,
  id: Str,
  game: Match,
  edited: Match,
) -> Bool {
  every effect: Effect {
    if effect.is_of(before, after) and effect.spares_other_teams(game, after) {
      has_this_match = every it: Appearance {
        if it.match_id == id and it.starts == edited.starts {
          formerly = Appearance { ..it, starts: game.starts }
          effect.sheet_change_is_listed(formerly, it, rulebook, report.changed_verdicts)
        }
      }

      has_later_sheets = every it: Appearance {
        if it.match_id != id and (game.starts <= it.starts or edited.starts <= it.starts) {
          effect.sheet_change_is_listed(it, it, rulebook, report.changed_verdicts)
        }
      }

      has_later_lineups = every it: Appearance {
        if (game.starts < it.starts or edited.starts < it.starts) and effect.is_planned(it, after) {
          effect.lineup_change_is_listed(it, rulebook, report.changed_lineups else [])
        }
      }

      has_this_match and has_later_sheets and has_later_lineups
    }
  }
}

// The match went from `game` to `edited`, with the same teams, and no other match, team or player
// changed.
spec fn is_sheet_edit(before: State, after: State, id: Str, game: Match, edited: Match) -> Bool {
  before.matches.row(id) == game
    and after.matches.row(id) == edited
    and edited.home == game.home
    and edited.away == game.away
    and after.matches.differs_only_at(before.matches, id)
    and identical(before.teams, after.teams)
    and identical(before.players, after.players)
}

// The two have the same players, and the same sheets but for those at these times.
spec fn differ_only_at(before: State, after: State, edited: Starts) -> Bool {
  identical(before.players, after.players) and every player: Id {
    every it: Appearance {
      it.starts == edited.early
        or it.starts == edited.late
        or is_on_sheet(it, before, player) == is_on_sheet(it, after, player)
    }
  }
}
