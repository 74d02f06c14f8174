// Rechecks whatever depended on a match's sheet, when that's recorded, corrected or withdrawn.
import /src/careers { is_on_sheet }
import /src/eligibility { Appearance, are_judged_alike }
import /src/matches { Match }
import /src/names { Id }
import /src/state { State }
import /src/wall_time { WallTime }
import ./effects { Effect, has_suspension_in }
import ./planned { changed_lineups, has_every_plan, plans_for }
import ./recorded { changed_verdicts, is_same_appearance }
import ./report { ChangedVerdict, Report, by_start_and_ids, report_of }
import ./revision { Revision }
import ./spans { Span, Starts, is_within, reach }

// Saves `edited` in place of `game`. Recording, correcting or withdrawing a sheet changes the
// match's status, and may change its start.
pub fn edit_sheet(edit state: State, id: Str, game: Match, edited: Match) -> Report {
  proved require state.matches.row(id) == game
  proved require edited.home == game.home and edited.away == game.away
  claim state.matches.row(id) == edited
  claim misses_nothing(result, Revision(old state, state), id, game, edited)

  before = copy state
  state.matches.put(id, edited)
  report_sheet_edit(Revision(before, state), id, game, edited)
}

fn report_sheet_edit(revision: Revision, id: Str, game: Match, edited: Match) -> Report {
  proved require is_sheet_edit(revision, id, game, edited)
  claim misses_nothing(result, revision, id, game, edited)

  players = players_concerned(revision.after, game, edited)
  starts = Starts { early: min(game.starts, edited.starts), late: max(game.starts, edited.starts) }
  verdicts = later_sheets(revision, players, starts)
  lineups = later_lineups(revision, players, starts)
  report = report_of(by_start_and_ids(verdicts), lineups)
  proof those_concerned_suffice(report, revision, id, game, edited, players, starts)
  report
}

// A sheet counts toward the bars of those who are on it, and toward the suspensions that either
// team serves.
fn players_concerned(state: State, game: Match, edited: Match) -> List<Id> {
  claim has_all_concerned(result, state, game, edited)

  suspended = state.suspended_in(game.home) + state.suspended_in(game.away)
  Set.of(game.players() + edited.players() + suspended).keys()
}

// Neither a bar nor a suspension reaches back in time, so this begins at the earlier start.
fn later_sheets(revision: Revision, players: [Id], starts: Starts) -> List<ChangedVerdict> {
  proved require differs_only_at(revision, starts)
  claim every player in players { lists_later_sheets(result, revision, player, starts) }

  var found = List<ChangedVerdict>()
  for done, player in players {
    invariant every it in players[..done] { lists_later_sheets(found, revision, it, starts) }

    found += later_sheets_of(revision, player, starts)
  }

  found
}

fn later_sheets_of(revision: Revision, player: Id, starts: Starts) -> List<ChangedVerdict> {
  proved require differs_only_at(revision, starts)
  claim lists_later_sheets(result, revision, player, starts)

  changed_verdicts(revision, player, reach_for(revision, player, starts))
}

// A sheet only bears on later matches. So this also leaves out its own, which planned nobody either
// before the edit or after it.
fn later_lineups(revision: Revision, players: [Id], starts: Starts) -> List<ChangedVerdict> {
  proved require differs_only_at(revision, starts)
  claim every player in players { lists_later_lineups(result, revision, player, starts) }

  planned = plans_for(revision, players, starts.early)
  var found = List<ChangedVerdict>()
  for done, player in players {
    // Each player's lineups are judged apart, so those that are done stay reported.
    invariant every it in players[..done] { lists_later_lineups(found, revision, it, starts) }

    found += later_lineups_of(revision, player, planned.get(player) else [], starts)
  }

  found
}

fn later_lineups_of(
  revision: Revision,
  player: Id,
  planned: [Appearance],
  starts: Starts,
) -> List<ChangedVerdict> {
  proved require differs_only_at(revision, starts)
  proved require has_every_plan(planned, revision, player, starts.early)
  claim lists_later_lineups(result, revision, player, starts)

  if planned.is_empty() { return [] }
  later = planned.filter(it => starts.early < it.starts)
  spans = reach_for(revision, player, starts)
  var found = List<ChangedVerdict>()
  for done, span in spans {
    invariant every effect: Effect {
      every it in later {
        if effect.is_of(revision, player) and is_within(spans[..done], it.starts) {
          effect.lineup_change_is_listed(it, revision.rulebook, found)
        }
      }
    }

    within = later.filter(it => span.from <= it.starts <= span.through)
    found += changed_lineups(revision, player, within)
  }

  found
}

// The times at which the edit can change one of the player's verdicts.
fn reach_for(revision: Revision, player: Id, starts: Starts) -> List<Span> {
  proved require differs_only_at(revision, starts)
  claim is_within(result, starts.early) and is_within(result, starts.late)
  claim every effect: Effect {
    every at: WallTime {
      if effect.is_of(revision, player) and starts.early <= at and not is_within(result, at) {
        are_judged_alike(effect.was, effect.now, revision.rulebook, at)
      }
    }
  } by {
    eligibility.only_recent_matches_matter(effect.was, effect.now, revision.rulebook, at)
  }

  Revision { before, after, rulebook } = revision
  reach(careers.terms(before, player), careers.terms(after, player), rulebook, starts)
}

// A report that has the later changes of the players concerned has everyone's.
proof fn those_concerned_suffice(
  report: Report,
  revision: Revision,
  id: Str,
  game: Match,
  edited: Match,
  players: [Id],
  starts: Starts,
) {
  require is_sheet_edit(revision, id, game, edited)
  require has_all_concerned(players, revision.after, game, edited)
  require starts.early == min(game.starts, edited.starts),
    starts.late == max(game.starts, edited.starts)
  require every it in players {
    lists_later_sheets(report.changed_verdicts, revision, it, starts)
  }

  require every it in players {
    lists_later_lineups(report.changed_lineups else [], revision, it, starts)
  }

  claim misses_nothing(report, revision, id, game, edited)

  // Everyone else has the same sheets as before, and so the same verdicts.
  Revision { before, after, rulebook } = revision
  prove every player: Id {
    every it: Appearance {
      players.has(player) or is_on_sheet(it, before, player) == is_on_sheet(it, after, player)
    }
  }

  prove every effect: Effect {
    every at: WallTime {
      if effect.is_of(revision, effect.player)
          and effect.spares_other_teams(game, after)
          and not players.has(effect.player) {
        are_judged_alike(effect.was, effect.now, rulebook, at)
      }
    }
  } by {
    eligibility.only_recent_matches_matter(effect.was, effect.now, rulebook, at)
  }
}

// What the claims mean by their terms

// The report has every verdict that the edit changed, whoever's it is.
spec fn misses_nothing(
  report: Report,
  revision: Revision,
  id: Str,
  game: Match,
  edited: Match,
) -> Bool {
  Revision { after, rulebook, .. } = revision
  every effect: Effect {
    if effect.is_of(revision, effect.player) and effect.spares_other_teams(game, after) {
      has_this_match = every it: Appearance {
        if it.match_id == id and it.starts == edited.starts {
          formerly = Appearance { ..it, starts: game.starts }
          effect.sheet_change_is_listed(formerly, it, rulebook, report.changed_verdicts)
        }
      }

      has_later_sheets = every it: Appearance {
        if it.match_id != id and (game.starts <= it.starts or edited.starts <= it.starts) {
          effect.sheet_change_is_listed(it, it, rulebook, report.changed_verdicts)
        }
      }

      has_later_lineups = every it: Appearance {
        if (game.starts < it.starts or edited.starts < it.starts) and effect.is_planned(it, after) {
          effect.lineup_change_is_listed(it, rulebook, report.changed_lineups else [])
        }
      }

      has_this_match and has_later_sheets and has_later_lineups
    }
  }
}

// The match went from `game` to `edited`, with the same teams, and no other match, team or player
// changed.
spec fn is_sheet_edit(revision: Revision, id: Str, game: Match, edited: Match) -> Bool {
  Revision { before, after, .. } = revision
  before.matches.row(id) == game
    and after.matches.row(id) == edited
    and edited.home == game.home
    and edited.away == game.away
    and after.matches.differs_only_at(before.matches, id)
    and identical(before.teams, after.teams)
    and identical(before.players, after.players)
}

spec fn has_all_concerned(players: [Id], state: State, game: Match, edited: Match) -> Bool {
  every player: Id {
    if game.players().has(player)
        or edited.players().has(player)
        or has_suspension_in(game, player, state) {
      players.has(player)
    }
  }
}

// It has each changed verdict of the player's on the edited sheet, or on one that's no earlier.
spec fn lists_later_sheets(
  changed: [ChangedVerdict],
  revision: Revision,
  player: Id,
  starts: Starts,
) -> Bool {
  every effect: Effect {
    every was: Appearance {
      every now: Appearance {
        if effect.is_of(revision, player)
            and is_same_appearance(was, now, revision)
            and starts.bear_on(was.starts, now.starts) {
          effect.sheet_change_is_listed(was, now, revision.rulebook, changed)
        }
      }
    }
  }
}

// It has each lineup after the earlier start that shows other reasons for the player than it did.
spec fn lists_later_lineups(
  changed: [ChangedVerdict],
  revision: Revision,
  player: Id,
  starts: Starts,
) -> Bool {
  every effect: Effect {
    every it: Appearance {
      if effect.is_of(revision, player)
          and starts.early < it.starts
          and effect.is_planned(it, revision.after) {
        effect.lineup_change_is_listed(it, revision.rulebook, changed)
      }
    }
  }
}

// The players are the same, and so are the sheets but for those with these starts.
spec fn differs_only_at(revision: Revision, starts: Starts) -> Bool {
  Revision { before, after, .. } = revision
  identical(before.players, after.players) and every player: Id {
    every it: Appearance {
      it.starts == starts.early
        or it.starts == starts.late
        or is_on_sheet(it, before, player) == is_on_sheet(it, after, player)
    }
  }
}
