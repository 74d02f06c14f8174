// Compares what saved lineups show of a player, before an edit and after it.
import /src/careers
import /src/eligibility { Appearance, Career, Reason }
import /src/names { Id }
import /src/plans
import /src/rulebook { Rulebook }
import /src/state { State }
import /src/wall_time { WallTime }
import ./effects { Effect, are_shown, is_own }
import ./report { ChangedVerdict }
import ./revision { Revision }

// Where each of these players is planned from this time on. It leaves out the clubs whose lineups
// show a player as a stranger both times.
internal fn plans_for(
  revision: Revision,
  players: [Id],
  from: WallTime,
) -> Map<Id, List<Appearance>> {
  claim every player in players {
    has_every_plan(result.get(player) else [], revision, player, from)
  }

  Revision { before, after, .. } = revision
  clubs =
    players.flat_map(player => own_clubs(before, player, from) + own_clubs(after, player, from))
  prove every player in players {
    every it: Appearance {
      if from <= it.starts and (is_own_in(before, player, it) or is_own_in(after, player, it)) {
        clubs.has(it.team.club)
      }
    }
  }

  plans.of_players(after, clubs, players, from)
}

// The clubs whose lineups can say more of a player than `not_in_club`, from this time on.
fn own_clubs(state: State, player: Id, from: WallTime) -> List<Id> {
  claim every it: Appearance {
    if from <= it.starts and is_own_in(state, player, it) { result.has(it.team.club) }
  }

  registration = state.player(player).registration
  registration.clubs().filter(club => registration.has_ties_to(club, from.date))
}

internal fn changed_lineups(
  revision: Revision,
  player: Id,
  planned: [Appearance],
) -> List<ChangedVerdict> {
  claim lists_lineups(result, revision, player, planned)

  Revision { before, after, rulebook } = revision
  times = planned.map(it => it.starts)
  (some(from), some(through)) = (times.min(), times.max()) else return []
  old_career = careers.load(before, rulebook, player, from, through)
  new_career = careers.load(after, rulebook, player, from, through)
  planned
    .map(appearance => {
      ChangedVerdict {
        player,
        match_id: appearance.match_id,
        team: appearance.team_id,
        starts: appearance.starts,
        was: reasons_in_lineup(old_career, rulebook, appearance),
        now: reasons_in_lineup(new_career, rulebook, appearance),
      }
    })
    .filter(it => it.was != it.now)
}

// A lineup says no more than `not_in_club` of a player who isn't the club's own.
fn reasons_in_lineup(career: Career, rulebook: Rulebook, appearance: Appearance) -> List<Reason> {
  claim are_shown(result, appearance, career, rulebook)

  if not career.player.registration.has_ties_to(appearance.team.club, appearance.starts.date) {
    return [:not_in_club]
  }

  career.reasons(rulebook, appearance.team, appearance.starts)
}

// What the claims mean by their terms

// It has each of these lineups that shows other reasons for the player than it did.
spec fn lists_lineups(
  changed: [ChangedVerdict],
  revision: Revision,
  player: Id,
  planned: [Appearance],
) -> Bool {
  every effect: Effect {
    every it in planned {
      if effect.is_of(revision, player) {
        effect.lineup_change_is_listed(it, revision.rulebook, changed)
      }
    }
  }
}

// It has each lineup that the player is planned in from this time on, if its club is or was theirs.
internal spec fn has_every_plan(
  found: [Appearance],
  revision: Revision,
  player: Id,
  from: WallTime,
) -> Bool {
  Revision { before, after, .. } = revision
  every it: Appearance {
    if from <= it.starts
        and plans.is_indexed(after)
        and plans.is_planned(after, player, it)
        and (is_own_in(before, player, it) or is_own_in(after, player, it)) {
      found.has(it)
    }
  }
}

spec fn is_own_in(state: State, player: Id, appearance: Appearance) -> Bool {
  state.players.row(player) is some(stored) and is_own(stored, appearance)
}
