// Compares what saved lineups show of a player, before an edit and after it.
import /src/careers
import /src/eligibility { Appearance, Career, Reason }
import /src/names { Id }
import /src/rulebook { Rulebook }
import /src/state { State }
import /src/wall_time { WallTime }
import ./effects { Effect, are_shown, is_own }
import ./report { ChangedVerdict }

// The clubs whose lineups can say more of a player than `not_in_club`, from this time on.
internal fn own_clubs(state: State, player: Id, from: WallTime) -> List<Id> {
  claim every appearance: Appearance {
    if state.players.row(player) is some(stored)
        and from <= appearance.starts
        and is_own(stored, appearance) {
      result.has(appearance.team.club)
    }
  }

  registration = state.player(player).registration
  registration.clubs().filter(club => registration.has_ties_to(club, from.date))
}

internal fn changed_lineups(
  before: State,
  after: State,
  rulebook: Rulebook,
  player: Id,
  appearances: [Appearance],
) -> List<ChangedVerdict> {
  claim every effect: Effect {
    every appearance in appearances {
      if effect.player == player and effect.is_of(before, after) {
        effect.lineup_change_is_listed(appearance, rulebook, result)
      }
    }
  }

  times = appearances.map(appearance => appearance.starts)
  (some(from), some(through)) = (times.min(), times.max()) else return []
  old_career = careers.load(before, rulebook, player, from, through)
  new_career = careers.load(after, rulebook, player, from, through)
  appearances
    .map(appearance => {
      ChangedVerdict {
        player,
        match_id: appearance.match_id,
        team: appearance.team_id,
        starts: appearance.starts,
        was: reasons_in_lineup(old_career, rulebook, appearance),
        now: reasons_in_lineup(new_career, rulebook, appearance),
      }
    })
    .filter(it => it.was != it.now)
}

// A lineup says no more than `not_in_club` of a player who isn't the club's own.
fn reasons_in_lineup(career: Career, rulebook: Rulebook, appearance: Appearance) -> List<Reason> {
  claim are_shown(result, appearance, career, rulebook)

  if not career.player.registration.has_ties_to(appearance.team.club, appearance.starts.date) {
    return [:not_in_club]
  }

  career.reasons(rulebook, appearance.team, appearance.starts)
}
