// The terms in which this folder's claims say that a report misses nothing. None of this runs.
import /src/careers
import /src/eligibility { Appearance, Career, Reason, applies }
import /src/matches { Match }
import /src/names { Id }
import /src/plans
import /src/player { Player }
import /src/rulebook { Rulebook }
import /src/state { State }
import ./report { ChangedVerdict }
import ./revision { Revision }

// One player's whole career, before an edit and after it.
internal spec data Effect { player: Id, was: Career, now: Career }

internal spec fn Effect.is_of(self, revision: Revision, player: Id) -> Bool {
  @player == player
    and careers.is_whole_career(@was, revision.before, player)
    and careers.is_whole_career(@now, revision.after, player)
}

// If the appearance's verdict changed, the report has it, with the old reasons and the new.
// `formerly` is the same appearance at the start that its match had before the edit.
internal spec fn Effect.sheet_change_is_listed(
  self,
  formerly: Appearance,
  appearance: Appearance,
  rulebook: Rulebook,
  report: [ChangedVerdict],
) -> Bool {
  is_unchanged = every reason: Reason {
    counts_against(reason, formerly, @was, rulebook)
      == counts_against(reason, appearance, @now, rulebook)
  }

  is_unchanged or any it in report {
    it.player == @player
      and it.match_id == appearance.match_id
      and it.team == appearance.team_id
      and it.starts == appearance.starts
      and are_reasons_against(it.was, formerly, @was, rulebook)
      and are_reasons_against(it.now, appearance, @now, rulebook)
  }
}

internal spec fn are_reasons_against(
  reasons: [Reason],
  appearance: Appearance,
  career: Career,
  rulebook: Rulebook,
) -> Bool {
  every reason: Reason {
    reasons.has(reason) == counts_against(reason, appearance, career, rulebook)
  }
}

// Nothing counts against an appearance that isn't on a sheet.
internal spec fn counts_against(
  reason: Reason,
  appearance: Appearance,
  career: Career,
  rulebook: Rulebook,
) -> Bool {
  career.appearances.has(appearance)
    and applies(reason, career, rulebook, appearance.team, appearance.starts)
}

internal spec fn Effect.is_planned(self, appearance: Appearance, state: State) -> Bool {
  plans.is_indexed(state) and plans.is_planned(state, @player, appearance)
}

// If the reasons that the lineup shows changed, the report has the old ones and the new.
internal spec fn Effect.lineup_change_is_listed(
  self,
  appearance: Appearance,
  rulebook: Rulebook,
  report: [ChangedVerdict],
) -> Bool {
  is_unchanged = every reason: Reason {
    is_shown(reason, appearance, @was, rulebook) == is_shown(reason, appearance, @now, rulebook)
  }

  is_unchanged or any it in report {
    it.player == @player
      and it.match_id == appearance.match_id
      and it.team == appearance.team_id
      and it.starts == appearance.starts
      and are_shown(it.was, appearance, @was, rulebook)
      and are_shown(it.now, appearance, @now, rulebook)
  }
}

internal spec fn are_shown(
  reasons: [Reason],
  appearance: Appearance,
  career: Career,
  rulebook: Rulebook,
) -> Bool {
  every reason: Reason {
    reasons.has(reason) == is_shown(reason, appearance, career, rulebook)
  }
}

spec fn is_shown(
  reason: Reason,
  appearance: Appearance,
  career: Career,
  rulebook: Rulebook,
) -> Bool {
  if not is_own(career.player, appearance) { return reason is :not_in_club }
  applies(reason, career, rulebook, appearance.team, appearance.starts)
}

internal spec fn is_own(player: Player, appearance: Appearance) -> Bool {
  player.registration.has_ties_to(appearance.team.club, appearance.starts.date)
}

// A sheet changes how a player's suspensions are served only if one is with a team in that match.
// A proof doesn't know the order of a team's index, so careers.tests shows that this always holds.
internal spec fn Effect.spares_other_teams(self, game: Match, state: State) -> Bool {
  @was.terms == @now.terms or has_suspension_in(game, @player, state)
}

internal spec fn has_suspension_in(game: Match, player: Id, state: State) -> Bool {
  any id: Text {
    state.suspensions.row((player, id)) is some(suspension)
      and (suspension.names(game.home) or suspension.names(game.away))
  }
}
