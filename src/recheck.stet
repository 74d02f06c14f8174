// Finds the recorded appearances whose verdicts an edit changes. Verdicts aren't stored, so this is
// only to tell the registrar: every later read is right without it.
import json { Json }
import ./careers
import ./eligibility { Appearance, Career, Reason, applies }
import ./fixture { Match, Status }
import ./names { Id }
import ./rulebook { Rulebook }
import ./state { State }
import ./wall_time { WallTime }

// `was` is empty for a player who wasn't on the sheet before, and `now` for one who was taken off.
pub data ChangedVerdict {
  player: Text,
  match_id: Text,
  team: Text,
  starts: WallTime,
  was: List<Reason>,
  now: List<Reason>,
}

pub ChangedVerdict is Json { match_id as "match" }

// Records, corrects or withdraws a match's sheet.
pub fn set_status(edit state: State, id: Str, game: Match, status: Status) -> List<ChangedVerdict> {
  before = copy state
  edited = Match { ..game, status }
  state.matches.put(id, edited)

  // A sheet counts toward the bars of those who are on it, and toward the suspensions that either
  // team serves. Neither reaches back in time.
  var players = Set.of(game.players() + edited.players())
  for team in [game.home, game.away] { players.extend(state.suspended_in(team)) }

  changed = players.keys().flat_map(player => {
    changed_verdicts(before, state, player, game.starts, reach(before, state, player, game.starts))
  })

  changed.sorted_by(it => (it.starts, it.match_id[..], it.player[..], it.team[..]))
}

// The latest time at which an edit to a sheet can matter to this player: when the match is too old
// to count toward a bar, and every suspension that it affects is over, both before and after.
fn reach(before: State, after: State, player: Id, edited: WallTime) -> WallTime {
  date = edited.date.plus_days(after.rulebook().longest_window()) else return wall_time.latest
  var through = WallTime { ..edited, date }
  was = careers.terms(before, player)
  now = careers.terms(after, player)
  for term in was + now {
    if was.has(term) and now.has(term) { continue }
    through = max(through, term.last_match() else return wall_time.latest)
  }

  through
}

// Makes an edit to one player's own records, which can't change anyone else's verdicts.
pub fn edit_player(
  edit state: State,
  player: Id,
  make_edit: fn(edit State),
) -> List<ChangedVerdict> {
  claim every it: Appearance { is_rechecked(it, player, old state, state, result) }

  before = copy state
  make_edit(edit state)
  changed_verdicts(before, state, player, wall_time.earliest, wall_time.latest)
    .sorted_by(it => it.starts)
}

fn changed_verdicts(
  before: State,
  after: State,
  player: Id,
  from: WallTime,
  through: WallTime,
) -> List<ChangedVerdict> {
  claim every it: Appearance {
    if from <= it.starts <= through { is_rechecked(it, player, before, after, result) }
  }

  was = violations(before, player, from, through)
  now = violations(after, player, from, through)
  differing_keys(was, now).map(key => {
    ChangedVerdict {
      player,
      match_id: key.match_id,
      team: key.team_id,
      starts: key.starts,
      was: was.get(key) else [],
      now: now.get(key) else [],
    }
  })
}

type Violations = Map<Appearance, List<Reason>>

// The player's appearances between these times that they weren't eligible for.
fn violations(state: State, player: Id, from: WallTime, through: WallTime) -> Violations {
  claim every whole: Career {
    every it: Appearance {
      if careers.is_whole_career(whole, state, player) and from <= it.starts <= through {
        are_reasons_against(result.get(it) else [], it, whole, state.rulebook())
      }
    }
  }

  rulebook = state.rulebook()
  career = careers.load(state, rulebook, player, from, through)
  var found = Violations()
  for done, appearance in career.appearances {
    invariant every it: Appearance {
      every reason: Reason {
        (found.get(it) else []).has(reason)
          == (career.appearances[..done].has(it)
            and from <= it.starts
            and applies(reason, career, rulebook, it.team, it.starts))
      }
    }

    if appearance.starts < from { continue }
    reasons = career.reasons(rulebook, appearance.team, appearance.starts)
    if not reasons.is_empty() { found[appearance] = reasons }
  }

  found
}

fn differing_keys(was: Violations, now: Violations) -> List<Appearance> {
  claim every key: Appearance { result.has(key) == (was.get(key) != now.get(key)) }

  was.keys().filter(key => was.get(key) != now.get(key))
    + now.keys().filter(key => not was.has(key))
}

// What the claims mean by their terms

// If the edit changed the appearance's verdict, as judged on the player's whole career, then the
// report has it, with the old reasons and the new.
pub spec fn is_rechecked(
  appearance: Appearance,
  player: Id,
  before: State,
  after: State,
  report: [ChangedVerdict],
) -> Bool {
  every was: Career {
    every now: Career {
      is_changed = any reason: Reason {
        counts_against(reason, appearance, was, before.rulebook())
          != counts_against(reason, appearance, now, after.rulebook())
      }

      if careers.is_whole_career(was, before, player)
          and careers.is_whole_career(now, after, player)
          and is_changed {
        any it in report {
          it.player == player
            and it.match_id == appearance.match_id
            and it.team == appearance.team_id
            and it.starts == appearance.starts
            and are_reasons_against(it.was, appearance, was, before.rulebook())
            and are_reasons_against(it.now, appearance, now, after.rulebook())
        }
      }
    }
  }
}

spec fn are_reasons_against(
  reasons: [Reason],
  appearance: Appearance,
  career: Career,
  rulebook: Rulebook,
) -> Bool {
  every reason: Reason {
    reasons.has(reason) == counts_against(reason, appearance, career, rulebook)
  }
}

// Nothing counts against an appearance that isn't on a sheet.
spec fn counts_against(
  reason: Reason,
  appearance: Appearance,
  career: Career,
  rulebook: Rulebook,
) -> Bool {
  career.appearances.has(appearance)
    and applies(reason, career, rulebook, appearance.team, appearance.starts)
}
