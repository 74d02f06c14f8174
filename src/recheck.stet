// Finds the recorded appearances whose verdicts an edit changes. Verdicts aren't stored, so this is
// only to tell the registrar: every later read is right without it.
import json { Json }
import ./careers
import ./eligibility { Appearance, Reason }
import ./fixture { Match, Status }
import ./names { Id }
import ./state { State }
import ./wall_time { WallTime }

// `was` is empty for a player who wasn't on the sheet before, and `now` for one who was taken off.
pub data ChangedVerdict {
  player: Text,
  match_id: Text,
  team: Text,
  starts: WallTime,
  was: List<Reason>,
  now: List<Reason>,
}

pub ChangedVerdict is Json { match_id as "match" }

// Records, corrects or withdraws a match's sheet.
pub fn set_status(edit state: State, id: Str, game: Match, status: Status) -> List<ChangedVerdict> {
  before = copy state
  edited = Match { ..game, status }
  state.matches.put(id, edited)

  // A sheet counts toward the bars of those who are on it, and toward the suspensions that either
  // team serves. Neither reaches back in time.
  var players = Set.of(game.players() + edited.players())
  for team in [game.home, game.away] { players.extend(state.suspended_in(team)) }

  changed = players.keys().flat_map(player => {
    changed_verdicts(before, state, player, game.starts, reach(before, state, player, game.starts))
  })

  changed.sorted_by(it => (it.starts, it.match_id[..], it.player[..], it.team[..]))
}

// The latest time at which an edit to a sheet can matter to this player: when the match is too old
// to count toward a bar, and every suspension that it affects is over, both before and after.
fn reach(before: State, after: State, player: Id, edited: WallTime) -> WallTime {
  date = edited.date.plus_days(after.rulebook().longest_window()) else return wall_time.latest
  var through = WallTime { ..edited, date }
  was = careers.terms(before, player)
  now = careers.terms(after, player)
  for term in was + now {
    if was.has(term) and now.has(term) { continue }
    through = max(through, term.last_match() else return wall_time.latest)
  }

  through
}

// Makes an edit to one player's own records, which can't change anyone else's verdicts.
pub fn edit_player(
  edit state: State,
  player: Id,
  make_edit: fn(edit State),
) -> List<ChangedVerdict> {
  before = copy state
  make_edit(edit state)
  changed_verdicts(before, state, player, wall_time.earliest, wall_time.latest)
    .sorted_by(it => it.starts)
}

fn changed_verdicts(
  before: State,
  after: State,
  player: Id,
  from: WallTime,
  through: WallTime,
) -> List<ChangedVerdict> {
  was = violations(before, player, from, through)
  now = violations(after, player, from, through)
  differing_keys(was, now).map(key => {
    Slot { match_id, team, starts } = key
    ChangedVerdict {
      player,
      match_id,
      team,
      starts,
      was: was.get(key) else [],
      now: now.get(key) else [],
    }
  })
}

data Slot { match_id: Text, team: Text, starts: WallTime }
type Violations = Map<Slot, List<Reason>>

// The player's appearances between these times that they weren't eligible for.
fn violations(state: State, player: Id, from: WallTime, through: WallTime) -> Violations {
  rulebook = state.rulebook()
  career = careers.load(state, rulebook, player, from, through)
  var found = Violations()
  for appearance in career.appearances {
    Appearance { match_id, team_id, team, starts } = appearance
    if starts < from { continue }
    reasons = career.reasons(rulebook, team, starts)
    if not reasons.is_empty() { found[Slot { match_id, team: team_id, starts }] = reasons }
  }

  found
}

fn differing_keys(was: Violations, now: Violations) -> List<Slot> {
  claim every key: Slot { result.has(key) == (was.get(key) != now.get(key)) }

  was.keys().filter(key => was.get(key) != now.get(key))
    + now.keys().filter(key => not was.has(key))
}
