// Finds the recorded appearances whose verdicts an edit changes. Verdicts aren't stored, so this is
// only to tell the registrar: every later read is right without it.
import json { Json }
import ./careers
import ./eligibility { Appearance, Reason }
import ./fixture { Match, Status }
import ./names { Id }
import ./state { State }
import ./wall_time { WallTime }

// `was` is empty for a player who wasn't on the sheet before, and `now` for one who was taken off.
pub data ChangedVerdict {
  player: Text,
  match_id: Text,
  team: Text,
  starts: WallTime,
  was: List<Reason>,
  now: List<Reason>,
}

pub ChangedVerdict is Json { match_id as "match" }

// Records, corrects or withdraws a match's sheet.
pub fn set_status(edit state: State, id: Str, game: Match, status: Status) -> List<ChangedVerdict> {
  before = copy state
  edited = Match { ..game, status }
  state.matches.put(id, edited)

  // A sheet counts toward the bars of those who are on it, and toward the suspensions that either
  // team serves. Neither reaches back in time.
  var players = Set.of(game.players() + edited.players())
  for team in [game.home, game.away] { players.extend(state.suspended_in(team)) }

  changed_verdicts(before, state, players.keys(), game.starts)
}

// Makes an edit to one player's own records, which can't change anyone else's verdicts.
pub fn edit_player(
  edit state: State,
  player: Id,
  make_edit: fn(edit State),
) -> List<ChangedVerdict> {
  before = copy state
  make_edit(edit state)
  changed_verdicts(before, state, [player], wall_time.earliest)
}

fn changed_verdicts(
  before: State,
  after: State,
  players: [Id],
  from: WallTime,
) -> List<ChangedVerdict> {
  var changed = List<ChangedVerdict>()
  for player in players {
    (was, now) = (violations(before, player, from), violations(after, player, from))
    for key in differing_keys(was, now) {
      Slot { match_id, team, starts } = key
      changed.push(ChangedVerdict {
        player,
        match_id,
        team,
        starts,
        was: was.get(key) else [],
        now: now.get(key) else [],
      })
    }
  }

  changed.sort_by(it => (it.starts, it.match_id[..], it.player[..], it.team[..]))
  changed
}

data Slot { match_id: Text, team: Text, starts: WallTime }
type Violations = Map<Slot, List<Reason>>

// The player's appearances from this time on that they weren't eligible for.
fn violations(state: State, player: Id, from: WallTime) -> Violations {
  rulebook = state.rulebook()
  career = careers.load(state, rulebook, player, from)
  var found = Violations()
  for appearance in career.appearances {
    Appearance { match_id, team_id, team, starts } = appearance
    if starts < from { continue }
    reasons = career.reasons(rulebook, team, starts)
    if not reasons.is_empty() { found[Slot { match_id, team: team_id, starts }] = reasons }
  }

  found
}

fn differing_keys(was: Violations, now: Violations) -> List<Slot> {
  claim every key: Slot { result.has(key) == (was.get(key) != now.get(key)) }

  was.keys().filter(key => was.get(key) != now.get(key))
    + now.keys().filter(key => not was.has(key))
}
