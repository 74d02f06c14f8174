// What the registrar is told after an edit: the appearances, recorded or planned, whose verdicts it
// changed. Verdicts aren't stored, so every later read is right without this.
import json { Json }
import /src/eligibility { Reason }
import /src/wall_time { WallTime }

// `was` is empty for a player who wasn't on the sheet before, and `now` for one who was taken off.
// If the edit moved the match, `starts` is its new start.
pub data ChangedVerdict {
  player: Text,
  match_id: Text,
  team: Text,
  starts: WallTime,
  was: List<Reason>,
  now: List<Reason>,
}

pub ChangedVerdict is Json { match_id as "match" }

// `changed_lineups` is none if it would be empty, so that a reply leaves it out.
pub data Report is Json {
  changed_verdicts: List<ChangedVerdict>,
  changed_lineups: List<ChangedVerdict>? = none,
}

internal fn report_of(
  take changed_verdicts: List<ChangedVerdict>,
  lineups: [ChangedVerdict],
) -> Report {
  claim result.changed_verdicts == changed_verdicts
  claim every it in lineups { (result.changed_lineups else []).has(it) }

  Report {
    changed_verdicts,
    changed_lineups: if lineups.is_empty() { none } else { by_start_and_ids(lineups) },
  }
}

// The order of a sheet's changed verdicts, and of all changed lineups.
internal fn by_start_and_ids(changed: [ChangedVerdict]) -> List<ChangedVerdict> {
  changed.sorted_by(it => (it.starts, it.match_id[..], it.player[..], it.team[..]))
}

// The order of a player's changed verdicts. It differs from the one above only for two matches with
// one start, which stay as they were found: first those that had a reason against them before.
internal fn by_start_alone(changed: [ChangedVerdict]) -> List<ChangedVerdict> {
  changed.sorted_by(it => it.starts)
}
