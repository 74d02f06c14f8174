// Compares a player's verdicts on match sheets, before an edit and after it.
import /src/careers
import /src/eligibility { Appearance, Career, Reason }
import /src/names { Id }
import /src/rulebook { Rulebook }
import /src/state { State }
import /src/wall_time { WallTime }
import ./effects { Effect, are_reasons_against, counts_against }
import ./report { ChangedVerdict }
import ./revision { Revision }
import ./spans { Span, is_within }

internal fn changed_verdicts(
  revision: Revision,
  player: Id,
  spans: [Span],
) -> List<ChangedVerdict> {
  claim lists_sheets_within(result, revision, player, spans)

  Revision { before, after, rulebook } = revision
  was = violations(before, rulebook, player, spans)
  now = violations(after, rulebook, player, spans)
  changed = differing_keys(was, now).map(key => {
    ChangedVerdict {
      player,
      match_id: key.match_id,
      team: key.team_id,
      starts: after.matches.read(key.match_id, game => game.starts)
        else panic("matches are never removed"),
      was: was.get(key) else [],
      now: now.get(key) else [],
    }
  })

  // Each appearance whose reasons differ has an entry, at the start that its match has now.
  prove every appearance: Appearance {
    key = key_of(appearance)
    if is_in_calendar(appearance, after) and was.get(key) != now.get(key) {
      any it in changed {
        it.player == player
          and it.match_id == appearance.match_id
          and it.team == appearance.team_id
          and it.starts == appearance.starts
          and it.was == (was.get(key) else [])
          and it.now == (now.get(key) else [])
      }
    }
  }

  changed
}

// It has no start, so that an appearance is still the same one after its match has moved.
data AppearanceKey { match_id: Text, team_id: Text }

fn key_of(appearance: Appearance) -> AppearanceKey {
  AppearanceKey { match_id: appearance.match_id, team_id: appearance.team_id }
}

type Violations = Map<AppearanceKey, List<Reason>>

// The player's appearances in these spans that they weren't eligible for.
fn violations(state: State, rulebook: Rulebook, player: Id, spans: [Span]) -> Violations {
  claim every whole: Career {
    every it: Appearance {
      if careers.is_whole_career(whole, state, player)
          and is_in_calendar(it, state)
          and is_within(spans, it.starts) {
        are_reasons_against(result.get(key_of(it)) else [], it, whole, rulebook)
      }
    }
  }

  var found = Violations()
  for done, span in spans {
    invariant every whole: Career {
      every it: Appearance {
        if careers.is_whole_career(whole, state, player) and is_in_calendar(it, state) {
          every reason: Reason {
            (found.get(key_of(it)) else []).has(reason)
              == (is_within(spans[..done], it.starts)
                and counts_against(reason, it, whole, rulebook))
          }
        }
      }
    }

    career = careers.load(state, rulebook, player, span.from, span.through)

    // A match has one start, so no appearance takes another's key.
    prove every whole: Career {
      every it: Appearance {
        if careers.is_whole_career(whole, state, player) and is_in_calendar(it, state) {
          is_only_one(it, career, span.from)
        }
      }
    }

    // Within the span, what was loaded is judged as the whole career is.
    prove every whole: Career {
      every it: Appearance {
        every reason: Reason {
          if careers.is_whole_career(whole, state, player) {
            (span.from <= it.starts and counts_against(reason, it, career, rulebook))
              == (span.from <= it.starts <= span.through
                and counts_against(reason, it, whole, rulebook))
          }
        }
      }
    }

    prove every at: WallTime {
      is_within(spans[..done + 1], at)
        == (is_within(spans[..done], at) or span.from <= at <= span.through)
    }

    add_violations(edit found, career, rulebook, span.from)
  }

  found
}

// Leaves out the appearances before `from`, which were only loaded to count toward bars.
fn add_violations(edit found: Violations, career: Career, rulebook: Rulebook, from: WallTime) {
  claim every it: Appearance {
    if is_only_one(it, career, from) {
      if from <= it.starts and any reason: Reason { counts_against(reason, it, career, rulebook) } {
        are_reasons_against(found.get(key_of(it)) else [], it, career, rulebook)
      } else {
        found.get(key_of(it)) == (old found).get(key_of(it))
      }
    }
  }

  for done, appearance in career.appearances {
    invariant every it: Appearance {
      if is_only_one(it, career, from) {
        if from <= it.starts
            and career.appearances[..done].has(it)
            and not eligibility.is_free(career, rulebook, it.team, it.starts) {
          are_reasons_against(found.get(key_of(it)) else [], it, career, rulebook)
        } else {
          found.get(key_of(it)) == (old found).get(key_of(it))
        }
      }
    }

    if appearance.starts < from { continue }
    reasons = career.reasons(rulebook, appearance.team, appearance.starts)
    if not reasons.is_empty() { found[key_of(appearance)] = reasons }
  }
}

// Those that `was` has come first, which shows in the order of a player's changed verdicts.
fn differing_keys(was: Violations, now: Violations) -> List<AppearanceKey> {
  claim every key: AppearanceKey { result.has(key) == (was.get(key) != now.get(key)) }

  was.keys().filter(key => was.get(key) != now.get(key))
    + now.keys().filter(key => not was.has(key))
}

// What the claims mean by their terms

// It has each changed verdict of the player's on a sheet whose old and new starts are in the spans.
internal spec fn lists_sheets_within(
  changed: [ChangedVerdict],
  revision: Revision,
  player: Id,
  spans: [Span],
) -> Bool {
  every effect: Effect {
    every was: Appearance {
      every now: Appearance {
        if effect.is_of(revision, player)
            and is_same_appearance(was, now, revision)
            and is_within(spans, was.starts)
            and is_within(spans, now.starts) {
          effect.sheet_change_is_listed(was, now, revision.rulebook, changed)
        }
      }
    }
  }
}

// They're for the same team in the same match, as it was before the edit and as it is now.
internal spec fn is_same_appearance(was: Appearance, now: Appearance, revision: Revision) -> Bool {
  key_of(was) == key_of(now)
    and is_in_calendar(was, revision.before)
    and is_in_calendar(now, revision.after)
    and was.team == now.team
}

spec fn is_in_calendar(appearance: Appearance, state: State) -> Bool {
  state.matches.row(appearance.match_id)?.starts == appearance.starts
    and state.teams.row(appearance.team_id) == appearance.team
}

// From this time on, the career has no other appearance for that team in that match.
spec fn is_only_one(appearance: Appearance, career: Career, from: WallTime) -> Bool {
  every it in career.appearances {
    if from <= it.starts and key_of(it) == key_of(appearance) { it == appearance }
  }
}
