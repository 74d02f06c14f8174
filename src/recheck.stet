// Finds the appearances, recorded or planned, whose verdicts an edit changes. Verdicts aren't
// stored, so this is only to tell the registrar: every later read is right without it.
import json { Json }
import ./careers { is_on_sheet }
import ./eligibility { Appearance, Career, Reason, applies, are_judged_alike, is_suspended }
import ./matches { Match, Status }
import ./names { Id }
import ./plans
import ./player { Player }
import ./rulebook { Rulebook }
import ./state { State }
import ./suspension { Term }
import ./wall_time { WallTime }

// `was` is empty for a player who wasn't on the sheet before, and `now` for one who was taken off.
// If the edit moved the match, `starts` is its new start.
pub data ChangedVerdict {
  player: Text,
  match_id: Text,
  team: Text,
  starts: WallTime,
  was: List<Reason>,
  now: List<Reason>,
}

pub ChangedVerdict is Json { match_id as "match" }

// `changed_lineups` is none if it would be empty, so that a reply leaves it out.
pub data Report is Json {
  changed_verdicts: List<ChangedVerdict>,
  changed_lineups: List<ChangedVerdict>? = none,
}

fn report_of(take changed_verdicts: List<ChangedVerdict>, lineups: [ChangedVerdict]) -> Report {
  claim result.changed_verdicts == changed_verdicts
  claim every it in lineups { (result.changed_lineups else []).has(it) }

  Report {
    changed_verdicts,
    changed_lineups: if lineups.is_empty() { none } else { in_order(lineups) },
  }
}

fn in_order(changed: [ChangedVerdict]) -> List<ChangedVerdict> {
  changed.sorted_by(it => (it.starts, it.match_id[..], it.player[..], it.team[..]))
}

// The edited match's old start and its new one, in order. They're the same unless it was moved.
data Starts { early: WallTime, late: WallTime } where early <= late

// It includes both of its ends.
data Span { from: WallTime, through: WallTime }

// Records, corrects or withdraws a match's sheet, and gives the match this start.
pub fn set_status(
  edit state: State,
  id: Str,
  game: Match,
  status: Status,
  starts: WallTime,
) -> Report {
  proved require state.matches.row(id) == game
  claim state.matches.row(id) == Match { ..game, status, starts }

  // No changed verdict is missed, whoever's it is, in this match,
  claim every effect: Effect {
    if effect.is_of(old state, state) and effect.spares_other_teams(game, state) {
      every it: Appearance {
        if it.match_id == id and it.starts == starts {
          formerly = Appearance { ..it, starts: game.starts }
          effect.is_reported(formerly, it, state.rulebook(), result.changed_verdicts)
        }
      }
    }
  }

  // or in any other from the earlier of its two starts on.
  claim every effect: Effect {
    if effect.is_of(old state, state) and effect.spares_other_teams(game, state) {
      every it: Appearance {
        if it.match_id != id and (game.starts <= it.starts or starts <= it.starts) {
          effect.is_reported(it, it, state.rulebook(), result.changed_verdicts)
        }
      }
    }
  }

  // Nor is a change to what a later lineup shows of a player who is planned for it.
  claim every effect: Effect {
    if effect.is_of(old state, state) and effect.spares_other_teams(game, state) {
      every appearance: Appearance {
        if (game.starts < appearance.starts or starts < appearance.starts)
            and effect.is_planned(appearance, state) {
          effect.is_told(appearance, state.rulebook(), result.changed_lineups else [])
        }
      }
    }
  }

  before = copy state
  edited = Match { ..game, status, starts }
  state.matches.put(id, edited)
  rulebook = state.rulebook()
  players = players_concerned(state, game, edited)
  both = Starts { early: min(game.starts, starts), late: max(game.starts, starts) }

  // Everyone else has the same sheets as before, and so the same verdicts.
  prove every player: Id {
    every it: Appearance {
      players.has(player) or is_on_sheet(it, before, player) == is_on_sheet(it, state, player)
    }
  }

  prove every effect: Effect {
    every at: WallTime {
      if effect.is_of(before, state)
          and effect.spares_other_teams(game, state)
          and not players.has(effect.player) {
        are_judged_alike(effect.was, effect.now, rulebook, at)
      }
    }
  } by {
    eligibility.only_recent_matches_matter(effect.was, effect.now, rulebook, at)
  }

  changed = players.flat_map(player => changed_by_sheet(before, state, rulebook, player, both))
  prove every effect: Effect {
    every was: Appearance {
      every now: Appearance {
        if effect.is_of(before, state)
            and players.has(effect.player)
            and is_same_appearance(was, now, before, state)
            and both.bear_on(was.starts, now.starts) {
          effect.is_reported(was, now, rulebook, changed)
        }
      }
    }
  }

  lineups = lineups_changed_by_sheet(before, state, rulebook, players, both)
  report_of(in_order(changed), lineups)
}

// A sheet counts toward the bars of those who are on it, and toward the suspensions that either
// team serves.
fn players_concerned(state: State, game: Match, edited: Match) -> List<Id> {
  claim every player: Id {
    if game.players().has(player)
        or edited.players().has(player)
        or has_suspension_in(game, player, state) {
      result.has(player)
    }
  }

  suspended = state.suspended_in(game.home) + state.suspended_in(game.away)
  Set.of(game.players() + edited.players() + suspended).keys()
}

// Neither a bar nor a suspension reaches back in time, so this begins at the earlier start.
fn changed_by_sheet(
  before: State,
  after: State,
  rulebook: Rulebook,
  player: Id,
  edited: Starts,
) -> List<ChangedVerdict> {
  proved require differ_only_at(before, after, edited)
  claim every effect: Effect {
    every was: Appearance {
      every now: Appearance {
        if effect.player == player
            and effect.is_of(before, after)
            and is_same_appearance(was, now, before, after)
            and edited.bear_on(was.starts, now.starts) {
          effect.is_reported(was, now, rulebook, result)
        }
      }
    }
  }

  spans = reach_for(before, after, rulebook, player, edited)
  changed_verdicts(before, after, rulebook, player, spans)
}

// A sheet only bears on later matches. So this also leaves out its own, which planned nobody either
// before the edit or after it.
fn lineups_changed_by_sheet(
  before: State,
  after: State,
  rulebook: Rulebook,
  players: [Id],
  edited: Starts,
) -> List<ChangedVerdict> {
  proved require differ_only_at(before, after, edited)
  claim every effect: Effect {
    every appearance: Appearance {
      if players.has(effect.player)
          and effect.is_of(before, after)
          and edited.early < appearance.starts
          and effect.is_planned(appearance, after) {
        effect.is_told(appearance, rulebook, result)
      }
    }
  }

  clubs = players.flat_map(player => own_clubs(after, player, edited.early))
  planned = plans.of_players(after, clubs, players, edited.early)
  prove every effect: Effect {
    every appearance: Appearance {
      if players.has(effect.player)
          and effect.is_of(before, after)
          and edited.early < appearance.starts
          and effect.is_planned(appearance, after) {
        effect.is_among(planned.get(effect.player) else [], appearance)
      }
    }
  }

  var found = List<ChangedVerdict>()
  for done, player in players {
    // Each player's lineups are judged apart, so those that are done stay reported.
    invariant every effect: Effect {
      every appearance: Appearance {
        if players[..done].has(effect.player)
            and effect.is_of(before, after)
            and edited.early < appearance.starts
            and effect.is_among(planned.get(effect.player) else [], appearance) {
          effect.is_told(appearance, rulebook, found)
        }
      }
    }

    found += lineups_within_reach(
      before,
      after,
      rulebook,
      player,
      planned.get(player) else [],
      edited,
    )
  }

  found
}

fn lineups_within_reach(
  before: State,
  after: State,
  rulebook: Rulebook,
  player: Id,
  appearances: [Appearance],
  edited: Starts,
) -> List<ChangedVerdict> {
  proved require differ_only_at(before, after, edited)
  claim every effect: Effect {
    every appearance: Appearance {
      if effect.player == player
          and effect.is_of(before, after)
          and edited.early < appearance.starts
          and effect.is_among(appearances, appearance) {
        effect.is_told(appearance, rulebook, result)
      }
    }
  }

  if appearances.is_empty() { return [] }
  later = appearances.filter(it => edited.early < it.starts)
  spans = reach_for(before, after, rulebook, player, edited)
  var found = List<ChangedVerdict>()
  for done, span in spans {
    invariant every effect: Effect {
      every appearance in later {
        if effect.player == player
            and effect.is_of(before, after)
            and is_within(spans[..done], appearance.starts) {
          effect.is_told(appearance, rulebook, found)
        }
      }
    }

    within = later.filter(it => span.from <= it.starts <= span.through)
    found += changed_lineups(before, after, rulebook, player, within)
  }

  found
}

// The clubs whose lineups can say more of a player than `not_in_club`, from this time on.
fn own_clubs(state: State, player: Id, from: WallTime) -> List<Id> {
  claim every appearance: Appearance {
    if state.players.row(player) is some(stored)
        and from <= appearance.starts
        and is_own(stored, appearance) {
      result.has(appearance.team.club)
    }
  }

  registration = state.player(player).registration
  registration.clubs().filter(club => registration.has_ties_to(club, from.date))
}

fn reach_for(
  before: State,
  after: State,
  rulebook: Rulebook,
  player: Id,
  edited: Starts,
) -> List<Span> {
  proved require differ_only_at(before, after, edited)
  claim is_within(result, edited.early) and is_within(result, edited.late)
  claim every effect: Effect {
    every at: WallTime {
      if effect.player == player
          and effect.is_of(before, after)
          and edited.early <= at
          and not is_within(result, at) {
        are_judged_alike(effect.was, effect.now, rulebook, at)
      }
    }
  }

  spans = reach(careers.terms(before, player), careers.terms(after, player), rulebook, edited)
  prove every effect: Effect {
    every at: WallTime {
      if effect.player == player
          and effect.is_of(before, after)
          and edited.early <= at
          and not is_within(spans, at) {
        are_judged_alike(effect.was, effect.now, rulebook, at)
      }
    }
  } by {
    eligibility.only_recent_matches_matter(effect.was, effect.now, rulebook, at)
  }

  spans
}

// The times at which an edit to a sheet can matter to a player: while the match counts toward a
// bar, at either start, and during each suspension that it affects. A mistyped year moves a match a
// long way, so this leaves out the times in between.
fn reach(was: [Term], now: [Term], rulebook: Rulebook, edited: Starts) -> List<Span> {
  claim is_within(result, edited.early) and is_within(result, edited.late)
  claim every at: WallTime {
    if edited.early <= at and not is_within(result, at) {
      is_out_of_window(edited.early, at, rulebook)
        and is_out_of_window(edited.late, at, rulebook)
        and is_suspended(was, at) == is_suspended(now, at)
    }
  }

  affected = was.filter(term => not now.has(term)) + now.filter(term => not was.has(term))
  suspended = affected.map(term => Span {
    from: max(term.suspension.starts, edited.early),
    through: term.last_match() else wall_time.latest,
  })

  merged([window_from(edited.early, rulebook), window_from(edited.late, rulebook)] + suspended)
}

// It lasts until a match with this start is too old to count toward any bar.
fn window_from(starts: WallTime, rulebook: Rulebook) -> Span {
  claim result.from == starts and starts <= result.through
  claim every at: WallTime {
    if result.through < at { is_out_of_window(starts, at, rulebook) }
  }

  date = starts.date.plus_days(rulebook.longest_window())
  Span {
    from: starts,
    through: date.map(it => WallTime { ..starts, date: it }) else wall_time.latest,
  }
}

// Joins the spans that overlap, so that nothing is reported twice.
fn merged(spans: [Span]) -> List<Span> {
  claim every at: WallTime {
    if is_within(spans, at) { is_within(result, at) }
  }

  sorted = spans.sorted_by(it => it.from)
  var found = List<Span>()
  for done, span in sorted {
    invariant every it in sorted[..done] {
      any wider in found { wider.from <= it.from and it.through <= wider.through }
    }

    invariant every it in sorted[done..] {
      if found.last() is some(last) { last.from <= it.from }
    }

    if found.last() is some(last) and span.from <= last.through {
      found[found.size - 1].through = max(last.through, span.through)
    } else {
      found.push(span)
    }
  }

  found
}

// Makes an edit to one player's own records, which can't change anyone else's verdicts.
pub fn edit_player(edit state: State, player: Id, make_edit: fn(edit State)) -> Report {
  claim identical(state.rules_by_season, (old state).rules_by_season)
  claim identical(state.matches, (old state).matches) and identical(state.teams, (old state).teams)
  claim every effect: Effect {
    if effect.player == player and effect.is_of(old state, state) {
      every it: Appearance {
        effect.is_reported(it, it, state.rulebook(), result.changed_verdicts)
      }
    }
  }

  claim every effect: Effect {
    every appearance: Appearance {
      if effect.player == player
          and effect.is_of(old state, state)
          and effect.is_planned(appearance, state) {
        effect.is_told(appearance, state.rulebook(), result.changed_lineups else [])
      }
    }
  }

  before = copy state
  make_edit(edit state)
  changed_for_player(before, state, state.rulebook(), player)
}

fn changed_for_player(before: State, after: State, rulebook: Rulebook, player: Id) -> Report {
  claim every effect: Effect {
    every it: Appearance {
      if effect.player == player
          and effect.is_of(before, after)
          and is_same_appearance(it, it, before, after) {
        effect.is_reported(it, it, rulebook, result.changed_verdicts)
      }
    }
  }

  claim every effect: Effect {
    every appearance: Appearance {
      if effect.player == player
          and effect.is_of(before, after)
          and effect.is_planned(appearance, after) {
        effect.is_told(appearance, rulebook, result.changed_lineups else [])
      }
    }
  }

  (from, through) = (wall_time.earliest, wall_time.latest)
  verdicts = changed_verdicts(before, after, rulebook, player, [Span { from, through }])
  clubs = own_clubs(before, player, from) + own_clubs(after, player, from)
  appearances = plans.of_players(after, clubs, [player], from).get(player) else []
  lineups = changed_lineups(before, after, rulebook, player, appearances)
  prove every effect: Effect {
    every appearance: Appearance {
      if effect.player == player
          and effect.is_of(before, after)
          and effect.is_planned(appearance, after) {
        effect.is_told(appearance, rulebook, lineups)
      }
    }
  }

  report_of(verdicts.sorted_by(it => it.starts), lineups)
}

fn changed_lineups(
  before: State,
  after: State,
  rulebook: Rulebook,
  player: Id,
  appearances: [Appearance],
) -> List<ChangedVerdict> {
  claim every effect: Effect {
    every appearance in appearances {
      if effect.player == player and effect.is_of(before, after) {
        effect.is_told(appearance, rulebook, result)
      }
    }
  }

  times = appearances.map(appearance => appearance.starts)
  (some(from), some(through)) = (times.min(), times.max()) else return []
  old_career = careers.load(before, rulebook, player, from, through)
  new_career = careers.load(after, rulebook, player, from, through)
  appearances
    .map(appearance => {
      ChangedVerdict {
        player,
        match_id: appearance.match_id,
        team: appearance.team_id,
        starts: appearance.starts,
        was: reasons_in_lineup(old_career, rulebook, appearance),
        now: reasons_in_lineup(new_career, rulebook, appearance),
      }
    })
    .filter(it => it.was != it.now)
}

// A lineup says no more than `not_in_club` of a player who isn't the club's own.
fn reasons_in_lineup(career: Career, rulebook: Rulebook, appearance: Appearance) -> List<Reason> {
  claim are_shown(result, appearance, career, rulebook)

  if not career.player.registration.has_ties_to(appearance.team.club, appearance.starts.date) {
    return [:not_in_club]
  }

  career.reasons(rulebook, appearance.team, appearance.starts)
}

fn changed_verdicts(
  before: State,
  after: State,
  rulebook: Rulebook,
  player: Id,
  spans: [Span],
) -> List<ChangedVerdict> {
  claim every effect: Effect {
    every was: Appearance {
      every now: Appearance {
        if effect.player == player
            and effect.is_of(before, after)
            and is_same_appearance(was, now, before, after)
            and is_within(spans, was.starts)
            and is_within(spans, now.starts) {
          effect.is_reported(was, now, rulebook, result)
        }
      }
    }
  }

  was = violations(before, rulebook, player, spans)
  now = violations(after, rulebook, player, spans)
  changed = differing_keys(was, now).map(key => {
    ChangedVerdict {
      player,
      match_id: key.match_id,
      team: key.team_id,
      starts: after.matches.read(key.match_id, game => game.starts)
        else panic("matches are never removed"),
      was: was.get(key) else [],
      now: now.get(key) else [],
    }
  })

  // Each appearance whose reasons differ has an entry, at the start that its match has now.
  prove every appearance: Appearance {
    key = key_of(appearance)
    if is_in_calendar(appearance, after) and was.get(key) != now.get(key) {
      any it in changed {
        it.player == player
          and it.match_id == appearance.match_id
          and it.team == appearance.team_id
          and it.starts == appearance.starts
          and it.was == (was.get(key) else [])
          and it.now == (now.get(key) else [])
      }
    }
  }

  changed
}

// It has no start, so that an appearance is still the same one after its match has moved.
data AppearanceKey { match_id: Text, team_id: Text }

fn key_of(appearance: Appearance) -> AppearanceKey {
  AppearanceKey { match_id: appearance.match_id, team_id: appearance.team_id }
}

type Violations = Map<AppearanceKey, List<Reason>>

// The player's appearances in these spans that they weren't eligible for.
fn violations(state: State, rulebook: Rulebook, player: Id, spans: [Span]) -> Violations {
  claim every whole: Career {
    every it: Appearance {
      if careers.is_whole_career(whole, state, player)
          and is_in_calendar(it, state)
          and is_within(spans, it.starts) {
        are_reasons_against(result.get(key_of(it)) else [], it, whole, rulebook)
      }
    }
  }

  var found = Violations()
  for done, span in spans {
    invariant every whole: Career {
      every it: Appearance {
        if careers.is_whole_career(whole, state, player) and is_in_calendar(it, state) {
          every reason: Reason {
            (found.get(key_of(it)) else []).has(reason)
              == (is_within(spans[..done], it.starts)
                and counts_against(reason, it, whole, rulebook))
          }
        }
      }
    }

    career = careers.load(state, rulebook, player, span.from, span.through)

    // A match has one start, so no appearance takes another's key.
    prove every whole: Career {
      every it: Appearance {
        if careers.is_whole_career(whole, state, player) and is_in_calendar(it, state) {
          is_only_one(it, career, span.from)
        }
      }
    }

    // Within the span, what was loaded is judged as the whole career is.
    prove every whole: Career {
      every it: Appearance {
        every reason: Reason {
          if careers.is_whole_career(whole, state, player) {
            (span.from <= it.starts and counts_against(reason, it, career, rulebook))
              == (span.from <= it.starts <= span.through
                and counts_against(reason, it, whole, rulebook))
          }
        }
      }
    }

    prove every at: WallTime {
      is_within(spans[..done + 1], at)
        == (is_within(spans[..done], at) or span.from <= at <= span.through)
    }

    add_violations(edit found, career, rulebook, span.from)
  }

  found
}

// Leaves out the appearances before `from`, which were only loaded to count toward bars.
fn add_violations(edit found: Violations, career: Career, rulebook: Rulebook, from: WallTime) {
  claim every it: Appearance {
    if is_only_one(it, career, from) {
      if from <= it.starts and any reason: Reason { counts_against(reason, it, career, rulebook) } {
        are_reasons_against(found.get(key_of(it)) else [], it, career, rulebook)
      } else {
        found.get(key_of(it)) == (old found).get(key_of(it))
      }
    }
  }

  for done, appearance in career.appearances {
    invariant every it: Appearance {
      if is_only_one(it, career, from) {
        if from <= it.starts
            and career.appearances[..done].has(it)
            and not eligibility.is_free(career, rulebook, it.team, it.starts) {
          are_reasons_against(found.get(key_of(it)) else [], it, career, rulebook)
        } else {
          found.get(key_of(it)) == (old found).get(key_of(it))
        }
      }
    }

    if appearance.starts < from { continue }
    reasons = career.reasons(rulebook, appearance.team, appearance.starts)
    if not reasons.is_empty() { found[key_of(appearance)] = reasons }
  }
}

fn differing_keys(was: Violations, now: Violations) -> List<AppearanceKey> {
  claim every key: AppearanceKey { result.has(key) == (was.get(key) != now.get(key)) }

  was.keys().filter(key => was.get(key) != now.get(key))
    + now.keys().filter(key => not was.has(key))
}

// What the claims mean by their terms

// One player's whole career, before an edit and after it.
pub spec data Effect { player: Id, was: Career, now: Career }

pub spec fn Effect.is_of(self, before: State, after: State) -> Bool {
  careers.is_whole_career(@was, before, @player) and careers.is_whole_career(@now, after, @player)
}

// If the appearance's verdict changed, the report has it, with the old reasons and the new.
// `formerly` is the same appearance at the start that its match had before the edit.
pub spec fn Effect.is_reported(
  self,
  formerly: Appearance,
  appearance: Appearance,
  rulebook: Rulebook,
  report: [ChangedVerdict],
) -> Bool {
  is_unchanged = every reason: Reason {
    counts_against(reason, formerly, @was, rulebook)
      == counts_against(reason, appearance, @now, rulebook)
  }

  is_unchanged or any it in report {
    it.player == @player
      and it.match_id == appearance.match_id
      and it.team == appearance.team_id
      and it.starts == appearance.starts
      and are_reasons_against(it.was, formerly, @was, rulebook)
      and are_reasons_against(it.now, appearance, @now, rulebook)
  }
}

// They're for the same team in the same match, as it was before the edit and as it is now.
spec fn is_same_appearance(was: Appearance, now: Appearance, before: State, after: State) -> Bool {
  key_of(was) == key_of(now)
    and is_in_calendar(was, before)
    and is_in_calendar(now, after)
    and was.team == now.team
}

spec fn is_in_calendar(appearance: Appearance, state: State) -> Bool {
  state.matches.row(appearance.match_id)?.starts == appearance.starts
    and state.teams.row(appearance.team_id) == appearance.team
}

// From this time on, the career has no other appearance for that team in that match.
spec fn is_only_one(appearance: Appearance, career: Career, from: WallTime) -> Bool {
  every it in career.appearances {
    if from <= it.starts and key_of(it) == key_of(appearance) { it == appearance }
  }
}

spec fn is_within(spans: [Span], at: WallTime) -> Bool {
  any span in spans { span.from <= at <= span.through }
}

// A match with this start counts toward no bar at that time.
spec fn is_out_of_window(starts: WallTime, at: WallTime, rulebook: Rulebook) -> Bool {
  at <= starts or starts.date.day_number() + rulebook.longest_window() <= at.date.day_number()
}

// These are the old and new start of a match that moved between the two, or that stayed where the
// edit can reach it.
spec fn Starts.bear_on(self, was: WallTime, now: WallTime) -> Bool {
  (was == @early and now == @late)
    or (was == @late and now == @early)
    or (was == now and @early <= now)
}

pub spec fn Effect.is_planned(self, appearance: Appearance, state: State) -> Bool {
  plans.is_indexed(state) and plans.is_planned(state, @player, appearance)
}

// A lineup can be left out if it shows the player as a stranger both times.
spec fn Effect.is_among(self, appearances: [Appearance], appearance: Appearance) -> Bool {
  appearances.has(appearance)
    or not (is_own(@was.player, appearance) or is_own(@now.player, appearance))
}

// If the reasons that the lineup shows changed, the report has the old ones and the new.
pub spec fn Effect.is_told(
  self,
  appearance: Appearance,
  rulebook: Rulebook,
  report: [ChangedVerdict],
) -> Bool {
  is_unchanged = every reason: Reason {
    is_shown(reason, appearance, @was, rulebook) == is_shown(reason, appearance, @now, rulebook)
  }

  is_unchanged or any it in report {
    it.player == @player
      and it.match_id == appearance.match_id
      and it.team == appearance.team_id
      and it.starts == appearance.starts
      and are_shown(it.was, appearance, @was, rulebook)
      and are_shown(it.now, appearance, @now, rulebook)
  }
}

spec fn are_shown(
  reasons: [Reason],
  appearance: Appearance,
  career: Career,
  rulebook: Rulebook,
) -> Bool {
  every reason: Reason {
    reasons.has(reason) == is_shown(reason, appearance, career, rulebook)
  }
}

spec fn is_shown(
  reason: Reason,
  appearance: Appearance,
  career: Career,
  rulebook: Rulebook,
) -> Bool {
  if not is_own(career.player, appearance) { return reason is :not_in_club }
  applies(reason, career, rulebook, appearance.team, appearance.starts)
}

spec fn is_own(player: Player, appearance: Appearance) -> Bool {
  player.registration.has_ties_to(appearance.team.club, appearance.starts.date)
}

// A sheet changes how a player's suspensions are served only if one is with a team in that match.
// A proof doesn't know the order of a team's index, so careers.tests shows that this always holds.
pub spec fn Effect.spares_other_teams(self, game: Match, state: State) -> Bool {
  @was.terms == @now.terms or has_suspension_in(game, @player, state)
}

spec fn are_reasons_against(
  reasons: [Reason],
  appearance: Appearance,
  career: Career,
  rulebook: Rulebook,
) -> Bool {
  every reason: Reason {
    reasons.has(reason) == counts_against(reason, appearance, career, rulebook)
  }
}

// Nothing counts against an appearance that isn't on a sheet.
spec fn counts_against(
  reason: Reason,
  appearance: Appearance,
  career: Career,
  rulebook: Rulebook,
) -> Bool {
  career.appearances.has(appearance)
    and applies(reason, career, rulebook, appearance.team, appearance.starts)
}

spec fn has_suspension_in(game: Match, player: Id, state: State) -> Bool {
  any id: Text {
    state.suspensions.row((player, id)) is some(suspension)
      and (suspension.names(game.home) or suspension.names(game.away))
  }
}

// The two have the same players, and the same sheets but for those at these times.
spec fn differ_only_at(before: State, after: State, edited: Starts) -> Bool {
  identical(before.players, after.players) and every player: Id {
    every it: Appearance {
      it.starts == edited.early
        or it.starts == edited.late
        or is_on_sheet(it, before, player) == is_on_sheet(it, after, player)
    }
  }
}
