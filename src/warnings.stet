// What a club's other lineups and overdue sheets may mean for a player. A warning never changes who
// is eligible.
import json { Json }
import ./eligibility { Appearance, Career, applies, counts_toward_bar, stronger_matches }
import ./rulebook { Bar, Rulebook }
import ./wall_time { WallTime }

// A player's warnings are sent in this order.
pub type Kind = may_be_barred | would_bar | clash | sheet_missing

pub data Warning is Json { kind: Kind, matches: List<Text> }

// A planned match that the player isn't barred from, but would be if they played wherever they're
// planned.
data Risk { appearance: Appearance, bar: Bar }

// Where a player has played, where one club plans for them to, and where they may have.
pub type Outlook {
  career: Career,
  planned: List<Appearance>,
  // The club's teams in matches that have begun, with neither a sheet nor a lineup to say who
  // played.
  unreported: Frozen<List<Appearance>>,
  risks: List<Risk>,
}

// It gives the warnings for matches that start at `from` or later.
pub fn Outlook.new(
  take career: Career,
  take planned: List<Appearance>,
  take unreported: Frozen<List<Appearance>>,
  rulebook: Rulebook,
  from: WallTime,
) -> Outlook {
  claim identical(result.career, career) and result.planned == planned
  claim result.unreported.value == unreported.value
  claim every appearance in planned {
    if from <= appearance.starts
        and career.player.registration.has_ties_to(appearance.team.club, appearance.starts.date)
        and eligibility.bar_for(rulebook, appearance.team, appearance.starts) is some(bar)
        and may_be_barred(career, planned, bar, appearance) {
      any risk in result.risks { risk.appearance == appearance }
    }
  }

  claim every risk in result.risks { has_cause(planned, risk.bar, risk.appearance) }

  risks = planned.filter_map(appearance => {
    // A player who has left the club is only told that, and so can't be warned of a bar.
    is_own = career.player.registration.has_ties_to(appearance.team.club, appearance.starts.date)
    if appearance.starts < from or not is_own { return none }
    bar = try eligibility.bar_for(rulebook, appearance.team, appearance.starts)
    if may_be_barred(career, planned, bar, appearance) { Risk { appearance, bar } } else { none }
  })

  Outlook { career, planned, unreported, risks }
}

fn may_be_barred(career: Career, planned: [Appearance], bar: Bar, appearance: Appearance) -> Bool {
  claim if result { has_cause(planned, bar, appearance) }
  claim every sheets: List<Appearance> {
    already = stronger_matches(career, bar, appearance.team, appearance.starts)
    if not result and already < bar.matches and keep_to(sheets, planned) {
      already + sheets.count(it => counts_toward_bar(it, bar, appearance.team, appearance.starts))
        < bar.matches
    }
  }

  played = career.appearances.count(it => it.counts_toward(bar, appearance.team, appearance.starts))
  if played >= bar.matches { return false }

  // A player can be in both of a match's lineups, but only on one appearance of its sheet.
  var counted = Set<Text>()
  for done, it in planned {
    invariant played + counted.size < bar.matches
    invariant every other in planned[..done] {
      if counts_toward_bar(other, bar, appearance.team, appearance.starts) {
        counted.has(other.match_id)
      }
    }

    if it.counts_toward(bar, appearance.team, appearance.starts) { counted.add(it.match_id) }
    if played + counted.size >= bar.matches { return true }
  }

  prove every sheets: List<Appearance> {
    if keep_to(sheets, planned) {
      sheets.count(it => counts_toward_bar(it, bar, appearance.team, appearance.starts))
        <= counted.size
    }
  } by {
    pigeonhole(
      sheets.filter(it => counts_toward_bar(it, bar, appearance.team, appearance.starts)),
      it => it.match_id,
      counted.keys(),
    )
  }

  false
}

// Returns the warnings for one of the places where the player is planned.
pub fn Outlook.warnings(self, rulebook: Rulebook, here: Appearance) -> List<Warning> {
  claim every kind: Kind {
    every id: Text {
      names(result, kind, id) == @causes(kind, rulebook, here).any(it => it.match_id == id)
    }
  }

  // A clash names just the matches for the club's other teams that start within 89 minutes.
  claim every id: Text {
    names(result, :clash, id)
      == ((any it in @planned { it.match_id == id and are_at_once(it, here) })
        or (any it in @career.appearances { it.match_id == id and are_at_once(it, here) }))
  }

  Kind.all
    .map(kind => Warning { kind, matches: match_ids(@causes(kind, rulebook, here)) })
    .filter(warning => not warning.matches.is_empty())
}

// The appearances, planned, made or possible, whose matches a warning names.
fn Outlook.causes(self, kind: Kind, rulebook: Rulebook, here: Appearance) -> List<Appearance> {
  claim if kind is :clash {
    every it: Appearance {
      result.has(it)
        == ((@planned.has(it) or @career.appearances.has(it)) and are_at_once(it, here))
    }
  }

  claim if kind is :may_be_barred
      and @risks.any(risk => risk.appearance == here)
      and result.is_empty() {
    any risk in @risks {
      risk.appearance == here and not has_cause(@planned, risk.bar, here)
    }
  }

  claim if kind is :sheet_missing
      and not @risks.any(risk => risk.appearance == here)
      and eligibility.bar_for(rulebook, here.team, here.starts) is some(bar) {
    if result.is_empty() and cannot_bar(@career, @planned, bar, here) {
      cannot_bar(@career, @planned + @unreported.value, bar, here)
    }
  }

  match kind {
    :may_be_barred => {
      risk = @risks.first_where(it => it.appearance == here) else return []
      @planned.filter(it => it.counts_toward(risk.bar, here.team, here.starts))
    }
    :would_bar => @risks
      .filter(it => here.counts_toward(it.bar, it.appearance.team, it.appearance.starts))
      .map(it => it.appearance)
    :clash => @planned.filter(it => is_clash(it, here))
      + @career.appearances.filter(it => is_clash(it, here))
    :sheet_missing => {
      if @risks.any(it => it.appearance == here) { return [] }
      bar = eligibility.bar_for(rulebook, here.team, here.starts) else return []
      @missing_sheets(bar, here)
    }
  }
}

// The unreported matches that count toward the bar, if they'd bar the player together with the
// planned ones.
fn Outlook.missing_sheets(self, bar: Bar, here: Appearance) -> List<Appearance> {
  claim if result.is_empty() and cannot_bar(@career, @planned, bar, here) {
    cannot_bar(@career, @planned + @unreported.value, bar, here)
  }

  missing = @unreported.filter(it => it.counts_toward(bar, here.team, here.starts))

  // Leaving out the other unreported matches changes no count.
  prove every sheets: List<Appearance> {
    counted = sheets.filter(it => counts_toward_bar(it, bar, here.team, here.starts))
    if keep_to(sheets, @planned + @unreported.value) {
      keep_to(counted, @planned + missing)
        and counted.count(it => counts_toward_bar(it, bar, here.team, here.starts))
          == sheets.count(it => counts_toward_bar(it, bar, here.team, here.starts))
    }
  }

  would_bar = not missing.is_empty() and may_be_barred(@career, @planned + missing, bar, here)
  if would_bar { missing } else { [] }
}

const clash_minutes = 90

fn is_clash(other: Appearance, here: Appearance) -> Bool {
  claim result == are_at_once(other, here)

  other.starts.minutes_until(here.starts).abs() < clash_minutes
    and other.team.club == here.team.club
    and other.team_id != here.team_id
}

// Each match once, in the order of their starts and then their ids.
fn match_ids(appearances: [Appearance]) -> List<Text> {
  claim every id: Text { result.has(id) == appearances.any(it => it.match_id == id) }

  Set.of(appearances.sorted_by(it => (it.starts, it.match_id[..])).map(it => it.match_id)).keys()
}

// If one of the club's own players isn't barred, and isn't warned that they may be, then no sheets
// that keep to the lineups can bar them.
pub proof fn no_bar_comes_unannounced(
  career: Career,
  planned: List<Appearance>,
  unreported: Frozen<List<Appearance>>,
  rulebook: Rulebook,
  from: WallTime,
  here: Appearance,
  sheets: List<Appearance>,
  later: Career,
) {
  require planned.has(here), from <= here.starts
  require career.player.registration.has_ties_to(here.team.club, here.starts.date)
  require not applies(:played_for_stronger_team, career, rulebook, here.team, here.starts)
  require Outlook(career, planned, unreported, rulebook, from)
    .warnings(rulebook, here)
    .all(it => it.kind is not :may_be_barred)
  require keep_to(sheets, planned), later.appearances == career.appearances + sheets

  claim not applies(:played_for_stronger_team, later, rulebook, here.team, here.starts)

  if eligibility.bar_for(rulebook, here.team, here.starts) is some(bar) {
    // A risk here would have a planned match as its cause, and the warning would name that.
    outlook = Outlook(career, planned, unreported, rulebook, from)
    causes = outlook.causes(:may_be_barred, rulebook, here)
    if causes.size > 0 {
      prove names(outlook.warnings(rulebook, here), :may_be_barred, causes[0].match_id)
    }

    prove not may_be_barred(career, planned, bar, here)
    count_join(career.appearances, sheets, it => counts_toward_bar(it, bar, here.team, here.starts))
  }
}

// If they aren't warned of a missing sheet either, then nor can having played in unreported
// matches.
pub proof fn no_missing_sheet_hides_a_bar(
  career: Career,
  planned: List<Appearance>,
  unreported: Frozen<List<Appearance>>,
  rulebook: Rulebook,
  from: WallTime,
  here: Appearance,
  sheets: List<Appearance>,
  later: Career,
) {
  require planned.has(here), from <= here.starts
  require career.player.registration.has_ties_to(here.team.club, here.starts.date)
  require not applies(:played_for_stronger_team, career, rulebook, here.team, here.starts)
  require Outlook(career, planned, unreported, rulebook, from)
    .warnings(rulebook, here)
    .all(it => it.kind is not :may_be_barred | :sheet_missing)
  require keep_to(sheets, planned + unreported.value),
    later.appearances == career.appearances + sheets

  claim not applies(:played_for_stronger_team, later, rulebook, here.team, here.starts)

  if eligibility.bar_for(rulebook, here.team, here.starts) is some(bar) {
    // Either warning would name its first cause, so neither has one.
    outlook = Outlook(career, planned, unreported, rulebook, from)
    at_risk = outlook.causes(:may_be_barred, rulebook, here)
    if at_risk.size > 0 {
      prove names(outlook.warnings(rulebook, here), :may_be_barred, at_risk[0].match_id)
    }

    causes = outlook.causes(:sheet_missing, rulebook, here)
    if causes.size > 0 {
      prove names(outlook.warnings(rulebook, here), :sheet_missing, causes[0].match_id)
    }

    prove not may_be_barred(career, planned, bar, here)
    prove cannot_bar(career, planned + unreported.value, bar, here)
  }
}

// What the claims mean by their terms

// Each of these appearances was planned, and no two are in one match.
pub spec fn keep_to(sheets: [Appearance], planned: [Appearance]) -> Bool {
  sheets.all_distinct(it => it.match_id) and every it in sheets { planned.has(it) }
}

// The player stays below the bar, whichever of these they turn out to have played in.
spec fn cannot_bar(career: Career, possible: [Appearance], bar: Bar, here: Appearance) -> Bool {
  already = stronger_matches(career, bar, here.team, here.starts)
  already < bar.matches and every sheets: List<Appearance> {
    if keep_to(sheets, possible) {
      already + sheets.count(it => counts_toward_bar(it, bar, here.team, here.starts)) < bar.matches
    }
  }
}

spec fn has_cause(planned: [Appearance], bar: Bar, appearance: Appearance) -> Bool {
  any it in planned {
    counts_toward_bar(it, bar, appearance.team, appearance.starts)
  }
}

spec fn names(warnings: [Warning], kind: Kind, match_id: Text) -> Bool {
  any it in warnings { it.kind == kind and it.matches.has(match_id) }
}

spec fn are_at_once(one: Appearance, other: Appearance) -> Bool {
  one.team.club == other.team.club
    and one.team_id != other.team_id
    and -90 < minute_number(one.starts) - minute_number(other.starts) < 90
}

spec fn minute_number(at: WallTime) -> Int { at.date.day_number() * 1440 + at.minute }
