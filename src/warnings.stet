// What a club's other lineups and overdue sheets may mean for a player. A warning never changes who
// is eligible.
import json { Json }
import ./eligibility { Appearance, Career, applies, bar_for, counts_toward_bar, stronger_matches }
import ./rulebook { Bar, Rulebook }
import ./wall_time { WallTime }

// A player's warnings are sent in this order.
pub type Kind = may_be_barred | would_bar | clash | sheet_missing

pub data Warning is Json { kind: Kind, matches: List<Text> }

// A planned match that the player isn't barred from, but would be if they played wherever they're
// planned.
data Risk { appearance: Appearance, bar: Bar }

// Where a player has played, where one club plans for them to, and where they may have. It gives
// the warnings for matches that start at `from` or later.
pub type Outlook {
  career: Career,
  planned: List<Appearance>,
  // The club's teams in matches that have begun, with neither a sheet nor a lineup to say who
  // played.
  unreported: Frozen<List<Appearance>>,
  rulebook: Frozen<Rulebook>,
  from: WallTime,
  risks: List<Risk>,
}
  // Wherever the plans could bar a player who isn't barred yet, there's a risk.
  claim every here in @planned {
    if is_warnable(@career, here, @from)
        and bar_for(@rulebook.value, here.team, here.starts) is some(bar)
        and stronger_matches(@career, bar, here.team, here.starts) < bar.matches {
      cannot_bar(@career, @planned, bar, here) or any risk in @risks { risk.appearance == here }
    }
  }
  claim every risk in @risks { has_cause(@planned, risk.bar, risk.appearance) }

// The club's players share `unreported` and `rulebook`.
pub fn Outlook.new(
  take career: Career,
  take planned: List<Appearance>,
  take unreported: Frozen<List<Appearance>>,
  take rulebook: Frozen<Rulebook>,
  from: WallTime,
) -> Outlook {
  claim identical(result.career, career) and result.planned == planned
  claim result.unreported.value == unreported.value
  claim identical(result.rulebook.value, rulebook.value) and result.from == from

  risks = planned.filter_map(here => {
    // A player who has left the club is only told that, and so can't be warned of a bar.
    is_own = career.player.registration.has_ties_to(here.team.club, here.starts.date)
    if here.starts < from or not is_own { return none }
    bar = try bar_for(rulebook.value, here.team, here.starts)
    if reaches_bar_with(career, planned, bar, here) { Risk { appearance: here, bar } } else { none }
  })

  Outlook { career, planned, unreported, rulebook, from, risks }
}

// Whether the player is below the bar here, but would reach it by making all of these appearances.
fn reaches_bar_with(career: Career, possible: [Appearance], bar: Bar, here: Appearance) -> Bool {
  claim if result { has_cause(possible, bar, here) }
  claim if not result and stronger_matches(career, bar, here.team, here.starts) < bar.matches {
    cannot_bar(career, possible, bar, here)
  }

  played = career.appearances.count(it => it.counts_toward(bar, here.team, here.starts))
  if played >= bar.matches { return false }

  // A player can be in both of a match's lineups, but only on one side of its sheet.
  var counted = Set<Text>()
  for done, it in possible {
    invariant played + counted.size < bar.matches
    invariant every other in possible[..done] {
      if counts_toward_bar(other, bar, here.team, here.starts) { counted.has(other.match_id) }
    }

    if it.counts_toward(bar, here.team, here.starts) { counted.add(it.match_id) }
    if played + counted.size >= bar.matches { return true }
  }

  prove every sheets: List<Appearance> {
    if keep_to(sheets, possible) {
      sheets.count(it => counts_toward_bar(it, bar, here.team, here.starts)) <= counted.size
    }
  } by {
    pigeonhole(
      sheets.filter(it => counts_toward_bar(it, bar, here.team, here.starts)),
      it => it.match_id,
      counted.keys(),
    )
  }

  false
}

// Returns the warnings for one of the places where the player is planned.
pub fn Outlook.warnings(self, here: Appearance) -> List<Warning> {
  claim every kind: Kind {
    every id: Text {
      names(result, kind, id) == @causes(kind, here).any(it => it.match_id == id)
    }
  }

  // A clash names just the matches for the club's other teams that start within 89 minutes.
  claim every id: Text {
    names(result, :clash, id)
      == ((any it in @planned { it.match_id == id and are_at_once(it, here) })
        or (any it in @career.appearances { it.match_id == id and are_at_once(it, here) }))
  }

  Kind.all
    .map(kind => Warning { kind, matches: match_ids(@causes(kind, here)) })
    .filter(warning => not warning.matches.is_empty())
}

// The appearances, planned, made or possible, whose matches a warning names.
fn Outlook.causes(self, kind: Kind, here: Appearance) -> List<Appearance> {
  match kind {
    :may_be_barred => @plans_that_bar(here)
    :would_bar => @plans_barred_by(here)
    :clash => @clashes(here)
    :sheet_missing => @unreported_that_bar(here)
  }
}

// The planned matches that count toward the bar here, if they'd bar the player.
fn Outlook.plans_that_bar(self, here: Appearance) -> List<Appearance> {
  claim result.is_empty() == not @is_at_risk(here)

  risk = @risks.first_where(it => it.appearance == here) else return []
  @planned.filter(it => it.counts_toward(risk.bar, here.team, here.starts))
}

// The later planned matches that are at risk from a bar that this one counts toward.
fn Outlook.plans_barred_by(self, here: Appearance) -> List<Appearance> {
  @risks
    .filter(it => here.counts_toward(it.bar, it.appearance.team, it.appearance.starts))
    .map(it => it.appearance)
}

fn Outlook.clashes(self, here: Appearance) -> List<Appearance> {
  claim every it: Appearance {
    result.has(it) == ((@planned.has(it) or @career.appearances.has(it)) and are_at_once(it, here))
  }

  @planned.filter(it => is_clash(it, here)) + @career.appearances.filter(it => is_clash(it, here))
}

// The unreported matches that count toward the bar here, if it takes them as well as the planned
// ones to bar the player.
fn Outlook.unreported_that_bar(self, here: Appearance) -> List<Appearance> {
  claim if result.is_empty()
      and not @is_at_risk(here)
      and bar_for(@rulebook.value, here.team, here.starts) is some(bar)
      and cannot_bar(@career, @planned, bar, here) {
    cannot_bar(@career, @planned + @unreported.value, bar, here)
  }

  if @is_at_risk(here) { return [] }
  bar = bar_for(@rulebook.value, here.team, here.starts) else return []
  counting = @unreported.filter(it => it.counts_toward(bar, here.team, here.starts))

  // Leaving out the other unreported matches changes no count.
  prove every sheets: List<Appearance> {
    counted = sheets.filter(it => counts_toward_bar(it, bar, here.team, here.starts))
    if keep_to(sheets, @planned + @unreported.value) {
      keep_to(counted, @planned + counting)
        and counted.count(it => counts_toward_bar(it, bar, here.team, here.starts))
          == sheets.count(it => counts_toward_bar(it, bar, here.team, here.starts))
    }
  }

  if counting.is_empty() { return [] }
  if reaches_bar_with(@career, @planned + counting, bar, here) { counting } else { [] }
}

fn Outlook.is_at_risk(self, here: Appearance) -> Bool { @risks.any(it => it.appearance == here) }

const clash_minutes = 90

fn is_clash(other: Appearance, here: Appearance) -> Bool {
  claim result == are_at_once(other, here)

  other.starts.minutes_until(here.starts).abs() < clash_minutes
    and other.team.club == here.team.club
    and other.team_id != here.team_id
}

// Each match once, in the order of their starts and then their ids.
fn match_ids(appearances: [Appearance]) -> List<Text> {
  claim every id: Text { result.has(id) == appearances.any(it => it.match_id == id) }

  Set.of(appearances.sorted_by(it => (it.starts, it.match_id[..])).map(it => it.match_id)).keys()
}

// One of the club's own players is planned here, isn't barred, and isn't warned that they may be.
// `later` is their career once these `sheets` have come in.
pub proof fn no_bar_comes_unannounced(
  outlook: Outlook,
  here: Appearance,
  sheets: List<Appearance>,
  later: Career,
) {
  require outlook.planned.has(here), is_warnable(outlook.career, here, outlook.from)
  require not is_barred(outlook.career, outlook.rulebook.value, here)
  require outlook.warnings(here).all(it => it.kind is not :may_be_barred)
  require later.appearances == outlook.career.appearances + sheets

  // No sheets that keep to the lineups can bar them.
  claim if keep_to(sheets, outlook.planned) { not is_barred(later, outlook.rulebook.value, here) }

  // If they aren't warned of a missing sheet either, nor can having played in unreported matches.
  claim if outlook.warnings(here).all(it => it.kind is not :sheet_missing)
      and keep_to(sheets, outlook.planned + outlook.unreported.value) {
    not is_barred(later, outlook.rulebook.value, here)
  }

  if bar_for(outlook.rulebook.value, here.team, here.starts) is some(bar) {
    a_cause_is_warned_of(outlook, :may_be_barred, here)
    a_cause_is_warned_of(outlook, :sheet_missing, here)
    prove cannot_bar(outlook.career, outlook.planned, bar, here)
    count_join(
      outlook.career.appearances,
      sheets,
      it => counts_toward_bar(it, bar, here.team, here.starts),
    )
  }
}

proof fn a_cause_is_warned_of(outlook: Outlook, kind: Kind, here: Appearance) {
  claim outlook.causes(kind, here).is_empty() or outlook.warnings(here).any(it => it.kind == kind)

  // The warning names the first cause.
  causes = outlook.causes(kind, here)
  if causes.size > 0 {
    prove names(outlook.warnings(here), kind, causes[0].match_id)
  }
}

// What the claims mean by their terms

// The player is one of the club's own, and the match isn't before those that were asked about.
spec fn is_warnable(career: Career, here: Appearance, from: WallTime) -> Bool {
  from <= here.starts and career.player.registration.has_ties_to(here.team.club, here.starts.date)
}

spec fn is_barred(career: Career, rulebook: Rulebook, here: Appearance) -> Bool {
  applies(:played_for_stronger_team, career, rulebook, here.team, here.starts)
}

// Each of these appearances was planned, and no two are in one match.
pub spec fn keep_to(sheets: [Appearance], planned: [Appearance]) -> Bool {
  sheets.all_distinct(it => it.match_id) and every it in sheets { planned.has(it) }
}

// The player stays below the bar, whichever of these they turn out to have played in.
spec fn cannot_bar(career: Career, possible: [Appearance], bar: Bar, here: Appearance) -> Bool {
  already = stronger_matches(career, bar, here.team, here.starts)
  already < bar.matches and every sheets: List<Appearance> {
    if keep_to(sheets, possible) {
      already + sheets.count(it => counts_toward_bar(it, bar, here.team, here.starts)) < bar.matches
    }
  }
}

spec fn has_cause(planned: [Appearance], bar: Bar, appearance: Appearance) -> Bool {
  any it in planned {
    counts_toward_bar(it, bar, appearance.team, appearance.starts)
  }
}

spec fn names(warnings: [Warning], kind: Kind, match_id: Text) -> Bool {
  any it in warnings { it.kind == kind and it.matches.has(match_id) }
}

spec fn are_at_once(one: Appearance, other: Appearance) -> Bool {
  one.team.club == other.team.club
    and one.team_id != other.team_id
    and -90 < minute_number(one.starts) - minute_number(other.starts) < 90
}

spec fn minute_number(at: WallTime) -> Int { at.date.day_number() * 1440 + at.minute }
