// When a player who can't play is expected back. That supposes that every scheduled match is played
// as planned and without them, and that nothing else is recorded.
import time { Date }
import ./eligibility { Career, applies, is_free }
import ./rulebook { Rulebook, Rules, first_day_of, season_of }
import ./suspension { Sentence }
import ./team { Team }
import ./wall_time { WallTime }

part proofs/forecast

// The career as it will be if the calendar holds.
pub fn as_planned(career: Career, sentences: [Sentence]) -> Career {
  Career { ..career, terms: suspension.serve(sentences.map(sentence => sentence.as_planned())) }
}

// Returns the first time from `at` on when the player may play for the team, if there is one.
pub fn earliest_return(career: Career, rulebook: Rulebook, team: Team, at: WallTime) -> WallTime? {
  claim is_earliest(result, career, rulebook, team, at)

  points = turning_points(career, rulebook, team)
  spec all_points = points
  var times = points.filter(point => point > at) + [at]
  prove every later: WallTime {
    if at <= later and is_free(career, rulebook, team, later) {
      any it in times { it <= later and is_free(career, rulebook, team, it) }
    }
  } by {
    free_from_a_turning_point(career, rulebook, team, all_points, at, later)
  }

  spec unsorted = times
  times.sort()
  times.dedup()
  prove every it in times { unsorted.has(it) }
  prove every it in times { at <= it }
  prove every it in unsorted { times.has(it) }
  prove every j in 0..times.size {
    every i in 0..j { times[i] <= times[j] }
  }

  first = times.find_where(point => career.reasons(rulebook, team, point).is_empty())
  prove every i in 0..times.size {
    if is_free(career, rulebook, team, times[i]) { first is some(found) and found <= i }
  }

  prove every it in unsorted {
    if is_free(career, rulebook, team, it) { first is some(found) and times[found] <= it }
  }

  times[try first]
}

// Every time at which something may stop keeping the player out. A new Reason needs its times here.
// Those past the year 9999 are left out, since no match can be scheduled then.
fn turning_points(career: Career, rulebook: Rulebook, team: Team) -> List<WallTime> {
  claim has_every_turn(result, career, rulebook, team)

  registration = career.player.registration
  licensed = registration.licenses.map(license => some(license.from))
  lent = registration.loans.map(loan => some(loan.from))
  returned = registration.loans.map(loan => loan.through.plus_days(1))

  // It's simpler to try each edition's numbers than to work out which will be in force.
  new_rules = rulebook.editions.map(edition => first_day_of(edition.season))
  by_rules = rulebook.editions.flat_map(edition => days_set_by(edition.rules, career, team))

  days = licensed + lent + returned + new_rules + by_rules
  prove every date: Date {
    if is_turning_day(date, career, rulebook, team) { days.has(date) }
  }

  last_served = career.terms.filter_map(term => term.last_match()?.next_minute())
  days.filter_map(day => WallTime { date: try day }) + last_served
}

fn days_set_by(rules: Rules, career: Career, team: Team) -> List<Date?> {
  claim every date: Date {
    if is_set_by(rules, date, career, team) { result.has(date) }
  }

  window = rules.stronger_team_bar.within_days
  var days = career.player.registration.licenses.map(
    it => it.from.plus_days(rules.transfer_wait_days)
  ) + career.appearances.map(it => it.starts.date.plus_days(window))
  if rules.age_groups.get(team.age_group)?.min_age is some(min_age) {
    days.push(first_day_of(career.player.person.born.year + min_age))
  }

  days
}

// What the claims mean by their terms

// `back` is the first minute from `at` on when no rule keeps the player out, or none if there's
// none.
pub spec fn is_earliest(
  back: WallTime?,
  career: Career,
  rulebook: Rulebook,
  team: Team,
  at: WallTime,
) -> Bool {
  is_never_sooner = every other: WallTime {
    if at <= other and is_free(career, rulebook, team, other) { back is some(it) and it <= other }
  }

  first = back else return is_never_sooner
  at <= first and is_free(career, rulebook, team, first) and is_never_sooner
}
