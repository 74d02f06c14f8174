// When a player who can't play is expected back. That supposes that every scheduled match is played
// as planned and without them, and that nothing else is recorded.
import time { Date }
import ./eligibility { Career }
import ./rulebook { Rulebook, Rules, first_day_of }
import ./suspension { Sentence }
import ./team { Team }
import ./wall_time { WallTime }

// The career as it will be if the calendar holds.
pub fn as_planned(career: Career, sentences: [Sentence]) -> Career {
  Career { ..career, terms: suspension.serve(sentences.map(sentence => sentence.as_planned())) }
}

// Returns the first time from `at` on when the player may play for the team, if there is one.
pub fn earliest_return(career: Career, rulebook: Rulebook, team: Team, at: WallTime) -> WallTime? {
  var times = turning_points(career, rulebook, team).filter(point => point > at) + [at]
  times.sort()
  times.dedup()
  copy times.first_where(point => career.reasons(rulebook, team, point).is_empty())
}

// Every time at which something may stop keeping the player out. A new Reason needs its times here.
// Those past the year 9999 are left out, since no match can be scheduled then.
fn turning_points(career: Career, rulebook: Rulebook, team: Team) -> List<WallTime> {
  registration = career.player.registration
  var days = List<Date?>()
  for license in registration.licenses { days.push(license.from) }
  for loan in registration.loans { days.extend([loan.from, loan.through.plus_days(1)]) }

  // It's simpler to try each edition's numbers than to work out which will be in force.
  for edition in rulebook.editions {
    days.push(first_day_of(edition.season))
    days.append(days_set_by(edition.rules, career, team))
  }

  last_served = career.terms.filter_map(term => term.served.last()?.starts.next_minute())
  days.filter_map(day => WallTime { date: try day }) + last_served
}

fn days_set_by(rules: Rules, career: Career, team: Team) -> List<Date?> {
  var days = List<Date?>()
  for license in career.player.registration.licenses {
    days.push(license.from.plus_days(rules.transfer_wait_days))
  }

  for appearance in career.appearances {
    days.push(appearance.starts.date.plus_days(rules.stronger_team_bar.within_days))
  }

  if rules.age_groups.get(team.age_group)?.min_age is some(min_age) {
    days.push(first_day_of(career.player.person.born.year + min_age))
  }

  days
}
