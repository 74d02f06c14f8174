// The rules that the registrar sets. They're kept by season, so that next year's rules don't change
// this year's verdicts.
import json { Json }
import time
import ./names { Id }

// A season runs from 1 July to 30 June, and is named by the year in which it begins.
pub fn season_of(date: time.Date) -> Int {
  claim result * 12 + 7 <= date.year * 12 + date.month <= (result + 1) * 12 + 6

  if date.month >= 7 { date.year } else { date.year - 1 }
}

pub fn first_day_of(season: Int) -> time.Date? { time.Date.of(season, 7, 1) }

// The age that a player reaches in the year in which the season begins. A whole year group so moves
// up together, and nobody outgrows their team in the middle of a season.
pub fn age_in(season: Int, born: time.Date) -> Int { season - born.year }

pub type Age = Int where 0 <= it <= 150

pub data AgeLimits is Json { min_age: Age? = none, max_age: Age? = none }
  where (min_age else 0) <= (max_age else 150), "min_age can't be above max_age"

pub fn AgeLimits.is_too_young(self, age: Int) -> Bool { @min_age is some(least) and age < least }
pub fn AgeLimits.is_too_old(self, age: Int) -> Bool { @max_age is some(most) and age > most }

pub type MatchCount = Int where 1 <= it <= 10_000  // more than any career has

// A player is barred from a team while they've played this many matches for the club's stronger
// teams within this many days, of which the day of the match is the last.
pub data Bar is Json { matches: MatchCount, within_days: Size }

// Every verdict reads as far back as any season's bar looks, so one long bar slows them all. This
// isn't a limit of Bar's own, since rules that were stored with more still have to open.
pub const max_within_days = 365

pub data Rules is Json {
  age_groups: Map<Id, AgeLimits>,
  // A transferred player may play this many days after their new license begins.
  transfer_wait_days: Size,
  stronger_team_bar: Bar,
}

// A season's rules stay in force until a later season has its own.
pub data Edition is Json { season: time.Year, rules: Rules }

pub data Rulebook is Json { editions: List<Edition> }
  where every i in 1..editions.size { editions[i - 1].season < editions[i].season }

// Returns none for a season before the first that has rules.
pub fn Rulebook.rules_for(self, season: Int) -> read Rules? {
  claim (result is none) == @editions.all(edition => edition.season > season)
  claim every i in 0..@editions.size {
    is_replaced = i + 1 < @editions.size and @editions[i + 1].season <= season
    if @editions[i].season <= season and not is_replaced {
      result is some(rules) and identical(rules, @editions[i].rules)
    }
  }

  edition = try @editions.last_where(edition => edition.season <= season)
  edition.rules
}

// How many days back any season's bar can look.
pub fn Rulebook.longest_window(self) -> Size {
  claim @editions.all(edition => edition.rules.stronger_team_bar.within_days <= result)

  @editions.map(edition => edition.rules.stronger_team_bar.within_days).max() else 0
}
