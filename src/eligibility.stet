// Whether a player may appear for a team. No verdict is ever stored, so none can be out of date.
import time { Date }
import ./player { Player }
import ./rulebook { Rulebook, Rules, age_in, season_of }
import ./team { Team }
import ./wall_time { WallTime }

// All that a verdict depends on about one player.
pub data Career { player: Player }

pub type Reason =
  | not_in_club
  | no_license
  | wrong_category
  | no_rules
  | too_young
  | too_old
  | transfer_wait

// Returns everything that keeps the player out of a match that starts at this time.
pub fn Career.reasons(self, rulebook: Rulebook, team: Team, at: WallTime) -> List<Reason> {
  claim result.is_empty()
    == (rulebook.rules_for(season_of(at.date)) is some(rules) and may_play(self, rules, team, at))

  Player { person, registration } = @player
  var found = List<Reason>()
  if not registration.plays_for(team.club, at.date) { found.push(:not_in_club) }
  if not registration.is_licensed(at.date) { found.push(:no_license) }
  if not admits(team.category, person.gender) { found.push(:wrong_category) }

  season = season_of(at.date)
  rules = rulebook.rules_for(season) else return found + [:no_rules]
  limits = rules.age_groups.get(team.age_group) else return found + [:no_rules]
  age = age_in(season, person.born)
  if limits.min_age is some(youngest) and age < youngest { found.push(:too_young) }
  if limits.max_age is some(oldest) and age > oldest { found.push(:too_old) }
  if registration.transferred_within(rules.transfer_wait_days, at.date) {
    found.push(:transfer_wait)
  }

  found
}

table admits(category: team.Category, gender: player.Gender) -> Bool {
  :mixed | _       => true
  :women | :female => true
  :men   | :male   => true
  _      | _       => false
}

// The rules as the claims state them, apart from the code that applies them.
spec fn may_play(career: Career, rules: Rules, team: Team, at: WallTime) -> Bool {
  Player { person, registration } = career.player
  shut_out = if person.gender is :male { team.category is :women } else { team.category is :men }
  registration.belongs_to(team.club, at.date)
    and registration.has_valid_license(at.date)
    and registration.has_waited(rules.transfer_wait_days, at.date)
    and not shut_out
    and is_of_age(person.born, rules, team, at.date)
}

spec fn is_of_age(born: Date, rules: Rules, team: Team, date: Date) -> Bool {
  limits = rules.age_groups.get(team.age_group) else return false
  age = date.year - born.year - (if date.month <= 6 { 1 } else { 0 })
  (limits.min_age else age) <= age <= (limits.max_age else age)
}
