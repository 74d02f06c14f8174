// Whether a player may appear for a team. No verdict is ever stored, so none can be out of date.
import time { Date }
import ./player { Player }
import ./rulebook { Bar, Rulebook, Rules, age_in, first_day_of, season_of }
import ./suspension { Term }
import ./team { Team }
import ./wall_time { WallTime }

part proofs/eligibility

pub data Appearance { match_id: Text, team_id: Text, team: Team, starts: WallTime }

// All that a verdict depends on about one player.
pub data Career { player: Player, appearances: List<Appearance> = [], terms: List<Term> = [] }

pub type Reason =
  | not_in_club
  | no_license
  | wrong_category
  | suspended
  | no_rules
  | too_young
  | too_old
  | transfer_wait
  | played_for_stronger_team

// Returns everything that keeps the player out of a match that starts at this time.
pub fn Career.reasons(self, rulebook: Rulebook, team: Team, at: WallTime) -> List<Reason> {
  claim result.is_empty()
    == (rulebook.rules_for(season_of(at.date)) is some(rules) and may_play(self, rules, team, at))
  claim result.is_empty() == is_free(self, rulebook, team, at)
  claim every reason: Reason {
    result.has(reason) == applies(reason, self, rulebook, team, at)
  }

  Player { person, registration } = @player
  var found = List<Reason>()
  if not registration.plays_for(team.club, at.date) { found.push(:not_in_club) }
  if not registration.is_licensed(at.date) { found.push(:no_license) }
  if not admits(team.category, person.gender) { found.push(:wrong_category) }
  if @terms.any(term => term.matches_left(at) > 0) { found.push(:suspended) }

  season = season_of(at.date)
  rules = rulebook.rules_for(season) else return found + [:no_rules]
  limits = rules.age_groups.get(team.age_group) else return found + [:no_rules]
  age = age_in(season, person.born)
  if limits.is_too_young(age) { found.push(:too_young) }
  if limits.is_too_old(age) { found.push(:too_old) }
  if registration.transferred_within(rules.transfer_wait_days, at.date) {
    found.push(:transfer_wait)
  }

  if @is_barred(rules.stronger_team_bar, team, at) { found.push(:played_for_stronger_team) }

  found
}

// Whether the team is one for this player at this time, even if something else keeps them out.
// That goes by club, category and age alone, so it needs no career.
pub fn can_be_picked(player: Player, rulebook: Rulebook, team: Team, at: WallTime) -> Bool {
  claim result == could_be_picked(player, rulebook, team, at)

  Player { person, registration } = player
  if not registration.plays_for(team.club, at.date) { return false }
  if not admits(team.category, person.gender) { return false }

  // Without rules for the age group, nobody is too young or too old for it.
  season = season_of(at.date)
  rules = rulebook.rules_for(season) else return true
  limits = rules.age_groups.get(team.age_group) else return true
  age = age_in(season, person.born)
  not limits.is_too_young(age) and not limits.is_too_old(age)
}

// The next time at which a player who can't be picked for the team may become one who can: when a
// season, a license or a loan begins, or a loan ends. Returns none if they've left its club for
// good.
pub fn next_chance(player: Player, team: Team, at: WallTime) -> WallTime? {
  claim if result is some(next) { at < next }

  // Skipping to it passes over no match that they could be picked for.
  claim every rulebook: Rulebook {
    every later: WallTime {
      if at <= later and could_be_picked(player, rulebook, team, later) {
        could_be_picked(player, rulebook, team, at) or (result is some(next) and next <= later)
      }
    }
  }

  registration = player.registration
  if not registration.has_ties_to(team.club, at.date) { return none }
  days = registration.licenses.map(license => license.from)
    + registration.loans.map(loan => loan.from)
    + registration.loans.filter_map(loan => loan.through.plus_days(1))
    + [season_of(at.date) + 1].filter_map(season => first_day_of(season))
  first = days.filter(day => day > at.date).min()
  prove every later: WallTime {
    if at <= later and not (first is some(day) and day <= later.date) {
      is_picked_alike(player, at, later)
    }
  } by {
    prove every day in days { not at.date < day <= later.date }
    picked_alike_between(player, at, later)
  }

  WallTime { date: try first }
}

// An appearance counts whether or not the player was eligible for it.
fn Career.is_barred(self, bar: Bar, team: Team, at: WallTime) -> Bool {
  claim result == (stronger_matches(self, bar, team, at) >= bar.matches)

  // Nobody is barred for good, or by a match that comes later.
  claim if result {
    any it in @appearances {
      it.starts < at and at.date.day_number() < it.starts.date.day_number() + bar.within_days
    }
  }

  @appearances.count(it => it.counts_toward(bar, team, at)) >= bar.matches
}

// Whether it counts toward barring the player from this team's match at this time.
pub fn Appearance.counts_toward(self, bar: Bar, team: Team, at: WallTime) -> Bool {
  claim result == counts_toward_bar(self, bar, team, at)

  @starts < at
    and time.days_between(@starts.date, at.date) < bar.within_days
    and @team.is_stronger_than(team)
}

// The bar that applies to this team's match at this time. There's none where `no_rules` applies.
pub fn bar_for(rulebook: Rulebook, team: Team, at: WallTime) -> Bar? {
  claim every career: Career {
    applies(:played_for_stronger_team, career, rulebook, team, at)
      == (result is some(bar) and stronger_matches(career, bar, team, at) >= bar.matches)
  }

  rules = try rulebook.rules_for(season_of(at.date))
  if rules.age_groups.has(team.age_group) { rules.stronger_team_bar } else { none }
}

table admits(category: team.Category, gender: player.Gender) -> Bool {
  :mixed | _       => true
  :women | :female => true
  :men   | :male   => true
  _      | _       => false
}

// The rules as the claims state them, apart from the code that applies them.
spec fn may_play(career: Career, rules: Rules, team: Team, at: WallTime) -> Bool {
  Player { person, registration } = career.player
  registration.belongs_to(team.club, at.date)
    and registration.has_valid_license(at.date)
    and registration.has_waited(rules.transfer_wait_days, at.date)
    and not is_shut_out(person, team)
    and not is_suspended(career.terms, at)
    and is_of_age(person.born, rules, team, at.date)
    and stronger_matches(career, rules.stronger_team_bar, team, at)
      < rules.stronger_team_bar.matches
}

// Without rules for the team's age group, the reasons that depend on the rules aren't given.
pub spec fn applies(
  reason: Reason,
  career: Career,
  rulebook: Rulebook,
  team: Team,
  at: WallTime,
) -> Bool {
  Player { person, registration } = career.player
  match reason {
    :not_in_club => return not registration.belongs_to(team.club, at.date)
    :no_license => return not registration.has_valid_license(at.date)
    :wrong_category => return is_shut_out(person, team)
    :suspended => return is_suspended(career.terms, at)
    else => {}
  }

  rules = rulebook.rules_for(season_of(at.date)) else return reason is :no_rules
  limits = rules.age_groups.get(team.age_group) else return reason is :no_rules
  (age, bar) = (age_on(person.born, at.date), rules.stronger_team_bar)
  match reason {
    :too_young => age < (limits.min_age else age)
    :too_old => age > (limits.max_age else age)
    :transfer_wait => not registration.has_waited(rules.transfer_wait_days, at.date)
    :played_for_stronger_team => stronger_matches(career, bar, team, at) >= bar.matches
    else => false
  }
}

pub spec fn is_free(career: Career, rulebook: Rulebook, team: Team, at: WallTime) -> Bool {
  every reason: Reason { not applies(reason, career, rulebook, team, at) }
}

// A match is only one that the player misses if they could have been picked for it.
pub spec fn could_be_picked(player: Player, rulebook: Rulebook, team: Team, at: WallTime) -> Bool {
  career = Career { player }
  not applies(:not_in_club, career, rulebook, team, at)
    and not applies(:wrong_category, career, rulebook, team, at)
    and not applies(:too_young, career, rulebook, team, at)
    and not applies(:too_old, career, rulebook, team, at)
}

spec fn is_picked_alike(player: Player, one: WallTime, other: WallTime) -> Bool {
  every rulebook: Rulebook {
    every team: Team {
      could_be_picked(player, rulebook, team, one) == could_be_picked(player, rulebook, team, other)
    }
  }
}

spec fn is_shut_out(person: player.Person, team: Team) -> Bool {
  if person.gender is :male { team.category is :women } else { team.category is :men }
}

pub spec fn is_suspended(terms: [Term], at: WallTime) -> Bool {
  any term in terms { term.suspension.starts <= at and not is_served_by(term, at) }
}

pub spec fn stronger_matches(career: Career, bar: Bar, team: Team, at: WallTime) -> Int {
  career.appearances.count(it => counts_toward_bar(it, bar, team, at))
}

pub spec fn counts_toward_bar(appearance: Appearance, bar: Bar, team: Team, at: WallTime) -> Bool {
  first_day = at.date.day_number() - bar.within_days + 1
  appearance.team.rank < team.rank
    and appearance.team.club == team.club
    and appearance.team.age_group == team.age_group
    and appearance.team.category == team.category
    and first_day <= appearance.starts.date.day_number()
    and appearance.starts < at
}

spec fn is_of_age(born: Date, rules: Rules, team: Team, date: Date) -> Bool {
  limits = rules.age_groups.get(team.age_group) else return false
  age = age_on(born, date)
  (limits.min_age else age) <= age <= (limits.max_age else age)
}

spec fn age_on(born: Date, date: Date) -> Int {
  date.year - born.year - (if date.month <= 6 { 1 } else { 0 })
}

spec fn is_served_by(term: Term, at: WallTime) -> Bool {
  term.served.count(it => it.starts < at) >= term.suspension.matches
}

pub spec fn are_judged_alike(one: Career, other: Career, rulebook: Rulebook, at: WallTime) -> Bool {
  every team: Team {
    every reason: Reason {
      applies(reason, one, rulebook, team, at) == applies(reason, other, rulebook, team, at)
    }
  }
}
