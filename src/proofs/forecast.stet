// Why the earliest return is always at one of the turning points.
part of forecast

spec fn has_every_turn(points: [WallTime], career: Career, rulebook: Rulebook, team: Team) -> Bool {
  has_days = every date: Date {
    if is_turning_day(date, career, rulebook, team) { points.has(WallTime { date }) }
  }

  has_days and every term in career.terms {
    if term.last_match() is some(last) and last.next_minute() is some(next) { points.has(next) }
  }
}

spec fn is_turning_day(date: Date, career: Career, rulebook: Rulebook, team: Team) -> Bool {
  registration = career.player.registration
  (any it in registration.licenses { it.from == date })
    or (any it in registration.loans { it.from == date or it.through.plus_days(1) == date })
    or (any it in rulebook.editions {
      first_day_of(it.season) == date or is_set_by(it.rules, date, career, team)
    })
}

spec fn is_set_by(rules: Rules, date: Date, career: Career, team: Team) -> Bool {
  (any it in career.player.registration.licenses {
    it.from.plus_days(rules.transfer_wait_days) == date
  })
    or (any it in career.appearances {
      it.starts.date.plus_days(rules.stronger_team_bar.within_days) == date
    })
    or (rules.age_groups.get(team.age_group)?.min_age is some(min_age)
      and first_day_of(career.player.person.born.year + min_age) == date)
}

// A player who's free at `later` has been so since the last turning point, or else since `at`.
proof fn free_from_a_turning_point(
  career: Career,
  rulebook: Rulebook,
  team: Team,
  points: [WallTime],
  at: WallTime,
  later: WallTime,
) {
  require has_every_turn(points, career, rulebook, team)
  require at <= later, is_free(career, rulebook, team, later)
  claim is_free(career, rulebook, team, at)
    or any it in points { at < it <= later and is_free(career, rulebook, team, it) }

  latest = points.filter(it => at < it <= later).max() else at
  nothing_frees_between(career, rulebook, team, points, latest, later)
}

// Without a turning point in between, a reason that applies at `early` still applies at `late`. The
// steps go through the reasons in turn.
proof fn nothing_frees_between(
  career: Career,
  rulebook: Rulebook,
  team: Team,
  points: [WallTime],
  early: WallTime,
  late: WallTime,
) {
  require has_every_turn(points, career, rulebook, team)
  require early <= late, every it in points { not early < it <= late }
  require is_free(career, rulebook, team, late)
  claim is_free(career, rulebook, team, early)

  registration = career.player.registration
  (first, last) = (early.date.day_number(), late.date.day_number())
  prove every date: Date {
    if is_turning_day(date, career, rulebook, team) { not early.date < date <= late.date }
  }

  prove every date: Date {
    if is_turning_day(date, career, rulebook, team) { not first < date.day_number() <= last }
  }

  prove every it in registration.licenses { not early.date < it.from <= late.date }
  prove every it in registration.loans { not early.date < it.from <= late.date }
  prove every it in registration.loans {
    if it.through.plus_days(1) is some(date) { not first < date.day_number() <= last }
  }

  prove not applies(:not_in_club, career, rulebook, team, early)
  prove not applies(:no_license, career, rulebook, team, early)
  prove not applies(:wrong_category, career, rulebook, team, late)
  prove not applies(:suspended, career, rulebook, team, late)

  prove not applies(:suspended, career, rulebook, team, early)
  prove every it in rulebook.editions {
    if first_day_of(it.season) is some(date) { not early.date < date <= late.date }
  }

  prove every it in rulebook.editions {
    not season_of(early.date) < it.season <= season_of(late.date)
  }

  prove not applies(:no_rules, career, rulebook, team, late)
  if rulebook.rules_for(season_of(late.date)) is some(rules) {
    prove rulebook.rules_for(season_of(early.date)) is some(same) and identical(same, rules)
    prove every date: Date {
      if is_set_by(rules, date, career, team) { is_turning_day(date, career, rulebook, team) }
    }

    prove every it in registration.licenses {
      if it.from.plus_days(rules.transfer_wait_days) is some(date) {
        not first < date.day_number() <= last
      }
    }

    prove not applies(:transfer_wait, career, rulebook, team, early)
    prove every it in career.appearances {
      if it.starts.date.plus_days(rules.stronger_team_bar.within_days) is some(date) {
        not first < date.day_number() <= last
      }
    }

    prove every it in career.appearances {
      not first < it.starts.date.day_number() + rules.stronger_team_bar.within_days <= last
    }

    // So no match has dropped out of the bar's window.
    prove not applies(:played_for_stronger_team, career, rulebook, team, early)

    // Nor has the player come of age.
    prove if rules.age_groups.get(team.age_group)?.min_age is some(min_age)
        and first_day_of(career.player.person.born.year + min_age) is some(date) {
      not early.date < date <= late.date
    }
  }
}
