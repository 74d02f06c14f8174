// When two careers get the same verdict.
part of eligibility

// A verdict depends on no match that's later, or further back than the longest window.
pub proof fn only_recent_matches_matter(
  one: Career,
  other: Career,
  rulebook: Rulebook,
  at: WallTime,
) {
  require identical(one.player, other.player)
  require is_suspended(one.terms, at) == is_suspended(other.terms, at)
  require one.appearances.all_distinct(it => it), other.appearances.all_distinct(it => it)
  require every it: Appearance {
    if it.starts < at
        and at.date.day_number() < it.starts.date.day_number() + rulebook.longest_window() {
      one.appearances.has(it) == other.appearances.has(it)
    }
  }

  claim are_judged_alike(one, other, rulebook, at)

  if rulebook.rules_for(season_of(at.date)) is some(rules) {
    bar = rules.stronger_team_bar
    prove every team: Team {
      stronger_matches(one, bar, team, at) == stronger_matches(other, bar, team, at)
    } by {
      counts_agree(one.appearances, other.appearances, it => counts_toward_bar(it, bar, team, at))
    }
  }
}

proof fn counts_agree(one: [Appearance], other: [Appearance], counts: fn(Appearance) -> Bool) {
  require one.all_distinct(it => it), other.all_distinct(it => it)
  require every it in one {
    if counts(it) { other.has(it) }
  }

  require every it in other {
    if counts(it) { one.has(it) }
  }

  claim one.count(counts) == other.count(counts)

  pigeonhole(one.filter(counts), it => it, other.filter(counts))
  pigeonhole(other.filter(counts), it => it, one.filter(counts))
}

pub proof fn alike_with_other_terms(
  one: Career,
  other: Career,
  terms: List<Term>,
  rulebook: Rulebook,
  team: Team,
  at: WallTime,
) {
  require are_judged_alike(one, other, rulebook, at)
  claim is_free(Career { ..one, terms }, rulebook, team, at)
    == is_free(Career { ..other, terms }, rulebook, team, at)
}

// Who can be picked stays the same while no season, license or loan begins, and no loan ends.
proof fn picked_alike_between(player: Player, early: WallTime, late: WallTime) {
  require early <= late
  require every it in player.registration.licenses { not early.date < it.from <= late.date }
  require every it in player.registration.loans { not early.date < it.from <= late.date }
  require every it in player.registration.loans {
    if it.through.plus_days(1) is some(date) { not early.date < date <= late.date }
  }

  require if first_day_of(season_of(early.date) + 1) is some(date) {
    not early.date < date <= late.date
  }

  claim is_picked_alike(player, early, late)

  registration = player.registration
  (first, last) = (early.date.day_number(), late.date.day_number())
  prove every it in registration.loans {
    if it.through.plus_days(1) is some(date) { not first < date.day_number() <= last }
  }

  // So the player has the same club on both dates, and the same age under the same rules.
  prove every it in registration.loans { not early.date <= it.through < late.date }
  prove season_of(early.date) == season_of(late.date)
}
