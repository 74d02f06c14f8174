import ./samples { date }

expect season_of(date("2027-06-30")) == 2026
expect season_of(date("2027-07-01")) == 2027
expect age_in(2026, date("2012-01-01")) == 14 and age_in(2026, date("2012-12-31")) == 14

fn edition(season: time.Year, group: Id) -> Edition {
  Edition {
    season,
    rules: Rules { ..samples.standard_rules(), age_groups: Map.of_pairs([(group, AgeLimits {})]) },
  }
}

test "a season's rules hold until they're replaced, and never for an earlier season" {
  rulebook = Rulebook { editions: [edition(2020, "u14"), edition(2025, "u15")] }
  expect rulebook.rules_for(2019) is none
  expect rulebook.rules_for(each(2020, 2024)) is some(earlier) and earlier.age_groups.has("u14")
  expect rulebook.rules_for(each(2025, 9999)) is some(later) and later.age_groups.has("u15")
}
