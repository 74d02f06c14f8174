import ./registration { License, Loan }
import ./samples { at, date, rulebook_of, standard_rules, team_of }

const saturday = "2027-03-06T14:00"

fn ida() -> Career { Career { player: samples.player("gog") } }

fn Career.verdict(self, team: Team, starts: Str = saturday) -> List<Reason> {
  @reasons(rulebook_of(standard_rules()), team, at(starts))
}

fn Career.add_license(edit self, license: License) {
  @player.registration = @player.registration.with_license(license)
}

test "a licensed player may play for her own club, and for no other" {
  expect ida().verdict(team_of("gog")) == []
  expect ida().verdict(team_of("ajax")) == [:not_in_club]
  expect ida().verdict(team_of("gog"), "2020-06-30T14:00") == [:not_in_club, :no_license]
}

test "a renewal doesn't cover the days when the license had lapsed" {
  var career = ida()
  career.add_license(License {
    club: "gog",
    from: date("2026-07-01"),
    valid_through: date("2026-12-31"),
  })

  career.add_license(License { club: "gog", from: date("2027-02-01") })
  expect career.verdict(team_of("gog"), each("2026-12-31T23:59", "2027-02-01T00:00")) == []
  expect career.verdict(team_of("gog"), each("2027-01-01T00:00", "2027-01-31T23:59"))
    == [:no_license]
}

test "neither a renewal nor a loan shortens the wait after a transfer" {
  var career = ida()
  career.add_license(License { club: "ajax", from: date("2027-03-01") })
  career.add_license(License { club: "ajax", from: date("2027-03-02") })
  expect career.verdict(team_of("gog"), "2027-02-28T14:00") == []
  expect career.verdict(team_of("ajax"), "2027-03-14T23:59") == [:transfer_wait]
  expect career.verdict(team_of("ajax"), "2027-03-15T00:00") == []

  loan = Loan { club: "gog", from: date("2027-03-03"), through: date("2027-04-01") }
  career.player.registration = career.player.registration.with_loan(loan)
  expect career.verdict(team_of("gog")) == [:transfer_wait]
}

test "a year group moves up when the season changes, and not on a birthday" {
  var career = ida()
  career.player.person.born = date(each("2012-01-01", "2012-12-31"))
  expect career.verdict(team_of("gog", age_group: "u15"), "2027-06-30T14:00") == []
  expect career.verdict(team_of("gog", age_group: "u15"), "2027-07-01T14:00") == [:too_old]
  expect career.verdict(team_of("gog"), "2028-06-30T14:00") == [:too_young]
  expect career.verdict(team_of("gog"), "2028-07-01T14:00") == []
}

test "a woman may play for a mixed team, but not for a men's team" {
  expect ida().verdict(Team { ..team_of("gog"), category: :mixed }) == []
  expect ida().verdict(Team { ..team_of("gog"), category: :men }) == [:wrong_category]
}

test "nobody is cleared where there are no rules" {
  expect ida().verdict(team_of("gog", age_group: "u16")) == [:no_rules]
  expect ida().reasons(Rulebook { editions: [] }, team_of("gog"), at(saturday)) == [:no_rules]
}

fn after_playing(team: Team, starts: [Str]) -> Career {
  appearances = starts.map(it => Appearance { match_id: it, team_id: "t", team, starts: at(it) })
  Career { ..ida(), appearances }
}

test "two matches for a stronger team bar the weaker ones, until the first is three weeks old" {
  career = after_playing(team_of("gog", 2), ["2027-02-20T14:00", "2027-02-27T14:00"])
  third = team_of("gog", 3)
  expect career.verdict(third, each("2027-02-27T12:00", "2027-03-13T00:00")) == []
  expect career.verdict(third, each("2027-02-27T16:00", "2027-03-12T23:59"))
    == [:played_for_stronger_team]
  expect career.verdict(team_of("gog", each(1, 2))) == []
}

test "matches for another club, age group or category bar nothing" {
  other =
    each(team_of("ajax"), team_of("gog", 1, "u15"), Team { ..team_of("gog"), category: :mixed })
  career = after_playing(other, ["2027-02-20T14:00", "2027-02-27T14:00"])
  expect career.verdict(team_of("gog", 2)) == []
}
