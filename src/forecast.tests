import ./eligibility { Appearance }
import ./registration { License, Loan }
import ./rulebook { Edition }
import ./samples { at, date, rulebook_of, standard_rules, team_of }

fn ida() -> Career { Career { player: samples.player("gog") } }

// When she's back for a team that asks on 6 March.
fn back(career: Career, team: Team, rulebook: Rulebook = rulebook_of(standard_rules())) -> Text {
  earliest_return(career, rulebook, team, at("2027-03-06T14:00")).map(it => "{it}") else "never"
}

fn barred() -> Career {
  appearances = ["2027-02-14T14:00", "2027-02-20T14:00", "2027-02-27T14:00"].map(starts => {
    Appearance { match_id: starts, team_id: "gog-1", team: team_of("gog"), starts: at(starts) }
  })

  Career { ..ida(), appearances }
}

test "a bar ends when too few matches are recent" {
  expect back(barred(), team_of("gog", 2)) == "2027-03-13T00:00"
}

test "a player is only back once nothing at all keeps her out" {
  var career = barred()
  loan = Loan { club: "ajax", from: date("2027-03-10"), through: date("2027-03-31") }
  career.player.registration = career.player.registration.with_loan(loan)
  expect back(career, team_of("gog", 2)) == "2027-04-01T00:00"
  expect back(career, team_of("ajax")) == "2027-03-10T00:00"
}

test "next season's rules can shorten a wait" {
  var career = ida()
  transfer = License { club: "ajax", from: date("2027-03-01") }
  career.player.registration = career.player.registration.with_license(transfer)
  expect back(career, team_of("ajax")) == "2027-03-15T00:00"
  expect back(career, team_of("gog")) == "never"

  strict = Edition {
    season: 2026,
    rules: Rules { ..standard_rules(), transfer_wait_days: 1 << 56 },
  }

  expect back(career, team_of("ajax"), Rulebook { editions: [strict] }) == "never"
  editions = [strict, Edition { season: 2027, rules: standard_rules() }]
  expect back(career, team_of("ajax"), Rulebook { editions: copy editions }) == "2027-07-01T00:00"
}

test "a player grows into an age group, but never back into one" {
  var career = ida()
  career.player.person.born = date("2014-04-04")
  expect back(career, team_of("gog")) == "2030-07-01T00:00"
  expect back(ida(), team_of("gog", 1, "u15")) == "never"
}
