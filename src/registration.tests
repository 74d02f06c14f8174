import ./samples { date }

fn license(club: Id, from: Str) -> License { License { club, from: date(from) } }

fn Registration.registered_club(self, day: Str) -> Text? { @license_on(date(day))?.club }

test "a transfer moves a player on its date, even if it's recorded late" {
  moved = Registration(license("gog", "2020-07-01"))
    .with_license(license("kif", "2027-01-01"))
    .with_license(license("ajax", "2024-01-01"))
  expect moved.registered_club("2020-06-30") is none
  expect moved.registered_club(each("2020-07-01", "2023-12-31")) == "gog"
  expect moved.registered_club(each("2024-01-01", "2026-12-31")) == "ajax"
  expect moved.registered_club(each("2027-01-01", "9999-12-31")) == "kif"
}

test "a second license from the same date replaces the first" {
  corrected = Registration(license("gog", "2020-07-01")).with_license(license("kif", "2020-07-01"))
  expect corrected.licenses == [license("kif", "2020-07-01")]
}

test "a player's only license can't be removed" {
  only = Registration(license("gog", "2020-07-01"))
  expect only.without_license(date("2020-07-01")) fails :no_license
}

fn loan(club: Id, from: Str, through: Str) -> Loan {
  Loan { club, from: date(from), through: date(through) }
}

fn lent_to_ajax() -> Registration {
  Registration(license("gog", "2020-07-01")).with_loan(loan("ajax", "2027-02-01", "2027-02-28"))
}

test "a player on loan stays registered at home, but plays only for the borrower" {
  (lent, during) = (lent_to_ajax(), each("2027-02-01", "2027-02-28"))
  expect lent.registered_club(during) == "gog"
  expect lent.plays_for("ajax", date(during)) and not lent.plays_for("gog", date(during))

  outside = date(each("2027-01-31", "2027-03-01"))
  expect lent.plays_for("gog", outside) and not lent.plays_for("ajax", outside)
}

test "loans may follow each other, but can't share a day" {
  lent = lent_to_ajax()
  expect lent.with_loan(loan("kif", "2027-02-28", "2027-03-31")) fails :overlapping_loans
  expect lent.with_loan(loan("kif", "2027-01-01", "2027-02-01")) fails :overlapping_loans
  expect lent.with_loan(loan("kif", "2027-01-01", "2027-12-31")) fails :overlapping_loans
  expect lent.with_loan(loan("kif", "2027-03-01", "2027-03-31")).loans.size == 2
  expect lent.with_loan(loan("kif", "2027-01-01", "2027-01-31")).loans.size == 2
}

test "a loan has one lender throughout, whichever record comes first" {
  lent = lent_to_ajax()
  expect lent.with_loan(loan("kif", "2019-01-01", "2021-01-01")) fails :loan_before_license
  expect lent.with_loan(loan("gog", "2026-01-01", "2026-02-01")) fails :loan_to_own_club
  expect lent.with_license(license("ajax", "2026-01-01")) fails :loan_to_own_club
  expect lent.with_license(license("kif", "2027-02-28")) fails :transfer_during_loan
  expect lent.with_license(license("gog", "2027-02-14")).licenses.size == 2
  expect lent.with_license(license("ajax", "2027-03-01")).licenses.size == 2
}
