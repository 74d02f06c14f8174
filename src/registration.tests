import ./samples { date }

fn license(club: Id, from: Str) -> License { License { club, from: date(from) } }

fn Registration.registered_club(self, day: Str) -> Text? { @license_on(date(day))?.club }

test "a transfer moves a player on its date, even if it's recorded late" {
  moved = Registration(license("gog", "2020-07-01"))
    .with_license(license("kif", "2027-01-01"))
    .with_license(license("ajax", "2024-01-01"))
  expect moved.registered_club("2020-06-30") is none
  expect moved.registered_club(each("2020-07-01", "2023-12-31")) == "gog"
  expect moved.registered_club(each("2024-01-01", "2026-12-31")) == "ajax"
  expect moved.registered_club(each("2027-01-01", "9999-12-31")) == "kif"
}

test "a second license from the same date replaces the first" {
  corrected = Registration(license("gog", "2020-07-01")).with_license(license("kif", "2020-07-01"))
  expect corrected.licenses == [license("kif", "2020-07-01")]
}

test "a player's only license can't be removed" {
  only = Registration(license("gog", "2020-07-01"))
  expect only.without_license(date("2020-07-01")) fails :no_license
}
