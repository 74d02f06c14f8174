// Which club a player belongs to on each date.
import json { Json }
import time { Date }
import server/store
import ./names { Id }

// A license registers a player to its club until their next one begins. The next is a renewal if
// it's with the same club, and otherwise a transfer. After `valid_through` the player is still
// registered, but may not play.
pub data License is Json { club: Id, from: Date, valid_through: Date? = none }
  where from <= (valid_through else from), "valid_through can't be before from"

// `club` is the borrower. The lender is the club that the player is registered to.
pub data Loan is Json { club: Id, from: Date, through: Date } where from <= through

pub type Registration { pub readonly licenses: List<License>, pub readonly loans: List<Loan> = [] }
  claim @licenses.size > 0
  // allow(slow-guard): a career has a few dozen licenses, and only the registrar adds them.
  claim are_in_order(@licenses)
  // allow(slow-guard): the same goes for loans.
  claim are_apart(@loans)

pub Registration is store.Row, Equal

pub type Conflict =
  | no_license
  | overlapping_loans
  | loan_before_license
  | loan_to_own_club
  | transfer_during_loan

pub fn Registration.new(first: License) -> Registration { Registration { licenses: [first] } }

// Adds a license, in place of any that begins on the same date.
pub fn Registration.with_license(self, license: License) -> Registration {
  earlier = @licenses.filter(other => other.from < license.from)
  later = @licenses.filter(other => other.from > license.from)
  checked(earlier + [license] + later, @loans)
}

pub fn Registration.without_license(self, from: Date) -> Registration {
  checked(@licenses.filter(license => license.from != from), @loans)
}

// Adds a loan, in place of any that begins on the same date.
pub fn Registration.with_loan(self, loan: Loan) -> Registration {
  earlier = @loans.filter(other => other.from < loan.from)
  later = @loans.filter(other => other.from > loan.from)
  if earlier.any(other => other.through >= loan.from)
      or later.any(other => other.from <= loan.through) {
    fail Conflict.overlapping_loans
  }

  checked(@licenses, earlier + [loan] + later)
}

pub fn Registration.without_loan(self, from: Date) -> Registration {
  checked(@licenses, @loans.filter(loan => loan.from != from))
}

// Every edit ends here, since a change to the licenses can leave a loan without its lender.
fn checked(take licenses: List<License>, take loans: List<Loan>) -> Registration {
  proved require are_in_order(licenses) and are_apart(loans)

  if licenses.is_empty() { fail Conflict.no_license }
  registration = Registration { licenses, loans }
  for loan in registration.loans { registration.check_lender(loan) }

  registration
}

fn Registration.check_lender(self, loan: Loan) {
  lender = @license_on(loan.from)?.club else fail Conflict.loan_before_license
  if lender == loan.club { fail Conflict.loan_to_own_club }
  if @licenses.any(it => loan.from < it.from <= loan.through and it.club != lender) {
    fail Conflict.transfer_during_loan
  }
}

// Returns none before the player's first license.
pub fn Registration.license_on(self, date: Date) -> read License? {
  // From their first license on, a player is registered to exactly one club.
  claim (result is none) == (date < @licenses[0].from)
  claim every club: Text {
    @is_registered_to(club, date) == (result is some(it) and it.club == club)
  }

  @licenses.last_where(license => license.from <= date)
}

pub fn Registration.plays_for(self, club: Str, date: Date) -> Bool {
  claim result == @belongs_to(club, date)

  if @loans.first_where(loan => loan.from <= date <= loan.through) is some(loan) {
    return loan.club == club
  }

  @license_on(date) is some(license) and license.club == club
}

// Every club that the player has a license or a loan with, on any date.
pub fn Registration.clubs(self) -> List<Id> {
  claim every club: Id {
    result.has(club) == (@licenses.any(it => it.club == club) or @loans.any(it => it.club == club))
  }

  Set.of(@licenses.map(license => license.club) + @loans.map(loan => loan.club)).keys()
}

// Whether the player is registered or lent to the club on this date or any later one.
pub fn Registration.has_ties_to(self, club: Str, from: Date) -> Bool {
  claim every date: Date {
    if from <= date and @belongs_to(club, date) { result }
  }

  (@license_on(from) is some(current) and current.club == club)
    or @licenses.any(license => license.club == club and from < license.from)
    or @loans.any(loan => loan.club == club and from <= loan.through)
}

pub fn Registration.is_licensed(self, date: Date) -> Bool {
  claim result == @has_valid_license(date)

  @license_on(date) is some(license) and date <= (license.valid_through else date)
}

// Whether the date is one of the first `days` days after a change of club.
pub fn Registration.transferred_within(self, days: Int, date: Date) -> Bool {
  claim result == not @has_waited(days, date)

  for i in 1..@licenses.size {
    is_transfer = @licenses[i].club != @licenses[i - 1].club
    if is_transfer and 0 <= time.days_between(@licenses[i].from, date) < days { return true }
  }

  false
}

// What the claims mean by their terms

// A license is in force once it has begun, until a later one begins.
pub spec fn Registration.is_in_force(self, license: License, date: Date) -> Bool {
  license.from <= date and every other in @licenses { not license.from < other.from <= date }
}

pub spec fn Registration.is_registered_to(self, club: Str, date: Date) -> Bool {
  any license in @licenses { license.club == club and @is_in_force(license, date) }
}

// A player on loan belongs to the borrower, and any other to the club that they're registered to.
pub spec fn Registration.belongs_to(self, club: Str, date: Date) -> Bool {
  is_lent_here = any loan in @loans { loan.club == club and loan.from <= date <= loan.through }
  is_at_home = every loan in @loans { date < loan.from or loan.through < date }
  is_lent_here or (is_at_home and @is_registered_to(club, date))
}

pub spec fn Registration.has_valid_license(self, date: Date) -> Bool {
  any license in @licenses {
    @is_in_force(license, date) and not (license.valid_through is some(last) and last < date)
  }
}

// Every license that began in the last `days` days was the player's first, or a renewal.
pub spec fn Registration.has_waited(self, days: Int, date: Date) -> Bool {
  every i in 1..@licenses.size {
    began = @licenses[i].from.day_number()
    if began <= date.day_number() < began + days { @licenses[i].club == @licenses[i - 1].club }
  }
}

pub proof fn never_two_clubs(registration: Registration, one: Text, other: Text, date: Date) {
  require registration.plays_for(one, date) and registration.plays_for(other, date)

  claim one == other
}

spec fn are_in_order(licenses: [License]) -> Bool {
  every later in 0..licenses.size {
    every earlier in 0..later { licenses[earlier].from < licenses[later].from }
  }
}

spec fn are_apart(loans: [Loan]) -> Bool {
  every later in 0..loans.size {
    every earlier in 0..later { loans[earlier].through < loans[later].from }
  }
}
