// Which club a player belongs to on each date.
import json { Json }
import time { Date }
import server/store
import ./names { Id }

// A license registers a player to its club until their next one begins. The next is a renewal if
// it's with the same club, and otherwise a transfer. After `valid_through` the player is still
// registered, but may not play.
pub data License is Json { club: Id, from: Date, valid_through: Date? = none }
  where from <= (valid_through else from), "valid_through can't be before from"

pub type Registration { pub readonly licenses: List<License> }
  claim @licenses.size > 0
  // allow(slow-guard): a career has a few dozen licenses, and only the registrar adds them.
  claim are_in_order(@licenses)

pub Registration is store.Row, Equal

pub type Conflict = no_license

pub fn Registration.new(first: License) -> Registration { Registration { licenses: [first] } }

// Every edit goes through here, so an edit that's refused changes nothing.
fn checked(take licenses: List<License>) -> Registration {
  proved require are_in_order(licenses)

  if licenses.is_empty() { fail Conflict.no_license }
  Registration { licenses }
}

// Adds a license, in place of any that begins on the same date.
pub fn Registration.with_license(self, license: License) -> Registration {
  earlier = @licenses.filter(other => other.from < license.from)
  later = @licenses.filter(other => other.from > license.from)
  checked(earlier + [license] + later)
}

pub fn Registration.without_license(self, from: Date) -> Registration {
  checked(@licenses.filter(license => license.from != from))
}

// Returns none before the player's first license.
pub fn Registration.license_on(self, date: Date) -> read License? {
  // From their first license on, a player is registered to exactly one club.
  claim (result is none) == (date < @licenses[0].from)
  claim every club: Text {
    @is_registered_to(club, date) == (result is some(it) and it.club == club)
  }

  @licenses.last_where(license => license.from <= date)
}

// A license is in force once it has begun, until a later one begins.
pub spec fn Registration.is_in_force(self, license: License, date: Date) -> Bool {
  license.from <= date and every other in @licenses { not license.from < other.from <= date }
}

pub spec fn Registration.is_registered_to(self, club: Str, date: Date) -> Bool {
  any license in @licenses { license.club == club and @is_in_force(license, date) }
}

spec fn are_in_order(licenses: [License]) -> Bool {
  every later in 0..licenses.size {
    every earlier in 0..later { licenses[earlier].from < licenses[later].from }
  }
}
