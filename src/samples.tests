// Short ways to write values in the tests.
import time
import ./names { Id }
import ./player { Person, Player }
import ./registration { License, Registration }

pub fn date(text: Str) -> time.Date { time.Date.read(text) else panic("that isn't a date") }

// A woman who was born in 2000, and has been licensed with this club since 2020.
pub fn player(club: Id) -> Player {
  Player {
    person: Person { name: "Ida", born: date("2000-05-05"), gender: :female },
    registration: Registration(License { club, from: date("2020-07-01") }),
  }
}
