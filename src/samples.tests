// Short ways to write values in the tests.
import time
import ./names { Id }
import ./player { Person, Player }
import ./registration { License, Registration }
import ./rulebook { AgeLimits, Bar, Edition, Rulebook, Rules }
import ./team { Rank, Team }
import ./wall_time { WallTime }

pub fn date(text: Str) -> time.Date { time.Date.read(text) else panic("that isn't a date") }

// A woman who was born in 2000, and has been licensed with this club since 2020.
pub fn player(club: Id) -> Player {
  Player {
    person: Person { name: "Ida", born: date("2000-05-05"), gender: :female },
    registration: Registration(License { club, from: date("2020-07-01") }),
  }
}

pub fn at(text: Str) -> WallTime { WallTime.read(text) else panic("that isn't a time") }

pub fn team_of(club: Id, rank: Rank = 1, age_group: Id = "senior") -> Team {
  Team { club, name: "Women {rank}", age_group, category: :women, rank }
}

pub fn standard_rules() -> Rules {
  var age_groups = Map<Id, AgeLimits>()
  age_groups["u15"] = AgeLimits { max_age: 14 }
  age_groups["u17"] = AgeLimits { max_age: 16 }
  age_groups["senior"] = AgeLimits { min_age: 16 }
  Rules {
    age_groups,
    transfer_wait_days: 14,
    stronger_team_bar: Bar { matches: 2, within_days: 21 },
  }
}

pub fn rulebook_of(rules: Rules) -> Rulebook {
  Rulebook { editions: [Edition { season: 2019, rules }] }
}
