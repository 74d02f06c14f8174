// A club's team, and how it ranks against the club's others.
import json { Json }
import ./names { Id, Name }

pub type Category = women | men | mixed

// A club's first team has rank 1, its second team has rank 2, and so on.
pub type Rank = Int where 1 <= it

pub data Team is Json { club: Id, name: Name, age_group: Id, category: Category, rank: Rank }

pub fn Team.is_stronger_than(self, other: Team) -> Bool {
  @club == other.club
    and @age_group == other.age_group
    and @category == other.category
    and @rank < other.rank
}
