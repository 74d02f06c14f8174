// What a club's other lineups may mean for a player. A warning never changes who is eligible.
import json { Json }
import ./eligibility { Appearance, Career }

pub type Kind = clash

pub data Warning is Json { kind: Kind, matches: List<Text> }

// Where a player has played, and where one club plans for them to.
pub type Outlook { career: Career, planned: List<Appearance> }

pub fn Outlook.new(take career: Career, take planned: List<Appearance>) -> Outlook {
  Outlook { career, planned }
}

// Returns the warnings for one of the places where the player is planned.
pub fn Outlook.warnings(self, here: Appearance) -> List<Warning> {
  clashes =
    @planned.filter(it => is_clash(it, here)) + @career.appearances.filter(it => is_clash(it, here))
  [Warning { kind: :clash, matches: match_ids(clashes) }].filter(it => not it.matches.is_empty())
}

const clash_minutes = 90

fn is_clash(other: Appearance, here: Appearance) -> Bool {
  other.starts.minutes_until(here.starts).abs() < clash_minutes
    and other.team.club == here.team.club
    and other.team_id != here.team_id
}

// Each match once, in the order of their starts and then their ids.
fn match_ids(appearances: [Appearance]) -> List<Text> {
  Set.of(appearances.sorted_by(it => (it.starts, it.match_id[..])).map(it => it.match_id)).keys()
}
