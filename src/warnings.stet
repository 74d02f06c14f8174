// What a club's other lineups may mean for a player. A warning never changes who is eligible.
import json { Json }
import ./eligibility { Appearance, Career }
import ./rulebook { Bar, Rulebook }
import ./wall_time { WallTime }

// A player's warnings are sent in this order.
pub type Kind = may_be_barred | would_bar | clash

pub data Warning is Json { kind: Kind, matches: List<Text> }

// A planned match that the player isn't barred from, but would be if they played wherever they're
// planned.
data Risk { side: Appearance, bar: Bar }

// Where a player has played, and where one club plans for them to.
pub type Outlook { career: Career, planned: List<Appearance>, risks: List<Risk> }

// It gives the warnings for matches that start at `from` or later.
pub fn Outlook.new(
  take career: Career,
  take planned: List<Appearance>,
  rulebook: Rulebook,
  from: WallTime,
) -> Outlook {
  risks = planned.filter_map(side => {
    // A player who has left the club is only told that, and so can't be warned of a bar.
    is_own = career.player.registration.has_ties_to(side.team.club, side.starts.date)
    if side.starts < from or not is_own { return none }
    bar = try eligibility.bar_for(rulebook, side.team, side.starts)
    if may_be_barred(career, planned, bar, side) { Risk { side, bar } } else { none }
  })

  Outlook { career, planned, risks }
}

fn may_be_barred(career: Career, planned: [Appearance], bar: Bar, side: Appearance) -> Bool {
  played = career.appearances.count(it => it.counts_toward(bar, side.team, side.starts))
  if played >= bar.matches { return false }

  // A player can be in both of a match's lineups, but only on one side of its sheet.
  var counted = Set<Text>()
  for it in planned {
    if it.counts_toward(bar, side.team, side.starts) { counted.add(it.match_id) }
    if played + counted.size >= bar.matches { return true }
  }

  false
}

// Returns the warnings for one of the places where the player is planned.
pub fn Outlook.warnings(self, here: Appearance) -> List<Warning> {
  Kind.all
    .map(kind => Warning { kind, matches: match_ids(@causes(kind, here)) })
    .filter(warning => not warning.matches.is_empty())
}

// The appearances, planned or made, whose matches a warning names.
fn Outlook.causes(self, kind: Kind, here: Appearance) -> List<Appearance> {
  match kind {
    :may_be_barred => {
      risk = @risks.first_where(it => it.side == here) else return []
      @planned.filter(it => it.counts_toward(risk.bar, here.team, here.starts))
    }
    :would_bar => @risks
      .filter(it => here.counts_toward(it.bar, it.side.team, it.side.starts))
      .map(it => it.side)
    :clash => @planned.filter(it => is_clash(it, here))
      + @career.appearances.filter(it => is_clash(it, here))
  }
}

const clash_minutes = 90

fn is_clash(other: Appearance, here: Appearance) -> Bool {
  other.starts.minutes_until(here.starts).abs() < clash_minutes
    and other.team.club == here.team.club
    and other.team_id != here.team_id
}

// Each match once, in the order of their starts and then their ids.
fn match_ids(appearances: [Appearance]) -> List<Text> {
  Set.of(appearances.sorted_by(it => (it.starts, it.match_id[..])).map(it => it.match_id)).keys()
}
