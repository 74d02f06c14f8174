// The registrar's list of ineligible appearances, as after a change to a season's rules.
import json { Json }
import time { Date }
import server/http { Request, Staff }
import server/verbs { Verbs }
import /src/eligibility { Reason }
import /src/matches { Match }
import /src/rulebook { Rulebook }
import /src/state { State, database }
import /src/verdicts { reasons_for }
import /src/wall_time { WallTime }

pub fn add_routes(edit router: http.Router<Text>) {
  router.read("GET /violations", list_violations)
}

// A page covers this many sheets, however few violations they have, so that its work is bounded.
const sheets_per_page = 50

data Wanted is http.Query { from: Date, cursor: Text = "" }
data Violation { player: Text, match_id: Text, team: Text, starts: WallTime, reasons: List<Reason> }
Violation is Json { match_id as "match" }
data ViolationPage is Json { violations: List<Violation>, next: Text? }

fn list_violations(_: Staff<Text>, request: Request, wanted: Wanted) -> ViolationPage {
  database.read(request, state => {
    rulebook = state.rulebook()
    rows = state.matches.all_by(it => it.played).from(WallTime { date: wanted.from })
    page = rows.page(
      wanted.cursor,
      sheets_per_page,
      (id, game) => violations_in(state, rulebook, id, game),
    )
    ViolationPage { violations: page.items.flat_map(found => found), next: page.next }
  })
}

fn violations_in(state: State, rulebook: Rulebook, match_id: Str, game: Match) -> List<Violation> {
  game.players().filter_map(player => {
    team = game.team_of(player) else panic("the player is on the sheet")
    reasons = reasons_for(state, rulebook, player, state.team(team), game.starts)
    if reasons.is_empty() { return none }
    Violation { player, match_id, team, starts: game.starts, reasons }
  })
}
