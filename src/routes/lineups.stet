// The routes by which a coach asks who may play. A lineup is saved without its verdicts, which are
// worked out each time that it's read.
import error
import json { Json }
import server/http { Request, Response, SignedIn }
import server/verbs { Verbs }
import /src/access { Viewer }
import /src/careers
import /src/eligibility { Reason }
import /src/fixture { Players }
import /src/names { Id }
import /src/state { Lineup, State, database }
import /src/team { Team }
import /src/wall_time { WallTime }

pub fn add_routes(edit router: http.Router<Text>) {
  router.read("GET /matches/:id/lineups/:team", show_lineup)
  router.write("PUT /matches/:id/lineups/:team", submit_lineup)
}

// One team's part in a match that's still to be played.
data Side { team: Team, starts: WallTime }

fn find_side(state: State, viewer: Viewer, match_id: Str, team_id: Str) -> Side {
  team = error.found(state.teams.get(team_id))
  viewer.permit(team.club)
  game = error.found(state.matches.get(match_id))
  if team_id != game.home and team_id != game.away {
    fail error.not_found("the team isn't in that match")
  }

  if game.status is not :scheduled {
    fail error.conflict("the match is postponed, canceled or already played", code: "not_scheduled")
  }

  Side { team, starts: game.starts }
}

data PlayerVerdict is Json {
  player: Text,
  name: Text? = none,
  eligible: Bool,
  reasons: List<Reason>,
  matches_to_serve: Int? = none,
}

data Verdicts is Json { starts: WallTime, all_eligible: Bool, players: List<PlayerVerdict> }

fn verdicts(state: State, side: Side, players: [Id]) -> Verdicts {
  rulebook = state.rulebook()
  judged = players.map(player => {
    // A coach can type any id, so another club's player looks the same as one who doesn't exist.
    if not state.has_player(side.team.club, player, side.starts.date) {
      return PlayerVerdict { player, eligible: false, reasons: [:not_in_club] }
    }

    career = careers.load(state, rulebook, player, side.starts)
    reasons = career.reasons(rulebook, side.team, side.starts)
    matches_left = career.terms.sum(term => term.matches_left(side.starts))
    PlayerVerdict {
      player,
      name: career.player.person.name,
      eligible: reasons.is_empty(),
      reasons,
      matches_to_serve: if matches_left > 0 { matches_left } else { none },
    }
  })

  Verdicts { starts: side.starts, all_eligible: judged.all(it => it.eligible), players: judged }
}

data LineupInput is Json { players: Players }

fn submit_lineup(
  caller: SignedIn<Text>,
  request: Request,
  id: Id,
  team: Id,
  input: LineupInput,
) -> Response {
  database.write(request, caller, (state, tx) => {
    side = find_side(state, access.writer_for(state, tx), id, team)
    state.lineups.put((id, team), Lineup { players: input.players })
    http.json_of(200, verdicts(state, side, input.players))
  })
}

fn show_lineup(caller: SignedIn<Text>, request: Request, id: Id, team: Id) -> Verdicts {
  database.read(request, state => {
    side = find_side(state, access.viewer_for(state, caller), id, team)
    verdicts(state, side, error.found(state.lineups.get((id, team))).players)
  })
}
