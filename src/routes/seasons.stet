// The routes for each season's rules.
import error
import time
import server/http { Request, Response, SignedIn, Staff }
import server/verbs { Verbs }
import /src/access
import /src/rulebook { Edition, Rulebook, Rules, max_within_days }
import /src/state { database }

pub fn add_routes(edit router: http.Router<Text>) {
  router.read("GET /rules", show_rulebook)

  // allow(mass-assignment): the registrar sets every field of the rules.
  router.write("PUT /rules/:season", set_rules)
  router.write("DELETE /rules/:season", withdraw_rules)
}

fn show_rulebook(caller: SignedIn<Text>, request: Request) -> Rulebook {
  database.read(request, state => {
    _ = access.viewer_for(state, caller)
    state.rulebook()
  })
}

fn set_rules(
  registrar: Staff<Text>,
  request: Request,
  season: time.Year,
  rules: Rules,
) -> Response {
  error.check(
    rules.stronger_team_bar.within_days <= max_within_days,
    "within_days can't be above {max_within_days}",
  )
  database.write(request, registrar, (state, _) => {
    state.rules_by_season.put(season, rules)
    http.json_of(200, Edition { season, rules })
  })
}

fn withdraw_rules(registrar: Staff<Text>, request: Request, season: time.Year) -> Response {
  database.write(request, registrar, (state, _) => {
    _ = error.found(state.rules_by_season.get(season))
    state.rules_by_season.remove(season)
    http.empty(204)
  })
}
