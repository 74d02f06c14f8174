// Runs the server with and without the secrets of the club ajax, and compares all that the others
// are sent.
import server/scenarios { TestClient, anonymous }
import server/two_worlds
import ./scenes { add_player, appoint_coach, save, schedule, set_up_federation, with_server }

with scenarios

// Ida of gog and Liv of ajax have met twice, and meet again on Saturday. One sheet has Liv on the
// wrong side. Returns gog's coach, a member who isn't a coach, and a stranger.
fn set_up_rivals(registrar: TestClient) -> List<TestClient> {
  scenes.add_club(registrar, "kif")
  add_player(registrar, "ida", "gog")
  add_player(registrar, "liv", "ajax")
  schedule(registrar, "played", "gog-1", "2027-02-06T14:00")
  _ = save(registrar, "/matches/played/sheet", `{"home":["ida"],"away":["liv"]}`)
  _ = scenes.play(registrar, "mistyped", "gog-1", "2027-02-13T14:00", ["ida", "liv"])
  schedule(registrar, "saturday", "gog-1", "2027-03-06T14:00")
  ann = appoint_coach(registrar, "ann", "gog")
  _ = save(ann, "/matches/saturday/lineups/gog-1", `{"players":["ida","liv","sif"]}`)
  [ann, scenes.sign_up("cy"), anonymous()]
}

const reads: List<Text> = [
  "/matches/played/sheet",
  "/matches/mistyped/sheet",
  "/matches/saturday/lineups/gog-1",
  "/matches/saturday/lineups/ajax-1",
  "/matches/saturday/squads/gog-1",
  "/matches/saturday/squads/ajax-1",
  "/clubs/gog/lineups?from=2027-03-01&through=2027-03-31",
  "/clubs/ajax/lineups?from=2027-03-01&through=2027-03-31",
  "/players/liv/teams",
  "/players/sif/teams",
]

// Changes every kind of record that ajax has.
fn record_secrets(registrar: TestClient) -> scenarios.Reply {
  _ = scenes.suspend(registrar, "liv", "ajax-1", "2027-02-01T00:00", 2)
  _ = save(registrar, "/players/liv", `{"name":"Leif","born":"2014-01-01","gender":"male"}`)
  _ = save(registrar, "/players/liv/licenses/2027-02-01", `{"club":"kif"}`)
  _ = save(registrar, "/players/liv/loans/2027-03-01", `{"club":"ajax","through":"2027-04-01"}`)
  add_player(registrar, "sif", "ajax")
  save(registrar, "/matches/saturday/lineups/ajax-1", `{"players":["liv","sif","ida"]}`)
}

test "nothing that a coach is sent depends on another club's players or lineups" {
  set_time_limit(5m)
  two_worlds.run(with_server, worlds => {
    registrar = set_up_federation()
    outsiders = set_up_rivals(registrar)
    _ = worlds.secretly(owner: registrar, outsiders: outsiders, () => record_secrets(registrar))
    worlds.also_get(reads)
    for outsider in outsiders { _ = outsider.delete("/registrars/registrar") }
  })
}
