// Helpers for the tests that run the real server on a simulated network, disk and clock. The clock
// starts on Monday 2027-03-01, just after 10:00 in Denmark.
import json
import time
import server/scenarios { Reply, TestClient, anonymous, as_user }
import ./main
import ./samples
import ./suspension { Continuation }

pub fn with_server(scene: fn()) {
  settings = ["REGISTRAR_NAME=registrar", "REGISTRAR_PASSWORD=registrar password"]
  scenarios.run(main.main, settings: settings, scene)
}

pub fn set_clock(to: Str) {
  moment = time.parse(to) else panic("that isn't a time")
  scenarios.move_clock(moment - Moment.from_ms(scenarios.checkpoint().at))
}

pub fn sign_up(name: Str) -> TestClient {
  as_user(name).with_login(anonymous().post("/join", "name={name}&password={name}+password", :form))
}

pub fn log_in(name: Str) -> TestClient {
  as_user(name)
    .with_login(anonymous().post("/login", "name={name}&password={name}+password", :form))
}

// Sends a PUT that has to succeed.
pub fn save(client: TestClient, path: Str, body: Str) -> Reply {
  reply = client.put(path, body)
  expect reply.status() == 200
  reply
}

// Adds `"replace": true` to the body of a match or a suspension.
pub fn replacing(body: Str) -> Text { body.trim_suffix("\}") + `,"replace":true}` }

pub fn expect_refusal(reply: Reply, code: Str, status: Int = 409) {
  expect reply.status() == status and reply.text_at("error") == code
}

pub fn expect_bad_field(reply: Reply, field: Str) {
  expect reply.status() == 400 and reply.text_at("field") == field
}

pub fn team_json(club: Str, age_group: Str, rank: Int, category: Str = "women") -> Text {
  json.object()
    .put("club", club)
    .put("name", "{club} {age_group} {rank}")
    .put("age_group", age_group)
    .put("category", category)
    .put("rank", rank)
    .finish()
}

// Adds a club with four women's teams, such as gog-1, gog-2, gog-u15 and gog-u17.
pub fn add_club(registrar: TestClient, club: Str) {
  _ = save(registrar, "/clubs/{club}", json.object().put("name", club).finish())
  _ = save(registrar, "/teams/{club}-1", team_json(club, "senior", 1))
  _ = save(registrar, "/teams/{club}-2", team_json(club, "senior", 2))
  _ = save(registrar, "/teams/{club}-u15", team_json(club, "u15", 1))
  _ = save(registrar, "/teams/{club}-u17", team_json(club, "u17", 1))
}

// Sets the rules from 2025 on, adds the clubs gog and ajax, and returns the registrar.
pub fn set_up_federation() -> TestClient {
  registrar = log_in("registrar")
  _ = save(registrar, "/rules/2025", json.encode(samples.standard_rules()))
  for club in ["gog", "ajax"] { add_club(registrar, club) }

  registrar
}

pub fn rules_json_without(age_group: Str) -> Text {
  var rules = samples.standard_rules()
  rules.age_groups.retain((id, _) => id != age_group)
  json.encode(rules)
}

pub fn player_json(
  id: Str,
  club: Str,
  born: Str = "2000-05-05",
  licensed: Str = "2026-07-01",
) -> Text {
  json.object()
    .put("id", id)
    .put("name", "{id} Hansen")
    .put("born", born)
    .put("gender", "female")
    .object("license", json.object().put("club", club).put("from", licensed))
    .finish()
}

pub fn add_player(
  registrar: TestClient,
  id: Str,
  club: Str,
  born: Str = "2000-05-05",
  licensed: Str = "2026-07-01",
) {
  expect registrar.post("/players", player_json(id, club, born, licensed)).status() == 201
}

pub fn match_json(home: Str, away: Str, starts: Str, status: Str = "scheduled") -> Text {
  json.object()
    .put("home", home)
    .put("away", away)
    .put("starts", starts)
    .put("status", status)
    .finish()
}

// Gives a team a home match against the team that matches it at ajax, as gog-2 against ajax-2.
pub fn schedule(registrar: TestClient, id: Str, team: Str, starts: Str, status: Str = "scheduled") {
  opponent = "ajax-{team.cut('-').1 else panic("a team's id has a hyphen")}"
  _ = save(registrar, "/matches/{id}", match_json(team, opponent, starts, status))
}

// Records or corrects a sheet, with these players for the home team.
pub fn record_sheet(registrar: TestClient, id: Str, players: List<Text>) -> Reply {
  sheet = json.object().put("home", players).put("away", List<Text>()).finish()
  save(registrar, "/matches/{id}/sheet", sheet)
}

// Sends such a sheet with the match's real start. It may be refused.
pub fn send_sheet_at(client: TestClient, id: Str, starts: Str, players: List<Text>) -> Reply {
  sheet = json.object().put("home", players).put("away", List<Text>()).put("starts", starts)
  client.put("/matches/{id}/sheet", sheet.finish())
}

pub fn play(registrar: TestClient, id: Str, team: Str, starts: Str, players: List<Text>) -> Reply {
  schedule(registrar, id, team, starts)
  record_sheet(registrar, id, players)
}

pub fn appoint_coach(registrar: TestClient, name: Str, club: Str) -> TestClient {
  coach = sign_up(name)
  _ = save(registrar, "/coaches/{name}", json.object().put("club", club).finish())
  coach
}

pub fn suspension_json(
  team: Str,
  starts: Str,
  matches: Int,
  continues: List<Continuation> = [],
) -> Text {
  var body = json.object().put("team", team).put("starts", starts).put("matches", matches)
  if not continues.is_empty() { body = body.put("continues", continues) }
  body.finish()
}

pub fn suspend(
  registrar: TestClient,
  player: Str,
  team: Str,
  starts: Str,
  matches: Int,
  continues: List<Continuation> = [],
) -> Reply {
  save(
    registrar,
    "/players/{player}/suspensions/red-card",
    suspension_json(team, starts, matches, continues),
  )
}
