// A club's weekend, for the tests of warnings, overviews, changed lineups and the registrar's
// slips.
import json { Json }
import server/scenarios { Reply, TestClient }
import ./rulebook { AgeLimits }
import ./samples
import ./scenes { add_player, match_json, save, team_json }
import ./warnings { Warning }

pub data Weekend { registrar: TestClient, coach: TestClient }

pub const both: List<Text> = ["ida", "eva"]

// gog-1 played a0 with Ida alone. Its a1 on Saturday and gog-2's b1 on Sunday each have the lineup
// Ida, Eva.
pub fn with_weekend(scene: fn(Weekend)) {
  scenes.with_server(() => {
    registrar = scenes.set_up_federation()
    scenes.add_club(registrar, "fif")
    for club in ["gog", "fif"] {
      _ = save(registrar, "/teams/{club}-3", team_json(club, "senior", 3))
    }

    for player in both { add_player(registrar, player, "gog") }
    weekend = Weekend { registrar, coach: scenes.appoint_coach(registrar, "ann", "gog") }
    weekend.schedule("a0", "gog-1", "2026-10-03T14:00")
    _ = scenes.record_sheet(registrar, "a0", ["ida"])
    weekend.plan("a1", "gog-1", "2026-10-10T14:00", both)
    weekend.plan("b1", "gog-2", "2026-10-11T14:00", both)
    scene(weekend)
  })
}

// It's noon on Thursday 2027-01-07, and the calendar is empty. gog and fif also have a u17 team.
// Ida and Eva were born in 2000 and Mia in 2011, and all have been with gog since the season of
// 2025.
pub fn in_january(scene: fn(Weekend)) {
  scenes.with_server(() => {
    scenes.set_clock("2027-01-07T11:00:00Z")
    registrar = scenes.log_in("registrar")
    var rules = samples.standard_rules()
    rules.age_groups["u17"] = AgeLimits { max_age: 16 }
    _ = save(registrar, "/rules/2025", json.encode(rules))
    for club in ["gog", "fif"] {
      scenes.add_club(registrar, club)
      _ = save(registrar, "/teams/{club}-u17", team_json(club, "u17", 1))
    }

    for (player, year) in [("ida", 2000), ("eva", 2000), ("mia", 2011)] {
      body = scenes.player_json(player, "gog", "{year}-05-05", licensed: "2025-07-01")
      expect registrar.post("/players", body).status() == 201
    }

    scene(Weekend { registrar, coach: scenes.appoint_coach(registrar, "ann", "gog") })
  })
}

// Gives a team a home match against the team that matches it at fif.
pub fn Weekend.schedule(self, id: Str, team: Str, starts: Str, status: Str = "scheduled") {
  body = match_json(team, team.replace("gog", "fif"), starts, status)
  _ = save(@registrar, "/matches/{id}", body)
}

pub fn Weekend.submit(self, id: Str, team: Str, players: List<Text>) -> Reply {
  save(@coach, "/matches/{id}/lineups/{team}", json.object().put("players", players).finish())
}

pub fn Weekend.plan(self, id: Str, team: Str, starts: Str, players: List<Text>) {
  @schedule(id, team, starts)
  _ = @submit(id, team, players)
}

pub fn Weekend.lineup(self, id: Str, team: Str) -> Reply {
  @coach.get("/matches/{id}/lineups/{team}")
}

pub fn Weekend.warnings(self, id: Str, team: Str) -> List<Text> { warnings_in(@lineup(id, team)) }

pub fn Weekend.squad_warnings(self, id: Str, team: Str) -> List<Text> {
  warnings_in(@coach.get("/matches/{id}/squads/{team}"))
}

data Warned is Json { player: Text, warnings: List<Warning> = [] }

// A line for each warning, such as "ida clash a1 b1".
pub fn warnings_in(reply: Reply) -> List<Text> {
  json.decode<List<Warned>>(reply.json_at("players")).flat_map(sent => {
    sent.warnings.map(it => "{sent.player} {it.kind.name} {it.matches.join(" ")}")
  })
}
