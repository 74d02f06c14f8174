// Scenes of the club gog and its coach, in the federation that scenes.tests sets up.
import json { Json }
import server/scenarios { Reply, TestClient }
import ./scenes { add_player, save, schedule, team_json }
import ./warnings { Warning }

pub data ClubScene { registrar: TestClient, coach: TestClient }

pub const both: List<Text> = ["ida", "eva"]

// It's noon on Thursday 2027-01-07, and the calendar is empty. Ann coaches gog. Ida and Eva were
// born in 2000, and have been with gog since the season of 2025.
pub fn with_club(scene: fn(ClubScene)) {
  scenes.with_server(() => {
    scenes.set_clock("2027-01-07T11:00:00Z")
    registrar = scenes.set_up_federation()
    for player in both { add_player(registrar, player, "gog", licensed: "2025-07-01") }
    scene(ClubScene { registrar, coach: scenes.appoint_coach(registrar, "ann", "gog") })
  })
}

// Adds third teams, and a weekend in October. gog-1 played a0 with Ida alone. Its a1 on Saturday
// and gog-2's b1 on Sunday each have the lineup Ida, Eva.
pub fn with_weekend(scene: fn(ClubScene)) {
  with_club(gog => {
    for club in ["gog", "ajax"] {
      _ = save(gog.registrar, "/teams/{club}-3", team_json(club, "senior", 3))
    }

    _ = scenes.play(gog.registrar, "a0", "gog-1", "2026-10-03T14:00", ["ida"])
    gog.plan("a1", "gog-1", "2026-10-10T14:00", both)
    gog.plan("b1", "gog-2", "2026-10-11T14:00", both)
    scene(gog)
  })
}

// Adds Mia, who was born in 2011, and so outgrew gog-u15 in the summer of 2026.
pub fn ClubScene.add_mia(self) {
  add_player(@registrar, "mia", "gog", born: "2011-05-05", licensed: "2025-07-01")
}

pub fn ClubScene.submit(self, id: Str, team: Str, players: List<Text>) -> Reply {
  save(@coach, "/matches/{id}/lineups/{team}", json.object().put("players", players).finish())
}

pub fn ClubScene.plan(self, id: Str, team: Str, starts: Str, players: List<Text>) {
  schedule(@registrar, id, team, starts)
  _ = @submit(id, team, players)
}

pub fn ClubScene.lineup(self, id: Str, team: Str) -> Reply {
  @coach.get("/matches/{id}/lineups/{team}")
}

pub fn ClubScene.warnings(self, id: Str, team: Str) -> List<Text> { warnings_in(@lineup(id, team)) }

pub fn ClubScene.squad_warnings(self, id: Str, team: Str) -> List<Text> {
  warnings_in(@coach.get("/matches/{id}/squads/{team}"))
}

data Warned is Json { player: Text, warnings: List<Warning> = [] }

// A line for each warning, such as "ida clash a1 b1".
pub fn warnings_in(reply: Reply) -> List<Text> {
  json.decode<List<Warned>>(reply.json_at("players")).flat_map(sent => {
    sent.warnings.map(it => "{sent.player} {it.kind.name} {it.matches.join(" ")}")
  })
}
