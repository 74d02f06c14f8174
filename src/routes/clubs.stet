// The routes for clubs.
import json { Json }
import server/http { Request, Response, Staff }
import server/verbs { Verbs }
import /src/names { Id, Name }
import /src/state { Club, database }

pub fn add_routes(edit router: http.Router<Text>) { router.write("PUT /clubs/:club", save_club) }

data ClubInput is Json { name: Name }
data ClubView is Json { id: Text, name: Text }

fn save_club(registrar: Staff<Text>, request: Request, club: Id, input: ClubInput) -> Response {
  database.write(request, registrar, (state, _) => {
    state.clubs.put(club, Club { name: input.name })
    http.json_of(200, ClubView { id: club, name: input.name })
  })
}
