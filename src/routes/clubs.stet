// The routes for clubs.
import json { Json }
import server/http { Request, Response, SignedIn, Staff }
import server/verbs { Verbs }
import /src/access
import /src/names { Id, Name }
import /src/state { Club, database }

pub fn add_routes(edit router: http.Router<Text>) {
  router.read("GET /clubs", list_clubs)
  router.write("PUT /clubs/:club", save_club)
}

data ClubInput is Json { name: Name }
data ClubView is Json { id: Text, name: Text }
data ClubList is Json { clubs: List<ClubView> }

fn list_clubs(caller: SignedIn<Text>, request: Request) -> ClubList {
  database.read(request, state => {
    _ = access.viewer_for(state, caller)
    clubs = state.clubs.all().to_list().map(((id, club)) => ClubView { id, name: club.name })
    ClubList { clubs }
  })
}

fn save_club(registrar: Staff<Text>, request: Request, club: Id, input: ClubInput) -> Response {
  database.write(request, registrar, (state, _) => {
    state.clubs.put(club, Club { name: input.name })
    http.json_of(200, ClubView { id: club, name: input.name })
  })
}
