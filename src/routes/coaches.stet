// The routes by which the registrar appoints and dismisses coaches, who are named by their logins.
// No mail is sent, so a login that looks like an address is never confirmed, and is only a name.
import error
import json { Json }
import server/http { Request, Response, Staff }
import server/verbs { Verbs }
import /src/known
import /src/names { Id }
import /src/state { database }

pub fn add_routes(edit router: http.Router<Text>) {
  router.read("GET /coaches", list_coaches)
  router.write("PUT /coaches/:login", appoint)
  router.write("DELETE /coaches/:login", dismiss)
}

data Appointment is Json { club: Id }
data CoachView is Json { login: Text, club: Text }
data CoachList is Json { coaches: List<CoachView> }

fn list_coaches(_: Staff<Text>, request: Request) -> CoachList {
  appointments = database.read(request, state => state.coaches.all().to_list())
  accounts = database.members()
  coaches = appointments.map(((id, club)) => {
    member = accounts.get(id) else panic("accounts are never removed")
    CoachView { login: member.name, club }
  })

  CoachList { coaches }
}

fn appoint(registrar: Staff<Text>, request: Request, login: Str, input: Appointment) -> Response {
  database.write(request, registrar, (state, tx) => {
    member = error.found(tx.members.any_by_name(login))
    known.check_club(state, input.club)
    state.coaches.put(member.id, input.club)

    // A repeated request mustn't show a coach the players of a club that they've left.
    tx.withhold_stored_responses(member.id)
    http.json_of(200, CoachView { login: member.name, club: input.club })
  })
}

fn dismiss(registrar: Staff<Text>, request: Request, login: Str) -> Response {
  database.write(request, registrar, (state, tx) => {
    member = error.found(tx.members.any_by_name(login))
    _ = error.found(state.coaches.get(member.id))
    state.coaches.remove(member.id)
    tx.withhold_stored_responses(member.id)
    http.empty(204)
  })
}
