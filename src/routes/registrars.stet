// The routes by which registrars see and dismiss each other. Only a start with a new REGISTRAR_NAME
// adds one.
import error
import json { Json }
import server/http { Request, Response, Staff }
import server/members
import server/verbs { Verbs }
import /src/state { database, registrar_role }

pub fn add_routes(edit router: http.Router<Text>) {
  router.read("GET /registrars", list_registrars)
  router.write("DELETE /registrars/:login", dismiss)
}

data RegistrarView is Json { login: Text }
data RegistrarList is Json { registrars: List<RegistrarView> }

pub fn logins_in(accounts: members.Members) -> List<Text> {
  accounts.list().items.filter(it => it.role >= registrar_role).map(it => it.name).sorted()
}

fn list_registrars(_: Staff<Text>, request: Request) -> RegistrarList {
  accounts = database.members()

  // Anyone can join, so there may be many accounts to go through.
  logins = request.compute(() => logins_in(accounts))
  RegistrarList { registrars: logins.map(login => RegistrarView { login }) }
}

// If two dismiss each other at once, the store refuses the second, whose role it has just lowered.
fn dismiss(registrar: Staff<Text>, request: Request, login: Str) -> Response {
  database.write(request, registrar, (state, tx) => {
    member = error.found(tx.members.any_by_name(login))
    if member.role < registrar_role { fail error.not_found() }
    if member.id == tx.user_id {
      fail error.conflict("only another registrar can dismiss you", code: "own_account")
    }

    // `members.as_staff` doesn't cover a peer.
    members.set_role(edit tx, member.id, 0, members.allowed_by_app(), database)
    state.coaches.remove(member.id)
    http.empty(204)
  })
}
