// A handball federation's service for deciding who may play. NOTES.md lists what must always hold.
import cores
import settings
import system
import server/auth
import server/config
import server/http
import server/members
import server/saved_state
import ./routes/accounts
import ./routes/clubs
import ./routes/coaches
import ./routes/eligible_teams
import ./routes/lineups
import ./routes/matches
import ./routes/players
import ./routes/registrars
import ./routes/seasons
import ./routes/sheets
import ./routes/suspensions
import ./routes/teams
import ./routes/violations
import ./state { database, registrar_role }

fn add_routes(edit router: http.Router<Text>) {
  accounts.add_routes(edit router)
  clubs.add_routes(edit router)
  coaches.add_routes(edit router)
  registrars.add_routes(edit router)
  seasons.add_routes(edit router)
  teams.add_routes(edit router)
  players.add_routes(edit router)
  matches.add_routes(edit router)
  sheets.add_routes(edit router)
  lineups.add_routes(edit router)
  suspensions.add_routes(edit router)
  eligible_teams.add_routes(edit router)
  violations.add_routes(edit router)
  router.health("/healthz", () => true)
}

fn sign_in(request: http.SignInRequest) -> auth.SignIn<Text> {
  members.identify_caller(request, database.members())
}

fn add_registrar() {
  // Once anyone has joined, this only logs a warning if the name is taken or the password won't do.
  members.add_admin_from_env("REGISTRAR_NAME", "REGISTRAR_PASSWORD", database, registrar_role)
  if settings.has("REGISTRAR_NAME") and registrars.logins_in(database.members()).is_empty() {
    fail settings.invalid(
      "REGISTRAR_NAME",
      "there would be no registrar, so give another name, with a valid REGISTRAR_PASSWORD",
    )
  }
}

pub fn main() {
  system.private_file_modes()  // so that this machine's other users can't read what it saves
  host = settings.host("HOST") else "127.0.0.1"
  port = settings.port("PORT") else 8080
  http_config = http.Config {
    max_body: 65_536,
    staff_role: registrar_role,
    logged_params: ["club", "season", "team", "player", "id"],
  }

  // Check the settings first, since opening the data may upgrade it, and that can't be undone.
  http_config.validate(host)
  with saved_state.Store = database.open() {
    add_registrar()
    cores.each(config.core_count(port), _ => {
      http.serve(
        host,
        port,
        http_config,
        sign_in,
        http.coded_errors,
        add_routes,
        store: database.upkeep(),
      )
    })
  }
}
