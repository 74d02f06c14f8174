// The registrar's routes for players, their licenses and their loans.
import error
import format
import json { Json }
import time { Date }
import server/http { Request, Response, Staff }
import server/verbs { Verbs }
import /src/known
import /src/names { Id, Name }
import /src/player { Gender, Person, Player }
import /src/recheck/player_edits { edit_player }
import /src/recheck/report { Report }
import /src/registration { Conflict, License, Loan, Registration }
import /src/state { State, database }
import /src/wall_time

pub fn add_routes(edit router: http.Router<Text>) {
  // allow(mass-assignment): the registrar sets every field of a license.
  router.write("POST /players", add_player)
  router.read("GET /players/:player", show_player)

  // allow(mass-assignment): the registrar sets every field of a person.
  router.write("PUT /players/:player", correct_person)
  router.write("PUT /players/:player/licenses/:from", save_license)
  router.write("DELETE /players/:player/licenses/:from", remove_license)
  router.write("PUT /players/:player/loans/:from", save_loan)
  router.write("DELETE /players/:player/loans/:from", remove_loan)
}

data PlayerView is Json {
  id: Text,
  person: format.Flat<Person>,
  licenses: List<License>,
  loans: List<Loan>,
}

fn view(id: Str, player: Player) -> PlayerView {
  Registration { licenses, loans } = player.registration
  PlayerView { id, person: format.Flat(player.person), licenses, loans }
}

fn check_born(born: Date, now: Moment) {
  error.check(born <= wall_time.in_denmark(now).date, "born can't be later than today")
}

data NewPlayer is Json { id: Id, name: Name, born: Date, gender: Gender, license: License }

fn add_player(registrar: Staff<Text>, request: Request, new: NewPlayer) -> Response {
  database.write(request, registrar, (state, tx) => {
    if state.players.has(new.id) { fail error.conflict("a player has that id", code: "taken") }
    known.check_club(state, new.license.club)
    check_born(new.born, tx.now)
    person = Person { name: new.name, born: new.born, gender: new.gender }
    player = Player { person, registration: Registration(new.license) }
    state.players.insert(new.id, player)
    http.json_of(201, view(new.id, player))
  })
}

fn show_player(_: Staff<Text>, request: Request, player: Id) -> PlayerView {
  database.read(request, state => view(player, error.found(state.players.get(player))))
}

fn correct_person(
  registrar: Staff<Text>,
  request: Request,
  player: Id,
  person: Person,
) -> Response {
  database.write(request, registrar, (state, tx) => {
    stored = error.found(state.players.get(player))
    check_born(person.born, tx.now)
    save_player(edit state, player, Player { ..stored, person })
  })
}

data LicenseInput is Json { club: Id, valid_through: Date? = none }

fn save_license(
  registrar: Staff<Text>,
  request: Request,
  player: Id,
  from: Date,
  input: LicenseInput,
) -> Response {
  error.check(from <= (input.valid_through else from), "a license can't end before it begins")
  license = License { club: input.club, from, valid_through: input.valid_through }
  database.write(request, registrar, (state, _) => {
    known.check_club(state, license.club)
    change_registration(edit state, player, registration => registration.with_license(license))
  })
}

fn remove_license(registrar: Staff<Text>, request: Request, player: Id, from: Date) -> Response {
  database.write(request, registrar, (state, _) => {
    change_registration(edit state, player, registration => {
      _ = error.found(registration.licenses.find_where(license => license.from == from))
      registration.without_license(from)
    })
  })
}

data LoanInput is Json { club: Id, through: Date }

fn save_loan(
  registrar: Staff<Text>,
  request: Request,
  player: Id,
  from: Date,
  input: LoanInput,
) -> Response {
  error.check(from <= input.through, "a loan can't end before it begins")
  loan = Loan { club: input.club, from, through: input.through }
  database.write(request, registrar, (state, _) => {
    known.check_club(state, loan.club)
    change_registration(edit state, player, registration => registration.with_loan(loan))
  })
}

fn remove_loan(registrar: Staff<Text>, request: Request, player: Id, from: Date) -> Response {
  database.write(request, registrar, (state, _) => {
    change_registration(edit state, player, registration => {
      _ = error.found(registration.loans.find_where(loan => loan.from == from))
      registration.without_loan(from)
    })
  })
}

fn change_registration(
  edit state: State,
  id: Id,
  change: fn(Registration) -> Registration fails Conflict | error.Error,
) -> Response {
  stored = error.found(state.players.get(id))
  registration = change(stored.registration) catch Conflict(conflict) { fail refusal(conflict) }
  for team in state.suspensions_of(id).flat_map(it => it.teams()) {
    club = state.team(team).club
    if stored.registration.clubs().has(club) and not registration.clubs().has(club) {
      fail error.conflict(
        "the player's suspension with that club has to be lifted first",
        code: "suspended_in_club",
      )
    }
  }

  save_player(edit state, id, Player { ..stored, registration })
}

fn refusal(conflict: Conflict) -> error.Error {
  match conflict {
    :no_license => error.conflict("a player has to keep one license", code: "last_license")
    :overlapping_loans => error.conflict("two loans would share a day", code: "overlapping_loans")
    :loan_before_license =>
      error.conflict("a loan would begin before the first license", code: "loan_before_license")
    :loan_to_own_club =>
      error.conflict("the player would be lent to their own club", code: "loan_to_own_club")
    :transfer_during_loan =>
      error.conflict("a transfer would fall within a loan", code: "transfer_during_loan")
  }
}

data Rechecked is Json { player: format.Flat<PlayerView>, report: format.Flat<Report> }

fn save_player(edit state: State, id: Id, player: Player) -> Response {
  report = edit_player(edit state, id, draft => draft.players.put(id, player))
  http.json_of(200, Rechecked {
    player: format.Flat(view(id, player)),
    report: format.Flat(report),
  })
}
