import random
import tasks
import server/scenarios { TestClient }
import /src/federations { pick }
import /src/main
import /src/scenes {
  add_player, appoint_coach, expect_refusal, log_in, save, set_up_federation, with_server,
}

with scenarios

fn restart_with(name: Str) {
  scenarios.start(["REGISTRAR_NAME={name}", "REGISTRAR_PASSWORD={name} password"])
}

fn add_registrar(name: Str) -> TestClient {
  restart_with(name)
  log_in(name)
}

fn logins(registrar: TestClient) -> List<Text> {
  json.decode<RegistrarList>(registrar.get("/registrars").body).registrars.map(it => it.login)
}

fn expect_no_rights(client: TestClient) {
  expect client.put("/clubs/kif", `{"name":"KIF"}`).status() == 403
  expect client.delete("/registrars/successor").status() == 403
  for path in ["/players/ida", "/players/ida/teams", "/clubs", "/registrars"] {
    expect client.get(path).status() == 403
  }
}

test "registrars are listed in order of login, and only for registrars" {
  with_server(() => {
    ann = appoint_coach(set_up_federation(), "ann", "gog")
    successor = add_registrar("successor")
    expect successor.get("/registrars").body
      == `{"registrars":[{"login":"registrar"},{"login":"successor"}]}`
    expect logins(add_registrar("deputy")) == ["deputy", "registrar", "successor"]

    expect ann.get("/registrars").status() == 403
    expect ann.delete("/registrars/registrar").status() == 403
  })
}

test "only another registrar can be dismissed" {
  with_server(() => {
    ann = appoint_coach(set_up_federation(), "ann", "gog")
    successor = add_registrar("successor")
    for login in ["successor", "SUCCESSOR"] {
      expect_refusal(successor.delete("/registrars/{login}"), "own_account")
    }

    for login in ["ann", "nobody"] {
      expect successor.delete("/registrars/{login}").status() == 404
    }

    expect ann.get("/clubs").status() == 200

    expect successor.delete("/registrars/registrar").status() == 204
    expect successor.delete("/registrars/registrar").status() == 404
    expect logins(successor) == ["successor"]
  })
}

test "a dismissed registrar opens nothing until they're appointed, even if they were a coach too" {
  with_server(() => {
    former = set_up_federation()
    add_player(former, "ida", "gog")
    if each(false, true) { _ = save(former, "/coaches/registrar", `{"club":"gog"}`) }
    successor = add_registrar("successor")
    expect successor.delete("/registrars/registrar").status() == 204
    expect_no_rights(former)

    restart_with("registrar")
    for session in [former, log_in("registrar")] { expect_no_rights(session) }
    expect logins(successor) == ["successor"]

    _ = save(successor, "/coaches/registrar", `{"club":"gog"}`)
    expect former.get("/players/ida/teams").status() == 200
    expect former.get("/players/ida").status() == 403
  })
}

test "a dismissed registrar who repeats a request isn't sent its reply again" {
  with_server(() => {
    former = set_up_federation()
    add_player(former, "ida", "gog")
    scenes.schedule(former, "m1", "gog-1", "2027-03-06T14:00")
    (path, body, code, status) = each(
      ("/players/ida/licenses/2027-01-01", `{"club":"gog"}`, "forbidden", 403),
      ("/matches/m1/lineups/gog-1", `{"players":["ida"]}`, "role_lowered", 409),
    )
    repeater = former.with_header("idempotency-key", "k")
    expect save(repeater, path, body).contains("ida Hansen")

    expect add_registrar("successor").delete("/registrars/registrar").status() == 204
    repeat = repeater.put(path, body)
    expect_refusal(repeat, code, status)
    expect not repeat.contains("Hansen")
  })
}

test "if two registrars dismiss each other at once, exactly one remains" {
  with_server(() => {
    names: List<Text> = ["registrar", "successor"]
    clients = [log_in("registrar"), add_registrar("successor")]
    statuses = simulate(
      only: [],
      () => tasks.map_index(2, i => clients[i].delete("/registrars/{names[1 - i]}").status()),
    )

    expect statuses.sorted() == [204, 403]
    winner = if statuses[0] == 204 { 0 } else { 1 }
    expect logins(clients[winner]) == [names[winner]]
    expect clients[1 - winner].get("/registrars").status() == 403
  })
}

// Starting with no registrar

// Expects that a start with these settings fails before it listens, and says what to do.
fn expect_failed_start(settings: Str) {
  scenarios.send_sigterm()
  server = scenarios.start_command(settings)
  expect server.wait_for_exit(10s) == 2
  expect server.stdout() == "" and server.stderr().contains("give another name")
}

test "a start whose registrar's name was taken by someone else fails, unless there's a registrar" {
  scenarios.run(main.main, () => {
    squatter = scenes.sign_up("registrar")
    expect_failed_start("REGISTRAR_NAME=registrar REGISTRAR_PASSWORD='registrar password'")

    kirsten = add_registrar("kirsten")
    expect logins(kirsten) == ["kirsten"]
    restart_with("registrar")
    expect logins(kirsten) == ["kirsten"] and squatter.get("/registrars").status() == 403
  })
}

test "a start with a registrar's name serves just if someone can then act as one" (seed: u64) {
  scenarios.run(main.main, () => {
    scenarios.send_sigterm()
    var rng = random.new(seed), accounts = Set<Text>(), registrars = List<Text>()
    for _ in 0..8 {
      // An empty name is like none.
      name = pick<Text>(edit rng, ["", "", "ann", "bo", "cy"])
      password = pick<Text>(edit rng, ["{name} password", "short", ""])
      if name != "" and password == "{name} password" and not accounts.has(name) {
        accounts.add(name)
        registrars.push(name)
      }

      server = scenarios.start_command("REGISTRAR_NAME={name} REGISTRAR_PASSWORD='{password}'")
      if name != "" and registrars.is_empty() {
        expect server.wait_for_exit(2s) == 2 and server.stdout() == ""
        continue
      }

      expect server.wait_for_exit(2s) is none
      if registrars.last() is some(latest) {
        registrar = log_in(latest)
        expect logins(registrar) == registrars.sorted()
        if registrars.size > 1 and rng.below(2) == 0 {
          expect registrar.delete("/registrars/{registrars.remove(0)}").status() == 204
        }
      }

      newcomer = pick<Text>(edit rng, ["ann", "bo", "cy"])
      if not accounts.has(newcomer) {
        _ = scenes.sign_up(newcomer)
        accounts.add(newcomer)
      }

      server.signal(:term)
      expect server.wait_for_exit(30s) == 0
    }
  })
}
