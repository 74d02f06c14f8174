import server/scenarios { anonymous }
import /src/scenes { log_in, sign_up, with_server }

with scenarios

test "only the registrar can add a club" {
  with_server(() => {
    body = `{"name":"GOG Håndbold"}`
    expect anonymous().put("/clubs/gog", body).status() == 401
    expect sign_up("ann").put("/clubs/gog", body).status() == 403
    expect log_in("registrar").put("/clubs/gog", body).text_at("name") == "GOG Håndbold"
  })
}

test "a club needs a name and a plain id" {
  with_server(() => {
    registrar = log_in("registrar")
    expect registrar.put("/clubs/gog", `{"name":" "}`).status() == 400
    expect registrar.put("/clubs/g%20g", `{"name":"GOG"}`).status() == 404
  })
}
