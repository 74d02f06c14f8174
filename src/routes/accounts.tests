import server/scenarios { anonymous }
import /src/scenes { with_server }

test "a new password ends the old sessions" with scenarios {
  with_server(() => {
    (laptop, phone) = (scenes.log_in("registrar"), scenes.log_in("registrar"))
    change = `{"old_password":"registrar password","new_password":"seven metre throw"}`
    expect laptop.put("/password", change).status() == 200
    expect phone.get("/clubs").status() == 401

    login = `{"name":"registrar","password":"seven metre throw"}`
    expect anonymous().post("/login", login).status() == 200
  })
}
