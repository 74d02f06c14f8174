import server/scenarios { anonymous }
import /src/club_scenes { with_club }
import /src/scenes { with_server }

with scenarios

test "a new password ends the old sessions" {
  with_server(() => {
    (laptop, phone) = (scenes.log_in("registrar"), scenes.log_in("registrar"))
    change = `{"old_password":"registrar password","new_password":"seven metre throw"}`
    expect laptop.put("/password", change).status() == 200
    expect phone.get("/clubs").status() == 401

    login = `{"name":"registrar","password":"seven metre throw"}`
    expect anonymous().post("/login", login).status() == 200
  })
}

test "logging out ends that session and no other" {
  with_club(_ => {
    (laptop, phone) = (scenes.log_in("ann"), scenes.log_in("ann"))
    expect laptop.post("/logout", "").status() == 204
    expect laptop.get("/clubs").status() == 401 and phone.get("/clubs").status() == 200
  })
}
