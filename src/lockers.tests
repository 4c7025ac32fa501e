import keys
import server/scenarios { anonymous }
import ./scene { new_locker, is_refused, sign_on, skipper, with_server }

with scenarios, Keys, keys.KeyChecks = scene.fake_keys()

test "watch leaders add lockers, and the cook doesn't" {
  with_server(() => {
    body = `{"name":"Forepeak"}`
    expect anonymous().post("/lockers", body).status() == 401
    expect sign_on("cookie", "cook").post("/lockers", body).status() == 403
    expect sign_on("ann", "watch_leader").post("/lockers", body).text_at("name") == "Forepeak"
  })
}

test "each locker has a name of its own" {
  with_server(() => {
    _ = new_locker("Forepeak")
    expect is_refused(skipper().post("/lockers", `{"name":"Forepeak"}`), "name_taken")
    expect skipper().post("/lockers", `{"name":" "}`).status() == 400
  })
}

test "neither case nor white space around a name makes it another locker's" {
  with_server(() => {
    expect skipper().post("/lockers", `{"name":"Tank"}`).status() == 201
    expect is_refused(skipper().post("/lockers", `{"name":"tank"}`), "name_taken")
    expect is_refused(skipper().post("/lockers", `{"name":"Tank "}`), "name_taken")
    expect skipper().post("/lockers", `{"name":" Cask "}`).text_at("name") == "Cask"
  })
}
