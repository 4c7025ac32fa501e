import keys
import server/scenarios
import ./scene { sign_on, skipper, with_server }

with scenarios, Keys, keys.KeyChecks = scene.fake_keys()

test "only the skipper hands out tokens, and a new token ends the last one" {
  with_server(() => {
    ann = sign_on("ann", "watch_leader")
    expect ann.post("/accounts", `{"name":"bo","role":"skipper"}`).status() == 403
    expect ann.post("/accounts/2/token", "").status() == 403
    expect skipper().post("/accounts/2/token", "").status() == 201
    expect ann.post("/lockers", `{"name":"Forepeak"}`).status() == 401
  })
}
