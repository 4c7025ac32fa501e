import keys
import sim { Sim }
import tasks
import server/scenarios { Reply, start, wait }
import ./scene { is_refused, sign_on, skipper, with_server, with_token }

with scenarios, Keys, keys.KeyChecks = scene.fake_keys()

test "only the skipper hands out tokens, and a new token ends the last one" {
  with_server(() => {
    ann = sign_on("ann", "watch_leader")
    expect ann.post("/accounts", `{"name":"bo","role":"skipper"}`).status() == 403
    expect ann.post("/accounts/2/token", "").status() == 403
    expect skipper().post("/accounts/2/token", "").status() == 201
    expect ann.post("/lockers", `{"name":"Forepeak"}`).status() == 401
  })
}

test "someone who signs off loses their token, and keeps their name" {
  with_server(() => {
    ann = sign_on("ann", "watch_leader")
    expect ann.get("/accounts").json_at("items.1") == `{"id":2,"name":"ann","role":"watch_leader"}`
    expect skipper().delete("/accounts/2/token").status() == 204
    expect ann.get("/accounts").status() == 401
    expect skipper().get("/accounts").int_at("items.size") == 2
  })
}

test "account 1's token is a setting, so no skipper can end it or hand out another" {
  with_server(() => {
    (mate, cook) = (sign_on("mate", "skipper"), sign_on("cookie", "cook"))
    for method in ["POST", "DELETE"] {
      for caller in [skipper(), mate] {
        reply = caller.call(method, "/accounts/1/token", "")
        expect is_refused(reply, "token_is_a_setting") and reply.contains("change SKIPPER_TOKEN")
      }

      expect cook.call(method, "/accounts/1/token", "").status() == 403
      expect skipper().call(method, "/accounts/99/token", "").status() == 404
    }

    token = skipper().post("/accounts/2/token", "").text_at("token")
    expect with_token("mate", token).get("/accounts").status() == 200
    expect skipper().delete("/accounts/2/token").status() == 204
    expect with_token("mate", token).get("/accounts").status() == 401
  })
}

test "a token that was once handed out for account 1 stops working, and others go on" {
  inserts: List<Sql> = [
    "update account set token_hash = sha256('the first skipper''s old token')",
    "insert into account (name, role, token_hash) values ('cookie', 'cook', sha256('the cook''s old token'))",
  ]
  scene.with_upgraded_server(:before_name_and_token_rules, inserts, () => {
    expect with_token("cookie", "the cook's old token").get("/accounts").status() == 200
    expect with_token("thief", "the first skipper's old token").get("/accounts").status() == 401
    expect skipper().get("/accounts").status() == 200
  })
}

test "ending a token again under the same idempotency key ends the one that the account now has" {
  with_server(() => {
    _ = sign_on("ann", "watch_leader")
    retrying = skipper().with_header("idempotency-key", "sign ann off")
    expect retrying.delete("/accounts/2/token").status() == 204
    token = skipper().post("/accounts/2/token", "").text_at("token")
    expect retrying.delete("/accounts/2/token").status() == 204
    expect with_token("ann", token).get("/accounts").status() == 401
  })
}

// A token that has ever signed in, and whether the skipper has since been told that it's ended.
data Issued { account_id: Int, token: Text, is_ended: Bool = false }

type Step = hand_out | end | change_setting

// This goes by what the skipper is told, and treats every account alike.
test "a token signs in until the skipper is told that it has ended, and never after" (_seed: u64) {
  set_time_limit(5m)
  with_server(() => {
    var setting: Text = scene.skipper_token
    var issued: List<Issued> = [Issued { account_id: 1, token: setting }]
    for role in ["skipper", "cook"] {
      _ = skipper().post("/accounts", json.object().put("name", role).put("role", role).finish())
    }

    for at in 0..30 {
      step = sim.one_of([Step.hand_out, :hand_out, :end, :end, :change_setting])
      account_id = if step is :change_setting { 1 } else { 1 + Sim.below(3) }
      path = "/accounts/{account_id}/token"
      var caller = with_token("skipper", setting)
      if Sim.below(3) > 0 {
        caller = caller.with_header("idempotency-key", "{step} {account_id}")
      }

      new_token: Text? = match step {
        :hand_out => {
          reply = caller.post(path, "")
          if is_refused(reply, "token_is_a_setting") { continue }
          reply.text_at("token")
        }
        :end => {
          reply = caller.delete(path)
          if is_refused(reply, "token_is_a_setting") { continue }
          expect reply.status() == 204
          none
        }
        :change_setting => {
          setting = "the skipper's token, number {at}"
          Keys.put("SKIPPER_TOKEN", setting.bytes)
          start([])
          setting
        }
      }

      for edit earlier in issued {
        if earlier.account_id == account_id { earlier.is_ended = true }
      }

      if new_token is some(token) { issued.push(Issued { account_id, token }) }
      for each_one in issued {
        status = with_token("holder", each_one.token).get("/lockers").status()
        expect status == if each_one.is_ended { 401 } else { 200 }
      }
    }
  })
}

// Makes a slow call, and does something else while its body is on the way.
fn overtake(slow_call: fn() -> Reply, meanwhile: fn() -> Reply) -> Reply {
  replies = tasks.map_index(2, at => {
    if at == 0 { return slow_call() }
    wait(500ms)
    meanwhile()
  })

  expect replies[1].status() < 300
  replies[0]
}

test "someone who's being signed off can't hand themselves a new token" {
  with_server(() => {
    mate = sign_on("mate", "skipper").with_slow_body(2s)
    reply = overtake(
      () => mate.post("/accounts/2/token", `{}`),
      () => skipper().delete("/accounts/2/token"),
    )
    expect reply.status() == 401
  })
}

test "a watch leader who's being signed off can't finish an undo" {
  with_server(() => {
    (locker, rice) = (scene.new_locker("A"), scene.new_food("rice"))
    stowed = scene.send("stow", locker, rice, 10).int_at("entries.0.id")
    ann = sign_on("ann", "watch_leader").with_slow_body(2s)
    reply = overtake(
      () => ann.post("/entries/{stowed}/undo", `{}`),
      () => skipper().delete("/accounts/2/token"),
    )
    expect reply.status() == 401 and reply.text_at("code") == "token_ended"
    expect scene.held(locker, rice) == 10
  })
}

// Every route that writes. A new one has to be added here by hand.
const writes: List<Text> = [
  "POST /accounts",
  "POST /accounts/2/token",
  "DELETE /accounts/2/token",
  "PUT /voyage",
  "PUT /voyage/arrival",
  "POST /items",
  "PUT /items/1/reserve",
  "POST /lockers",
  "POST /lockers/1/stow",
  "POST /lockers/1/water-made",
  "POST /lockers/1/take",
  "POST /lockers/1/spoil",
  "POST /lockers/1/move",
  "POST /lockers/1/count",
  "POST /lockers/1/write-off",
  "POST /entries/1/undo",
  "POST /meals",
  "PUT /meals/1",
  "DELETE /meals/1",
  "PUT /rotation",
  "PUT /served",
]

// The caller is checked before the body is read, so one body does for every route.
test "no write is begun once its token has been ended or replaced" {
  ending = each("DELETE", "POST")
  with_server(() => {
    for write in writes {
      [method, path] = write.words().list() else panic("it's a method and a path")
      mate = sign_on("mate", "skipper").with_slow_body(2s)
      id = skipper().get("/accounts").int_at("items.size")
      reply = overtake(
        () => mate.call(method, path, `{}`),
        () => skipper().call(ending, "/accounts/{id}/token", ""),
      )
      expect reply.status() == 401
    }
  })
}
