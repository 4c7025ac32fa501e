// No new item or locker looks like one that the ship already has.
import json
import keys { KeyChecks }
import sim { Sim }
import tasks
import server/scenarios { Reply, TestClient }
import ./scene { is_refused, sign_on, skipper, white_space, with_server }

with scenarios, Keys, KeyChecks = scene.fake_keys()

type Kind = items | lockers

fn add(caller: TestClient, kind: Kind, name: Str) -> Reply {
  var body = json.object().put("name", name)
  if kind is :items { body = body.put("unit", "g") }
  caller.post("/{kind.name}", body.finish())
}

fn listed_names(kind: Kind) -> List<Text> {
  shown = skipper().get("/{kind.name}")
  List.filled_by(shown.int_at("{kind.name}.size"), at => shown.text_at("{kind.name}.{at}.name"))
}

// No two of these look alike. The last bytes of à and Å are those of two kinds of white space.
const words: List<Text> = ["water", "gas", "oat cake", "oat  cake", "oatcake", "voilà", "voilÅ"]

fn in_any_case(word: Str) -> Text {
  var spelled = ""
  for c in word.chars {
    spelled.add(if Sim.below(2) == 0 { "{c}" } else { "{c}".upper_ascii() })
  }

  spelled
}

fn padding() -> Text {
  List.filled_by(Sim.below(3), _ => sim.one_of(white_space)).join("")
}

test "a name is accepted the first time, without the white space around it, and never again" (
  _seed: u64,
) {
  set_time_limit(5m)
  with_server(() => {
    for kind in Kind.all {
      var kept = listed_names(kind), taken = Set.of(kept)
      for _ in 0..15 {
        word = sim.one_of(words)
        name = in_any_case(word)
        reply = add(skipper(), kind, "{padding()}{name}{padding()}")
        if taken.add(word) {
          expect reply.status() == 201 and reply.text_at("name") == name
          kept.push(name)
        } else {
          expect is_refused(reply, "name_taken")
        }
      }

      expect listed_names(kind) == kept
    }
  })
}

test "of watches who add names that look alike at once, just one succeeds" {
  kind = each(Kind.all)
  with_server(() => {
    watches = ["ann", "bo", "cy"].map(name => sign_on(name, "watch_leader"))
    names: List<Text> = ["Rice", " rice", "RICE "]
    replies = simulate(only: [], () => tasks.map_index(3, at => add(watches[at], kind, names[at])))

    expect replies.count(reply => reply.status() == 201) == 1
    expect replies.count(reply => is_refused(reply, "name_taken")) == 2
    expect listed_names(kind).count(name => name.lower_ascii().contains("rice")) == 1
  })
}

test "a name has 1 to 100 characters, apart from the white space around it" {
  kind = each(Kind.all)
  with_server(() => {
    longest = "é".repeat(100)
    for name in ["", white_space.join(""), "{longest}s"] {
      expect add(skipper(), kind, name).status() == 400
    }

    expect add(skipper(), kind, " {longest} ").text_at("name") == longest
    expect is_refused(add(skipper(), kind, "{longest} "), "name_taken")
  })
}

test "meals and accounts are named just as they're typed" {
  with_server(() => {
    rice = scene.new_food("Rice")
    for at, name in ["Pilaf", "pilaf", "Pilaf "] {
      _ = scene.new_meal(scene.Dish { name, foods: [(rice, 1)] })
      _ = sign_on(name, "cook")
      expect skipper().get("/meals").text_at("meals.{at}.name") == name
      expect skipper().get("/accounts").text_at("items.{at + 1}.name") == name
    }
  })
}
