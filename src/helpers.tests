// What the scenes share. They run the real server on a simulated network, disk and clock.
import json
import server/scenarios { Reply, TestClient, as_user }
import ./main
import /test/support/entries { batch, equivalent, Group, group, User, user }

pub fn with_server(scene: fn()) {
  tokens = "ADMIN_TOKENS=ada:ada-0123456789abcdef,max:max-0123456789abcdef"
  scenarios.run(main.main, settings: [tokens], scene)
}

pub fn administrator(name: Str) -> TestClient {
  as_user(name).with_header("authorization", "Bearer {name}-0123456789abcdef")
}

pub fn ada() -> TestClient { administrator("ada") }

pub fn load(company: Str, groups: List<Group>? = none, users: List<User>? = none) -> Reply {
  ada().post("/directories/{company}", batch(groups, users))
}

// Loads someone who has no groups or grants.
pub fn load_named(company: Str, id: Str, username: Str) -> Reply {
  load(company, users: [user(id, username)])
}

// A refusal's status and code, as in "409 name_taken".
pub fn refusal(reply: Reply) -> Text { "{reply.status()} {reply.text_at("error")}" }

// What one of the source's people can reach, as JSON.
pub fn resources(id: Str) -> Text { ada().get("/users/source/{id}").json_at("resources") }

// Where a name leads, as in "alias s1" or "410 name_retired".
pub fn who_is(company: Str, name: Str) -> Text {
  reply = ada().get("/directories/{company}/names/{name}")
  if reply.status() != 200 { return refusal(reply) }
  "{reply.text_at("standing")} {reply.text_at("user.id")}"
}

pub fn equate(source: Str, target: Str) -> Reply {
  ada().post("/equivalences", equivalent([(source, target)]))
}

pub fn pair_up(source: Str, target: Str) -> Reply {
  ada().put("/pairings/{source}", json.object().put("target", target).finish())
}

pub fn choose(id: Str, username: Str) -> Reply {
  ada().put("/users/source/{id}/new-name", json.object().put("username", username).finish())
}

pub fn give_name_back(id: Str) -> Reply { ada().delete("/users/source/{id}/new-name") }

pub fn give_replaced_back(id: Str, name: Str) -> Reply {
  ada().delete("/users/source/{id}/replaced-names/{name}")
}

pub fn plan_wave(name: Str, users: List<Text>) -> Reply {
  ada().post("/waves", json.object().put("name", name).put("users", users).finish())
}

pub fn run_wave(name: Str) -> Reply { ada().post("/waves/{name}/run", "") }

pub fn decide_in(wave: Str, decision: Str) -> Reply {
  ada().post("/waves/{wave}/decisions", "\{\"decisions\":[{decision}]}")
}

pub fn roll_back_wave(name: Str) -> Reply { ada().post("/waves/{name}/rollback", "") }

pub fn put_pairing(source: Str, body: Str) -> Reply { ada().put("/pairings/{source}", body) }

// Plans and runs a wave that nobody blocks.
pub fn move_wave(name: Str, users: List<Text>) {
  expect plan_wave(name, users).status() == 201 and run_wave(name).status() == 200
}

// These fields of each item in a list, as in "s1 al", following `next` to the end. The path ends
// with a query.
pub fn listed(path: Str, fields: [Str] = ["id"]) -> List<Text> {
  var items = List<Text>(), from = ""
  loop {
    page = ada().get("{path}&from={from}")
    for at in 0..page.int_at("items.size") {
      items.push(fields.map(field => page.text_at("items.{at}.{field}")).join(" "))
    }

    from = json.parse(page.body).at("next").opt_text() else return items
  }
}
