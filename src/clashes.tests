import tasks
import server/scenarios { Reply }
import ./helpers { ada, load, load_sample, refusal, who_is, with_server }

with scenarios

fn choose(id: Str, username: Str) -> Reply {
  ada().put("/users/source/{id}/new-name", json.object().put("username", username).finish())
}

test "a clash is listed until it's settled, and loading the directory again doesn't undo that" {
  with_server(() => {
    load_sample()
    expect ada().get("/clashes").json_at("items")
      == `[{"id":"s1","username":"jsmith","held_by":{"origin":"target","id":"t1"},"suggestion":"jsmith-2"}]`

    expect ada().put("/users/source/s1/new-name", `{}`).text_at("new_name") == "jsmith-2"
    load_sample()
    expect ada().get("/clashes").json_at("items") == "[]"
    expect who_is("source", "jsmith") == "current s1" and who_is("target", "jsmith") == "current t1"
    expect who_is("target", "jsmith-2") == "404 name_reserved"
    expect refusal(load("target", `{"users":[{"id":"t2","username":"jsmith-2"}]}`))
      == "409 name_taken"
  })
}

test "a new name is one that nobody else has ever had, in either company" {
  with_server(() => {
    load_sample()
    _ = load("source", `{"users":[{"id":"s4","username":"jsmith-2"}]}`)
    _ = load("target", `{"users":[{"id":"t2","username":"jsmith-3"}]}`)
    for gone in ["source/s4", "target/t2", "target/t1"] { _ = ada().delete("/users/{gone}") }

    expect ada().get("/clashes").text_at("items.0.suggestion") == "jsmith-4"
    for name in ["JSmith", "jsmith-2", "jsmith-3", "bo"] {
      expect refusal(choose("s1", name)) == "409 name_taken"
    }

    expect choose("s1", "Jo.Smith").text_at("new_name") == "jo.smith"
    expect choose("t1", "someone").status() == 404
  })
}

test "when two people ask for one name at once, only one gets it" {
  with_server(() => {
    load_sample()
    statuses =
      simulate(only: [], () => tasks.map_index(2, at => choose("s{at + 1}", "boss").status()))
    expect statuses.sorted() == [200, 409]
  })
}
