import server/scenarios
import ./helpers { ada, choose, load_named, move_wave, refusal, who_is, with_server }
import ./worlds { load_sample, with_sample }
import ./state { Name }
import ./terms { folded, Username }

with scenarios

test "a clash is listed until it's settled, and loading the directory again doesn't undo that" {
  with_sample(() => {
    expect ada().get("/clashes").json_at("items")
      == `[{"id":"s1","username":"al","held_by":{"origin":"target","id":"t1"},"suggestion":"al-2"}]`

    expect ada().put("/users/source/s1/new-name", `{}`).text_at("new_name") == "al-2"
    load_sample()
    expect ada().get("/clashes").json_at("items") == "[]"
    expect who_is("source", "al") == "current s1" and who_is("target", "al") == "current t1"
    expect who_is("target", "al-2") == "404 name_reserved"
    expect refusal(load_named("target", "t2", "al-2")) == "409 name_taken"
  })
}

test "a new name is one that nobody else has ever had, in either company" {
  with_sample(() => {
    expect load_named("source", "s4", "al-2").status() == 200
    expect load_named("target", "t2", "al-3").status() == 200
    for gone in ["source/s4", "target/t2", "target/t1"] {
      expect ada().delete("/users/{gone}").status() == 204
    }

    expect ada().get("/clashes").text_at("items.0.suggestion") == "al-4"
    for name in ["Al", "al-2", "al-3", "bo"] {
      expect refusal(choose("s1", name)) == "409 name_taken"
    }

    expect choose("s1", "Jo.Smith").text_at("new_name") == "jo.smith"
    expect choose("t1", "someone").status() == 404
  })
}

test "a long name is shortened to make room for its number" {
  with_server(() => {
    (long, settled) = ("a".repeat(200), "a".repeat(198) + "-2")
    for company in ["source", "target"] { expect load_named(company, "1", long).status() == 200 }
    expect ada().get("/clashes").text_at("items.0.suggestion") == settled
    move_wave("first", ["1"])
    expect ada().get("/users/source/1").text_at("username") == settled
  })
}

test "a name has to fit in lower case too" {
  with_server(() => {
    // İ has two bytes, and three in lower case.
    expect load_named("source", "1", "İ".repeat(66) + "ab").status() == 200
    expect load_named("source", "1", "İ".repeat(67)).status() == 400
    expect choose("1", "İ".repeat(67)).status() == 400
  })
}

// The suggestions for a name, if each in turn goes to someone else.
fn suggestions(username: Str, count: Int) -> List<Text> {
  var state = State {}, found = List<Text>()
  for at in 0..count {
    name = suggest(state, ("source", "1"), username)
    state.names.insert(("target", name), Name { owner: ("target", "{at}") })
    found.push(name)
  }

  found
}

test "a longer number takes more room, and no letter is cut in two" {
  found = suggestions("é".repeat(100), 10)
  expect found[0] == "é".repeat(100)
  expect found[8] == "é".repeat(99) + "-9" and found[9] == "é".repeat(98) + "-10"
}

test "a suggestion can be typed back in as it is" (typed: Username) {
  stored = folded(typed)
  for name in suggestions(stored, 3) + suggestions("0".repeat(200 - stored.size) + stored, 11) {
    expect Username.of(name) is not none and folded(name) == name
  }
}
