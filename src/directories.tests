import server/scenarios
import ./helpers { ada, listed, load_named, move_wave, resources, who_is, with_server }
import ./worlds { clear_eng, with_one_pairing, with_sample }

with scenarios

test "a person reaches what their groups and their own grants give" {
  with_sample(() => {
    expect resources("s1") == `["source:ci","source:git","source:vpn","source:wiki"]`
    expect ada().get("/users/target/s1").status() == 404
  })
}

test "groups and people are listed by company, in pages" {
  with_sample(() => {
    expect ada().get("/directories/source/groups").json_at("items.0")
      == `{"name":"eng","grants":["ci","git","wiki"],"members":2}`

    first = ada().get("/directories/source/users?limit=2")
    rest = ada().get("/directories/source/users?from={first.text_at("next")}")
    expect first.int_at("items.size") == 2 and rest.int_at("items.size") == 1
    expect rest.text_at("items.0.id") == "s3" and not rest.body.contains("next")
  })
}

test "an id may have a slash" {
  with_server(() => {
    expect load_named("source", "eu/7", "Zoë").status() == 200
    expect ada().get("/users/source/eu%2F7").text_at("username") == "zoë"
  })
}

test "two people in the target may have one id, if they came from different companies" {
  with_one_pairing(() => {
    expect load_named("target", "s1", "dee").status() == 200
    clear_eng()
    move_wave("w", ["s1"])
    expect listed("/directories/target/users?limit=1", ["username", "origin"])
      == ["al source", "dee target"]

    expect ada().delete("/users/target/s1").status() == 204
    expect who_is("target", "dee") == "410 name_retired" and who_is("target", "al") == "current s1"
  })
}
