import server/scenarios
import ./helpers { ada, load, load_sample, resources, with_server }

with scenarios

test "a person reaches what their groups and their own grants give" {
  with_server(() => {
    load_sample()
    expect resources("s1") == `["source:ci","source:git","source:vpn","source:wiki"]`
    expect ada().get("/users/target/s1").status() == 404
  })
}

test "groups and people are listed by company, in pages" {
  with_server(() => {
    load_sample()
    expect ada().get("/directories/source/groups").json_at("items.0")
      == `{"name":"eng","grants":["ci","git","wiki"],"members":2}`

    first = ada().get("/directories/source/users?limit=2")
    rest = ada().get("/directories/source/users?from={first.text_at("next")}")
    expect first.int_at("items.size") == 2 and rest.int_at("items.size") == 1
    expect rest.text_at("items.0.id") == "s3" and not rest.body.contains("next")
  })
}

test "an id may have a slash" {
  with_server(() => {
    _ = load("source", `{"users":[{"id":"eu/7","username":"Zoë"}]}`)
    expect ada().get("/users/source/eu%2F7").text_at("username") == "zoë"
  })
}
