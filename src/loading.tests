import json
import server/scenarios { kill, start }
import ./helpers {
  ada, keep_for_eng, load, load_named, move_sample, move_wave, pair_sample, plan_wave, refusal,
  resources, run_wave, undo_wave, with_server, with_wiki_at_stake,
}
import ./worlds { clear_eng, with_one_pairing }

with scenarios

test "batches add up, company by company, and outlast a crash" {
  with_server(() => {
    expect load("source", `{"groups":[{"name":"eng","grants":["git"]}]}`).int_at("groups") == 1
    expect load("source", `{"groups":[{"name":"eng","grants":["ci"]}]}`).int_at("groups") == 1
    expect load("target", `{"groups":[{"name":"eng","grants":[]}]}`).int_at("groups") == 1
    kill()
    start([])
    expect load("source", `{"groups":[{"name":"hr","grants":[]}]}`).int_at("groups") == 2
  })
}

test "a batch that can't be read is refused whole" {
  with_server(() => {
    twice = `{"groups":[{"name":"eng","grants":["git"]},{"name":"eng","grants":[]}]}`
    expect refusal(load("source", twice)) == "400 listed_twice"
    expect load("source", `{"groups":[{"name":"","grants":[]}]}`).status() == 400
    expect load("source", `{"groups":[{"name":"a","grants":[],"groups":["b"]}]}`).status() == 400
    expect load("third", `{}`).status() == 404
    expect load("source", `{}`).int_at("groups") == 0
  })
}

test "a user's groups have to be in their own company, or nothing in the batch is saved" {
  with_server(() => {
    _ = load("target", `{"groups":[{"name":"eng","grants":["git"]}]}`)
    reply = load(
      "source",
      `{"users":[{"id":"1","username":"a"},{"id":"2","username":"b","groups":["eng"]}]}`,
    )
    expect refusal(reply) == "409 unknown_group" and reply.text_at("about.group") == "eng"
    expect reply.text_at("message") == `The "source" company has no group "eng".`
    expect load("source", `{}`).int_at("users") == 0
  })
}

test "a group that people have moved into or out of only changes if that's accepted" {
  with_server(() => {
    pair_sample()
    move_sample("first")
    wider = `{"groups":[{"name":"field","grants":["leads","docs","payroll"]}]}`
    expect refusal(load("target", wider)) == "409 affects_moved_users"
    expect refusal(load("source", `{"groups":[{"name":"sales","grants":["git"]}]}`))
      == "409 affects_moved_users"

    expect load("target", wider.replace(`"grants"`, `"accept_for_moved":true,"grants"`)).status()
      == 200
    expect resources("s3").contains("payroll")

    _ = undo_wave("first")
    expect load("source", `{"groups":[{"name":"sales","grants":["git"]}]}`).status() == 200
  })
}

test "a load names the removed people that it brings back" {
  with_wiki_at_stake(() => {
    keep_for_eng("source:wiki")
    expect plan_wave("w", ["s1"]).status() == 201 and run_wave("w").status() == 200
    for id in ["s1", "s2"] { expect ada().delete("/users/source/{id}").status() == 204 }
    kill()
    start([])

    stale = `
      {"users":[{"id":"s2","username":"mlee","groups":["eng"]},
        {"id":"s3","username":"kwong","groups":["eng"]},
        {"id":"s1","username":"jsmith","groups":["eng"]}]}
      `

    expect load("source", stale).body == `{"groups":1,"users":3,"returned_users":["s1","s2"]}`
    expect resources("s1") == `["source:wiki"]`
    expect load("source", stale).body == `{"groups":1,"users":3}`

    expect load_named("target", "t1", "bo").body == `{"groups":2,"users":1}`
    expect ada().delete("/users/target/t1").status() == 204
    expect load_named("target", "t1", "bo").body == `{"groups":2,"users":1,"returned_users":["t1"]}`
  })
}

type Id = a | b | c

// Some people are removed from a company, and then a batch is loaded into it.
data Turnover { company: Company, removed: [Id; 2], loaded: [Id; 3], is_renamed: Bool }

data Returns is Json { returned_users: List<Text>? }

// Both companies use the same ids.
test "a load names just those who had been removed, in either company" (turnovers: [Turnover; 6]) {
  with_server(() => {
    var gone = Set<(Company, Text)>()
    for at, turnover in turnovers {
      company = turnover.company
      for id in turnover.removed {
        if ada().delete("/users/{company}/{id}").status() == 204 { gone.add((company, id.name)) }
      }

      ids = Set.of(turnover.loaded.map(id => Text(id.name))).keys()
      suffix = if turnover.is_renamed { at } else { 0 }
      users =
        ids.map(id => Text(json.object().put("id", id).put("username", "{id}{suffix}").finish()))
      reply = load(company.name, "\{\"users\":[{users.join(",")}]}")
      back = ids.filter(id => gone.has((company, id))).sorted()
      expect reply.status() == 200
      expect json.decode<Returns>(reply.body).returned_users
        == if back.is_empty() { none } else { back }
      for id in back { _ = gone.swap_remove((company, id)) }
    }
  })
}

test "one load can both revoke and bring back, and does neither if it's refused" {
  with_one_pairing(() => {
    clear_eng()
    move_wave("w", ["s1"])
    expect ada().delete("/users/source/s2").status() == 204
    both = `{"id":"s1","username":"al"},{"id":"s2","username":"bo"}`
    clashing = `{"id":"s4","username":"cy"}`
    expect refusal(load("source", "\{\"users\":[{both},{clashing}]}")) == "409 name_taken"
    expect ada().get("/users/source/s2").status() == 404
    expect load("source", "\{\"users\":[{both}]}").body
      == `{"groups":2,"users":3,"moved_users_changed":["s1"],"returned_users":["s2"]}`
  })
}
