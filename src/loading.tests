import json
import tasks
import server/scenarios { day, kill, move_clock, Reply, start }
import ./helpers {
  ada, equate, keep_for_eng, load, load_named, move_sample, move_wave, pair_sample, pair_up,
  plan_wave, refusal, resources, run_wave, undo_wave, with_server, with_wiki_at_stake,
}
import ./worlds { clear_eng, with_one_pairing }

with scenarios

test "batches add up, company by company, and outlast a crash" {
  with_server(() => {
    expect load("source", `{"groups":[{"name":"eng","grants":["git"]}]}`).int_at("groups") == 1
    expect load("source", `{"groups":[{"name":"eng","grants":["ci"]}]}`).int_at("groups") == 1
    expect load("target", `{"groups":[{"name":"eng","grants":[]}]}`).int_at("groups") == 1
    kill()
    start([])
    expect load("source", `{"groups":[{"name":"hr","grants":[]}]}`).int_at("groups") == 2
  })
}

test "a batch that can't be read is refused whole" {
  with_server(() => {
    twice = `{"groups":[{"name":"eng","grants":["git"]},{"name":"eng","grants":[]}]}`
    expect refusal(load("source", twice)) == "400 listed_twice"
    expect load("source", `{"groups":[{"name":"","grants":[]}]}`).status() == 400
    expect load("source", `{"groups":[{"name":"a","grants":[],"groups":["b"]}]}`).status() == 400
    expect load("third", `{}`).status() == 404
    expect load("source", `{}`).int_at("groups") == 0
  })
}

test "a user's groups have to be in their own company, or nothing in the batch is saved" {
  with_server(() => {
    _ = load("target", `{"groups":[{"name":"eng","grants":["git"]}]}`)
    reply = load(
      "source",
      `{"users":[{"id":"1","username":"a"},{"id":"2","username":"b","groups":["eng"]}]}`,
    )
    expect refusal(reply) == "409 unknown_group" and reply.text_at("about.group") == "eng"
    expect reply.text_at("message") == `The "source" company has no group "eng".`
    expect load("source", `{}`).int_at("users") == 0
  })
}

test "a group that people have moved into or out of only changes if that's accepted" {
  with_server(() => {
    pair_sample()
    move_sample("first")
    wider = `{"groups":[{"name":"field","grants":["leads","docs","payroll"]}]}`
    expect refusal(load("target", wider)) == "409 affects_moved_users"
    expect refusal(load("source", `{"groups":[{"name":"sales","grants":["git"]}]}`))
      == "409 affects_moved_users"

    expect load("target", wider.replace(`"grants"`, `"accept_for_moved":true,"grants"`)).status()
      == 200
    expect resources("s3").contains("payroll")

    _ = undo_wave("first")
    expect load("source", `{"groups":[{"name":"sales","grants":["git"]}]}`).status() == 200
  })
}

// Jo is in eng and fin and has a vpn of her own, and has moved in the wave w. Al, in fin, hasn't.
fn with_jo_moved(scene: fn()) {
  source = `
    {"groups":[{"name":"eng","grants":["git"]},{"name":"fin","grants":["payroll"]}],
     "users":[{"id":"s1","username":"jo","groups":["eng","fin"],"grants":["vpn"]},
       {"id":"s2","username":"al","groups":["fin"]}]}
    `

  target = `{"groups":[{"name":"dev","grants":["code"]},{"name":"money","grants":["pay"]}]}`
  with_server(() => {
    expect load("source", source).status() == 200 and load("target", target).status() == 200
    expect equate("git", "code").status() == 204 and equate("payroll", "pay").status() == 204
    expect pair_up("eng", "dev").status() == 200 and pair_up("fin", "money").status() == 200
    expect plan_wave("w", ["s1"]).status() == 201 and run_wave("w").status() == 200
    scene()
  })
}

const revocation = `
  {"users":[{"id":"s1","username":"jo","groups":["eng"]},{"id":"s2","username":"al"}]}
  `

test "a rollback doesn't give back what a load has taken, even after a crash" {
  with_jo_moved(() => {
    expect load("source", revocation).status() == 200 and resources("s2") == "[]"
    kill()
    start([])
    expect undo_wave("w").status() == 200

    jo = ada().get("/users/source/s1")
    expect jo.text_at("company") == "source" and jo.text_at("username") == "jo"
    expect jo.json_at("groups") == `["eng"]` and jo.json_at("grants") == "[]"
    expect jo.json_at("resources") == `["target:code"]`
  })
}

fn load_jo(username: Str, groups: List<Text>, grants: List<Text>) -> Reply {
  jo = json.object()
    .put("id", "s1")
    .put("username", username)
    .put("groups", groups)
    .put("grants", grants)
  load("source", "\{\"users\":[{jo.finish()}]}")
}

fn not_in_source(id: Str) -> Text { ada().get("/users/source/{id}").json_at("not_in_source") }

test "administrators are shown whose access to revoke in the target, and what" {
  with_jo_moved(() => {
    expect not_in_source("s1") == "[]"
    expect not ada().get("/users/source/s2").contains("not_in_source")
    expect load_jo("JO", ["fin", "eng"], ["vpn"]).body == `{"groups":2,"users":2}`

    expect load("source", revocation).body == `{"groups":2,"users":2,"moved_users_changed":["s1"]}`
    expect not_in_source("s1") == `["source:vpn","target:pay"]`
    expect load("source", revocation).body == `{"groups":2,"users":2}`
  })
}

test "the changed people are sorted, and accepted gains aren't in the source either" {
  with_server(() => {
    pair_sample()
    move_sample("first")
    expect not_in_source("s1") == `["target:prod"]`
    batch = `{"users":[{"id":"s3","username":"cy"},{"id":"s1","username":"jsmith"}]}`
    expect load("source", batch).json_at("moved_users_changed") == `["s1","s3"]`
  })
}

// All that shows of Jo's move.
fn traces_of_move() -> List<Text> {
  jo = ada().get("/users/source/s1")
  ["company", "username", "groups", "grants", "resources"].map(field => jo.json_at(field)) + [
    ada().get("/directories/source/names/jo").body,
    ada().get("/directories/target/names/jo").body,
    ada().get("/waves/w/users").body,
  ]
}

test "a revocation leaves the account in the target, the names and the wave's record alone" {
  with_jo_moved(() => {
    before = traces_of_move()
    move_clock(day)
    expect load("source", revocation).status() == 200 and traces_of_move() == before
    expect ada().get("/users/source/s1").json_at("groups") == `["dev","money"]`
    expect resources("s1") == `["source:vpn","target:code","target:pay"]`

    record = ada().get("/waves/w/users")
    expect record.json_at("items.0.gains") == "[]" and record.json_at("items.0.losses") == "[]"
  })
}

test "any other change to a moved person is refused, with the rest of its batch" {
  with_jo_moved(() => {
    renamed = `{"users":[{"id":"s2","username":"al"},{"id":"s1","username":"joanna"}]}`
    expect refusal(load("source", renamed)) == "409 user_has_moved"
    expect resources("s2") == `["target:pay"]`

    expect load("source", revocation).status() == 200
    regranted = `
      {"users":[{"id":"s3","username":"cy"},{"id":"s1","username":"jo","groups":["eng","fin"]}]}
      `

    expect refusal(load("source", regranted)) == "409 user_has_moved"
    expect ada().get("/users/source/s3").status() == 404
    expect refusal(load_jo("jo", [], ["vpn"])) == "409 user_has_moved"
    expect refusal(load_jo("joanna", ["eng"], [])) == "409 user_has_moved"
  })
}

test "a batch that's refused takes nothing from a moved person" {
  with_jo_moved(() => {
    clashing = `{"users":[{"id":"s1","username":"jo"},{"id":"s3","username":"al"}]}`
    expect refusal(load("source", clashing)) == "409 name_taken"
    expect undo_wave("w").status() == 200
    expect resources("s1") == `["source:vpn","target:code","target:pay"]`
  })
}

test "a retired group holds up a rollback until it's taken from the old account" {
  with_jo_moved(() => {
    expect ada().put("/old-groups/eng/retirement", "").status() == 204
    expect refusal(undo_wave("w")) == "409 group_retired"
    expect load_jo("jo", ["eng", "fin"], []).status() == 200
    expect refusal(undo_wave("w")) == "409 group_retired"

    expect load_jo("jo", ["fin"], []).status() == 200
    expect ada().get("/old-groups").json_at("items.0.needed_to_roll_back") == "[]"
    expect undo_wave("w").status() == 200
    expect ada().get("/users/source/s1").json_at("groups") == `["fin"]`
    expect ada().get("/old-groups").text_at("items.0.status") == "retired"
  })
}

test "a group that's taken from an old account can change, but the move's own can't" {
  with_jo_moved(() => {
    wider = `{"groups":[{"name":"fin","grants":["payroll","ledger"]}]}`
    expect refusal(load("source", wider)) == "409 affects_moved_users"
    expect load("source", revocation).status() == 200
    expect load("source", wider).status() == 200

    expect refusal(load("target", `{"groups":[{"name":"money","grants":["pay","ledger"]}]}`))
      == "409 affects_moved_users"
    expect refusal(ada().delete("/equivalences/payroll")) == "409 equivalence_in_use"
  })
}

test "a group can change in the batch that takes it from an old account" {
  with_jo_moved(() => {
    batch = `
      {"groups":[{"name":"fin","grants":["ledger"]}],
       "users":[{"id":"s1","username":"jo","groups":["eng"]}]}
      `

    expect refusal(load("source", batch.replace("fin", "eng"))) == "409 affects_moved_users"
    expect load("source", batch).status() == 200 and resources("s2") == `["source:ledger"]`
  })
}

test "someone who's rolled back moves again without what was revoked" {
  with_jo_moved(() => {
    expect load("source", revocation).status() == 200 and undo_wave("w").status() == 200
    expect plan_wave("again", ["s1"]).status() == 201 and run_wave("again").status() == 200
    expect ada().get("/users/source/s1").json_at("groups") == `["dev"]`
    expect resources("s1") == `["target:code"]` and not_in_source("s1") == "[]"
  })
}

test "a revocation that races a rollback holds, whichever comes first" {
  with_jo_moved(() => {
    replies = simulate(only: [], () => {
      tasks.map_index(2, at => if at == 0 { undo_wave("w") } else { load("source", revocation) })
    })

    expect replies.map(reply => reply.status()) == [200, 200]
    expect resources("s1") == `["target:code"]`
  })
}

test "a load names the removed people that it brings back" {
  with_wiki_at_stake(() => {
    keep_for_eng("source:wiki")
    expect plan_wave("w", ["s1"]).status() == 201 and run_wave("w").status() == 200
    for id in ["s1", "s2"] { expect ada().delete("/users/source/{id}").status() == 204 }
    kill()
    start([])

    stale = `
      {"users":[{"id":"s2","username":"mlee","groups":["eng"]},
        {"id":"s3","username":"kwong","groups":["eng"]},
        {"id":"s1","username":"jsmith","groups":["eng"]}]}
      `

    expect load("source", stale).body == `{"groups":1,"users":3,"returned_users":["s1","s2"]}`
    expect resources("s1") == `["source:wiki"]`
    expect load("source", stale).body == `{"groups":1,"users":3}`

    expect load_named("target", "t1", "bo").body == `{"groups":2,"users":1}`
    expect ada().delete("/users/target/t1").status() == 204
    expect load_named("target", "t1", "bo").body == `{"groups":2,"users":1,"returned_users":["t1"]}`
  })
}

type Id = a | b | c

// Some people are removed from a company, and then a batch is loaded into it.
data Turnover { company: Company, removed: [Id; 2], loaded: [Id; 3], is_renamed: Bool }

data Returns is Json { returned_users: List<Text>? }

// Both companies use the same ids.
test "a load names just those who had been removed, in either company" (turnovers: [Turnover; 6]) {
  with_server(() => {
    var gone = Set<(Company, Text)>()
    for at, turnover in turnovers {
      company = turnover.company
      for id in turnover.removed {
        if ada().delete("/users/{company}/{id}").status() == 204 { gone.add((company, id.name)) }
      }

      ids = Set.of(turnover.loaded.map(id => Text(id.name))).keys()
      suffix = if turnover.is_renamed { at } else { 0 }
      users =
        ids.map(id => Text(json.object().put("id", id).put("username", "{id}{suffix}").finish()))
      reply = load(company.name, "\{\"users\":[{users.join(",")}]}")
      back = ids.filter(id => gone.has((company, id))).sorted()
      expect reply.status() == 200
      expect json.decode<Returns>(reply.body).returned_users
        == if back.is_empty() { none } else { back }
      for id in back { _ = gone.swap_remove((company, id)) }
    }
  })
}

test "one load can both revoke and bring back, and does neither if it's refused" {
  with_one_pairing(() => {
    clear_eng()
    move_wave("w", ["s1"])
    expect ada().delete("/users/source/s2").status() == 204
    both = `{"id":"s1","username":"al"},{"id":"s2","username":"bo"}`
    clashing = `{"id":"s4","username":"cy"}`
    expect refusal(load("source", "\{\"users\":[{both},{clashing}]}")) == "409 name_taken"
    expect ada().get("/users/source/s2").status() == 404
    expect load("source", "\{\"users\":[{both}]}").body
      == `{"groups":2,"users":3,"moved_users_changed":["s1"],"returned_users":["s2"]}`
  })
}
