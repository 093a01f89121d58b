import json
import server/scenarios { kill, start }
import ./helpers {
  ada, load, load_named, move_wave, refusal, resources, roll_back_wave, with_server,
}
import ./worlds { clear_eng, move_sample, with_one_pairing, with_paired_sample }
import /test/support/entries { group, user, User }

with scenarios

test "batches add up, company by company, and outlast a crash" {
  with_server(() => {
    expect load("source", groups: [group("eng", ["git"])]).int_at("groups") == 1
    expect load("source", groups: [group("eng", ["ci"])]).int_at("groups") == 1
    expect load("target", groups: [group("eng", [])]).int_at("groups") == 1
    kill()
    start([])
    expect load("source", groups: [group("hr", [])]).int_at("groups") == 2
  })
}

test "a batch that can't be read is refused whole" {
  with_server(() => {
    twice = [group("eng", ["git"]), group("eng", [])]
    expect refusal(load("source", groups: twice)) == "400 listed_twice"
    expect load("source", groups: [group("", [])]).status() == 400
    nested = `{"groups":[{"name":"a","grants":[],"groups":["b"]}]}`
    expect ada().post("/directories/source", nested).status() == 400
    expect load("third").status() == 404
    expect load("source").int_at("groups") == 0
  })
}

test "a user's groups have to be in their own company, or nothing in the batch is saved" {
  with_server(() => {
    expect load("target", groups: [group("eng", ["git"])]).status() == 200
    reply = load("source", users: [user("1", "a"), user("2", "b", ["eng"])])
    expect refusal(reply) == "409 unknown_group" and reply.text_at("about.group") == "eng"
    expect reply.text_at("message") == `The "source" company has no group "eng".`
    expect load("source").int_at("users") == 0
  })
}

test "a group that people have moved into or out of only changes if that's accepted" {
  with_paired_sample(() => {
    move_sample("first")
    wider = [group("field", ["leads", "docs", "payroll"])]
    expect refusal(load("target", groups: wider)) == "409 affects_moved_users"
    expect refusal(load("source", groups: [group("sales", ["git"])])) == "409 affects_moved_users"

    accepted = [group("field", ["leads", "docs", "payroll"], accept_for_moved: true)]
    expect load("target", groups: accepted).status() == 200
    expect resources("s3").contains("payroll")

    expect roll_back_wave("first").status() == 200
    expect load("source", groups: [group("sales", ["git"])]).status() == 200
  })
}

test "a load names the removed people that it brings back" {
  with_one_pairing(() => {
    clear_eng()
    move_wave("w", ["s1"])
    for id in ["s1", "s2"] { expect ada().delete("/users/source/{id}").status() == 204 }
    kill()
    start([])

    stale = [user("s2", "bo", ["eng"]), user("s4", "di", ["eng"]), user("s1", "al", ["eng"])]

    expect load("source", users: stale).body
      == `{"groups":2,"users":4,"returned_users":["s1","s2"]}`
    expect resources("s1") == `["source:ci","source:wiki","target:code"]`
    expect load("source", users: stale).body == `{"groups":2,"users":4}`

    expect load_named("target", "t1", "ed").body == `{"groups":2,"users":1}`
    expect ada().delete("/users/target/t1").status() == 204
    expect load_named("target", "t1", "ed").body == `{"groups":2,"users":1,"returned_users":["t1"]}`
  })
}

type Id = a | b | c

// Some people are removed from a company, and then a batch is loaded into it.
data Turnover { company: Company, removed: [Id; 2], loaded: [Id; 3], is_renamed: Bool }

data Returns is Json { returned_users: List<Text>? }

// Both companies use the same ids.
test "a load names just those who had been removed, in either company" (turnovers: [Turnover; 6]) {
  with_server(() => {
    var gone = Set<(Company, Text)>()
    for at, turnover in turnovers {
      company = turnover.company
      for id in turnover.removed {
        if ada().delete("/users/{company}/{id}").status() == 204 { gone.add((company, id.name)) }
      }

      ids = Set.of(turnover.loaded.map(id => Text(id.name))).keys()
      suffix = if turnover.is_renamed { at } else { 0 }
      reply = load(company.name, users: ids.map(id => user(id, "{id}{suffix}")))
      back = ids.filter(id => gone.has((company, id))).sorted()
      expect reply.status() == 200
      expect json.decode<Returns>(reply.body).returned_users
        == if back.is_empty() { none } else { back }
      for id in back { _ = gone.swap_remove((company, id)) }
    }
  })
}

test "one load can both revoke and bring back, and does neither if it's refused" {
  with_one_pairing(() => {
    clear_eng()
    move_wave("w", ["s1"])
    expect ada().delete("/users/source/s2").status() == 204
    both: List<User> = [user("s1", "al"), user("s2", "bo")]
    expect refusal(load("source", users: both + [user("s4", "cy")])) == "409 name_taken"
    expect ada().get("/users/source/s2").status() == 404
    expect load("source", users: both).body
      == `{"groups":2,"users":3,"moved_users_changed":["s1"],"returned_users":["s2"]}`
  })
}
