import server/scenarios { kill, start }
import ./helpers {
  ada, equate, load, move_sample, pair_sample, pair_up, plan_wave, refusal, resources, run_wave,
  undo_wave, with_server,
}

with scenarios

test "batches add up, company by company, and outlast a crash" {
  with_server(() => {
    expect load("source", `{"groups":[{"name":"eng","grants":["git"]}]}`).int_at("groups") == 1
    expect load("source", `{"groups":[{"name":"eng","grants":["ci"]}]}`).int_at("groups") == 1
    expect load("target", `{"groups":[{"name":"eng","grants":[]}]}`).int_at("groups") == 1
    kill()
    start([])
    expect load("source", `{"groups":[{"name":"hr","grants":[]}]}`).int_at("groups") == 2
  })
}

test "a batch that can't be read is refused whole" {
  with_server(() => {
    twice = `{"groups":[{"name":"eng","grants":["git"]},{"name":"eng","grants":[]}]}`
    expect refusal(load("source", twice)) == "400 listed_twice"
    expect load("source", `{"groups":[{"name":"","grants":[]}]}`).status() == 400
    expect load("source", `{"groups":[{"name":"a","grants":[],"groups":["b"]}]}`).status() == 400
    expect load("third", `{}`).status() == 404
    expect load("source", `{}`).int_at("groups") == 0
  })
}

test "a user's groups have to be in their own company, or nothing in the batch is saved" {
  with_server(() => {
    _ = load("target", `{"groups":[{"name":"eng","grants":["git"]}]}`)
    reply = load(
      "source",
      `{"users":[{"id":"1","username":"a"},{"id":"2","username":"b","groups":["eng"]}]}`,
    )
    expect refusal(reply) == "409 unknown_group" and reply.text_at("about.group") == "eng"
    expect reply.text_at("message") == `The "source" company has no group "eng".`
    expect load("source", `{}`).int_at("users") == 0
  })
}

test "a group that people have moved into or out of only changes if that's accepted" {
  with_server(() => {
    pair_sample()
    move_sample("first")
    wider = `{"groups":[{"name":"field","grants":["leads","docs","payroll"]}]}`
    expect refusal(load("target", wider)) == "409 affects_moved_users"
    expect refusal(load("source", `{"groups":[{"name":"sales","grants":["git"]}]}`))
      == "409 affects_moved_users"

    expect load("target", wider.replace(`"grants"`, `"accept_for_moved":true,"grants"`)).status()
      == 200
    expect resources("s3").contains("payroll")

    _ = undo_wave("first")
    expect load("source", `{"groups":[{"name":"sales","grants":["git"]}]}`).status() == 200
  })
}

// Jo is in eng and fin and has a vpn of her own, and has moved in the wave w. Al, in fin, hasn't.
fn with_jo_moved(scene: fn()) {
  source = `
    {"groups":[{"name":"eng","grants":["git"]},{"name":"fin","grants":["payroll"]}],
     "users":[{"id":"s1","username":"jo","groups":["eng","fin"],"grants":["vpn"]},
       {"id":"s2","username":"al","groups":["fin"]}]}
    `

  target = `{"groups":[{"name":"dev","grants":["code"]},{"name":"money","grants":["pay"]}]}`
  with_server(() => {
    expect load("source", source).status() == 200 and load("target", target).status() == 200
    expect equate("git", "code").status() == 204 and equate("payroll", "pay").status() == 204
    expect pair_up("eng", "dev").status() == 200 and pair_up("fin", "money").status() == 200
    expect plan_wave("w", ["s1"]).status() == 201 and run_wave("w").status() == 200
    scene()
  })
}

const revocation = `
  {"users":[{"id":"s1","username":"jo","groups":["eng"]},{"id":"s2","username":"al"}]}
  `

test "a rollback doesn't give back what a load has taken, even after a crash" {
  with_jo_moved(() => {
    expect load("source", revocation).status() == 200 and resources("s2") == "[]"
    kill()
    start([])
    expect undo_wave("w").status() == 200

    jo = ada().get("/users/source/s1")
    expect jo.text_at("company") == "source" and jo.text_at("username") == "jo"
    expect jo.json_at("groups") == `["eng"]` and jo.json_at("grants") == "[]"
    expect jo.json_at("resources") == `["target:code"]`
  })
}
