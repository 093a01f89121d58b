import server/scenarios { kill, start }
import ./helpers { load, move_sample, pair_sample, refusal, resources, undo_wave, with_server }

with scenarios

test "batches add up, company by company, and outlast a crash" {
  with_server(() => {
    expect load("source", `{"groups":[{"name":"eng","grants":["git"]}]}`).int_at("groups") == 1
    expect load("source", `{"groups":[{"name":"eng","grants":["ci"]}]}`).int_at("groups") == 1
    expect load("target", `{"groups":[{"name":"eng","grants":[]}]}`).int_at("groups") == 1
    kill()
    start([])
    expect load("source", `{"groups":[{"name":"hr","grants":[]}]}`).int_at("groups") == 2
  })
}

test "a batch that can't be read is refused whole" {
  with_server(() => {
    twice = `{"groups":[{"name":"eng","grants":["git"]},{"name":"eng","grants":[]}]}`
    expect refusal(load("source", twice)) == "400 listed_twice"
    expect load("source", `{"groups":[{"name":"","grants":[]}]}`).status() == 400
    expect load("source", `{"groups":[{"name":"a","grants":[],"groups":["b"]}]}`).status() == 400
    expect load("third", `{}`).status() == 404
    expect load("source", `{}`).int_at("groups") == 0
  })
}

test "a user's groups have to be in their own company, or nothing in the batch is saved" {
  with_server(() => {
    _ = load("target", `{"groups":[{"name":"eng","grants":["git"]}]}`)
    reply = load(
      "source",
      `{"users":[{"id":"1","username":"a"},{"id":"2","username":"b","groups":["eng"]}]}`,
    )
    expect refusal(reply) == "409 unknown_group" and reply.text_at("about.group") == "eng"
    expect reply.text_at("message") == `The "source" company has no group "eng".`
    expect load("source", `{}`).int_at("users") == 0
  })
}

test "a group that people have moved into or out of only changes if that's accepted" {
  with_server(() => {
    pair_sample()
    move_sample("first")
    wider = `{"groups":[{"name":"field","grants":["leads","docs","payroll"]}]}`
    expect refusal(load("target", wider)) == "409 affects_moved_users"
    expect refusal(load("source", `{"groups":[{"name":"sales","grants":["git"]}]}`))
      == "409 affects_moved_users"

    expect load("target", wider.replace(`"grants"`, `"accept_for_moved":true,"grants"`)).status()
      == 200
    expect resources("s3").contains("payroll")

    _ = undo_wave("first")
    expect load("source", `{"groups":[{"name":"sales","grants":["git"]}]}`).status() == 200
  })
}
