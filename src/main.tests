// Tests of the server as a whole. Each feature's own scenes are beside its module.
import codec
import json
import tasks
import server/access_test { Customer }
import server/request_search
import server/scenarios { anonymous, BodyType, Reply }
import ./helpers {
  ada, administrator, decide_in, load, load_named, plan_wave, resources, run_wave, who_is,
  with_server,
}
import ./worlds { move_sample, with_paired_sample }
import /test/support/entries { group }

with scenarios

test "only an administrator gets in" {
  with_server(() => {
    expect anonymous().post("/directories/source", `{}`).status() == 401
    expect administrator("eve").post("/directories/source", `{}`).status() == 401
    expect administrator("max").post("/directories/source", `{}`).status() == 200
  })
}

// Where the people of `move_sample` are, by every sign of it.
fn whereabouts() -> List<Text> {
  [
    ada().get("/waves/first").text_at("status"),
    ada().get("/users/source/s1").text_at("company"),
    ada().get("/users/source/s3").text_at("company"),
    who_is("source", "al"),
    who_is("source", "cy"),
  ]
}

const at_home: List<Text> = ["source", "source", "current s1", "current s3"]
const across: List<Text> = ["target", "target", "alias s1", "alias s3"]

fn send_once(path: Str) -> Reply { ada().with_header("idempotency-key", "once").post(path, "") }

test "whatever fails, a wave moves whole or not at all, and a retry finishes it" {
  with_paired_sample(() => {
    expect plan_wave("first", ["s1", "s3"]).status() == 201
    expect decide_in("first", `{"user":"s1","accept_gains":["target:prod"],"keep":["target:docs"]}`)
        .status()
      == 204
    reply = simulate(() => send_once("/waves/first/run"))

    found = whereabouts()
    expect found == ["moved"] + across
      or (reply.end is not :status(200) and found == ["planned"] + at_home)
    expect send_once("/waves/first/run").status() == 200 and whereabouts() == ["moved"] + across
  })
}

test "whatever fails, a wave is rolled back whole or not at all, and a retry finishes it" {
  with_paired_sample(() => {
    move_sample("first")
    reply = simulate(() => send_once("/waves/first/rollback"))

    found = whereabouts()
    expect found == ["rolled_back"] + at_home
      or (reply.end is not :status(200) and found == ["moved"] + across)
    expect send_once("/waves/first/rollback").status() == 200
    expect whereabouts() == ["rolled_back"] + at_home
  })
}

test "a group that's widened while a wave runs gives its people nothing" {
  with_paired_sample(() => {
    before = resources("s3")
    expect plan_wave("first", ["s3"]).status() == 201
    wider = [group("field", ["leads", "docs", "payroll"])]
    replies = simulate(only: [], () => {
      tasks.map_index(2, at => if at == 0 {
        run_wave("first")
      } else {
        load("target", groups: wider)
      })
    })

    expect replies.map(reply => reply.status()).sorted() == [200, 409]
    expect resources("s3") == before
  })
}

// How README.md says to write any name in a path.
fn in_path(name: Str) -> Text { "%20{codec.hex(name)}" }

test "someone who has left can be removed, whatever their id" {
  with_server(() => {
    id = each("m\u{fffd}ller", "staff/./jo", "/staff/jo")
    expect load_named("source", id, "jo").status() == 200
    expect plan_wave("first", [id]).status() == 201
    expect ada().delete("/waves/first/users/{in_path(id)}").status() == 204
    expect ada().delete("/users/source/{in_path(id)}").status() == 204
    expect who_is("source", "jo") == "410 name_retired"
  })
}

// One line of a script, which has a method, a path and any body, with no spaces inside them.
data Line { method: Text, path: Text, body: Text }

// Each `@` stands for a name, which may be written one way in a path and another in a body.
fn lines_of(script: Str, in_path: Str, in_body: Str) -> List<Line> {
  script.lines().map(line => {
    words = line.words().list()
    Line {
      method: words[0],
      path: words[1].replace("@", in_path),
      body: (words.get(2) else "").replace("@", in_body),
    }
  })
}

fn send_all(lines: [Line]) {
  for line in lines {
    expect ada().call(line.method, line.path, line.body).status() < 300
  }
}

// Gives one name to a person, two groups, two resources and a wave, and calls each write, and each
// read that has a name in its path.
const tour = `
  POST /directories/source {"groups":[{"name":@,"grants":[@]}]}
  POST /directories/source {"users":[{"id":@,"username":@,"groups":[@]}]}
  POST /directories/target {"groups":[{"name":@,"grants":[@]}]}
  POST /equivalences {"pairs":[{"source":@,"target":@}]}
  GET /users/source/@
  GET /directories/source/names/@
  GET /proposals/@/@
  PUT /pairings/@ {"target":@}
  PUT /users/source/@/new-name {}
  PUT /users/source/@/new-name {"username":"other"}
  DELETE /users/source/@/replaced-names/@
  DELETE /users/source/@/new-name
  POST /waves {"name":@,"users":[@]}
  DELETE /waves/@/users/@
  DELETE /waves/@
  POST /waves {"name":@,"users":[@]}
  GET /waves/@
  GET /waves/@/users
  POST /waves/@/decisions {"decisions":[{"user":@}]}
  POST /waves/@/run
  PUT /old-groups/@/retirement
  DELETE /old-groups/@/retirement
  POST /waves/@/rollback
  DELETE /equivalences/@
  DELETE /pairings/@
  DELETE /users/source/@
  `

fn reach_everything(name: Str, segment: Str) {
  with_server(() => send_all(lines_of(tour, segment, json.quote(name))))
}

const awkward: List<Text> = ["a", "/", "\\", ".", "..", ";", "%2e", "%", "?", "#", "é", "\u{fffd}"]

type Awkward = Int where 0 <= it < 12

test "every route can reach any name" (parts: [Awkward; 3]) {
  name = parts.map(at => awkward[at]).join("")
  reach_everything(name, in_path(name))
}

test "an ordinary name only has to be escaped" {
  name = each("R&D/Zürich", "CORP\\jo", "100%", "6162")
  reach_everything(name, name.percent_encode())
}

// What the tour's writes can change.
fn lists() -> List<Text> {
  [
    ada().get("/directories/source/users").body,
    ada().get("/directories/target/users").body,
    ada().get("/directories/target/groups").body,
    who_is("target", "a"),
    ada().get("/equivalences").body,
    ada().get("/pairings").body,
    ada().get("/waves").body,
    ada().get("/old-groups").body,
  ]
}

test "no write ignores a body, and one that takes none takes an empty object" {
  (empty, body_type) = each((`{}`, BodyType.json), ("\{ }\n", BodyType.form))
  with_server(() => {
    for line in lines_of(tour, "a", `"a"`).filter(it => it.method != "GET") {
      Line { method, path, body } = line
      before = lists()
      for stray in [`{"dry_run":true}`, `{"users":null}`, `["a"]`, "[]", "null", "a=1", `{}{}`] {
        expect ada().call(method, path, stray).status() == 400
      }

      if not body.is_empty() {
        expect lists() == before and ada().call(method, path, body).status() < 300
      } else {
        expect ada().call(method, path, "dry_run=true", :form).status() == 400
        expect lists() == before and ada().call(method, path, empty, body_type).status() < 300
      }
    }
  })
}

// Takes two people through every stage, for the next two tests to copy its requests. They call it
// for two "customers", who here share the one merger, so each `@` becomes the customer's name.
fn set_up(name: Str) -> Customer {
  script = `
    POST /directories/source {"groups":[{"name":"@-eng","grants":["@-git","@-ci","@-wiki"]},{"name":"@-idle","grants":[]}]}
    POST /directories/source {"users":[{"id":"@-1","username":"@","groups":["@-eng"],"grants":["@-vpn"]}]}
    POST /directories/source {"users":[{"id":"@-2","username":"@-bo"},{"id":"@-3","username":"@-cy"}]}
    POST /directories/target {"groups":[{"name":"@-dev","grants":["@-code","@-prod"]}]}
    POST /directories/target {"users":[{"id":"@-1","username":"@"},{"id":"@-3","username":"@-cy"}]}
    POST /equivalences {"pairs":[{"source":"@-git","target":"@-code"},{"source":"@-vpn","target":"@-prod"}]}
    DELETE /equivalences/@-vpn
    PUT /pairings/@-eng {"target":"@-dev","accept_gains":["target:@-prod"],"accept_losses":["source:@-wiki"],"keep":["source:@-ci"]}
    PUT /pairings/@-idle {"target":"@-dev"}
    PUT /users/source/@-1/new-name {"username":"@-new"}
    PUT /users/source/@-3/new-name {"username":"@-slip"}
    PUT /users/source/@-3/new-name {"username":"@-typo"}
    PUT /users/source/@-3/new-name {"username":"@-spare"}
    DELETE /users/source/@-3/replaced-names/@-typo
    DELETE /users/source/@-3/new-name
    PUT /old-groups/@-idle/retirement
    POST /waves {"name":"@-trial","users":["@-2"]}
    POST /waves/@-trial/run
    POST /waves/@-trial/rollback
    POST /waves {"name":"@-first","users":["@-1","@-2"]}
    POST /waves/@-first/decisions {"decisions":[{"user":"@-1","accept_gains":["target:@-prod"]}]}
    DELETE /waves/@-first/users/@-2
    POST /waves/@-first/run
    POST /directories/source {"users":[{"id":"@-1","username":"@","groups":["@-eng"]}]}
    POST /waves {"name":"@-second","users":["@-2"]}
    GET /proposals/@-eng/@-dev
    GET /directories/source/names/@
    `

  send_all(lines_of(script, name, name))
  Customer { people: [ada(), administrator("max")] }
}

test "every route turns away a stranger" {
  set_time_limit(5m)
  access_test.run(with_server, set_up, [:shared("/*")])
}

// This fails if a generated request breaks one of `State.rules`, panics or gets a 500.
test "no sequence of requests breaks a rule" (seed: request_search.Seed) {
  set_time_limit(5m)
  request_search.run(with_server, seed, set_up)
}
