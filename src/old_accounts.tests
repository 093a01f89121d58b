import tasks
import server/scenarios { day, kill, move_clock, Reply, start }
import ./helpers {
  ada, equate, load, move_sample, pair_sample, pair_up, plan_wave, refusal, resources, run_wave,
  undo_wave, with_server,
}
import /test/support/entries { group, User, user }

with scenarios

// Jo is in eng and fin and has a vpn of her own, and has moved in the wave w. Al, in fin, hasn't.
fn with_jo_moved(scene: fn()) {
  source_groups = [group("eng", ["git"]), group("fin", ["payroll"])]
  source_users = [user("s1", "jo", ["eng", "fin"], ["vpn"]), user("s2", "al", ["fin"])]
  target_groups = [group("dev", ["code"]), group("money", ["pay"])]

  with_server(() => {
    expect load("source", source_groups, source_users).status() == 200
    expect load("target", target_groups).status() == 200
    expect equate("git", "code").status() == 204 and equate("payroll", "pay").status() == 204
    expect pair_up("eng", "dev").status() == 200 and pair_up("fin", "money").status() == 200
    expect plan_wave("w", ["s1"]).status() == 201 and run_wave("w").status() == 200
    scene()
  })
}

fn load_revocation() -> Reply {
  load("source", users: [user("s1", "jo", ["eng"]), user("s2", "al")])
}

test "a rollback doesn't give back what a load has taken, even after a crash" {
  with_jo_moved(() => {
    expect load_revocation().status() == 200 and resources("s2") == "[]"
    kill()
    start([])
    expect undo_wave("w").status() == 200

    jo = ada().get("/users/source/s1")
    expect jo.text_at("company") == "source" and jo.text_at("username") == "jo"
    expect jo.json_at("groups") == `["eng"]` and jo.json_at("grants") == "[]"
    expect jo.json_at("resources") == `["target:code"]`
  })
}

fn load_jo(username: Str, groups: List<Text>, grants: List<Text>) -> Reply {
  load("source", users: [user("s1", username, groups, grants)])
}

fn not_in_source(id: Str) -> Text { ada().get("/users/source/{id}").json_at("not_in_source") }

test "administrators are shown whose access to revoke in the target, and what" {
  with_jo_moved(() => {
    expect not_in_source("s1") == "[]"
    expect not ada().get("/users/source/s2").contains("not_in_source")
    expect load_jo("JO", ["fin", "eng"], ["vpn"]).body == `{"groups":2,"users":2}`

    expect load_revocation().body == `{"groups":2,"users":2,"moved_users_changed":["s1"]}`
    expect not_in_source("s1") == `["source:vpn","target:pay"]`
    expect load_revocation().body == `{"groups":2,"users":2}`
  })
}

test "the changed people are sorted, and accepted gains aren't in the source either" {
  with_server(() => {
    pair_sample()
    move_sample("first")
    expect not_in_source("s1") == `["target:prod"]`
    users = [user("s3", "cy"), user("s1", "jsmith")]
    expect load("source", users: users).json_at("moved_users_changed") == `["s1","s3"]`
  })
}

// All that shows of Jo's move.
fn traces_of_move() -> List<Text> {
  jo = ada().get("/users/source/s1")
  ["company", "username", "groups", "grants", "resources"].map(field => jo.json_at(field)) + [
    ada().get("/directories/source/names/jo").body,
    ada().get("/directories/target/names/jo").body,
    ada().get("/waves/w/users").body,
  ]
}

test "a revocation leaves the account in the target, the names and the wave's record alone" {
  with_jo_moved(() => {
    before = traces_of_move()
    move_clock(day)
    expect load_revocation().status() == 200 and traces_of_move() == before
    expect ada().get("/users/source/s1").json_at("groups") == `["dev","money"]`
    expect resources("s1") == `["source:vpn","target:code","target:pay"]`

    record = ada().get("/waves/w/users")
    expect record.json_at("items.0.gains") == "[]" and record.json_at("items.0.losses") == "[]"
  })
}

test "any other change to a moved person is refused, with the rest of its batch" {
  with_jo_moved(() => {
    renamed = [user("s2", "al"), user("s1", "joanna")]
    expect refusal(load("source", users: renamed)) == "409 user_has_moved"
    expect resources("s2") == `["target:pay"]`

    expect load_revocation().status() == 200
    regranted = [user("s3", "cy"), user("s1", "jo", ["eng", "fin"])]

    expect refusal(load("source", users: regranted)) == "409 user_has_moved"
    expect ada().get("/users/source/s3").status() == 404
    expect refusal(load_jo("jo", [], ["vpn"])) == "409 user_has_moved"
    expect refusal(load_jo("joanna", ["eng"], [])) == "409 user_has_moved"
  })
}

test "a batch that's refused takes nothing from a moved person" {
  with_jo_moved(() => {
    clashing = [user("s1", "jo"), user("s3", "al")]
    expect refusal(load("source", users: clashing)) == "409 name_taken"
    expect undo_wave("w").status() == 200
    expect resources("s1") == `["source:vpn","target:code","target:pay"]`
  })
}

test "a retired group holds up a rollback until it's taken from the old account" {
  with_jo_moved(() => {
    expect ada().put("/old-groups/eng/retirement", "").status() == 204
    expect refusal(undo_wave("w")) == "409 group_retired"
    expect load_jo("jo", ["eng", "fin"], []).status() == 200
    expect refusal(undo_wave("w")) == "409 group_retired"

    expect load_jo("jo", ["fin"], []).status() == 200
    expect ada().get("/old-groups").json_at("items.0.needed_to_roll_back") == "[]"
    expect undo_wave("w").status() == 200
    expect ada().get("/users/source/s1").json_at("groups") == `["fin"]`
    expect ada().get("/old-groups").text_at("items.0.status") == "retired"
  })
}

test "a group that's taken from an old account can change, but the move's own can't" {
  with_jo_moved(() => {
    wider = [group("fin", ["payroll", "ledger"])]
    expect refusal(load("source", groups: wider)) == "409 affects_moved_users"
    expect load_revocation().status() == 200
    expect load("source", groups: wider).status() == 200

    expect refusal(load("target", groups: [group("money", ["pay", "ledger"])]))
      == "409 affects_moved_users"
    expect refusal(ada().delete("/equivalences/payroll")) == "409 equivalence_in_use"
  })
}

test "a group can change in the batch that takes it from an old account" {
  with_jo_moved(() => {
    users: List<User> = [user("s1", "jo", ["eng"])]
    expect refusal(load("source", [group("eng", ["ledger"])], users)) == "409 affects_moved_users"
    expect load("source", [group("fin", ["ledger"])], users).status() == 200
    expect resources("s2") == `["source:ledger"]`
  })
}

test "someone who's rolled back moves again without what was revoked" {
  with_jo_moved(() => {
    expect load_revocation().status() == 200 and undo_wave("w").status() == 200
    expect plan_wave("again", ["s1"]).status() == 201 and run_wave("again").status() == 200
    expect ada().get("/users/source/s1").json_at("groups") == `["dev"]`
    expect resources("s1") == `["target:code"]` and not_in_source("s1") == "[]"
  })
}

test "a revocation that races a rollback holds, whichever comes first" {
  with_jo_moved(() => {
    replies = simulate(only: [], () => {
      tasks.map_index(2, at => if at == 0 { undo_wave("w") } else { load_revocation() })
    })

    expect replies.map(reply => reply.status()) == [200, 200]
    expect resources("s1") == `["target:code"]`
  })
}
