import tasks
import server/scenarios { day, kill, move_clock, Reply, start }
import ./helpers { ada, load, move_wave, refusal, resources, roll_back_wave }
import ./worlds { move_sample, with_paired_sample }
import /test/support/entries { group, user, User }

with scenarios

// Al is put in both groups, and Bo only in sales. With dev made an exact partner of eng, Al then
// moves in the wave w with no difference.
fn with_al_moved(scene: fn()) {
  with_paired_sample(() => {
    users = [user("s1", "al", ["eng", "sales"], ["vpn"]), user("s2", "bo", ["sales"])]
    expect load("source", users: users).status() == 200
    expect load("target", groups: [group("dev", ["code", "builds", "docs"])]).status() == 200
    move_wave("w", ["s1"])
    scene()
  })
}

const through_eng = `["target:builds","target:code","target:docs"]`
const everything = `["source:vpn","target:builds","target:code","target:docs","target:leads"]`

// Takes sales from both of them, and Al's vpn.
fn load_revocation() -> Reply {
  load("source", users: [user("s1", "al", ["eng"]), user("s2", "bo")])
}

test "a rollback doesn't give back what a load has taken, even after a crash" {
  with_al_moved(() => {
    expect load_revocation().status() == 200 and resources("s2") == "[]"
    kill()
    start([])
    expect roll_back_wave("w").status() == 200

    al = ada().get("/users/source/s1")
    expect al.text_at("company") == "source" and al.text_at("username") == "al"
    expect al.json_at("groups") == `["eng"]` and al.json_at("grants") == "[]"
    expect al.json_at("resources") == through_eng
  })
}

fn load_al(username: Str, groups: List<Text>, grants: List<Text>) -> Reply {
  load("source", users: [user("s1", username, groups, grants)])
}

fn not_in_source(id: Str) -> Text { ada().get("/users/source/{id}").json_at("not_in_source") }

test "administrators are shown whose access to revoke in the target, and what" {
  with_al_moved(() => {
    expect not_in_source("s1") == "[]"
    expect not ada().get("/users/source/s2").contains("not_in_source")
    expect load_al("AL", ["sales", "eng"], ["vpn"]).body == `{"groups":2,"users":3}`

    expect load_revocation().body == `{"groups":2,"users":3,"moved_users_changed":["s1"]}`
    expect not_in_source("s1") == `["source:vpn","target:leads"]`
    expect load_revocation().body == `{"groups":2,"users":3}`
  })
}

test "the changed people are sorted, and accepted gains aren't in the source either" {
  with_paired_sample(() => {
    move_sample("first")
    expect not_in_source("s1") == `["target:prod"]`
    users = [user("s3", "cy"), user("s1", "al")]
    expect load("source", users: users).json_at("moved_users_changed") == `["s1","s3"]`
  })
}

// All that shows of Al's move.
fn traces_of_move() -> List<Text> {
  al = ada().get("/users/source/s1")
  ["company", "username", "groups", "grants", "resources"].map(field => al.json_at(field)) + [
    ada().get("/directories/source/names/al").body,
    ada().get("/directories/target/names/al-2").body,
    ada().get("/waves/w/users").body,
  ]
}

test "a revocation leaves the account in the target, the names and the wave's record alone" {
  with_al_moved(() => {
    before = traces_of_move()
    move_clock(day)
    expect load_revocation().status() == 200 and traces_of_move() == before
    expect ada().get("/users/source/s1").json_at("groups") == `["dev","field"]`
    expect resources("s1") == everything

    record = ada().get("/waves/w/users")
    expect record.json_at("items.0.gains") == "[]" and record.json_at("items.0.losses") == "[]"
  })
}

test "any other change to a moved person is refused, with the rest of its batch" {
  with_al_moved(() => {
    renamed = [user("s2", "bo"), user("s1", "alex")]
    expect refusal(load("source", users: renamed)) == "409 user_has_moved"
    expect resources("s2") == `["target:docs","target:leads"]`

    expect load_revocation().status() == 200
    regranted = [user("s4", "di"), user("s1", "al", ["eng", "sales"])]

    expect refusal(load("source", users: regranted)) == "409 user_has_moved"
    expect ada().get("/users/source/s4").status() == 404
    expect refusal(load_al("al", [], ["vpn"])) == "409 user_has_moved"
    expect refusal(load_al("alex", ["eng"], [])) == "409 user_has_moved"
  })
}

test "a batch that's refused takes nothing from a moved person" {
  with_al_moved(() => {
    clashing = [user("s1", "al"), user("s4", "bo")]
    expect refusal(load("source", users: clashing)) == "409 name_taken"
    expect roll_back_wave("w").status() == 200
    expect resources("s1") == everything
  })
}

test "a retired group holds up a rollback until it's taken from the old account" {
  with_al_moved(() => {
    expect ada().put("/old-groups/eng/retirement", "").status() == 204
    expect refusal(roll_back_wave("w")) == "409 group_retired"
    expect load_al("al", ["eng", "sales"], []).status() == 200
    expect refusal(roll_back_wave("w")) == "409 group_retired"

    expect load_al("al", ["sales"], []).status() == 200
    expect ada().get("/old-groups").json_at("items.0.needed_to_roll_back") == "[]"
    expect roll_back_wave("w").status() == 200
    expect ada().get("/users/source/s1").json_at("groups") == `["sales"]`
    expect ada().get("/old-groups").text_at("items.0.status") == "retired"
  })
}

test "a group that's taken from an old account can change, but the move's own can't" {
  with_al_moved(() => {
    wider = [group("sales", ["crm", "wiki", "ledger"])]
    expect refusal(load("source", groups: wider)) == "409 affects_moved_users"
    expect load_revocation().status() == 200
    expect load("source", groups: wider).status() == 200

    expect refusal(load("target", groups: [group("field", ["leads", "docs", "ledger"])]))
      == "409 affects_moved_users"
    expect refusal(ada().delete("/equivalences/crm")) == "409 equivalence_in_use"
  })
}

test "a group can change in the batch that takes it from an old account" {
  with_al_moved(() => {
    users: List<User> = [user("s1", "al", ["eng"])]
    expect refusal(load("source", [group("eng", ["ledger"])], users)) == "409 affects_moved_users"
    expect load("source", [group("sales", ["ledger"])], users).status() == 200
    expect resources("s2") == `["source:ledger"]`
  })
}

test "someone who's rolled back moves again without what was revoked" {
  with_al_moved(() => {
    expect load_revocation().status() == 200 and roll_back_wave("w").status() == 200
    move_wave("again", ["s1"])
    expect ada().get("/users/source/s1").json_at("groups") == `["dev"]`
    expect resources("s1") == through_eng and not_in_source("s1") == "[]"
  })
}

test "a revocation that races a rollback holds, whichever comes first" {
  with_al_moved(() => {
    replies = simulate(only: [], () => {
      tasks.map_index(2, at => if at == 0 { roll_back_wave("w") } else { load_revocation() })
    })

    expect replies.map(reply => reply.status()) == [200, 200]
    expect resources("s1") == through_eng
  })
}
