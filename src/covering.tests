import json
import tasks
import server/scenarios { kill, start }
import ./helpers {
  ada, administrator, decide_in, equate, load, load_named, move_wave, pair_up, plan_wave,
  put_pairing, refusal, resources, roll_back_wave, run_wave,
}
import ./worlds { decide_for_eng, with_one_pairing, with_two_pairings }
import /test/support/entries { group, user }

with scenarios

// Plans the wave "first", once eng's pairing has its decision.
fn plan_decided(users: List<Text>) {
  decide_for_eng()
  expect plan_wave("first", users).status() == 201
}

// A field of what the wave "first" shows for the person in this place.
fn shown(at: Int, field: Str) -> Text {
  ada().get("/waves/first/users").json_at("items.{at}.{field}")
}

// Each entry of that person's `by_pairing`, as in "eng source:ci", or none if it's left out.
fn shares(at: Int, wave: Str = "first") -> List<Text>? {
  person = json.parse(ada().get("/waves/{wave}/users").json_at("items.{at}"))
  if not person.root().json().contains("by_pairing") { return none }
  person.at("by_pairing").items().map(entry => {
    "{entry.at("source").text()} {entry.at("resources").decode<List<Text>>().join(" ")}"
  })
}

fn direct_grants(id: Str) -> Text { ada().get("/users/source/{id}").json_at("grants") }

fn expect_s1_moved_by_eng() {
  expect ada().get("/users/source/s1").json_at("groups") == `["dev"]`
  expect direct_grants("s1") == `["source:ci"]`
  expect resources("s1") == `["source:ci","target:code","target:prod"]`
  expect shown(0, "gains") == `["target:prod"]` and shown(0, "losses") == `["source:wiki"]`
  expect shown(0, "grants") == `["source:ci"]`
  expect shown(0, "by_pairing")
    == `[{"source":"eng","paired_by":"ada","resources":["source:ci","source:wiki","target:prod"]}]`
}

test "a pairing's decision moves someone who has none of their own" {
  with_two_pairings(() => {
    decide_for_eng()
    kill()
    start([])
    move_wave("first", ["s1"])
    expect_s1_moved_by_eng()
  })
}

test "a loss needs every group that grants it, but one pairing can keep it" {
  with_two_pairings(() => {
    plan_decided(["s1", "s2", "s3"])
    expect shown(1, "blocked_by") == `{"gains":[],"losses":["source:wiki"]}`
    expect shown(2, "blocked_by") == `{"gains":["target:prod"],"losses":["source:wiki"]}`
    expect shares(1) == ["eng source:ci target:prod"] and shares(2) is none
    expect run_wave("first").status() == 409
    expect ada().get("/directories/source/users").int_at("items.size") == 3

    decision = `{"target":"sre","accept_gains":["target:prod"],"keep":["source:wiki"]}`
    expect put_pairing("ops", decision).status() == 200 and run_wave("first").status() == 200
    expect direct_grants("s1") == `["source:ci"]`
    expect direct_grants("s2") == `["source:ci","source:wiki"]`
    expect direct_grants("s3") == `["source:wiki"]`
    expect shares(1) == ["eng source:ci target:prod", "ops source:wiki target:prod"]
  })
}

test "a person's own decision comes first, and staying out leaves them uncovered" {
  with_two_pairings(() => {
    plan_decided(["s1"])
    expect decide_in("first", `{"user":"s1","stay_out_of":["dev"]}`).status() == 204
    expect shown(0, "blocked_by")
      == `{"gains":[],"losses":["source:ci","source:wiki","target:code"]}`
    expect shares(0) is none

    own = `{"user":"s1","accept_losses":["source:ci"],"keep":["source:wiki"]}`
    expect decide_in("first", own).status() == 204 and run_wave("first").status() == 200
    expect direct_grants("s1") == `["source:wiki"]` and shares(0) == ["eng target:prod"]
  })
}

// Has eng's pairing accept the gain of prod and the loss of ci, and decide about the wiki by the
// name that's given.
fn decide_about_wiki(accept_losses: List<Text> = [], keep: List<Text> = []) {
  body = json.object()
    .put("target", "dev")
    .put("accept_gains", ["target:prod"])
    .put("accept_losses", accept_losses + ["source:ci"])
    .put("keep", keep)

  expect put_pairing("eng", body.finish()).status() == 200
}

// The first person of the wave "first" is blocked by this loss alone, and no pairing settles it.
fn expect_blocked_by_loss_of(resource: Str) {
  expect shown(0, "grants") == "[]" and shares(0) == ["eng source:ci target:prod"]
  expect shown(0, "blocked_by") == `{"gains":[],"losses":["@"]}`.replace("@", resource)
  expect refusal(run_wave("first")) == "409 loss_not_accepted"
}

test "a pairing doesn't keep what a person's own decision gives up by another name" {
  with_one_pairing(() => {
    expect plan_wave("first", ["s1", "s2"]).status() == 201
    expect decide_in("first", `{"user":"s1","accept_losses":["source:wiki"]}`).status() == 204
    expect equate("wiki", "docs").status() == 204
    decide_about_wiki(keep: ["target:docs"])
    expect_blocked_by_loss_of("target:docs")
    expect shown(1, "grants") == `["target:docs"]`
    expect ada().get("/waves/first/users?blocked=true").int_at("items.size") == 1
    expect ada().get("/directories/source/users").int_at("items.size") == 3

    expect decide_in("first", `{"user":"s1","accept_losses":["target:docs"]}`).status() == 204
    expect run_wave("first").status() == 200
    expect resources("s1") == `["target:code","target:prod"]`
    expect resources("s2") == `["target:code","target:docs","target:prod"]`
  })
}

test "a pairing doesn't give up what a person's own decision keeps by another name" {
  with_one_pairing(() => {
    expect plan_wave("first", ["s1"]).status() == 201
    expect decide_in("first", `{"user":"s1","keep":["source:wiki"]}`).status() == 204
    expect equate("wiki", "docs").status() == 204
    decide_about_wiki(accept_losses: ["target:docs"])
    expect_blocked_by_loss_of("target:docs")

    expect ada().delete("/equivalences/wiki").status() == 204
    expect ada().get("/waves/first/users?blocked=true").json_at("items") == "[]"
    expect run_wave("first").status() == 200 and direct_grants("s1") == `["source:wiki"]`
  })
}

test "a person's own decision still comes first after a withdrawal, a crash and a new name" {
  with_one_pairing(() => {
    decide_about_wiki(keep: ["source:wiki"])
    expect equate("wiki", "docs").status() == 204 and plan_wave("first", ["s1"]).status() == 201
    expect decide_in("first", `{"user":"s1","accept_losses":["target:docs"]}`).status() == 204
    expect administrator(each("ada", "max")).delete("/equivalences/wiki").status() == 204
    kill()
    start([])
    expect_blocked_by_loss_of("source:wiki")

    expect load("target", groups: [group("writers", ["docs", "notes"])]).status() == 200
    expect equate("wiki", "notes").status() == 204
    decide_about_wiki(keep: ["target:notes"])
    expect_blocked_by_loss_of("target:notes")

    expect decide_in("first", `{"user":"s1"}`).status() == 204 and run_wave("first").status() == 200
    expect direct_grants("s1") == `["target:notes"]`
  })
}

test "a decision that's cleared, or dropped by unpairing, accepts nothing" {
  with_two_pairings(() => {
    plan_decided(["s1"])
    if each(false, true) {
      expect ada().delete("/pairings/eng").status() == 204
      expect shown(0, "blocked_by.losses") == `["source:ci","source:wiki","target:code"]`
    }

    expect pair_up("eng", "dev").status() == 200
    expect shown(0, "blocked_by")
      == `{"gains":["target:prod"],"losses":["source:ci","source:wiki"]}`
  })
}

test "an item counts only while it fits" {
  with_two_pairings(() => {
    plan_decided(["s1", "s2"])
    expect load("target", groups: [group("dev", ["code", "billing"])]).status() == 200
    expect load("source", groups: [group("eng", ["git", "wiki"])]).status() == 200
    expect shown(0, "blocked_by") == `{"gains":["target:billing"],"losses":[]}`
    expect shown(0, "grants") == "[]"
    expect shown(1, "blocked_by")
      == `{"gains":["target:billing","target:prod"],"losses":["source:wiki"]}`

    // Nor does eng keep ci when it comes from another group.
    expect load("source", groups: [group("ops", ["pager", "ci"])]).status() == 200
    expect shown(1, "blocked_by.losses") == `["source:ci"]`
  })
}

test "a decision covers later members and later waves, and never changes a past move" {
  with_two_pairings(() => {
    decide_for_eng()
    expect load("source", users: [user("s4", "di", ["eng"], ["wiki"])]).status() == 200
    move_wave("trial", ["s1", "s4"])
    expect ada().get("/waves/trial/users").json_at("items.1.losses") == "[]"
    expect shares(1, "trial") == ["eng source:ci target:prod"]

    expect roll_back_wave("trial").status() == 200 and direct_grants("s1") == "[]"
    expect ada().get("/users/source/s1").json_at("groups") == `["eng"]`

    move_wave("first", ["s1"])
    expect ada().delete("/pairings/eng").status() == 204
    expect_s1_moved_by_eng()
  })
}

test "a wave's record is what its preview showed, whatever happens afterward" {
  with_two_pairings(() => {
    plan_decided(["s1", "s2", "s3"])
    decision = `{"target":"sre","accept_gains":["target:prod"],"accept_losses":["source:wiki"]}`
    expect administrator("max").put("/pairings/ops", decision).status() == 200
    expect decide_in("first", `{"user":"s2","accept_gains":["target:prod"],"keep":["target:page"]}`)
        .status()
      == 204
    expect shares(1) == ["eng source:ci source:wiki", "ops source:wiki"]
    expect shown(1, "by_pairing.1.paired_by") == `"max"`

    preview = ada().get("/waves/first/users").body
    expect not preview.contains("covered_by") and run_wave("first").status() == 200
    expect pair_up("ops", "dev").status() == 200
    expect load_named("source", "s2", "bo").status() == 200
    expect ada().delete("/users/source/s3").status() == 204
      and roll_back_wave("first").status() == 200

    // A later wave saves the same pairing with another decision.
    keep = `{"target":"dev","accept_gains":["target:prod"],"keep":["source:ci","source:wiki"]}`
    expect put_pairing("eng", keep).status() == 200 and plan_wave("second", ["s1"]).status() == 201
    expect run_wave("second").status() == 200
    kill()
    start([])
    expect ada().get("/waves/first/users").body == preview
  })
}

test "one decision moves a wave of 1,000, and proposals don't take it into account" {
  with_two_pairings(() => {
    proposals = ada().get("/proposals").body
    decide_for_eng()
    expect ada().get("/proposals").body == proposals

    ids = List.filled_by(1_000, at => Text("u{at}"))
    expect load("source", users: ids.map(id => user(id, id, ["eng"]))).status() == 200
    expect plan_wave("first", ids).status() == 201
    expect ada().get("/waves/first/users?blocked=true").body == `{"items":[]}`
    expect run_wave("first").status() == 200
    expect ada().get("/proposals/eng/dev").json_at("items.0")
      == `{"id":"s1","username":"al","gains":["target:prod"],"losses":["source:ci","source:wiki"]}`
  })
}

test "a decision that's cleared while a wave runs applies whole or not at all" {
  with_two_pairings(() => {
    plan_decided(["s1"])
    before = resources("s1")
    replies = simulate(only: [], () => {
      tasks.map_index(2, at => if at == 0 { run_wave("first") } else { pair_up("eng", "dev") })
    })

    expect replies[1].status() == 200
    if replies[0].status() == 200 {
      expect_s1_moved_by_eng()
    } else {
      expect refusal(replies[0]) == "409 gain_not_accepted" and resources("s1") == before
    }
  })
}
