import server/scenarios
import ./helpers {
  ada, decide_in, equate, listed, load, pair_up, plan_wave, put_pairing, refusal, resources,
  run_wave, with_server,
}
import ./worlds { clearing, load_sample, pair_sample, with_one_pairing, with_paired_sample }
import /test/support/entries { group, user }

with scenarios

fn plan_first() { expect plan_wave("first", ["s1", "s3"]).status() == 201 }

const accept_both = `{"user":"s1","accept_gains":["target:prod"],"accept_losses":["target:docs"]}`

test "a wave moves once every difference is accepted, and records who accepted" {
  with_paired_sample(() => {
    plan_first()
    expect decide_in("first", `{"user":"s1","accept_gains":["target:prod"]}`).status() == 204
    blocked = ada().get("/waves/first/users?blocked=true")
    expect blocked.int_at("items.size") == 1
    expect blocked.json_at("items.0.blocked_by") == `{"gains":[],"losses":["target:docs"]}`
    expect refusal(run_wave("first")) == "409 loss_not_accepted"

    expect decide_in("first", accept_both).status() == 204
    expect ada().get("/waves/first/users?blocked=true").json_at("items") == "[]"
    expect run_wave("first").status() == 200
    expect resources("s1") == `["source:vpn","target:builds","target:code","target:prod"]`
    expect ada().get("/waves/first/users").text_at("items.0.decided_by") == "ada"
    expect refusal(decide_in("first", accept_both)) == "409 wave_not_planned"
  })
}

test "someone can stay out of a wider group, and keep their resources as grants of their own" {
  with_paired_sample(() => {
    plan_first()
    before = resources("s1")
    keep =
      `{"user":"s1","stay_out_of":["dev"],"keep":["target:code","target:builds","target:docs"]}`
    expect decide_in("first", keep).status() == 204 and run_wave("first").status() == 200
    expect resources("s1") == before and ada().get("/users/source/s1").json_at("groups") == "[]"
  })
}

test "an acceptance doesn't cover a later gain, or another person" {
  with_paired_sample(() => {
    plan_first()
    expect decide_in("first", accept_both).status() == 204
    expect load("target", groups: [group("dev", ["code", "builds", "prod", "payroll"])]).status()
      == 200
    expect run_wave("first").json_at("about") == `{"user":"s1","resource":"target:payroll"}`

    load_sample()
    pair_sample()
    expect load("target", groups: [group("field", ["leads", "docs", "prod"])]).status() == 200
    expect run_wave("first").json_at("about") == `{"user":"s3","resource":"target:prod"}`
  })
}

test "a resource that's revoked after the decision to keep it isn't brought back" {
  with_paired_sample(() => {
    plan_first()
    expect decide_in("first", `{"user":"s1","accept_gains":["target:prod"],"keep":["target:docs"]}`)
        .status()
      == 204
    expect load("source", groups: [group("eng", ["git", "ci"])]).status() == 200
    expect run_wave("first").status() == 200 and not resources("s1").contains("docs")
  })
}

test "a decision ends when its person is left out of the wave" {
  with_paired_sample(() => {
    plan_first()
    expect decide_in("first", accept_both).status() == 204
    expect ada().delete("/waves/first/users/s1").status() == 204
    expect plan_wave("second", ["s1"]).status() == 201
    expect refusal(run_wave("second")) == "409 gain_not_accepted"
  })
}

test "a decision has to be about the move as it stands" {
  with_paired_sample(() => {
    plan_first()
    for stray in [
      `{"user":"s3","accept_gains":["target:prod"]}`,
      `{"user":"s1","accept_losses":["target:prod"]}`,
      `{"user":"s1","accept_losses":["target:docs"],"keep":["target:docs"]}`,
      `{"user":"s1","keep":["target:prod"]}`,
      `{"user":"s1","stay_out_of":["field"]}`,
    ] {
      expect refusal(decide_in("first", stray)) == "409 does_not_apply"
    }

    expect refusal(decide_in("first", `{"user":"s2"}`)) == "409 not_in_wave"
    expect decide_in("first", `{"user":"s1","accept_gains":["prod"]}`).status() == 400
  })
}

test "a decision doesn't pass to another resource when equivalences are corrected" {
  with_server(() => {
    source =
      load("source", groups: [group("eng", ["wiki", "git"])], users: [user("s1", "al", ["eng"])])

    expect source.status() == 200
    expect load("target", groups: [group("dev", ["pages"]), group("ops", ["code"])]).status() == 200
    expect pair_up("eng", "dev").status() == 200
    expect plan_wave("first", ["s1"]).status() == 201

    // Al is to keep git, and may lose the wiki, which by mistake goes by target:code.
    expect equate("wiki", "code").status() == 204
    decision = `{"user":"s1","keep":["source:git"],"accept_losses":["target:code"],"accept_gains":["target:pages"]}`
    expect decide_in("first", decision).status() == 204

    expect ada().delete("/equivalences/wiki").status() == 204
    expect equate("wiki", "pages").status() == 204
    refused = equate("git", "code")
    expect refusal(refused) == "409 decision_out_of_date"
    expect refused.json_at("about") == `{"user":"s1","resource":"target:code"}`

    expect decide_in("first", `{"user":"s1"}`).status() == 204
    expect equate("git", "code").status() == 204
    expect refusal(run_wave("first")) == "409 loss_not_accepted"
    expect decide_in("first", `{"user":"s1","keep":["target:code"]}`).status() == 204
    expect run_wave("first").status() == 200
    expect ada().get("/waves/first/users").json_at("items.0.losses") == "[]"
  })
}

test "a request's decisions are saved together or not at all" {
  with_one_pairing(() => {
    expect plan_wave("w", ["s1", "s2", "s3"]).status() == 201
    stray = decide_in("w", clearing("s1") + `,{"user":"s2","keep":["target:prod"]}`)
    expect refusal(stray) == "409 does_not_apply"
    expect stray.json_at("about") == `{"user":"s2","item":"target:prod"}`
    expect refusal(decide_in("w", "{clearing("s1")},{clearing("s1")}")) == "400 listed_twice"
    expect listed("/waves/w/users?blocked=true") == ["s1", "s2", "s3"]

    expect decide_in("w", "{clearing("s1")},{clearing("s3")}").status() == 204
    expect listed("/waves/w/users?blocked=true") == ["s2"]
  })
}

test "a refusal names one item that doesn't apply, and a pairing's goes by the items' order" {
  with_one_pairing(() => {
    expect plan_wave("w", ["s1"]).status() == 201
    (gain, keep, stay_out) =
      (`"accept_gains":["target:docs"]`, `"keep":["source:crm"]`, `"stay_out_of":["writers"]`)

    for (reply, item) in [
      (decide_in("w", "\{\"user\":\"s1\",{gain},{keep},{stay_out}}"), "target:docs"),
      (decide_in("w", "\{\"user\":\"s1\",{keep},{stay_out}}"), "source:crm"),
      (decide_in("w", "\{\"user\":\"s1\",{stay_out}}"), "writers"),
      (put_pairing("eng", "\{\"target\":\"dev\",{gain},{keep}}"), "source:crm"),
    ] {
      expect refusal(reply) == "409 does_not_apply" and reply.text_at("about.item") == item
    }
  })
}

test "the target's name for a resource can't come back while a decision uses it" {
  with_one_pairing(() => {
    expect equate("wiki", "docs").status() == 204 and plan_wave("w", ["s1"]).status() == 201
    decision = `
      {"user":"s1","accept_gains":["target:prod"],"accept_losses":["source:ci","target:docs"]}
      `

    expect decide_in("w", decision).status() == 204 and listed("/waves/w/users?blocked=true") == []
    expect ada().delete("/equivalences/wiki").status() == 204

    refused = equate("wiki", "docs")
    expect refusal(refused) == "409 decision_out_of_date"
    expect refused.json_at("about") == `{"user":"s1","resource":"target:docs"}`
    expect ada().get("/waves/w/users").json_at("items.0.blocked_by")
      == `{"gains":[],"losses":["source:wiki"]}`

    expect decide_in("w", `{"user":"s1"}`).status() == 204
      and equate("wiki", "docs").status() == 204
  })
}
