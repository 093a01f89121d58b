import server/scenarios { kill, start }
import ./helpers { ada, administrator, equate, load, pair_up, put_pairing, refusal, resources }
import ./worlds { decide_for_eng, with_sample, with_two_pairings }
import /test/support/entries { group }

with scenarios

test "a source group is paired with one target group, which others may share" {
  with_sample(() => {
    before = resources("s2")
    expect pair_up("eng", "dev").status() == 200 and pair_up("sales", "field").status() == 200
    expect pair_up("eng", "field").status() == 200
    expect ada().get("/pairings").json_at("items.0")
      == `{"source":"eng","target":"field","paired_by":"ada",`
        + `"accept_gains":[],"accept_losses":[],"keep":[],"undecided":`
        + `{"gains":["target:docs","target:leads"],"losses":["source:ci","source:git","source:wiki"]}}`
    expect resources("s2") == before

    expect ada().delete("/pairings/eng").status() == 204
      and ada().delete("/pairings/eng").status() == 404
    expect ada().get("/pairings").int_at("items.size") == 1
  })
}

test "each group of a pairing has to be in its own company" {
  with_sample(() => {
    expect refusal(pair_up("eng", "sales")) == "409 unknown_group"
    expect pair_up("dev", "field").status() == 404
  })
}

fn eng(field: Str) -> Text { ada().get("/pairings").json_at("items.0.{field}") }

fn lists_of_eng() -> List<Text> {
  ["accept_gains", "accept_losses", "keep"].map(list => eng(list))
}

const as_decided: List<Text> = [`["target:prod"]`, `["source:wiki"]`, `["source:ci"]`]

fn undecided_groups() -> List<Text> {
  page = ada().get("/pairings?undecided=true")
  List.filled_by(page.int_at("items.size"), at => page.text_at("items.{at}.source"))
}

test "a pairing shows what's undecided, and its decision outlasts a restart" {
  with_two_pairings(() => {
    expect eng("undecided") == `{"gains":["target:prod"],"losses":["source:ci","source:wiki"]}`
    expect undecided_groups() == ["eng", "ops"]

    decide_for_eng()
    kill()
    start([])
    expect lists_of_eng() == as_decided and eng("undecided") == `{"gains":[],"losses":[]}`
    expect undecided_groups() == ["ops"]
  })
}

test "each PUT replaces the whole decision" {
  with_two_pairings(() => {
    decide_for_eng()
    keep = `{"target":"dev","keep":["source:wiki","source:ci","source:wiki"]}`
    reply = administrator("max").put("/pairings/eng", keep)
    expect reply.body == ada().get("/pairings").json_at("items.0")
    expect lists_of_eng() == ["[]", "[]", `["source:ci","source:wiki"]`]
    expect eng("paired_by") == `"max"` and undecided_groups() == ["eng", "ops"]

    expect pair_up("eng", "dev").status() == 200 and lists_of_eng() == ["[]", "[]", "[]"]
  })
}

test "a decision is refused if an item doesn't fit, or is in two lists" {
  with_two_pairings(() => {
    decide_for_eng()
    for (stray, item) in [
      (`{"target":"dev","accept_gains":["target:code"]}`, "target:code"),
      (`{"target":"dev","accept_gains":["target:page"]}`, "target:page"),
      (`{"target":"dev","keep":["target:code"]}`, "target:code"),
      (`{"target":"dev","keep":["source:wiki"],"accept_losses":["source:wiki"]}`, "source:wiki"),
      (`{"target":"dev","keep":["target:prod"],"accept_gains":["target:prod"]}`, "target:prod"),
      (`{"target":"sre","accept_losses":["source:git"]}`, "source:git"),
    ] {
      reply = put_pairing("eng", stray)
      expect refusal(reply) == "409 does_not_apply" and reply.text_at("about.item") == item
      expect lists_of_eng() == as_decided and eng("target") == `"dev"`
    }

    expect put_pairing("eng", `{"target":"dev","keep":["wiki"]}`).status() == 400
  })
}

test "later loads leave the lists as they are, and change what's undecided" {
  with_two_pairings(() => {
    decide_for_eng()
    expect load("target", groups: [group("dev", ["code", "billing"])]).status() == 200
    expect load("source", groups: [group("eng", ["git", "wiki"])]).status() == 200
    expect lists_of_eng() == as_decided
    expect eng("undecided") == `{"gains":["target:billing"],"losses":[]}`

    // The gain that was accepted is now a loss, which nobody has decided about.
    expect equate("wiki", "prod").status() == 204
    expect lists_of_eng() == as_decided
    expect eng("undecided") == `{"gains":["target:billing"],"losses":["target:prod"]}`
  })
}

test "a pairing's decision doesn't pass to another resource when equivalences are corrected" {
  with_two_pairings(() => {
    decision = each(
      `{"target":"sre","keep":["target:code"]}`,
      `{"target":"sre","accept_losses":["target:code"]}`,
    )
    expect put_pairing("eng", decision).status() == 200
    expect ada().delete("/equivalences/git").status() == 204

    refused = equate("wiki", "code")
    expect refusal(refused) == "409 decision_out_of_date"
    expect refused.json_at("about") == `{"group":"eng","resource":"target:code"}`

    if each(false, true) {
      expect ada().delete("/pairings/eng").status() == 204
    } else {
      expect pair_up("eng", "sre").status() == 200
    }

    expect equate("wiki", "code").status() == 204
  })
}
