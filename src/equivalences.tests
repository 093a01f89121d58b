import server/scenarios
import ./helpers { ada, administrator, equate, load, refusal, resources, roll_back_wave }
import ./worlds { equate_sample, move_sample, with_one_pairing, with_paired_sample, with_sample }
import /test/support/entries { equivalent, group }

with scenarios

test "equivalent resources count as one, under the target's name" {
  with_sample(() => {
    equate_sample()
    expect resources("s1") == `["source:vpn","target:builds","target:code","target:docs"]`
    expect ada().get("/equivalences").json_at("items.0")
      == `{"source":"ci","target":"builds","declared_by":"ada"}`

    expect ada().delete("/equivalences/git").status() == 204
    expect ada().delete("/equivalences/git").status() == 404
    expect resources("s1") == `["source:git","source:vpn","target:builds","target:docs"]`
  })
}

test "resources that only share a name aren't equivalent" {
  with_sample(() => {
    expect load("target", groups: [group("remote", ["vpn"])]).status() == 200
    expect resources("s1").contains("source:vpn")
    expect equate("vpn", "vpn").status() == 204
    expect resources("s1").contains("target:vpn")
  })
}

test "a resource has at most one equivalent, and has to exist" {
  with_sample(() => {
    expect equate("git", "code").status() == 204 and equate("git", "code").status() == 204
    expect refusal(equate("git", "prod")) == "409 already_equivalent"
    expect refusal(equate("ci", "code")) == "409 already_equivalent"
    expect refusal(equate("ci", "bilds")) == "409 unknown_resource"
    expect refusal(equate("prod", "builds")) == "409 unknown_resource"

    both = equivalent([("ci", "docs"), ("wiki", "docs")])
    expect refusal(ada().post("/equivalences", both)) == "409 already_equivalent"
    expect ada().get("/equivalences").int_at("items.size") == 1
  })
}

test "an equivalence that a move relied on stays until that's rolled back" {
  with_paired_sample(() => {
    move_sample("first")
    expect refusal(ada().delete("/equivalences/git")) == "409 equivalence_in_use"

    // One that's declared afterward can still be corrected.
    expect equate("vpn", "prod").status() == 204
      and ada().delete("/equivalences/vpn").status() == 204

    expect roll_back_wave("first").status() == 200
    expect ada().delete("/equivalences/git").status() == 204
  })
}

test "declaring an equivalence again changes nothing" {
  with_one_pairing(() => {
    again = equivalent([("git", "code")])
    expect administrator("max").post("/equivalences", again).status() == 204
    expect ada().get("/equivalences").text_at("items.0.declared_by") == "ada"
  })
}
