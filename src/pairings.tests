import server/scenarios
import ./helpers { ada, load_sample, pair_up, refusal, resources, with_server }

with scenarios

test "a source group is paired with one target group, which others may share" {
  with_server(() => {
    load_sample()
    before = resources("s2")
    expect pair_up("eng", "developers").status() == 200
      and pair_up("sales", "field").status() == 200
    expect pair_up("eng", "field").status() == 200
    expect ada().get("/pairings").json_at("items.0")
      == `{"source":"eng","target":"field","paired_by":"ada"}`
    expect resources("s2") == before

    expect ada().delete("/pairings/eng").status() == 204
      and ada().delete("/pairings/eng").status() == 404
    expect ada().get("/pairings").int_at("items.size") == 1
  })
}

test "each group of a pairing has to be in its own company" {
  with_server(() => {
    load_sample()
    expect refusal(pair_up("eng", "sales")) == "409 unknown_group"
    expect pair_up("developers", "field").status() == 404
  })
}
