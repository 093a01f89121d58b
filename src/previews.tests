import server/scenarios
import ./helpers { ada, decide_in, listed, plan_wave, run_wave }
import ./worlds { clear_eng, clearing, with_one_pairing, with_paired_sample }

with scenarios

test "a planned wave shows what each move would do as things stand" {
  with_paired_sample(() => {
    expect plan_wave("first", ["s1", "s3"]).status() == 201
    users = ada().get("/waves/first/users")
    expect users.text_at("items.0.new_name") == "al-2" and users.text_at("items.1.new_name") == "cy"
    expect users.json_at("items.0.groups") == `["dev"]`
    expect users.json_at("items.0.grants") == `["source:vpn"]`
    expect users.json_at("items.0.gains") == `["target:prod"]`
    expect users.json_at("items.0.losses") == `["target:docs"]`
    expect users.json_at("items.1.gains") == "[]" and users.json_at("items.1.losses") == "[]"

    expect ada().delete("/pairings/sales").status() == 204
    expect ada().get("/waves/first/users").json_at("items.1.losses")
      == `["target:docs","target:leads"]`
  })
}

test "a wave's people are listed in pages, before and after it runs" {
  with_one_pairing(() => {
    expect plan_wave("w", ["s1", "s2", "s3"]).status() == 201
    expect decide_in("w", clearing("s2")).status() == 204
    first = ada().get("/waves/w/users?blocked=true&limit=1")
    expect first.int_at("items.size") == 1 and first.text_at("items.0.id") == "s1"
    expect listed("/waves/w/users?blocked=true&limit=1") == ["s1", "s3"]
    for limit in [0, 201] {
      expect ada().get("/waves/w/users?limit={limit}").status() == 400
    }

    clear_eng()
    expect run_wave("w").status() == 200
    expect listed("/waves/w/users?blocked=true") == []
    expect listed("/waves/w/users?limit=1") == ["s1", "s2", "s3"]
  })
}
