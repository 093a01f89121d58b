import tasks
import server/scenarios
import ./helpers {
  ada, keep_for_eng, listed, load, load_sample, move_wave, pair_sample, plan_wave, refusal, rule_on,
  run_wave, undo_wave, with_server, with_wiki_at_stake,
}
import ./worlds { clear_eng, clearing, with_one_pairing }

with scenarios

test "a planned wave shows what each move would do as things stand" {
  with_server(() => {
    pair_sample()
    expect plan_wave("first", ["s1", "s3"]).status() == 201
    users = ada().get("/waves/first/users")
    expect users.text_at("items.0.new_name") == "jsmith-2"
      and users.text_at("items.1.new_name") == "cy"
    expect users.json_at("items.0.groups") == `["developers"]`
    expect users.json_at("items.0.grants") == `["source:vpn"]`
    expect users.json_at("items.0.gains") == `["target:prod"]`
    expect users.json_at("items.0.losses") == `["target:docs"]`
    expect users.json_at("items.1.gains") == "[]" and users.json_at("items.1.losses") == "[]"

    _ = ada().delete("/pairings/sales")
    expect ada().get("/waves/first/users").json_at("items.1.losses")
      == `["target:docs","target:leads"]`
  })
}

test "a person is in one wave at a time" {
  with_server(() => {
    load_sample()
    _ = plan_wave("first", ["s1", "s2"])
    load_sample()
    expect refusal(plan_wave("second", ["s3", "s2"])) == "409 already_in_wave"
    expect ada().get("/waves").int_at("items.size") == 1

    expect ada().delete("/waves/other/users/s2").status() == 404
    expect ada().delete("/waves/first/users/s2").status() == 204
    expect plan_wave("second", ["s3", "s2"]).status() == 201
    expect ada().get("/waves/first").int_at("users") == 1

    expect ada().delete("/waves/first").status() == 204
      and ada().get("/waves/first").status() == 404
    expect plan_wave("third", ["s1"]).status() == 201
  })
}

test "a wave needs a new name, and people of the source" {
  with_server(() => {
    load_sample()
    _ = plan_wave("first", ["s1"])
    expect refusal(plan_wave("first", ["s2"])) == "409 wave_exists"
    expect refusal(plan_wave("second", ["t1"])) == "409 unknown_user"
    expect refusal(plan_wave("second", ["s2", "s2"])) == "400 listed_twice"
    expect plan_wave("second", []).status() == 400
  })
}

test "when two waves want one person at once, only one gets them" {
  with_server(() => {
    load_sample()
    statuses =
      simulate(only: [], () => tasks.map_index(2, at => plan_wave("w{at}", ["s1"]).status()))
    expect statuses.sorted() == [201, 409]
  })
}

test "a wave isn't run, canceled or rolled back by a request that asks for less than that" {
  with_wiki_at_stake(() => {
    keep_for_eng("source:wiki")
    expect plan_wave("w", ["s1", "s2"]).status() == 201
    expect ada().post("/waves/w/run", `{"dry_run": true}`).status() == 400
    expect ada().call("DELETE", "/waves/w", `{"users": ["s1"]}`).status() == 400
    wave = ada().get("/waves/w")
    expect wave.text_at("status") == "planned" and wave.int_at("users") == 2

    expect ada().post("/waves/w/run", `{}`).status() == 200
    expect ada().post("/waves/w/rollback", `{"users": ["s1"]}`).status() == 400
    expect ada().get("/directories/target/users").int_at("items.size") == 2
    expect undo_wave("w").status() == 200
  })
}

fn load_wide_group(size: Int) {
  group = json.object().put("name", "wide").put("grants", List.filled_by(size, at => "r{at}"))
  expect load("source", "\{\"groups\":[{group.finish()}]}").status() == 200
}

test "a wave with too many grants is refused, even if it grew after it was planned" {
  with_server(() => {
    load_wide_group(1_000)
    ids = List.filled_by(501, at => "u{at}")
    users = ids.map(id => "\{\"id\":\"{id}\",\"username\":\"{id}\",\"groups\":[\"wide\"]}")
    expect load("source", "\{\"users\":[{users.join(",")}]}").status() == 200
    expect refusal(plan_wave("all", ids)) == "409 wave_too_large"

    load_wide_group(1)
    expect plan_wave("all", ids).status() == 201
    load_wide_group(1_000)
    expect refusal(run_wave("all")) == "409 wave_too_large"
    _ = ada().delete("/waves/all/users/u0")
    expect refusal(run_wave("all")) == "409 loss_not_accepted"
  })
}

test "a wave's people are listed in pages, before and after it runs" {
  with_one_pairing(() => {
    expect plan_wave("w", ["s1", "s2", "s3"]).status() == 201
    expect rule_on("w", clearing("s2")).status() == 204
    first = ada().get("/waves/w/users?blocked=true&limit=1")
    expect first.int_at("items.size") == 1 and first.text_at("items.0.id") == "s1"
    expect listed("/waves/w/users?blocked=true&limit=1") == ["s1", "s3"]
    for limit in [0, 201] {
      expect ada().get("/waves/w/users?limit={limit}").status() == 400
    }

    clear_eng()
    expect run_wave("w").status() == 200
    expect listed("/waves/w/users?blocked=true") == []
    expect listed("/waves/w/users?limit=1") == ["s1", "s2", "s3"]
  })
}

test "a wave that's rolled back stays as a record, even of someone who was removed" {
  with_one_pairing(() => {
    clear_eng()
    move_wave("w", ["s1", "s2"])
    expect ada().delete("/users/source/s2").status() == 204 and undo_wave("w").status() == 200
    wave = ada().get("/waves/w")
    expect wave.text_at("status") == "rolled_back" and wave.int_at("users") == 2
    expect listed("/waves/w/users?limit=50") == ["s1", "s2"]

    expect refusal(ada().delete("/waves/w")) == "409 wave_not_planned"
    expect refusal(ada().delete("/waves/w/users/s1")) == "409 wave_not_planned"
    expect refusal(plan_wave("w", ["s3"])) == "409 wave_exists"
  })
}
