import tasks
import server/scenarios
import ./helpers { ada, listed, move_wave, plan_wave, refusal, roll_back_wave }
import ./worlds { clear_eng, load_sample, with_one_pairing, with_sample }

with scenarios

test "a person is in one wave at a time" {
  with_sample(() => {
    expect plan_wave("first", ["s1", "s2"]).status() == 201
    load_sample()
    expect refusal(plan_wave("second", ["s3", "s2"])) == "409 already_in_wave"
    expect ada().get("/waves").int_at("items.size") == 1

    expect ada().delete("/waves/other/users/s2").status() == 404
    expect ada().delete("/waves/first/users/s2").status() == 204
    expect plan_wave("second", ["s3", "s2"]).status() == 201
    expect ada().get("/waves/first").int_at("users") == 1

    expect ada().delete("/waves/first").status() == 204
      and ada().get("/waves/first").status() == 404
    expect plan_wave("third", ["s1"]).status() == 201
  })
}

test "a wave needs a new name, and people of the source" {
  with_sample(() => {
    expect plan_wave("first", ["s1"]).status() == 201
    expect refusal(plan_wave("first", ["s2"])) == "409 wave_exists"
    expect refusal(plan_wave("second", ["t1"])) == "409 unknown_user"
    expect refusal(plan_wave("second", ["s2", "s2"])) == "400 listed_twice"
    expect plan_wave("second", []).status() == 400
  })
}

test "when two waves want one person at once, only one gets them" {
  with_sample(() => {
    statuses =
      simulate(only: [], () => tasks.map_index(2, at => plan_wave("w{at}", ["s1"]).status()))
    expect statuses.sorted() == [201, 409]
  })
}

test "a wave isn't run, canceled or rolled back by a request that asks for less than that" {
  with_one_pairing(() => {
    clear_eng()
    expect plan_wave("w", ["s1", "s2"]).status() == 201
    expect ada().post("/waves/w/run", `{"dry_run": true}`).status() == 400
    expect ada().call("DELETE", "/waves/w", `{"users": ["s1"]}`).status() == 400
    wave = ada().get("/waves/w")
    expect wave.text_at("status") == "planned" and wave.int_at("users") == 2

    expect ada().post("/waves/w/run", `{}`).status() == 200
    expect ada().post("/waves/w/rollback", `{"users": ["s1"]}`).status() == 400
    expect ada().get("/directories/target/users").int_at("items.size") == 2
    expect roll_back_wave("w").status() == 200
  })
}

test "a wave that's rolled back stays as a record, even of someone who was removed" {
  with_one_pairing(() => {
    clear_eng()
    move_wave("w", ["s1", "s2"])
    expect ada().delete("/users/source/s2").status() == 204 and roll_back_wave("w").status() == 200
    wave = ada().get("/waves/w")
    expect wave.text_at("status") == "rolled_back" and wave.int_at("users") == 2
    expect listed("/waves/w/users?limit=50") == ["s1", "s2"]

    expect refusal(ada().delete("/waves/w")) == "409 wave_not_planned"
    expect refusal(ada().delete("/waves/w/users/s1")) == "409 wave_not_planned"
    expect refusal(plan_wave("w", ["s3"])) == "409 wave_exists"
  })
}
