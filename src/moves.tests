import server/scenarios { day, move_clock }
import ./helpers {
  ada, load, load_named, move_wave, plan_wave, refusal, resources, roll_back_wave, run_wave, who_is,
}
import ./worlds { load_sample, move_sample, pair_sample, with_paired_sample }
import /test/support/entries { user }

with scenarios

test "a move that changes nobody's resources goes through, and is recorded" {
  with_paired_sample(() => {
    before = resources("s3")
    expect plan_wave("first", ["s3"]).status() == 201
    expect run_wave("first").text_at("status") == "moved"
    expect resources("s3") == before
    expect ada().get("/users/source/s3").json_at("groups") == `["field"]`
    expect ada().get("/directories/target/users").int_at("items.size") == 2
    expect ada().get("/directories/source/users").int_at("items.size") == 2

    expect ada().delete("/pairings/sales").status() == 204
    expect ada().get("/waves/first/users").json_at("items.0.groups") == `["field"]`
    expect ada().get("/waves/first").text_at("moved.by") == "ada"
  })
}

test "one person's gain or loss holds back their whole wave" {
  with_paired_sample(() => {
    expect load("source", users: [user("s4", "di", ["eng"], ["wiki"])]).status() == 200
    expect plan_wave("first", ["s3", "s4"]).status() == 201
    gain = run_wave("first")
    expect refusal(gain) == "409 gain_not_accepted"
    expect gain.json_at("about") == `{"user":"s4","resource":"target:prod"}`

    expect ada().delete("/pairings/eng").status() == 204
    expect refusal(run_wave("first")) == "409 loss_not_accepted"
    expect ada().get("/users/source/s3").text_at("company") == "source"
    expect who_is("target", "cy") == "404 name_reserved"
  })
}

test "a moved person's old name is an alias in their old company, until it's retired" {
  with_paired_sample(() => {
    expect load("source", users: [user("s1", "al", ["sales"])]).status() == 200
    move_wave("first", ["s1"])
    expect who_is("source", "al") == "alias s1" and who_is("target", "al") == "current t1"
    expect who_is("target", "al-2") == "current s1"
    move_clock(day * 90)
    expect who_is("source", "al") == "410 name_retired"
  })
}

test "a wave that has moved can't be changed, and its people can't be given more" {
  with_paired_sample(() => {
    move_wave("first", ["s3"])
    expect refusal(run_wave("first")) == "409 wave_not_planned"
    expect refusal(ada().delete("/waves/first")) == "409 wave_not_planned"
    expect refusal(ada().delete("/waves/first/users/s3")) == "409 wave_not_planned"
    expect refusal(plan_wave("second", ["s3"])) == "409 already_in_wave"
    expect refusal(ada().put("/users/source/s3/new-name", `{"username":"x"}`))
      == "409 user_has_moved"
    expect refusal(load("source", users: [user("s3", "cy", ["eng"])])) == "409 user_has_moved"

    // Loading them just as they were is harmless.
    load_sample()
    pair_sample()
    expect who_is("target", "cy") == "current s3"
  })
}

test "a rollback gives back the old name, groups and grants, even after the alias has ended" {
  with_paired_sample(() => {
    expect ada().put("/users/source/s1/new-name", `{}`).status() == 200
    before = ada().get("/users/source/s1").body
    move_sample("first")
    move_clock(day * 100)
    expect roll_back_wave("first").text_at("status") == "rolled_back"
    expect ada().get("/users/source/s1").body == before
    expect who_is("source", "al") == "current s1" and who_is("target", "al-2") == "alias s1"

    move_clock(day * 90)
    expect who_is("target", "al-2") == "404 name_reserved"
    expect refusal(load_named("target", "t2", "al-2")) == "409 name_taken"
  })
}

test "a wave is rolled back once, and its people can move again with new acceptances" {
  with_paired_sample(() => {
    move_sample("first")
    expect roll_back_wave("first").status() == 200
    expect refusal(run_wave("first")) == "409 wave_not_planned"

    expect plan_wave("unaccepted", ["s1"]).status() == 201
    expect refusal(roll_back_wave("unaccepted")) == "409 wave_not_moved"
    expect refusal(run_wave("unaccepted")) == "409 gain_not_accepted"
    expect ada().delete("/waves/unaccepted").status() == 204

    move_sample("second")
    expect refusal(roll_back_wave("first")) == "409 wave_not_moved"
    expect who_is("target", "al-2") == "current s1"
    expect ada().get("/waves/first/users").json_at("items.0.gains") == `["target:prod"]`
  })
}

test "a rollback doesn't bring back someone who has left" {
  with_paired_sample(() => {
    move_sample("first")
    expect ada().delete("/users/source/s1").status() == 204
    expect roll_back_wave("first").status() == 200 and who_is("source", "cy") == "current s3"
    expect who_is("source", "al") == "410 name_retired"
  })
}
