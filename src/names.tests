import server/scenarios { day, move_clock, start }
import ./helpers { ada, choose, load, load_named, refusal, roll_back_wave, who_is, with_server }
import ./worlds { load_sample, move_sample, with_paired_sample, with_sample }
import /test/support/entries { user }

with scenarios

fn rename_bo(username: Str) { expect load_named("source", "s2", username).status() == 200 }

test "a name leads to one person in each company, however it's typed" {
  with_sample(() => {
    expect who_is("source", "al") == "current s1" and who_is("target", "AL") == "current t1"
    expect who_is("target", "bo") == "404 not_found"
    expect refusal(load_named("source", "s4", "BO")) == "409 name_taken"

    twins = [user("s4", "di"), user("s5", "Di")]
    expect refusal(load("source", users: twins)) == "409 name_taken"
  })
}

test "an old name is an alias for a while, and then it's retired, but stays its owner's" {
  with_sample(() => {
    rename_bo("robert")
    move_clock(day * 90 - 1m)
    expect who_is("source", "bo") == "alias s2" and who_is("source", "robert") == "current s2"
    expect refusal(load_named("source", "s4", "bo")) == "409 name_taken"

    move_clock(1m)
    expect who_is("source", "bo") == "410 name_retired"
    expect refusal(load_named("source", "s4", "bo")) == "409 name_taken"

    rename_bo("bo")
    expect who_is("source", "bo") == "current s2" and who_is("source", "robert") == "alias s2"
  })
}

test "ALIAS_DAYS says how long an alias lasts" {
  with_server(() => {
    start(["ALIAS_DAYS=2"])
    load_sample()
    rename_bo("robert")
    expect ada().get("/directories/source/names/bo").is_time_near("alias_until", day * 2)
  })
}

test "the names of someone who leaves are retired at once" {
  with_sample(() => {
    rename_bo("robert")
    expect ada().delete("/users/source/s2").status() == 204
    expect ada().delete("/users/source/s2").status() == 404
    expect who_is("source", each("bo", "robert")) == "410 name_retired"
    expect refusal(load_named("source", "s4", "robert")) == "409 name_taken"
  })
}

test "someone who comes back has only the name that they come back with" {
  with_sample(() => {
    expect load_named("source", "s3", "cyril").status() == 200
    for name in ["k1", "k2", each("k2", "k1")] { rename_bo(name) }
    expect ada().delete("/users/source/s2").status() == 204

    back = each("k1", "k3")
    rename_bo(back)
    for name in ["bo", "k1", "k2", back] {
      expect who_is("source", name) == if name == back { "current s2" } else { "410 name_retired" }
    }

    expect who_is("source", "cy") == "alias s3"
  })
}

test "coming back doesn't revive the alias that a move or a rollback left" {
  with_paired_sample(() => {
    move_sample("first")
    if each(false, true) { expect roll_back_wave("first").status() == 200 }
    expect ada().delete("/users/source/s1").status() == 204
    expect load_named("source", "s1", "jo").status() == 200
    expect who_is("source", "al") == "410 name_retired"
    expect who_is("target", "al-2") == "410 name_retired"
  })
}

test "a retired name isn't given to someone else with an invisible character in it" {
  with_sample(() => {
    expect ada().delete("/users/source/s2").status() == 204
    disguised = each("\u{feff}bo", "bo\u{200b}", "b\u{ad}o")
    expect load_named("source", "s4", disguised).status() == 400
    choice = json.object().put("username", disguised).finish()
    expect ada().put("/users/source/s1/new-name", choice).status() == 400
  })
}

test "a username with a blank or a format character can't be loaded or chosen" {
  with_sample(() => {
    blank = each("\u{2800}", "\u{1d159}", "\u{fff9}", "\u{fffb}", "\u{13430}")
    for name in ["al{blank}", "{blank}"] {
      for company in ["source", "target"] { expect load_named(company, "9", name).status() == 400 }
      expect choose("s2", name).status() == 400
    }

    for name in ["José", "山田", "प्रिया", "al\u{2801}"] {
      for company in ["source", "target"] { expect load_named(company, name, name).status() == 200 }
    }
  })
}
