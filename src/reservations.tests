import json
import tasks
import server/scenarios { anonymous, day, kill, move_clock, start }
import ./helpers {
  ada, choose, give_name_back, give_replaced_back, load_named, move_wave, plan_wave, refusal,
  roll_back_wave, run_wave, who_is,
}
import ./worlds { clear_eng, with_one_pairing }

with scenarios

test "when two people ask for one name at once, only one gets it" {
  with_clash(() => {
    statuses =
      simulate(only: [], () => tasks.map_index(2, at => choose("s{at + 1}", "boss").status()))
    expect statuses.sorted() == [200, 409]
  })
}

// Nobody's move is blocked, and only al clashes.
fn with_clash(scene: fn()) {
  with_one_pairing(() => {
    clear_eng()
    expect load_named("target", "t1", "al").status() == 200
    scene()
  })
}

fn new_name(id: Str) -> Text? {
  user = ada().get("/users/source/{id}")
  expect user.status() == 200
  json.parse(user.body).at("new_name").opt_text()
}

// Each clash's person and suggestion, as in "s1 al-2".
fn open_clashes() -> List<Text> {
  json.parse(ada().get("/clashes").body)
    .at("items")
    .items()
    .map(clash => { "{clash.at("id").text()} {clash.at("suggestion").text()}" })
}

test "a name that's given back can go to the right person" {
  with_clash(() => {
    expect choose("s2", "john").status() == 200
    expect refusal(choose("s1", "john")) == "409 name_taken"
    expect give_name_back("s2").status() == 204

    kill()
    start([])
    expect ada().get("/users/source/s2").text_at("username") == "bo" and new_name("s2") is none
    expect who_is("target", "john") == "404 not_found"
    expect choose("s1", "john").status() == 200
    move_wave("first", ["s1"])
    expect who_is("target", "john") == "current s1"
  })
}

test "a name that a canceled wave reserved can be given back, and the target can then load it" {
  with_clash(() => {
    expect plan_wave("first", ["s1", "s2"]).status() == 201
    expect ada().delete("/waves/first").status() == 204
    expect refusal(load_named("target", "t2", "bo")) == "409 name_taken"
    expect give_name_back("s2").status() == 204

    // It's still their name in the source.
    expect who_is("source", "bo") == "current s2"
    expect refusal(choose("s3", "bo")) == "409 name_taken"

    expect load_named("target", "t2", "bo").status() == 200
    expect open_clashes() == ["s2 bo-2"]
    expect plan_wave("second", ["s1", "s2"]).status() == 201
    expect new_name("s1") == "al-2" and new_name("s2") == "bo-2"
  })
}

test "a name that's given back is suggested again, and its clash is listed again" {
  with_clash(() => {
    expect choose("s3", "al-2").status() == 200 and open_clashes() == ["s1 al-3"]
    expect give_name_back("s3").status() == 204 and open_clashes() == ["s1 al-2"]
    expect choose("s1", "al-2").status() == 200 and open_clashes() == []
    expect give_name_back("s1").status() == 204 and open_clashes() == ["s1 al-2"]
  })
}

test "a name isn't given back for someone who's in a wave" {
  with_clash(() => {
    expect plan_wave("first", ["s1", "s2"]).status() == 201
    expect refusal(give_name_back("s2")) == "409 already_in_wave" and new_name("s2") == "bo"
    expect ada().delete("/waves/first/users/s2").status() == 204
    expect give_name_back("s2").status() == 204

    expect run_wave("first").status() == 200
    expect ada().get("/users/source/s1").text_at("username") == "al-2"
    expect refusal(give_name_back("s1")) == "409 user_has_moved" and new_name("s1") == "al-2"
  })
}

test "giving back needs one of the source's people and a token, but no reservation" {
  with_clash(() => {
    expect give_name_back("s3").status() == 204
    expect give_name_back("s9").status() == 404 and give_name_back("t1").status() == 404
    expect ada().delete("/users/target/t1/new-name").status() == 404
    expect choose("s2", "john").status() == 200
    expect anonymous().delete("/users/source/s2/new-name").status() == 401
    expect new_name("s2") == "john" and who_is("target", "john") == "404 name_reserved"
  })
}

test "only the name that's reserved now is given back" {
  with_clash(() => {
    expect choose("s2", "john").status() == 200 and choose("s2", "mary").status() == 200
    expect give_name_back("s2").status() == 204
    expect choose("s3", "mary").status() == 200
    expect refusal(choose("s1", "john")) == "409 name_taken"
    expect choose("s2", "john").status() == 200 and give_name_back("s2").status() == 204
    expect choose("s1", "john").status() == 200
  })
}

fn expect_only_s2_may_have_john() {
  expect refusal(choose("s1", "john")) == "409 name_taken"
  expect refusal(load_named("target", "t2", "john")) == "409 name_taken"
  expect choose("s2", "john").status() == 200
}

fn move_s2_as_john() {
  expect choose("s2", "john").status() == 200
  move_wave("first", ["s2"])
}

test "a name that someone has moved under stays theirs when it's given back" {
  with_clash(() => {
    move_s2_as_john()
    expect roll_back_wave("first").status() == 200
    has_ended = each(false, true)
    if has_ended { move_clock(day * 90) }

    expect give_name_back("s2").status() == 204 and new_name("s2") is none
    expect who_is("target", "john") == if has_ended { "410 name_retired" } else { "alias s2" }
    expect_only_s2_may_have_john()
  })
}

test "a name that someone has moved under stays theirs after they're removed and come back" {
  with_clash(() => {
    move_s2_as_john()
    if each(false, true) { expect roll_back_wave("first").status() == 200 }
    expect ada().delete("/users/source/s2").status() == 204
    expect load_named("source", "s2", "bo").status() == 200

    kill()
    start([])
    expect choose("s2", "john").status() == 200 and give_name_back("s2").status() == 204
    expect who_is("target", "john") == "410 name_retired"
    expect_only_s2_may_have_john()
  })
}

test "someone who was rolled back can free a name that they haven't used" {
  with_clash(() => {
    move_s2_as_john()
    expect roll_back_wave("first").status() == 200
    expect choose("s2", "mary").status() == 200 and give_name_back("s2").status() == 204
    expect choose("s1", "mary").status() == 200 and who_is("target", "john") == "alias s2"
  })
}

test "removing someone gives nothing back" {
  with_clash(() => {
    expect choose("s2", "john").status() == 200
    expect ada().delete("/users/source/s2").status() == 204
    expect give_name_back("s2").status() == 404
    expect load_named("source", "s2", "bo").status() == 200
    expect give_name_back("s2").status() == 204
    expect_only_s2_may_have_john()

    expect give_name_back("s2").status() == 204 and choose("s1", "john").status() == 200
  })
}

test "removing someone whose id ends in /new-name isn't taken for giving back" {
  with_clash(() => {
    expect load_named("source", "s2/new-name", "odd").status() == 200
    expect choose("s2", "john").status() == 200
    expect ada().delete("/users/source/s2%2Fnew-name").status() == 204
    expect who_is("source", "odd") == "410 name_retired" and new_name("s2") == "john"
  })
}

test "when a name is given back as its owner's wave is planned, they still have one" {
  with_clash(() => {
    expect choose("s2", "john").status() == 200
    statuses = simulate(only: [], () => tasks.map_index(2, at => {
      if at == 0 { plan_wave("first", ["s2"]).status() } else { give_name_back("s2").status() }
    }))

    expect (statuses == [201, 204] and new_name("s2") == "bo")
      or (statuses == [201, 409] and new_name("s2") == "john")
  })
}

test "whatever fails, a name is given back whole or not at all" {
  with_clash(() => {
    expect choose("s2", "john").status() == 200
    reply = simulate(() => give_name_back("s2"))
    if new_name("s2") is none {
      expect who_is("target", "john") == "404 not_found"
    } else {
      expect reply.end is not :status(204) and who_is("target", "john") == "404 name_reserved"
    }
  })
}

test "a replaced name can be given back after a move, but one that was moved under can't" {
  with_one_pairing(() => {
    clear_eng()
    expect plan_wave("w", ["s2"]).status() == 201 and choose("s2", "mary").status() == 200
    expect run_wave("w").status() == 200
    expect refusal(load_named("target", "t2", "bo")) == "409 name_taken"

    before = ada().get("/users/source/s2").body
    expect give_replaced_back("s2", "Bo").status() == 204
    expect load_named("target", "t2", "bo").status() == 200
    expect ada().get("/users/source/s2").body == before
    expect who_is("target", "mary") == "current s2" and who_is("source", "bo") == "alias s2"
    for name in ["bo", "mary"] {
      expect refusal(give_replaced_back("s2", name)) == "409 does_not_apply"
    }

    expect roll_back_wave("w").status() == 200 and choose("s2", "maria").status() == 200
    expect refusal(give_replaced_back("s2", "mary")) == "409 does_not_apply"
    expect who_is("target", "mary") == "alias s2"
  })
}

test "a replaced name can be given back once the source has given it to someone else" {
  with_one_pairing(() => {
    expect choose("s2", "john").status() == 200 and choose("s2", "mary").status() == 200
    expect load_named("source", "s4", "john").status() == 200 and open_clashes() == ["s4 john-2"]
    expect refusal(give_replaced_back("s1", "john")) == "409 does_not_apply"
    expect give_replaced_back("s9", "john").status() == 404
    expect refusal(give_replaced_back("s2", "mary")) == "409 does_not_apply"

    expect give_replaced_back("s2", "john").status() == 204
    expect new_name("s2") == "mary" and open_clashes() == []
    expect choose("s4", "john").status() == 200
  })
}

test "a name that a removal retired can be given back once they return, unless they moved under it" {
  with_clash(() => {
    has_moved = each(false, true)
    if has_moved { move_s2_as_john() } else { expect choose("s2", "john").status() == 200 }
    expect ada().delete("/users/source/s2").status() == 204
    expect give_replaced_back("s2", "john").status() == 404
    expect load_named("source", "s2", "bo").status() == 200

    if has_moved {
      expect refusal(give_replaced_back("s2", "john")) == "409 does_not_apply"
      expect_only_s2_may_have_john()
    } else {
      expect give_replaced_back("s2", "john").status() == 204
      expect choose("s1", "john").status() == 200
    }
  })
}

test "when a replaced name is given back as it's reserved again, it ends up reserved" {
  with_clash(() => {
    expect choose("s2", "john").status() == 200 and choose("s2", "mary").status() == 200
    expect plan_wave("first", ["s2"]).status() == 201
    statuses = simulate(only: [], () => tasks.map_index(2, at => {
      if at == 0 {
        choose("s2", "john").status()
      } else {
        give_replaced_back("s2", "john").status()
      }
    }))

    expect statuses == [200, 204] or statuses == [200, 409]
    expect new_name("s2") == "john" and who_is("target", "john") == "404 name_reserved"
  })
}
