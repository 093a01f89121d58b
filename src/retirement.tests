import tasks
import server/scenarios { Reply }
import ./helpers {
  ada, administrator, decide_in, listed, load, plan_wave, refusal, roll_back_wave, run_wave, who_is,
}
import ./worlds { load_sample, move_sample, pair_sample, with_one_pairing, with_paired_sample }
import /test/support/entries { user }

with scenarios

fn retire_group(name: Str) -> Reply { ada().put("/old-groups/{name}/retirement", "") }

fn move_everyone() {
  move_sample("first")
  expect plan_wave("second", ["s2"]).status() == 201
  expect decide_in("second", `{"user":"s2","accept_gains":["target:prod"]}`).status() == 204
  expect ada().get("/old-groups?status=ready").json_at("items") == "[]"
  expect refusal(retire_group("eng")) == "409 group_in_use"
  expect run_wave("second").status() == 200
}

test "a group is ready to retire once its last member has moved, and until one comes back" {
  with_paired_sample(() => {
    move_everyone()
    expect ada().get("/old-groups?status=ready").json_at("items.0")
      == `{"name":"eng","status":"ready","members":0,"needed_to_roll_back":["first","second"]}`

    expect roll_back_wave("first").status() == 200
    expect ada().get("/old-groups").json_at("items.0")
      == `{"name":"eng","status":"in_use","members":1,"needed_to_roll_back":["second"]}`
  })
}

test "nobody is loaded or rolled back into a retired group, until it's reinstated" {
  with_paired_sample(() => {
    move_everyone()
    expect retire_group("sales").status() == 204 and retire_group("field").status() == 404
    load_sample()
    pair_sample()
    expect ada().get("/old-groups?status=retired").text_at("items.0.retired.by") == "ada"
    expect ada().get("/proposals").int_at("items.size") == 1

    newcomer = [user("s4", "di", ["sales"])]
    expect refusal(load("source", users: newcomer)) == "409 group_retired"
    expect refusal(roll_back_wave("first")) == "409 group_retired"
    expect who_is("target", "al-2") == "current s1"

    expect ada().delete("/old-groups/sales/retirement").status() == 204
    expect roll_back_wave("first").status() == 200
  })
}

test "of a retirement and a rollback at the same time, only one happens" {
  with_paired_sample(() => {
    move_everyone()
    replies = simulate(only: [], () => {
      tasks.map_index(2, at => if at == 0 { retire_group("eng") } else { roll_back_wave("first") })
    })

    expect replies.count(reply => reply.status() == 409) == 1
  })
}

test "retiring a retired group, or reinstating one that isn't, changes nothing" {
  with_one_pairing(() => {
    for name in ["ada", "max"] {
      expect administrator(name).put("/old-groups/idle/retirement", "").status() == 204
    }

    expect listed("/old-groups?status=retired", ["name", "retired.by"]) == ["idle ada"]
    expect ada().delete("/old-groups/eng/retirement").status() == 204
    expect listed("/old-groups?status=in_use", ["name"]) == ["eng"]
  })
}
