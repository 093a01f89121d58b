// Moves large waves through the built server by their pairings' decisions alone.
import json { Json }
import web
import /test/support/decided_waves { decide, load_group, plan_new_people, run_as_previewed }
import /test/support/server {
  check, client, equate, equate_by_name, fetch, numbered, send, start, stop, wave_size,
}

fn move_one_group(api: web.Client) {
  load_group(api, "source", "eng", ["git", "wiki", "ci"])
  load_group(api, "target", "dev", ["code", "prod"])
  equate(api, [("git", "code")])
  decide(api, "eng", "dev", gains: ["prod"], losses: ["wiki"], kept: ["ci"])
  plan_new_people(api, "plain", wave_size, ["eng"])
  check(run_as_previewed(api, "plain") < 10s, "the wave took over 10 seconds")
}

// All 200 of each person's groups accept the 1,000 gains of one target group. Written out, the
// wave's `by_pairing` would have 100 million resources.
fn move_many_groups_into_one(api: web.Client) {
  (groups, gains) = (numbered("g", 200), numbered("r", 1_000))
  load_group(api, "target", "everyone", gains)
  for group in groups {
    load_group(api, "source", group, [])
    decide(api, group, "everyone", gains)
  }

  plan_new_people(api, "merged", 500, groups)
  _ = run_as_previewed(api, "merged")
  entries = fetch(api, "/waves/merged/users?limit=1")
    .at("items")
    .item(0)
    .at("by_pairing")
    .items()
    .map(entry => entry.at("resources").items().count())
  check(entries == List.filled(200, 1_000), "a pairing's share is missing")
}

data GivingUp is Json { user: Text, accept_losses: List<Text> }

// A wave at its limit, in which everyone's own decision gives up 500 resources that their pairing
// keeps. The equivalences that it named them by are then withdrawn.
fn block_everyone(api: web.Client) {
  names = numbered("w", 500)
  load_group(api, "source", "wide", names)
  load_group(api, "target", "unpaired", names)
  load_group(api, "target", "nothing", [])
  decide(api, "wide", "nothing", gains: [], kept: names)
  equate_by_name(api, names)

  plan_new_people(api, "renamed", wave_size, ["wide"])
  losses = names.map(name => "target:{name}")
  for ids in numbered("renamed", wave_size).chunks(200) {
    decisions = ids.map(id => GivingUp { user: id, accept_losses: losses })
    send(
      api,
      "POST",
      "/waves/renamed/decisions",
      json.object().put("decisions", decisions).finish(),
    )
  }

  for name in names { send(api, "DELETE", "/equivalences/{name}") }

  var from = "", blocked_losses = 0
  loop {
    page = fetch(api, "/waves/renamed/users?blocked=true&limit=200&from={from}")
    for person in page.at("items").items() {
      blocked_losses += person.at("blocked_by").at("losses").items().count()
    }

    from = page.at("next").opt_text() else break
  }

  check(blocked_losses == wave_size * names.size, "a pairing overrode someone's own decision")
}

fn main() {
  api = client()
  server = start()
  move_one_group(api)
  move_many_groups_into_one(api)
  block_everyone(api)
  stop(server)
}
