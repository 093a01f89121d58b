// Moves large waves through the built server by their pairings' decisions alone.
import exec
import json
import web
import /test/run { batch, check, client, fetch, send, start, wave_size }

pub fn numbered(prefix: Str, count: Int, bytes: Int = 0) -> List<Text> {
  List.filled_by(count, at => Text("{prefix}{at}".pad_end(bytes, 'x')))
}

pub fn load_group(api: web.Client, company: Str, name: Str, grants: List<Text>) {
  group = json.object().put("name", name).put("grants", grants).finish()
  send(api, "POST", "/directories/{company}", batch("groups", [group]))
}

// The lists have the names that each company gives its resources.
pub fn decide(
  api: web.Client,
  source: Str,
  target: Str,
  gains: [Text],
  losses: [Text] = [],
  kept: [Text] = [],
) {
  body = json.object()
    .put("target", target)
    .put("accept_gains", gains.map(name => "target:{name}"))
    .put("accept_losses", losses.map(name => "source:{name}"))
    .put("keep", kept.map(name => "source:{name}"))

  send(api, "PUT", "/pairings/{source}", body.finish())
}

// Loads this many new people into all of the groups, and plans their wave.
pub fn plan(api: web.Client, wave: Str, people: Int, groups: List<Text>) {
  ids = numbered(wave, people)
  users = ids.map(id => {
    Text(json.object().put("id", id).put("username", id).put("groups", groups).finish())
  })

  send(api, "POST", "/directories/source", batch("users", users))
  send(api, "POST", "/waves", json.object().put("name", wave).put("users", ids).finish())
}

// Runs a wave that nobody blocks, and returns how long the run took.
pub fn run_as_previewed(api: web.Client, wave: Str) -> Duration {
  blocked = fetch(api, "/waves/{wave}/users?blocked=true")
  check(blocked.at("items").json() == "[]", "someone is blocked")
  preview = fetch(api, "/waves/{wave}/users?limit=1")

  began = Clock.monotonic()
  send(api, "POST", "/waves/{wave}/run")
  took = Clock.monotonic() - began

  record = fetch(api, "/waves/{wave}/users?limit=1")
  check(record.at("items").json() == preview.at("items").json(), "the record differs")
  took
}

fn move_one_group(api: web.Client) {
  load_group(api, "source", "eng", ["git", "wiki", "ci"])
  load_group(api, "target", "dev", ["code", "prod"])
  send(api, "POST", "/equivalences", `{"pairs":[{"source":"git","target":"code"}]}`)
  decide(api, "eng", "dev", gains: ["prod"], losses: ["wiki"], kept: ["ci"])
  plan(api, "plain", wave_size, ["eng"])
  check(run_as_previewed(api, "plain") < 10s, "the wave took over 10 seconds")
}

// All 200 of each person's groups accept the 1,000 gains of one target group. Written out, the
// wave's `by_pairing` would have 100 million resources.
fn move_many_groups_into_one(api: web.Client) {
  (groups, gains) = (numbered("g", 200), numbered("r", 1_000))
  load_group(api, "target", "everyone", gains)
  for group in groups {
    load_group(api, "source", group, [])
    decide(api, group, "everyone", gains)
  }

  plan(api, "merged", 500, groups)
  _ = run_as_previewed(api, "merged")
  entries = fetch(api, "/waves/merged/users?limit=1")
    .at("items")
    .item(0)
    .at("by_pairing")
    .items()
    .map(entry => entry.at("resources").items().count())
  check(entries == List.filled(200, 1_000), "a pairing's share is missing")
}

// A wave at its limit, in which everyone's own decision gives up 500 resources that their pairing
// keeps. The equivalences that it named them by are then withdrawn.
fn block_everyone(api: web.Client) {
  names = numbered("w", 500)
  load_group(api, "source", "wide", names)
  load_group(api, "target", "unpaired", names)
  load_group(api, "target", "nothing", [])
  decide(api, "wide", "nothing", gains: [], kept: names)
  pairs = names.map(name => Text(json.object().put("source", name).put("target", name).finish()))
  send(api, "POST", "/equivalences", batch("pairs", pairs))

  plan(api, "renamed", wave_size, ["wide"])
  losses = names.map(name => "target:{name}")
  for ids in numbered("renamed", wave_size).chunks(200) {
    decisions =
      ids.map(id => Text(json.object().put("user", id).put("accept_losses", losses).finish()))
    send(api, "POST", "/waves/renamed/decisions", batch("decisions", decisions))
  }

  for name in names { send(api, "DELETE", "/equivalences/{name}") }

  var from = "", blocked_losses = 0
  loop {
    page = fetch(api, "/waves/renamed/users?blocked=true&limit=200&from={from}")
    for person in page.at("items").items() {
      blocked_losses += person.at("blocked_by").at("losses").items().count()
    }

    from = page.at("next").opt_text() else break
  }

  check(blocked_losses == wave_size * names.size, "a pairing overrode someone's own decision")
}

fn main() {
  api = client()
  var server = start()
  move_one_group(api)
  move_many_groups_into_one(api)
  block_everyone(api)
  check(exec.stop(server, :term, 10s) is :exited(0), "the server didn't stop cleanly")
}
