// Sets up and runs waves that pairings decide for.
import json
import web
import ./entries { group, user }
import ./server { check, fetch, load, numbered, plan, send }

pub fn load_group(api: web.Client, company: Str, name: Str, grants: List<Text>) {
  load(api, company, groups: [group(name, grants)])
}

// The lists have the names that each company gives its resources.
pub fn decide(
  api: web.Client,
  source: Str,
  target: Str,
  gains: [Text],
  losses: [Text] = [],
  kept: [Text] = [],
) {
  body = json.object()
    .put("target", target)
    .put("accept_gains", gains.map(name => "target:{name}"))
    .put("accept_losses", losses.map(name => "source:{name}"))
    .put("keep", kept.map(name => "source:{name}"))

  send(api, "PUT", "/pairings/{source}", body.finish())
}

// Loads this many new people into all of the groups, and plans their wave.
pub fn plan_new_people(api: web.Client, wave: Str, people: Int, groups: List<Text>) {
  ids = numbered(wave, people)
  load(api, "source", users: ids.map(id => user(id, id, groups)))
  plan(api, wave, ids)
}

// Runs a wave that nobody blocks, and returns how long the run took.
pub fn run_as_previewed(api: web.Client, wave: Str) -> Duration {
  blocked = fetch(api, "/waves/{wave}/users?blocked=true")
  check(blocked.at("items").json() == "[]", "someone is blocked")
  preview = fetch(api, "/waves/{wave}/users?limit=1")

  began = Clock.monotonic()
  send(api, "POST", "/waves/{wave}/run")
  took = Clock.monotonic() - began

  record = fetch(api, "/waves/{wave}/users?limit=1")
  check(record.at("items").json() == preview.at("items").json(), "the record differs")
  took
}
