// Runs a large merger through the built server, with the largest batches and the largest wave that
// the limits allow, and kills the server before rolling that wave back.
import json
import web
import /test/support/entries { batch, group, user }
import /test/support/server {
  check, client, equate_by_name, fetch, kill_and_restart, load, numbered, plan, send, start, stop,
  wave_size, with_json,
}

const group_count = 2_000
const user_count = 20_000
const batch_size = 2_000

// Ten groups of 25 grants, on both sides, bring the wave to its limit of 500,000.
const groups_each = 10
const grants_each = 25

// Both companies get the same directory, so every name clashes. Each group shares most of its
// resources with its neighbors.
fn load_directory(api: web.Client, company: Str) {
  groups = List.filled_by(group_count, at => {
    group("g{at}", List.filled_by(grants_each, offset => "r{(at + offset) % group_count}"))
  })

  load(api, company, groups)
  for first in 0..user_count by batch_size {
    users = List.filled_by(batch_size, offset => {
      at = first + offset
      user("u{at}", "n{at}", List.filled_by(groups_each, nth => "g{(at + 100 * nth) % 1_000}"))
    })

    load(api, company, users: users)
  }
}

fn pair_by_proposals(api: web.Client) {
  equate_by_name(api, numbered("r", group_count))

  var from = ""
  loop {
    page = fetch(api, "/proposals?limit=200&from={from}")
    for proposal in page.at("items").items() {
      if proposal.at("members").int() == 0 { continue }
      best = json.object().put("target", proposal.at("candidates").item(0).at("target").text())
      send(api, "PUT", "/pairings/{proposal.at("source").text()}", best.finish())
    }

    from = page.at("next").opt_text() else return
  }
}

// This saves more in one change than the store allows by default.
fn move_direct_grants(api: web.Client) {
  ids = numbered("d", wave_size)
  grants = List.filled_by(500, nth => Text("{nth}".pad_end(50, 'r')))
  for some_ids in ids.chunks(50) {
    load(api, "source", users: some_ids.map(id => user(id, id, grants: grants)))
  }

  plan(api, "direct", ids)
  send(api, "POST", "/waves/direct/run")
  send(api, "POST", "/waves/direct/rollback")
  revoke_from_wave(api, ids)
}

// Moves these people again, and takes everything from them in one load.
fn revoke_from_wave(api: web.Client, ids: List<Text>) {
  plan(api, "revoked", ids)
  send(api, "POST", "/waves/revoked/run")
  load(api, "source", users: ids.map(id => user(id, id)))
  moved = fetch(api, "/users/source/{ids[0]}")
  check(moved.at("not_in_source").json() == moved.at("resources").json(), "a grant is still there")

  send(api, "POST", "/waves/revoked/rollback")
  back = fetch(api, "/users/source/{ids[0]}")
  check(back.at("resources").json() == "[]", "the rollback gave back what was revoked")
}

// The first 1,000 people have moved and come back. The next 1,000 are only planned for.
fn give_back_names(api: web.Client) {
  unused = List.filled_by(wave_size, at => "u{wave_size + at}")
  plan(api, "off", unused)
  send(api, "DELETE", "/waves/off")
  for at in 0..2 * wave_size { send(api, "DELETE", "/users/source/u{at}/new-name") }

  used = fetch(api, "/directories/target/names/n999-2")
  check(used.at("standing").text() == "alias", "a name that was used has been freed")
  hired = List.filled_by(wave_size, at => user("hired{at}", "n{wave_size + at}-2"))
  load(api, "target", users: hired)
}

// Half of a full batch are people who were removed from the target, and the rest are new.
fn bring_back(api: web.Client) {
  ids = List.filled_by(batch_size, at => Text("back{at.zero_pad(4)}"))
  removed = ids[..batch_size / 2]
  load(api, "target", users: removed.map(id => user(id, id)))
  for id in removed { send(api, "DELETE", "/users/target/{id}") }

  body = batch(groups: none, users: ids.reversed().map(id => user(id, id)))
  reply = api.request("/directories/target", with_json("POST", body))
  returned = json.parse(reply.body).at("returned_users").decode<List<Text>>()
  check(returned == removed, "the load didn't name just those who came back")
}

fn main() {
  api = client()
  var server = start()
  for company in ["source", "target"] { load_directory(api, company) }
  pair_by_proposals(api)

  before = fetch(api, "/users/source/u999").at("resources").json()
  plan(api, "big", numbered("u", wave_size))
  send(api, "POST", "/waves/big/run")

  server = kill_and_restart(server)
  moved = fetch(api, "/users/source/u999")
  check(moved.at("username").text() == "n999-2", "the move is lost")
  check(moved.at("resources").json() == before, "the move changed someone's resources")

  needed = fetch(api, "/old-groups?limit=200").at("items").item(0).at("needed_to_roll_back")
  check(needed.json() == `["big"]`, "the old group doesn't list the wave")

  send(api, "POST", "/waves/big/rollback")
  check(fetch(api, "/users/source/u999").at("username").text() == "n999", "the rollback is lost")

  give_back_names(api)
  bring_back(api)
  move_direct_grants(api)
  stop(server)
}
