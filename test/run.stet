// Runs a large merger through the built server, with the largest batches and the largest wave that
// the limits allow, and kills the server before rolling that wave back.
import exec
import json
import settings
import web

const token = "only-for-this-test-0123456789"
const group_count = 2_000
const user_count = 20_000
const batch_size = 2_000
pub const wave_size = 1_000

// Ten groups of 25 grants, on both sides, bring the wave to its limit of 500,000.
const groups_each = 10
const grants_each = 25

// Starts the server, and waits until it says that it's ready.
pub fn start() -> exec.Child {
  program = settings.program("PROGRAM") else panic("PROGRAM isn't set")
  tokens = exec.Variable { name: "ADMIN_TOKENS", value: "ada:{token}" }
  options = exec.Start { output: :pipe, env: [tokens], overrides: exec.any_environment() }
  :started(server) = exec.start(program, options) else panic("the server didn't start")
  if Exec.stream(server, :output)?.next() is none { panic("the server didn't start") }
  server
}

pub fn send(api: web.Client, method: Str, path: Url, body: Str = `{}`) {
  _ = api.request(path, web.Request { method, body: :bytes("application/json", body) })
}

// The widest move that the limits allow takes 170 MB to show.
pub fn fetch(api: web.Client, path: Url) -> json.Doc {
  json.parse(api.request(path, web.Request { max_body: 200_000_000 }).body)
}

pub fn batch(name: Str, entries: [Text]) -> Text { "\{\"{name}\":[{entries.join(",")}]}" }

// Both companies get the same directory, so every name clashes. Each group shares most of its
// resources with its neighbors.
fn load(api: web.Client, company: Str) {
  groups = List.filled_by(group_count, at => {
    grants = List.filled_by(grants_each, offset => "r{(at + offset) % group_count}")
    Text(json.object().put("name", "g{at}").put("grants", grants).finish())
  })

  send(api, "POST", "/directories/{company}", batch("groups", groups))
  for first in 0..user_count by batch_size {
    users = List.filled_by(batch_size, offset => {
      at = first + offset
      memberships = List.filled_by(groups_each, nth => "g{(at + 100 * nth) % 1_000}")
      Text(
        json.object()
          .put("id", "u{at}")
          .put("username", "n{at}")
          .put("groups", memberships)
          .finish()
      )
    })

    send(api, "POST", "/directories/{company}", batch("users", users))
  }
}

fn pair_by_proposals(api: web.Client) {
  pairs = List.filled_by(group_count, at => "\{\"source\":\"r{at}\",\"target\":\"r{at}\"}")
  send(api, "POST", "/equivalences", batch("pairs", pairs))

  var from = ""
  loop {
    page = fetch(api, "/proposals?limit=200&from={from}")
    for proposal in page.at("items").items() {
      if proposal.at("members").int() == 0 { continue }
      best = json.object().put("target", proposal.at("candidates").item(0).at("target").text())
      send(api, "PUT", "/pairings/{proposal.at("source").text()}", best.finish())
    }

    from = page.at("next").opt_text() else return
  }
}

pub fn check(holds: Bool, what: Literal) {
  if not holds { panic(what) }
}

pub fn user(id: Str, grants: List<Text>) -> Text {
  json.object().put("id", id).put("username", id).put("grants", grants).finish()
}

// This saves more in one change than the store allows by default.
fn move_direct_grants(api: web.Client) {
  ids = List.filled_by(wave_size, at => Text("d{at}"))
  grants = List.filled_by(500, nth => Text("{nth}".pad_end(50, 'r')))
  for some_ids in ids.chunks(50) {
    send(api, "POST", "/directories/source", batch("users", some_ids.map(id => user(id, grants))))
  }

  send(api, "POST", "/waves", json.object().put("name", "direct").put("users", ids).finish())
  send(api, "POST", "/waves/direct/run")
  send(api, "POST", "/waves/direct/rollback")
  revoke_from_wave(api, ids)
}

// Moves these people again, and takes everything from them in one load.
fn revoke_from_wave(api: web.Client, ids: List<Text>) {
  send(api, "POST", "/waves", json.object().put("name", "revoked").put("users", ids).finish())
  send(api, "POST", "/waves/revoked/run")
  send(api, "POST", "/directories/source", batch("users", ids.map(id => user(id, []))))
  moved = fetch(api, "/users/source/{ids[0]}")
  check(moved.at("not_in_source").json() == moved.at("resources").json(), "a grant is still there")

  send(api, "POST", "/waves/revoked/rollback")
  back = fetch(api, "/users/source/{ids[0]}")
  check(back.at("resources").json() == "[]", "the rollback gave back what was revoked")
}

// The first 1,000 people have moved and come back. The next 1,000 are only planned for.
fn give_back_names(api: web.Client) {
  unused = List.filled_by(wave_size, at => "u{wave_size + at}")
  send(api, "POST", "/waves", json.object().put("name", "off").put("users", unused).finish())
  send(api, "DELETE", "/waves/off")
  for at in 0..2 * wave_size { send(api, "DELETE", "/users/source/u{at}/new-name") }

  used = fetch(api, "/directories/target/names/n999-2")
  check(used.at("standing").text() == "alias", "a name that was used has been freed")
  hired = List.filled_by(wave_size, at => user("n{wave_size + at}-2", []))
  send(api, "POST", "/directories/target", batch("users", hired))
}

// The target's new people from `give_back_names` come back in a full batch.
fn bring_back(api: web.Client) {
  ids = List.filled_by(batch_size, at => Text("n{wave_size + at}-2"))
  for id in ids[..wave_size] { send(api, "DELETE", "/users/target/{id}") }

  body = batch("users", ids.reversed().map(id => user(id, [])))
  reply = api.request("/directories/target", web.Request {
    method: "POST",
    body: :bytes("application/json", body),
  })

  returned = json.parse(reply.body).at("returned_users").decode<List<Text>>()
  check(returned == ids[..wave_size], "the load didn't name just those who came back")
}

pub fn client() -> web.Client {
  url = settings.url("URL") else panic("URL isn't set")
  web.Client { site: web.site(url), auth: web.bearer_from_secret(token, url), timeout: 2m }
}

fn main() {
  api = client()
  var server = start()
  for company in ["source", "target"] { load(api, company) }
  pair_by_proposals(api)

  before = fetch(api, "/users/source/u999").at("resources").json()
  wave = json.object().put("name", "big").put("users", List.filled_by(wave_size, at => "u{at}"))
  send(api, "POST", "/waves", wave.finish())
  send(api, "POST", "/waves/big/run")

  _ = exec.stop(server, :kill, 0s)
  server = start()
  moved = fetch(api, "/users/source/u999")
  check(moved.at("username").text() == "n999-2", "the move is lost")
  check(moved.at("resources").json() == before, "the move changed someone's resources")

  needed = fetch(api, "/old-groups?limit=200").at("items").item(0).at("needed_to_roll_back")
  check(needed.json() == `["big"]`, "the old group doesn't list the wave")

  send(api, "POST", "/waves/big/rollback")
  check(fetch(api, "/users/source/u999").at("username").text() == "n999", "the rollback is lost")

  give_back_names(api)
  bring_back(api)
  move_direct_grants(api)
  check(exec.stop(server, :term, 10s) is :exited(0), "the server didn't stop cleanly")
}
