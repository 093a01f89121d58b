// Starts and calls the built server, for the scripts in test/ and slow/. A request that's refused
// fails the script.
import exec
import json
import settings
import web
import ./entries { batch, equivalent, Group, User }

const token = "only-for-this-test-0123456789"

// The most people that a wave may have.
pub const wave_size = 1_000

// Starts the server, and waits until it says that it's ready.
pub fn start() -> exec.Child {
  program = settings.program("PROGRAM") else panic("PROGRAM isn't set")
  tokens = exec.Variable { name: "ADMIN_TOKENS", value: "ada:{token}" }
  options = exec.Start { output: :pipe, env: [tokens], overrides: exec.any_environment() }
  :started(server) = exec.start(program, options) else panic("the server didn't start")
  if Exec.stream(server, :output)?.next() is none { panic("the server didn't start") }
  server
}

pub fn stop(take server: exec.Child) {
  check(exec.stop(server, :term, 10s) is :exited(0), "the server didn't stop cleanly")
}

pub fn kill_and_restart(take server: exec.Child) -> exec.Child {
  _ = exec.stop(server, :kill, 0s)
  start()
}

pub fn client() -> web.Client {
  url = settings.url("URL") else panic("URL isn't set")
  web.Client { site: web.site(url), auth: web.bearer_from_secret(token, url), timeout: 2m }
}

pub fn check(holds: Bool, what: Literal) {
  if not holds { panic(what) }
}

pub fn with_json(method: Str, body: Str) -> web.Request {
  web.Request { method, body: :bytes("application/json", body) }
}

pub fn send(api: web.Client, method: Str, path: Url, body: Str = `{}`) {
  _ = api.request(path, with_json(method, body))
}

// The widest move that the limits allow takes 170 MB to show.
pub fn fetch(api: web.Client, path: Url) -> json.Doc {
  json.parse(api.request(path, web.Request { max_body: 200_000_000 }).body)
}

pub fn load(api: web.Client, company: Str, groups: List<Group>? = none, users: List<User>? = none) {
  send(api, "POST", "/directories/{company}", batch(groups, users))
}

pub fn equate(api: web.Client, pairs: [(Text, Text)]) {
  send(api, "POST", "/equivalences", equivalent(pairs))
}

// Makes each of the source's resources equivalent to the target's one of the same name.
pub fn equate_by_name(api: web.Client, names: [Text]) {
  equate(api, names.map(name => (Text(name), Text(name))))
}

pub fn new_wave(name: Str, ids: List<Text>) -> Text {
  json.object().put("name", name).put("users", ids).finish()
}

pub fn plan(api: web.Client, wave: Str, ids: List<Text>) {
  send(api, "POST", "/waves", new_wave(wave, ids))
}

// Such as r0, r1 and r2, each padded to at least `bytes`.
pub fn numbered(prefix: Str, count: Int, bytes: Int = 0) -> List<Text> {
  List.filled_by(count, at => Text("{prefix}{at}".pad_end(bytes, 'x')))
}
