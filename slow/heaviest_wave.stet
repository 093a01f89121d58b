// Runs a wave that's at all of its limits at once, kills the server, and rolls the wave back. It
// takes about a minute, and about 3 GB of memory. After `stet build`:
//
//     PROGRAM=$PWD/tmp/main DATA=$(mktemp -d) PORT=8099 URL=http://127.0.0.1:8099 \
//       stet run slow/heaviest_wave.stet
import exec
import json
import web
import /test/run { batch, check, client, fetch, send, start, user, wave_size }

// Loads each id and its grants into both companies.
fn load_with_equivalents(api: web.Client, people: [(Text, List<Text>)]) {
  var sources = List<Text>(), targets = List<Text>(), pairs = List<Text>()
  for (id, grants) in people {
    equivalents = grants.map(name => Text(name.pad_end(200, 't')))
    sources.push(user(id, grants))
    targets.push(user(id, equivalents))
    for at, name in grants {
      pairs.push(json.object().put("source", name).put("target", equivalents[at]).finish())
    }
  }

  send(api, "POST", "/directories/source", batch("users", sources))
  send(api, "POST", "/directories/target", batch("users", targets))
  send(api, "POST", "/equivalences", batch("pairs", pairs))
}

// Each grant is someone's own, with its own equivalent. The source's names for them come to the
// limit of 60 MB, and the ids and the target's names have 200 bytes.
fn move_heaviest_wave(api: web.Client) {
  ids = List.filled_by(wave_size, at => Text("{at}".pad_end(200, 'u')))
  for first in 0..wave_size by 8 {
    load_with_equivalents(api, List.filled_by(8, offset => {
      at = first + offset
      (copy ids[at], List.filled_by(500, nth => Text("{at}-{nth}".pad_end(120, 'r'))))
    }))
  }

  wave = json.object().put("name", "heavy").put("users", ids).finish()
  send(api, "POST", "/waves", wave)
  send(api, "DELETE", "/waves/heavy")

  // With longer names for one person, it's refused when it's planned.
  longer = List.filled_by(500, nth => Text("{nth}".pad_end(121, 'r')))
  load_with_equivalents(api, [("heavier", longer)])
  heavier = json.object().put("name", "heavier").put("users", ids[1..] + ["heavier"]).finish()
  reply =
    api.send("/waves", web.Request { method: "POST", body: :bytes("application/json", heavier) })
  :response(refusal) = reply else panic("the server didn't answer")
  check(refusal.body.contains("wave_too_large"), "a wave that's over the limit wasn't refused")

  send(api, "POST", "/waves", wave)
  send(api, "POST", "/waves/heavy/run")
}

fn main() {
  api = client()
  var server = start()
  move_heaviest_wave(api)

  _ = exec.stop(server, :kill, 0s)
  server = start()
  check(fetch(api, "/waves/heavy").at("status").text() == "moved", "the move is lost")
  send(api, "POST", "/waves/heavy/rollback")
  check(exec.stop(server, :term, 10s) is :exited(0), "the server didn't stop cleanly")
}
