// Runs a wave that's at all of its limits at once, kills the server, and rolls the wave back. It
// takes about a minute, and about 3 GB of memory. After `stet build`:
//
//     PROGRAM=$PWD/tmp/main DATA=$(mktemp -d) PORT=8099 URL=http://127.0.0.1:8099 \
//       stet run slow/heaviest_wave.stet
import web
import /test/support/entries { User, user }
import /test/support/server {
  check, client, equate, fetch, kill_and_restart, load, new_wave, plan, send, start, stop,
  wave_size, with_json,
}

// Loads each id and its grants into both companies.
fn load_with_equivalents(api: web.Client, people: [(Text, List<Text>)]) {
  var sources = List<User>(), targets = List<User>(), pairs = List<(Text, Text)>()
  for (id, grants) in people {
    equivalents = grants.map(name => Text(name.pad_end(200, 't')))
    sources.push(user(id, id, grants: grants))
    targets.push(user(id, id, grants: equivalents))
    for at, name in grants { pairs.push((name, equivalents[at])) }
  }

  load(api, "source", users: sources)
  load(api, "target", users: targets)
  equate(api, pairs)
}

// Each grant is someone's own, with its own equivalent. The source's names for them come to the
// limit of 60 MB, and the ids and the target's names have 200 bytes.
fn move_heaviest_wave(api: web.Client) {
  ids = List.filled_by(wave_size, at => Text("{at}".pad_end(200, 'u')))
  for first in 0..wave_size by 8 {
    load_with_equivalents(api, List.filled_by(8, offset => {
      at = first + offset
      (copy ids[at], List.filled_by(500, nth => Text("{at}-{nth}".pad_end(120, 'r'))))
    }))
  }

  plan(api, "heavy", ids)
  send(api, "DELETE", "/waves/heavy")

  // With longer names for one person, it's refused when it's planned.
  longer = List.filled_by(500, nth => Text("{nth}".pad_end(121, 'r')))
  load_with_equivalents(api, [("heavier", longer)])
  reply = api.send("/waves", with_json("POST", new_wave("heavier", ids[1..] + ["heavier"])))
  :response(refusal) = reply else panic("the server didn't answer")
  check(refusal.body.contains("wave_too_large"), "a wave that's over the limit wasn't refused")

  plan(api, "heavy", ids)
  send(api, "POST", "/waves/heavy/run")
}

fn main() {
  api = client()
  var server = start()
  move_heaviest_wave(api)

  server = kill_and_restart(server)
  check(fetch(api, "/waves/heavy").at("status").text() == "moved", "the move is lost")
  send(api, "POST", "/waves/heavy/rollback")
  stop(server)
}
