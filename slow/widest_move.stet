// Moves someone whose pairings settle all that the limits allow, which is more than one row of the
// store can hold, and then a wave that keeps 500,000 grants. Every name has 200 bytes. It needs
// about 2 GB of memory. After `stet build`:
//
//     PROGRAM=$PWD/tmp/main DATA=$(mktemp -d) PORT=8099 URL=http://127.0.0.1:8099 \
//       stet run slow/widest_move.stet
import web
import /test/support/decided_waves { decide, load_group, plan_new_people, run_as_previewed }
import /test/support/server {
  check, client, fetch, kill_and_restart, numbered, send, start, stop, wave_size,
}

// They gain 200,000 resources, lose 100,000 and keep 100,000.
fn move_widest_person(api: web.Client) {
  groups = numbered("g", 200)
  for group in groups {
    (had, gains) = (numbered("{group}-old", 1_000, 200), numbered("{group}-new", 1_000, 200))
    load_group(api, "source", group, had)
    load_group(api, "target", group, gains)
    decide(api, group, group, gains, losses: had[..500], kept: had[500..])
  }

  plan_new_people(api, "widest", 1, groups)
  _ = run_as_previewed(api, "widest")
}

fn keep_everything(api: web.Client) {
  kept = numbered("kept", 500, 200)
  load_group(api, "source", "keepers", kept)
  load_group(api, "target", "nothing", [])
  decide(api, "keepers", "nothing", gains: [], kept: kept)
  plan_new_people(api, "keeping", wave_size, ["keepers"])
  _ = run_as_previewed(api, "keeping")
}

fn main() {
  api = client()
  var server = start()
  move_widest_person(api)
  keep_everything(api)

  server = kill_and_restart(server)
  record = fetch(api, "/waves/widest/users")
  sizes =
    ["gains", "losses", "grants"].map(list => record.at("items").item(0).at(list).items().count())
  check(sizes == [200_000, 100_000, 100_000], "part of the record is lost")

  for wave in ["widest", "keeping"] { send(api, "POST", "/waves/{wave}/rollback") }
  stop(server)
}
