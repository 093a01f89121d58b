// Times a full page of proposals in the built server, when its groups overlap heavily.
import exec
import json
import web
import /test/run { batch, check, client, fetch, send, start }

fn group_name(at: Int) -> Text { "g{at.zero_pad(4)}" }

fn load_groups(api: web.Client, company: Str, count: Int, grants: List<Text>) {
  groups = List.filled_by(count, at => {
    Text(json.object().put("name", group_name(at)).put("grants", grants).finish())
  })

  for some_groups in groups.chunks(200) {
    send(api, "POST", "/directories/{company}", batch("groups", some_groups))
  }
}

fn fetch_in_time(api: web.Client, path: Url) -> json.Doc {
  began = Clock.monotonic()
  page = fetch(api, path)
  check(Clock.monotonic() - began < 10s, "a page of proposals took over 10 seconds")
  page
}

// Every group grants the same resources, so each source group's candidates are the first three.
fn propose_among_equals(api: web.Client) {
  resources = List.filled_by(1_000, at => Text("r{at}"))
  load_groups(api, "source", 200, resources)
  load_groups(api, "target", 2_000, resources)
  pairs =
    resources.map(name => Text(json.object().put("source", name).put("target", name).finish()))
  send(api, "POST", "/equivalences", batch("pairs", pairs))

  var from = "", seen = 0
  loop {
    page = fetch_in_time(api, "/proposals?limit=200&from={from}")
    check(page.at("items").items().count() > 0, "a page is empty")
    for proposal in page.at("items").items() {
      check(proposal.at("source").text() == group_name(seen), "a group is out of place")
      best = proposal.at("candidates").items().map(candidate => {
        "{candidate.at("target").text()} {candidate.at("overlap_percent").int()}"
      })

      check(best == ["g0000 100", "g0001 100", "g0002 100"], "the candidates are wrong")
      seen += 1
    }

    from = page.at("next").opt_text() else break
  }

  check(seen == 200, "a group is missing")
}

fn main() {
  var server = start()
  propose_among_equals(client())
  check(exec.stop(server, :term, 10s) is :exited(0), "the server didn't stop cleanly")
}
