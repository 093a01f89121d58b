// Times full pages of proposals in the built server, for groups that overlap heavily in each way.
import json
import web
import /test/support/entries { group }
import /test/support/server { check, client, equate_by_name, fetch, load, numbered, start, stop }

const source_groups = 200

// Each group grants a run of `grants` of the `resources`, which starts one after the last group's.
data Shape { target_groups: Int, resources: Int, grants: Int }

// Each replaces all of the groups of the one before.
const shapes: List<Shape> = [
  Shape { target_groups: 2_000, resources: 1_000, grants: 1_000 },  // Large groups, all the same.
  Shape { target_groups: 2_000, resources: 1_100, grants: 1_000 },  // Large groups that differ.
  Shape { target_groups: 100_000, resources: 2, grants: 2 },        // A great many small ones.
]

fn group_name(at: Int) -> Text { "g{at.zero_pad(4)}" }

fn load_shape(api: web.Client, shape: Shape) {
  for (company, count) in [("source", source_groups), ("target", shape.target_groups)] {
    groups = List.filled_by(count, at => {
      grants = List.filled_by(shape.grants, offset => "r{(at + offset) % shape.resources}")
      group(group_name(at), grants)
    })

    for some_groups in groups.chunks(200) { load(api, company, groups: copy some_groups) }
  }

  equate_by_name(api, numbered("r", shape.resources))
}

fn check_candidates(proposal: json.Node, shape: Shape) {
  best = proposal.at("candidates").items().map(candidate => {
    "{candidate.at("target").text()} {candidate.at("overlap_percent").int()}"
  })

  is_right = if shape.grants == shape.resources {
    best == ["g0000 100", "g0001 100", "g0002 100"]
  } else {
    best.size == 3 and best[0] == "{proposal.at("source").text()} 100"
  }

  check(is_right, "the candidates are wrong")
}

fn check_pages(api: web.Client, shape: Shape) {
  var from = "", seen = 0
  loop {
    began = Clock.monotonic()
    page = fetch(api, "/proposals?limit=200&from={from}")
    check(Clock.monotonic() - began < 10s, "a page of proposals took over 10 seconds")
    check(page.at("items").items().count() > 0, "a page is empty")
    for proposal in page.at("items").items() {
      check(proposal.at("source").text() == group_name(seen), "a group is out of place")
      check_candidates(proposal, shape)
      seen += 1
    }

    from = page.at("next").opt_text() else break
  }

  check(seen == source_groups, "a group is missing")
}

fn main() {
  api = client()
  server = start()
  for shape in shapes {
    load_shape(api, shape)
    check_pages(api, shape)
  }

  stop(server)
}
