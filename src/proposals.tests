import json
import server/scenarios
import ./helpers { ada, equate, load, pair_up, plan_wave, with_server }
import ./worlds { equate_sample, with_sample }
import /test/support/entries { group, user }

with scenarios

test "the groups that overlap most are proposed, with what each adds and takes away" {
  with_sample(() => {
    expect ada().get("/proposals").int_at("items.0.candidates.size") == 0

    equate_sample()
    expect pair_up("sales", "field").status() == 200
    proposals = ada().get("/proposals")
    expect proposals.json_at("items.0.candidates.0")
      == `{"target":"dev","overlap_percent":50,"gains":["target:prod"],"losses":["target:docs"]}`
    expect proposals.int_at("items.0.candidates.1.overlap_percent") == 25
    expect proposals.int_at("items.1.candidates.0.overlap_percent") == 100
    expect proposals.text_at("items.1.paired_with") == "field"
  })
}

test "of groups that overlap equally, the one that widens least comes first" {
  with_sample(() => {
    equate_sample()
    groups = [
      group("all", ["leads", "docs", "x", "y"]),
      group("readers", ["docs"]),
      group("empty", []),
      group("writers", ["docs"]),
    ]

    expect load("target", groups).status() == 200
    sales = ada().get("/proposals")
    expect sales.int_at("items.1.candidates.size") == 3
    expect [0, 1, 2].map(at => sales.text_at("items.1.candidates.{at}.target"))
      == ["field", "readers", "writers"]
  })
}

test "a proposal shows what each member would gain and lose, given all else that they hold" {
  with_sample(() => {
    equate_sample()
    effects = ada().get("/proposals/eng/dev")
    expect effects.json_at("items.0")
      == `{"id":"s1","username":"al","gains":["target:prod"],"losses":["target:docs"]}`

    // Bo has the wiki through sales too, but only keeps it if that's paired with a group that has
    // it.
    expect effects.json_at("items.1.losses") == `["target:docs"]`
    expect pair_up("sales", "field").status() == 200
    expect ada().get("/proposals/eng/dev").json_at("items.1.losses") == "[]"
    expect pair_up("sales", "dev").status() == 200
    expect ada().get("/proposals/eng/dev").json_at("items.1.losses") == `["target:docs"]`
    expect ada().get("/proposals/eng/sales").status() == 404
  })
}

test "a pairing's preview doesn't count on an unpaired group, any more than the wave does" {
  with_server(() => {
    source = load("source", groups: [group("a", ["wiki"]), group("b", ["wiki", "crm"])], users: [
      user("s1", "al", ["a", "b"]),
    ])

    expect source.status() == 200
    expect load("target", groups: [group("t", [])]).status() == 200
    expect ada().get("/proposals/a/t").json_at("items.0.losses") == `["source:wiki"]`

    // The wave also shows the loss of crm, which has nothing to do with this pairing.
    expect pair_up("a", "t").status() == 200 and plan_wave("first", ["s1"]).status() == 201
    expect ada().get("/waves/first/users").json_at("items.0.losses")
      == `["source:crm","source:wiki"]`
  })
}

// Which of five resources a group grants. The first four have equivalents, of the same name.
type Grants = [Bool; 5]

fn load_drawn(company: Str, groups: [Grants]) {
  drawn = List.filled_by(groups.size, at => {
    group("g{at}", [0, 1, 2, 3, 4].filter(nth => groups[at][nth]).map(nth => "r{nth}"))
  })

  expect load(company, groups: drawn).status() == 200
}

// As NOTES.md words it: by overlap, then by how few it adds, and then by name.
fn plain_candidates(source: Grants, targets: [Grants]) -> List<Text> {
  var ranked = List<(Int, Int, Int)>()
  for at, target in targets {
    shared = [0, 1, 2, 3].count(nth => source[nth] and target[nth])
    added = target.count(is_granted => is_granted) - shared
    either = source.count(is_granted => is_granted) + added
    if shared > 0 { ranked.push((-100 * shared / either, added, at)) }
  }

  ranked.sorted().first_items(3).map(((percent, _, at)) => "g{at} {-percent}")
}

type Limit = Int where 1 <= it <= 5

test "pages of any size propose what a plain ranking does" (
  sources: [Grants; 5],
  targets: [Grants; 8],
  limit: Limit,
) {
  with_server(() => {
    for company in ["source", "target"] { load_drawn(company, [[true; 5]]) }
    for nth in 0..4 { expect equate("r{nth}", "r{nth}").status() == 204 }
    load_drawn("source", sources)
    load_drawn("target", targets)

    var from = "", seen = 0
    loop {
      page = json.parse(ada().get("/proposals?limit={limit}&from={from}").body)
      for proposal in page.at("items").items() {
        expect proposal.at("source").text() == "g{seen}"
        expect proposal.at("candidates").items().map(candidate => {
          "{candidate.at("target").text()} {candidate.at("overlap_percent").int()}"
        }) == plain_candidates(sources[seen], targets)

        seen += 1
      }

      from = page.at("next").opt_text() else break
    }

    expect seen == sources.size
  })
}
