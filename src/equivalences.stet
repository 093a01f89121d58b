// Which of the source's resources are the same thing as one of the target's.
import error
import json { Json }
import server/http { Request, Response, SignedIn }
import server/verbs { Verbs }
import ./access
import ./bodies { NoBody }
import ./pages { Page, Wanted }
import ./path_names { PathName }
import ./refusals
import ./state { Account, database, Equivalence, Key, State }
import ./terms { Company, Label, Resource }

pub fn add_routes(edit router: http.Router<Text>) {
  router.read("GET /equivalences", list)
  router.write("POST /equivalences", declare_all)
  router.write("DELETE /equivalences/:source*", withdraw)
}

data EquivalenceView is Json { source: Text, target: Text, declared_by: Text }

fn list(_: SignedIn<Text>, request: Request, wanted: Wanted) -> Page<EquivalenceView> {
  database.read(request, state => {
    Page.of(state.equivalences.all().page(wanted.from, wanted.limit, (source, row) => {
      some(EquivalenceView { source, target: row.target, declared_by: row.declared_by })
    }))
  })
}

data Pair { source: Label, target: Label }
type Pairs = List<Pair> where it.size <= 5_000, "may have at most 5,000 pairs"
pub data NewEquivalences is Json { pairs: Pairs }

fn declare_all(caller: SignedIn<Text>, request: Request, new: NewEquivalences) -> Response {
  database.write(request, caller, (state, tx) => {
    for pair in new.pairs { declare(edit state, pair, tx.user_id) }
    http.empty(204)
  })
}

fn declare(edit state: State, pair: Pair, administrator: Str) {
  // It opens no new difference between two accounts, such as a moved person's old one and new one.
  // So unlike a withdrawal, it needn't look at who has moved.
  claim every one: Account, another: Account, resource: Resource {
    if only_first_reaches(state, one, another, resource) {
      only_first_reaches(old state, one, another, resource)
        or (resource == Resource { company: :target, name: pair.target }
          and only_first_reaches(old state, one, another, Resource {
            company: :source,
            name: pair.source,
          }))
    }
  }

  if state.equivalences.get(pair.source) is some(known) {
    if known.target == pair.target { return }
    fail already_equivalent(pair.source, known.target)
  }

  if state.equivalences.find(it => it.target, pair.target) is some((other, _)) {
    fail already_equivalent(other, pair.target)
  }

  require_resource(state, :source, pair.source)
  require_resource(state, :target, pair.target)
  require_undecided(state, pair.target)
  state.withdrawn.remove(pair.target)
  state.equivalences.insert(pair.source, Equivalence {
    target: pair.target,
    declared_by: administrator,
  })
}

spec fn only_first_reaches(
  state: State,
  first: Account,
  second: Account,
  resource: Resource,
) -> Bool {
  access.reaches(state, first, resource) and not access.reaches(state, second, resource)
}

fn already_equivalent(source: Str, target: Str) -> error.Error {
  refusals.conflict(
    "already_equivalent",
    `{source} is already equivalent to {target}, and a resource has only one equivalent.`,
    [("source", source), ("target", target)],
  )
}

// A misspelled name would swap someone's real resource for one that doesn't exist.
fn require_resource(state: State, company: Company, name: Str) {
  key: Key = (company.name, name)
  if state.groups.count_by(it => it.grant, key) > 0 { return }
  if state.people.count_by(it => it.grant, key) > 0 { return }
  fail refusals.conflict(
    "unknown_resource",
    `Nothing in the {company} company's directory grants {resource}.`,
    [("company", company.name), ("resource", name)],
  )
}

// A decision calls a resource by its equivalent's name. If that equivalence has been withdrawn, a
// new one could turn the decision into one about a resource that its administrator never
// considered.
fn require_undecided(state: State, target: Label) {
  claim fails == state.keeps_or_gives_up(Resource { company: :target, name: target })

  if state.people.all_with_key(it => it.decided, target).keys().first() is some((_, id)) {
    fail refusals.conflict(
      "decision_out_of_date",
      `The decision about {user} names {resource} by an equivalence that's been withdrawn. Replace it first.`,
      [("user", id), ("resource", "target:{target}")],
    )
  }

  if state.pairings.all_with_key(it => it.decided, target).keys().first() is some(source) {
    fail refusals.conflict(
      "decision_out_of_date",
      `The pairing of {group} names {resource} by an equivalence that's been withdrawn. Replace it first.`,
      [("group", source), ("resource", "target:{target}")],
    )
  }
}

fn withdraw(caller: SignedIn<Text>, request: Request, source: PathName, _: NoBody) -> Response {
  database.write(request, caller, (state, _) => {
    equivalence = error.found(state.equivalences.get(source.text))

    // Without it, those moves would have made a gain and a loss that nobody accepted.
    if state.waves.all_with_key(it => it.relies_on, source.text).limit(1).keys().first()
        is some(wave) {
      fail refusals.conflict(
        "equivalence_in_use",
        `The wave {wave} relied on this equivalence. Roll it back first.`,
        [("wave", wave)],
      )
    }

    state.equivalences.remove(source.text)
    state.withdrawn.insert(equivalence.target, source.text)
    http.empty(204)
  })
}
