// Proposes pairings by how far two groups' resources overlap, and shows who each would affect.
import error
import format
import json { Json }
import server/http { Request, SignedIn }
import server/verbs { Verbs }
import ./access { Difference, granted_by, ListedDifference }
import ./move_spec
import ./overlaps
import ./pages { Page, Wanted }
import ./path_names { PathName }
import ./state { Account, database, Decision, State }
import ./terms { Resource }

pub fn add_routes(edit router: http.Router<Text>) {
  router.read("GET /proposals", list)
  router.read("GET /proposals/:source*/:target*", list_effects)
}

const candidates_shown = 3

// `difference` is that of someone who has nothing but the source group.
data Candidate { target: Text, overlap_percent: Int, difference: format.Flat<ListedDifference> }

data Proposal is Json {
  source: Text,
  members: Int,
  paired_with: Text?,
  candidates: List<Candidate>,
}

fn list(_: SignedIn<Text>, request: Request, wanted: Wanted) -> Page<Proposal> {
  database.read(request, state => {
    var finder = overlaps.Finder()
    groups = state.groups.all().under("source")
    Page.of(groups.page(wanted.from, wanted.limit, ((_, source), group) => {
      if group.retired is not none { return none }
      some(Proposal {
        source,
        members: state.member_count(:source, source),
        paired_with: state.partner(source).map(partner => Text(partner)),
        candidates: candidates(state, edit finder, source),
      })
    }))
  })
}

// The target groups that overlap most, best first.
fn candidates(state: State, edit finder: overlaps.Finder, source: Str) -> List<Candidate> {
  granted = granted_by(state, :source, source)
  finder.best(state, granted, candidates_shown).map(overlap => {
    // This is `access.between_groups`, without reading the source group again for each candidate.
    difference = access.difference(granted, granted_by(state, :target, overlap.target))
    Candidate {
      target: overlap.target,
      overlap_percent: 100 * overlap.shared / overlap.either,
      difference: format.Flat(difference.listed()),
    }
  })
}

data Effect is Json { id: Text, username: Text, difference: format.Flat<ListedDifference> }

fn list_effects(
  _: SignedIn<Text>,
  request: Request,
  source: PathName,
  target: PathName,
  wanted: Wanted,
) -> Page<Effect> {
  database.read(request, state => {
    if not state.groups.has(("source", source.text))
        or not state.groups.has(("target", target.text)) {
      fail error.not_found()
    }

    trial = Trial.of(state, source.text, target.text)
    members = state.people.all_with_key(it => it.group, ("source", source.text))
    Page.of(members.page(wanted.from, wanted.limit, ((_, id), person) => {
      account = person.account()
      difference = effect_on(state, account, trial).listed()
      some(Effect { id, username: account.username, difference: format.Flat(difference) })
    }))
  })
}

// A pairing that needn't have been made, with what each of its groups grants.
data Trial { source: Text, target: Text, granted: Set<Resource>, offered: Set<Resource> }

fn Trial.of(state: State, source: Str, target: Str) -> Trial {
  claim result.source == source, result.target == target, result.is_true_of(state)

  Trial {
    source,
    target,
    granted: granted_by(state, :source, source),
    offered: granted_by(state, :target, target),
  }
}

spec fn Trial.is_true_of(self, state: State) -> Bool {
  every resource: Resource {
    @granted.has(resource) == access.gives(state, :source, @source, resource)
      and @offered.has(resource) == access.gives(state, :target, @target, resource)
  }
}

fn effect_on(state: State, account: Account, trial: Trial) -> Difference {
  // Of the resources that either group grants, a member is shown just the gains and losses that
  // their wave would show, with this pairing made and nothing decided.
  claim every paired: State, resource: Resource {
    if trial.is_true_of(state)
        and account.is_in(:source, trial.source)
        and is_made(trial, state, paired) {
      is_theirs = trial.granted.has(resource) or trial.offered.has(resource)
      before = access.reaches(paired, account, resource)
      after = move_spec.would_reach_alone(paired, account, Decision.blank(), resource)
      result.gains.has(resource) == (is_theirs and after and not before)
        and result.losses.has(resource) == (is_theirs and before and not after)
    }
  } by {
    after_pairing(state, paired, account, trial, resource)
  }

  Difference {
    gains: trial.offered.difference(access.resources_of(state, account)),
    losses: trial.granted
      .difference(trial.offered)
      .difference(reached_without(state, account, trial.source)),
  }
}

// What a source account will have after its move, apart from one of its groups. As in a wave,
// another group counts as its partner, or as nothing if it has none.
fn reached_without(state: State, account: Account, left_out: Str) -> Set<Resource> {
  claim every resource: Resource {
    result.has(resource)
      == (access.holds(state, account, resource) or any group in account.groups {
        group != left_out and partner_gives(state, group, resource)
      })
  }

  var resources = access.held_directly(state, account)
  for at, name in account.groups {
    invariant every resource: Resource {
      resources.has(resource)
        == (access.holds(state, account, resource) or any group in account.groups[..at] {
          group != left_out and partner_gives(state, group, resource)
        })
    }

    if name != left_out and state.partner(name) is some(partner) {
      resources.add_all(granted_by(state, :target, partner))
    }
  }

  resources
}

spec fn partner_gives(state: State, group: Str, resource: Resource) -> Bool {
  state.pairings.row(group) is some(pairing)
    and access.gives(state, :target, pairing.target, resource)
}

// Whether `paired` is `state` with this pairing made.
spec fn is_made(trial: Trial, state: State, paired: State) -> Bool {
  identical(paired.groups, state.groups)
    and identical(paired.equivalences, state.equivalences)
    and paired.pairings.differs_only_at(state.pairings, trial.source)
    and paired.pairings.row(trial.source) is some(pairing)
    and pairing.target == trial.target
}

proof fn after_pairing(
  state: State,
  paired: State,
  account: Account,
  trial: Trial,
  resource: Resource,
) {
  require account.is_in(:source, trial.source), is_made(trial, state, paired)
  claim access.reaches(paired, account, resource) == access.reaches(state, account, resource)
  claim move_spec.would_reach_alone(paired, account, Decision.blank(), resource)
    == (access.holds(state, account, resource)
      or access.gives(state, :target, trial.target, resource)
      or any group in account.groups {
        group != trial.source and partner_gives(state, group, resource)
      })
}
