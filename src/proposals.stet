// Proposes pairings by how far two groups' resources overlap, and shows who each would affect.
import error
import json { Json }
import server/http { Request, SignedIn, WithSlashes }
import server/verbs { Verbs }
import ./access { granted_by }
import ./pages { Page, Wanted }
import ./state { Account, database, State }
import ./terms { in_order, Resource }

pub fn add_routes(edit router: http.Router<Text>) {
  router.read("GET /proposals", list)
  router.read("GET /proposals/:source*/:target*", list_effects)
}

const candidates_shown = 3

// `gains` and `losses` are those of someone who has nothing but the source group.
data Candidate { target: Text, overlap_percent: Int, gains: List<Resource>, losses: List<Resource> }

data Proposal is Json {
  source: Text,
  members: Int,
  paired_with: Text?,
  candidates: List<Candidate>,
}

fn list(_: SignedIn<Text>, request: Request, wanted: Wanted) -> Page<Proposal> {
  database.read(request, state => {
    groups = state.groups.all().under("source")
    Page.of(groups.page(wanted.from, wanted.limit, ((_, source), group) => {
      if group.retired is not none { return none }
      some(Proposal {
        source,
        members: state.member_count(:source, source),
        paired_with: state.pairings.get(source).map(pairing => Text(pairing.target)),
        candidates: candidates(state, source),
      })
    }))
  })
}

// How many resources a target group shares with a source group, and how many either of them grants.
data Overlap { target: Text, shared: Int, either: Int }

// The target groups that overlap most, best first. Of two that tie, the one that shares fewer
// resources is the one that adds fewer, so it comes first.
fn candidates(state: State, source: Str) -> List<Candidate> {
  granted = granted_by(state, :source, source)
  var overlaps = shared_counts(state, granted).map((target, shared) => {
    Overlap {
      target,
      shared,
      either: granted.size + state.group(:target, target).grants.size - shared,
    }
  })

  overlaps.sort_by(it => (-F64(it.shared) / F64(it.either), it.shared, it.target[..]))
  overlaps.first_items(candidates_shown).map(overlap => {
    offered = granted_by(state, :target, overlap.target)
    Candidate {
      target: overlap.target,
      overlap_percent: 100 * overlap.shared / overlap.either,
      gains: in_order(offered.difference(granted)),
      losses: in_order(granted.difference(offered)),
    }
  })
}

// How many of these resources each target group grants, if it grants any.
fn shared_counts(state: State, resources: Set<Resource>) -> Map<Text, Int> {
  var counts = Map<Text, Int>()
  for resource in resources {
    if resource.company != :target { continue }
    for (_, group) in state.groups.all_with_key(it => it.grant, ("target", resource.name)).keys() {
      counts.increment(group)
    }
  }

  counts
}

data Effect is Json { id: Text, username: Text, gains: List<Resource>, losses: List<Resource> }

fn list_effects(
  _: SignedIn<Text>,
  request: Request,
  source: WithSlashes,
  target: WithSlashes,
  wanted: Wanted,
) -> Page<Effect> {
  database.read(request, state => {
    if not state.groups.has(("source", source.text))
        or not state.groups.has(("target", target.text)) {
      fail error.not_found()
    }

    granted = granted_by(state, :source, source.text)
    offered = granted_by(state, :target, target.text)
    members = state.people.all_with_key(it => it.group, ("source", source.text))
    Page.of(members.page(wanted.from, wanted.limit, ((_, id), person) => {
      account = person.account()
      gains = offered.difference(access.resources_of(state, account))
      losses = granted.difference(offered).difference(reached_without(state, account, source.text))
      some(Effect {
        id,
        username: account.username,
        gains: in_order(gains),
        losses: in_order(losses),
      })
    }))
  })
}

// What a source account will have apart from one of its groups. Another group that's paired counts
// as its partner, so that two pairings can't each rely on the other's old group for a resource.
fn reached_without(state: State, account: Account, left_out: Str) -> Set<Resource> {
  var resources = access.held_directly(state, account)
  for group in account.groups {
    if group == left_out { continue }
    resources.add_all(match state.pairings.get(group) {
      some(pairing) => granted_by(state, :target, pairing.target)
      none => granted_by(state, :source, group)
    })
  }

  resources
}
