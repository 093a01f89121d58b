// What pairings' decisions settle for the people that they cover.
import ./access { Difference }
import ./state { Account, Decision, Pairing, State }
import ./terms { in_order, Label, Resource }

// A pairing's three lists, as a request names them. It's only for claims.
pub spec type DecisionList = accept_gains | accept_losses | keep

spec fn lists(pairing: Pairing, list: DecisionList, resource: Resource) -> Bool {
  match list {
    :accept_gains => pairing.accepted_gains.has(resource)
    :accept_losses => pairing.accepted_losses.has(resource)
    :keep => pairing.kept.has(resource)
  }
}

// Whether this group's pairing has the item in that list, and it fits now.
spec fn counts(state: State, source: Str, list: DecisionList, resource: Resource) -> Bool {
  state.pairings.row(source) is some(pairing) and lists(pairing, list, resource) and match list {
    :accept_gains => access.is_gain(state, source, pairing.target, resource)
    :accept_losses | :keep => access.is_loss(state, source, pairing.target, resource)
  }
}

// Whether it counts for a member of that group, who has this decision of their own.
spec fn decides(
  state: State,
  source: Str,
  decision: Decision,
  list: DecisionList,
  resource: Resource,
) -> Bool {
  state.pairings.row(source) is some(pairing)
    and not decision.declined_groups.has(pairing.target)
    and counts(state, source, list, resource)
}

pub spec fn any_decides(
  state: State,
  account: Account,
  decision: Decision,
  list: DecisionList,
  resource: Resource,
) -> Bool {
  any group in account.groups { decides(state, group, decision, list, resource) }
}

// Whether each of their groups that grants it has a pairing that covers them and accepts its loss.
pub spec fn all_give_up(
  state: State,
  account: Account,
  decision: Decision,
  resource: Resource,
) -> Bool {
  every group in account.groups {
    if access.gives(state, :source, group, resource) {
      decides(state, group, decision, :accept_losses, resource)
    }
  }
}

// The pairings that cover one person and decide anything, by source group. Each has only the items
// that fit.
pub type Covers = Map<Label, Frozen<Pairing>>

pub spec fn are_covers_of(
  covers: Covers,
  state: State,
  account: Account,
  decision: Decision,
) -> Bool {
  every group: Label, list: DecisionList, resource: Resource {
    (covers.get(group) is some(pairing) and lists(pairing.value, list, resource))
      == (account.groups.has(group) and decides(state, group, decision, list, resource))
  }
}

// The pairings that have been read, with only the items that fit. A wave's people share their
// groups, so each pairing is worked out once. It lasts for one request.
pub type Cache { pairings: Map<Label, Frozen<Pairing>> = Map() }

pub fn Cache.new() -> Cache {
  claim every state: State { result.is_true_of(state) }

  Cache {}
}

pub spec fn Cache.is_true_of(self, state: State) -> Bool {
  every source: Label {
    if @pairings.get(source) is some(known) { is_narrowed(known.value, state, source) }
  }
}

// Whether it's that group's pairing, with just the items that count.
spec fn is_narrowed(pairing: Pairing, state: State, source: Str) -> Bool {
  state.pairings.row(source)?.target == pairing.target
    and every list: DecisionList, resource: Resource {
      lists(pairing, list, resource) == counts(state, source, list, resource)
    }
}

pub fn Cache.covers(edit self, state: State, account: Account, decision: Decision) -> Covers {
  proved require @is_true_of(state)
  claim @is_true_of(state), are_covers_of(result, state, account, decision)

  var covers = Covers()
  for at, group in account.groups {
    invariant every source: Label, list: DecisionList, resource: Resource {
      (covers.get(source) is some(found) and lists(found.value, list, resource))
        == (account.groups[..at].has(source) and decides(state, source, decision, list, resource))
    }

    pairing = @look_up(state, group) else continue
    if not decision.declined_groups.has(pairing.target) { covers[group] = pairing }
  }

  covers
}

// Returns none if the group is unpaired, or its pairing has no decision.
fn Cache.look_up(edit self, state: State, source: Label) -> Frozen<Pairing>? {
  proved require @is_true_of(state)
  claim @is_true_of(state)
  claim if result is some(found) { is_narrowed(found.value, state, source) }
  claim if result is none {
    every list: DecisionList, resource: Resource { not counts(state, source, list, resource) }
  }

  if @pairings.get(source) is some(known) { return known }
  pairing = try state.pairings.get(source)
  if pairing.is_blank() { return none }

  fitting = access.between_groups(state, source, pairing.target)
  narrowed = Frozen.of(pairing.narrowed(fitting.gains, fitting.losses))
  @pairings[source] = narrowed
  narrowed
}

// The gains and losses that pairings accept for one person, and the resources that they keep.
pub data Settled {
  gains: Set<Resource> = Set(),
  losses: Set<Resource> = Set(),
  kept: Set<Resource> = Set(),
}

// Whether it has this resource in just the lists that the pairings which cover them call for.
pub spec fn settles_rightly(
  state: State,
  account: Account,
  decision: Decision,
  open: Difference,
  settled: Settled,
  resource: Resource,
) -> Bool {
  is_kept = any_decides(state, account, decision, :keep, resource)
  settled.gains.has(resource)
      == (open.gains.has(resource)
        and any_decides(state, account, decision, :accept_gains, resource))
    and settled.kept.has(resource) == (open.losses.has(resource) and is_kept)
    and settled.losses.has(resource)
      == (open.losses.has(resource)
        and not is_kept
        and any_decides(state, account, decision, :accept_losses, resource)
        and all_give_up(state, account, decision, resource))
}

// `open` is the difference that the person's own decision leaves to their pairings.
pub fn settle(state: State, account: Account, covers: Covers, open: Difference) -> Settled {
  // Whatever the pairings say, they settle nothing but what was open.
  claim every resource: Resource {
    (if result.gains.has(resource) { open.gains.has(resource) })
      and (if result.losses.has(resource) or result.kept.has(resource) {
        open.losses.has(resource)
      })
  }

  claim every decision: Decision, resource: Resource {
    if are_covers_of(covers, state, account, decision) {
      settles_rightly(state, account, decision, open, result, resource)
    }
  } by {
    read_from_covers(covers, state, account, decision, resource)
  }

  gains = open.gains.filter(gain => covers.any((_, pairing) => pairing.accepted_gains.has(gain)))
  kept = open.losses.filter(loss => covers.any((_, pairing) => pairing.kept.has(loss)))
  var losses = open.losses.filter(loss => {
    not kept.has(loss) and covers.any((_, pairing) => pairing.accepted_losses.has(loss))
  })

  prove every resource: Resource {
    gains.has(resource) == (open.gains.has(resource) and any_lists(covers, :accept_gains, resource))
  }

  prove every resource: Resource {
    kept.has(resource) == (open.losses.has(resource) and any_lists(covers, :keep, resource))
  }

  prove every resource: Resource {
    losses.has(resource)
      == (open.losses.has(resource)
        and not kept.has(resource)
        and any_lists(covers, :accept_losses, resource))
  }

  if not losses.is_empty() { losses.remove_all(not_given_up(state, account, covers)) }
  Settled { gains, losses, kept }
}

// What any of the account's groups grants, with no pairing to accept its loss.
fn not_given_up(state: State, account: Account, covers: Covers) -> Set<Resource> {
  claim every resource: Resource {
    result.has(resource) == any group in account.groups { holds_on(state, covers, group, resource) }
  }

  var resources = Set<Resource>()
  for at, group in account.groups {
    invariant every resource: Resource {
      resources.has(resource)
        == any done in account.groups[..at] { holds_on(state, covers, done, resource) }
    }

    var granted = access.granted_by(state, :source, group)
    if covers.get(group) is some(pairing) { granted.remove_all(pairing.accepted_losses) }
    resources.add_all(granted)
  }

  resources
}

spec fn holds_on(state: State, covers: Covers, group: Label, resource: Resource) -> Bool {
  access.gives(state, :source, group, resource)
    and not (covers.get(group) is some(pairing) and pairing.accepted_losses.has(resource))
}

spec fn any_lists(covers: Covers, list: DecisionList, resource: Resource) -> Bool {
  any _, pairing in covers { lists(pairing.value, list, resource) }
}

proof fn read_from_covers(
  covers: Covers,
  state: State,
  account: Account,
  decision: Decision,
  resource: Resource,
) {
  require are_covers_of(covers, state, account, decision)
  claim every list: DecisionList {
    any_decides(state, account, decision, list, resource) == any_lists(covers, list, resource)
  }

  claim all_give_up(state, account, decision, resource)
    == not any group in account.groups { holds_on(state, covers, group, resource) }

  prove every group: Label {
    (covers.get(group) is some(pairing) and pairing.accepted_gains.has(resource))
      == (account.groups.has(group) and decides(state, group, decision, :accept_gains, resource))
  }

  prove every group: Label {
    (covers.get(group) is some(pairing) and pairing.accepted_losses.has(resource))
      == (account.groups.has(group) and decides(state, group, decision, :accept_losses, resource))
  }
}

pub data ByPairing { source: Label, paired_by: Text, resources: List<Resource> }

// Each pairing's share of what was settled, in the order of their source groups.
pub fn by_pairing(covers: Covers, settled: Settled) -> List<ByPairing> {
  covers.keys().sorted().filter_map(source => {
    pairing = covers[source]
    resources = pairing.accepted_gains.intersection(settled.gains)
      .union(pairing.accepted_losses.intersection(settled.losses))
      .union(pairing.kept.intersection(settled.kept))

    if resources.is_empty() { return none }
    ByPairing { source, paired_by: pairing.paired_by, resources: in_order(resources) }
  })
}
