// What pairings' decisions settle for the people that they cover.
import ./access { Difference }
import ./state { Account, Decision, Pairing, State }
import ./terms { in_order, Label, Resource }

// The pairings that cover one person and decide anything, by source group. Each has only the items
// that fit.
pub type Covers = Map<Label, Frozen<Pairing>>

// The pairings that have been read, with only the items that fit. A wave's people share their
// groups, so each pairing is worked out once. It lasts for one request.
pub type Cache { pairings: Map<Label, Frozen<Pairing>> = Map() }

pub fn Cache.new() -> Cache { Cache {} }

pub fn Cache.covers(edit self, state: State, account: Account, decision: Decision) -> Covers {
  var covers = Covers()
  for group in account.groups {
    pairing = @look_up(state, group) else continue
    if not decision.declined_groups.has(pairing.target) { covers[group] = pairing }
  }

  covers
}

// Returns none if the group is unpaired, or its pairing has no decision.
fn Cache.look_up(edit self, state: State, source: Label) -> Frozen<Pairing>? {
  if @pairings.get(source) is some(known) { return known }
  pairing = try state.pairings.get(source)
  if pairing.is_blank() { return none }

  fitting = access.between_groups(state, source, pairing.target)
  narrowed = Frozen.of(pairing.narrowed(fitting.gains, fitting.losses))
  @pairings[source] = narrowed
  narrowed
}

// The gains and losses that pairings accept for one person, and the resources that they keep.
pub data Settled {
  gains: Set<Resource> = Set(),
  losses: Set<Resource> = Set(),
  kept: Set<Resource> = Set(),
}

// `open` is the difference that the person's own decision leaves unaccepted.
pub fn settle(state: State, account: Account, covers: Covers, open: Difference) -> Settled {
  gains = open.gains.filter(gain => covers.any((_, pairing) => pairing.accepted_gains.has(gain)))
  kept = open.losses.filter(loss => covers.any((_, pairing) => pairing.kept.has(loss)))
  var losses = open.losses.filter(loss => {
    not kept.has(loss) and covers.any((_, pairing) => pairing.accepted_losses.has(loss))
  })

  if not losses.is_empty() { losses.remove_all(not_given_up(state, account, covers)) }
  Settled { gains, losses, kept }
}

// What any of the account's groups grants, with no pairing to accept its loss.
fn not_given_up(state: State, account: Account, covers: Covers) -> Set<Resource> {
  var resources = Set<Resource>()
  for group in account.groups {
    var granted = access.granted_by(state, :source, group)
    if covers.get(group) is some(pairing) { granted.remove_all(pairing.accepted_losses) }
    resources.add_all(granted)
  }

  resources
}

pub data ByPairing { source: Label, paired_by: Text, resources: List<Resource> }

// Each pairing's share of what was settled, in the order of their source groups.
pub fn by_pairing(covers: Covers, settled: Settled) -> List<ByPairing> {
  covers.keys().sorted().filter_map(source => {
    pairing = covers[source]
    resources = pairing.accepted_gains.intersection(settled.gains)
      .union(pairing.accepted_losses.intersection(settled.losses))
      .union(pairing.kept.intersection(settled.kept))

    if resources.is_empty() { return none }
    ByPairing { source, paired_by: pairing.paired_by, resources: in_order(resources) }
  })
}
