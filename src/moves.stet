// Moving one person across, and back.
import ./access { Difference }
import ./covering { Covers, Settled }
import ./guarantees
import ./names
import ./records { Record }
import ./refusals
import ./retirement
import ./state { Account, Decision, Key, MoveReport, Person, State }
import ./terms { Resource, in_order, Label, tidy }

// What moving someone now would do.
pub data Outlook {
  account: Account,
  difference: Difference,
  unaccepted: Difference,
  covers: Covers = Map(),
  settled: Settled = Settled {},
}

// What someone with this source account would have after a move, for claims.
pub spec fn would_reach(
  state: State,
  account: Account,
  decision: Decision,
  resource: Resource,
) -> Bool {
  would_reach_alone(state, account, decision, resource)
    or (access.reaches(state, account, resource)
      and covering.any_decides(state, account, decision, :keep, resource)
      and not is_spoken_for(state, decision, resource))
}

// Whether their own decision keeps this resource or gives it up, whatever it was called then.
pub spec fn is_spoken_for(state: State, decision: Decision, resource: Resource) -> Bool {
  decision.is_about(resource) or any named: Resource {
    decision.is_about(named) and access.current_name(state, named) == resource
  }
}

fn spoken_for(state: State, decision: Decision) -> Set<Resource> {
  claim every resource: Resource {
    result.has(resource) == is_spoken_for(state, decision, resource)
  }

  named = decision.kept.union(decision.accepted_losses)
  named.union(Set.of(named.keys().map(resource => access.current_name(state, resource))))
}

// What they'd have if no pairing had a decision.
pub spec fn would_reach_alone(
  state: State,
  account: Account,
  decision: Decision,
  resource: Resource,
) -> Bool {
  access.holds(state, account, resource)
    or (decision.kept.has(resource) and access.reaches(state, account, resource))
    or any group in account.groups {
      state.pairings.row(group) is some(pairing)
        and not decision.declined_groups.has(pairing.target)
        and access.gives(state, :target, pairing.target, resource)
    }
}

// Whether it's no change for them to have this resource, or not to, or is one that's been accepted.
// No pairing can accept the loss of a direct grant, or of what their own decision is about.
pub spec fn is_accepted(
  state: State,
  account: Account,
  decision: Decision,
  resource: Resource,
  has: Bool,
) -> Bool {
  match (access.reaches(state, account, resource), has) {
    (false, true) => decision.accepted_gains.has(resource)
      or covering.any_decides(state, account, decision, :accept_gain, resource)
    (true, false) => decision.accepted_losses.has(resource)
      or (not access.holds(state, account, resource)
        and not is_spoken_for(state, decision, resource)
        and covering.any_decides(state, account, decision, :accept_loss, resource)
        and covering.all_give_up(state, account, decision, resource))
    else => true
  }
}

// It's worked out afresh each time, since groups, pairings and equivalences can change after a wave
// is planned. The person's own decision comes first, and their pairings settle what it leaves.
pub fn outlook(
  state: State,
  edit cache: covering.Cache,
  person: Person,
  decision: Decision,
) -> Outlook {
  spec is_fresh = (old cache).is_true_of(state)
  claim result.account.company == :target, result.account.username == person.new_name
  claim if is_fresh { cache.is_true_of(state) }
  claim if is_fresh {
    every resource: Resource {
      access.reaches(state, result.account, resource)
        == would_reach(state, person.loaded, decision, resource)
    }
  }

  // Keeping never gives them something that they didn't have, or that their decision gives up.
  claim every resource: Resource {
    if access.holds(state, result.account, resource) {
      may_hold(state, person.loaded, decision, resource)
    }
  }

  // Nor does a pairing add a direct grant of what they'd have anyway.
  claim every resource: Resource {
    if access.holds(state, result.account, resource)
        and would_reach_alone(state, person.loaded, decision, resource) {
      access.holds(state, person.loaded, resource) or decision.kept.has(resource)
    }
  }

  // It shows every difference and nothing else, and holds back just those that aren't accepted.
  claim if is_fresh {
    every resource: Resource {
      before = access.reaches(state, person.loaded, resource)
      after = access.reaches(state, result.account, resource)
      is_open = not is_accepted(state, person.loaded, decision, resource, has: after)
      result.difference.gains.has(resource) == (after and not before)
        and result.difference.losses.has(resource) == (before and not after)
        and result.unaccepted.gains.has(resource) == (after and is_open)
        and result.unaccepted.losses.has(resource) == (before and is_open)
    }
  }

  var move = outlook_alone(state, person, decision)
  covers = cache.covers(state, person.loaded, decision)

  // A decision only counts by the name that it used. By any other, the loss stays unaccepted.
  open = Difference {
    gains: move.unaccepted.gains,
    losses: move.unaccepted.losses.difference(spoken_for(state, decision)),
  }

  settled = covering.settle(state, person.loaded, covers, open)
  prove if is_fresh {
    covering.are_covers_of(covers, state, person.loaded, decision)
  }

  prove every resource: Resource {
    if is_fresh and settled.losses.has(resource) {
      is_accepted(state, person.loaded, decision, resource, has: false)
    }
  }

  prove every resource: Resource {
    if is_fresh
        and move.unaccepted.losses.has(resource)
        and not settled.kept.has(resource)
        and not settled.losses.has(resource) {
      not is_accepted(state, person.loaded, decision, resource, has: false)
    }
  }

  prove every resource: Resource {
    if is_fresh and move.unaccepted.gains.has(resource) {
      settled.gains.has(resource)
        == is_accepted(state, person.loaded, decision, resource, has: true)
    }
  }

  spec alone = move.account
  if not settled.kept.is_empty() {
    move.account.grants = in_order(Set.of(move.account.grants).union(settled.kept))
  }

  prove every resource: Resource {
    move.account.grants.has(resource) == (alone.grants.has(resource) or settled.kept.has(resource))
  }

  prove every grant in move.account.grants { access.reaches(state, person.loaded, grant) }
  proof grants_as_named(state, person.loaded, alone)
  proof grants_as_named(state, person.loaded, move.account)
  prove every resource: Resource {
    access.reaches(state, move.account, resource)
      == (access.reaches(state, alone, resource) or settled.kept.has(resource))
  }

  move.difference.losses.remove_all(settled.kept)
  move.unaccepted.gains.remove_all(settled.gains)
  move.unaccepted.losses.remove_all(settled.kept)
  move.unaccepted.losses.remove_all(settled.losses)
  prove every resource: Resource {
    if settled.losses.has(resource) { not access.holds(state, person.loaded, resource) }
  }

  Outlook { ..move, covers, settled }
}

// The outlook if no pairing had a decision.
pub fn outlook_alone(state: State, person: Person, decision: Decision) -> Outlook {
  claim every resource: Resource {
    access.reaches(state, result.account, resource)
      == would_reach_alone(state, person.loaded, decision, resource)
  }

  claim result.account.company == :target, result.account.username == person.new_name
  claim every grant in result.account.grants {
    access.holds(state, person.loaded, grant)
      or (decision.kept.has(grant) and access.reaches(state, person.loaded, grant))
  }

  // It shows every difference and nothing else, and holds back just those that aren't accepted.
  claim every resource: Resource {
    before = access.reaches(state, person.loaded, resource)
    after = access.reaches(state, result.account, resource)
    result.difference.gains.has(resource) == (after and not before)
      and result.difference.losses.has(resource) == (before and not after)
      and result.unaccepted.gains.has(resource)
        == (after and not before and not decision.accepted_gains.has(resource))
      and result.unaccepted.losses.has(resource)
        == (before and not after and not decision.accepted_losses.has(resource))
  }

  had = access.resources_of(state, person.loaded)
  kept = decision.kept.intersection(had)
  account = Account {
    company: :target,
    username: person.new_name else panic("someone in a wave has no new name"),
    groups: partners(state, person.loaded.groups)
      .filter(group => not decision.declined_groups.has(group)),
    grants: in_order(access.held_directly(state, person.loaded).union(kept)),
  }

  prove every grant in account.grants { access.reaches(state, person.loaded, grant) }

  prove every group in person.loaded.groups {
    if state.pairings.row(group) is some(pairing)
        and not decision.declined_groups.has(pairing.target) {
      account.groups.has(pairing.target)
    }
  }

  difference = access.difference(had, access.resources_of(state, account))
  unaccepted = Difference {
    gains: difference.gains.difference(decision.accepted_gains),
    losses: difference.losses.difference(decision.accepted_losses),
  }

  Outlook { account, difference, unaccepted }
}

// What an account reaches already goes by the name that it counts as, so a grant of it means no
// more.
proof fn grants_as_named(state: State, had: Account, account: Account) {
  require every grant in account.grants { access.reaches(state, had, grant) }
  claim every resource: Resource {
    access.holds(state, account, resource) == account.grants.has(resource)
  }
}

pub fn partners(state: State, source_groups: [Label]) -> List<Label> {
  claim every group in source_groups {
    if state.pairings.row(group) is some(pairing) { result.has(pairing.target) }
  }

  claim every partner in result {
    any group in source_groups { state.pairings.row(group)?.target == partner }
  }

  tidy(source_groups.filter_map(group => state.partner(group)))
}

pub fn Outlook.record(self, person: Person, decision: Decision) -> Record {
  report = MoveReport {
    old_name: person.loaded.username,
    new_name: @account.username,
    groups: @account.groups,
    grants: @account.grants,
    gains: in_order(@difference.gains),
    losses: in_order(@difference.losses),
    decided_by: decision.by,
  }

  Record { report, covers: @covers, settled: @settled }
}

// Whether they're in a planned wave, and each difference that their move would make is accepted.
pub spec fn is_cleared(state: State, person: Person) -> Bool {
  person.stage is :planned(_, decision) and every resource: Resource {
    has = would_reach(state, person.loaded, decision, resource)
    is_accepted(state, person.loaded, decision, resource, has)
  }
}

// Whether they've moved with their wave, and have the same resources but for accepted differences.
pub spec fn has_moved(before: State, after: State, key: Key) -> Bool {
  before.people.row(key) is some(was)
    and was.stage is :planned(wave, decision)
    and after.people.row(key) is some(now)
    and now.stage is :moved(same, account)
    and same == wave
    and now.loaded == was.loaded
    and now.new_name == was.new_name
    and account.company == :target
    and account.username == was.new_name
    and after.owner_of(:target, account.username) == key
    and every resource: Resource {
      has = access.reaches(after, account, resource)
      is_accepted(before, was.loaded, decision, resource, has)
        and (if access.holds(after, account, resource) {
          may_hold(before, was.loaded, decision, resource)
        })
    }
}

// Whether a move may make it a direct grant. It has to be something that they had, and no pairing
// can keep what their own decision is about.
pub spec fn may_hold(
  state: State,
  account: Account,
  decision: Decision,
  resource: Resource,
) -> Bool {
  access.reaches(state, account, resource)
    and (access.holds(state, account, resource)
      or decision.kept.has(resource)
      or not is_spoken_for(state, decision, resource))
}

// Whether all that a move's outlook reads, besides the person, is the same in both.
spec fn has_same_access(one: State, another: State) -> Bool {
  identical(one.groups, another.groups)
    and identical(one.equivalences, another.equivalences)
    and identical(one.withdrawn, another.withdrawn)
    and identical(one.pairings, another.pairings)
}

// Other people's moves, before or after theirs, make no difference to it.
pub proof fn stays_moved(before: State, after: State, first: State, last: State, key: Key) {
  require has_moved(before, after, key)
  require has_same_access(first, before), has_same_access(after, last)
  require identical(first.people.row(key), before.people.row(key))
  require identical(after.people.row(key), last.people.row(key))
  require guarantees.owners_stay(after, last)
  claim has_moved(first, last, key)
}

// Fails if their resources would change in a way that nobody has accepted.
pub fn move_across(
  edit state: State,
  edit cache: covering.Cache,
  key: Key,
  alias_end: Moment,
) -> Record {
  proved require cache.is_true_of(state)
  claim cache.is_true_of(state)
  claim if succeeds { has_moved(old state, state, key) }
  claim if succeeds {
    result.report.new_name == (old state).people.row(key)?.new_name
  }

  claim guarantees.owners_stay(old state, state)

  // Nothing else holds a move back, so long as the name that's reserved for them is theirs.
  claim if (old state).people.row(key) is some(was) and (old state).has_own_names(key, was) {
    succeeds == is_cleared(old state, was)
  }

  claim state.people.differs_only_at((old state).people, key)
  claim if (old state).people.row(key) is some(was) and (old state).has_own_names(key, was) {
    state.has_same_owners(old state)
  }

  person = state.people.get(key) else panic("someone in a wave doesn't exist")
  :planned(wave, decision) = person.stage else panic("someone in a planned wave has moved")
  move = outlook(state, edit cache, person, decision)
  require_none(key.1, move.unaccepted)

  names.assign(edit state, :target, move.account.username, key)
  names.keep_as_alias(edit state, person.loaded, alias_end)
  state.people.put(key, Person { ..person, stage: :moved(wave, move.account) })
  move.record(person, decision)
}

fn require_none(id: Str, difference: Difference) {
  claim succeeds == every resource: Resource {
    not difference.gains.has(resource) and not difference.losses.has(resource)
  }

  if in_order(difference.gains).first() is some(resource) {
    fail refusals.conflict(
      "gain_not_accepted",
      `{user} would gain {resource}, and no administrator has accepted that.`,
      [("user", id), ("resource", "{resource}")],
    )
  }

  if in_order(difference.losses).first() is some(resource) {
    fail refusals.conflict(
      "loss_not_accepted",
      `{user} would lose {resource}, and no administrator has accepted that.`,
      [("user", id), ("resource", "{resource}")],
    )
  }
}

// Their name in the target stays reserved for them, and what was decided about the move is dropped.
pub fn move_back(edit state: State, key: Key, alias_end: Moment) {
  person = state.people.get(key) else panic("someone in a wave doesn't exist")
  :moved(_, account) = person.stage else panic("someone in a moved wave hasn't moved")

  retirement.require_no_retired_group(state, person.loaded)
  names.assign(edit state, person.loaded.company, person.loaded.username, key)
  names.keep_as_alias(edit state, account, alias_end)
  state.people.put(key, Person { ..person, stage: :unplanned })
}
