// What moving someone now would do. A preview shows it, and a move carries it out.
import ./access { Difference }
import ./covering { Covers, Settled }
import ./move_spec
import ./records { Record }
import ./state { Account, Decision, MoveReport, Person, State }
import ./terms { in_order, Label, Resource, tidy }

// What moving someone now would do.
pub data Outlook {
  account: Account,
  difference: Difference,
  unaccepted: Difference,
  covers: Covers = Map(),
  settled: Settled = Settled {},
}

fn spoken_for(state: State, decision: Decision) -> Set<Resource> {
  claim every resource: Resource {
    result.has(resource) == move_spec.is_spoken_for(state, decision, resource)
  }

  named = decision.kept.union(decision.accepted_losses)
  named.union(Set.of(named.keys().map(resource => access.current_name(state, resource))))
}

// It's worked out afresh each time, since groups, pairings and equivalences can change after a wave
// is planned. The person's own decision comes first, and their pairings settle what it leaves.
pub fn outlook(
  state: State,
  edit cache: covering.Cache,
  person: Person,
  decision: Decision,
) -> Outlook {
  spec is_fresh = (old cache).is_true_of(state)
  claim result.account.company == :target, result.account.username == person.new_name
  claim if is_fresh { cache.is_true_of(state) }
  claim if is_fresh {
    every resource: Resource {
      access.reaches(state, result.account, resource)
        == move_spec.would_reach(state, person.loaded, decision, resource)
    }
  }

  // Keeping never gives them something that they didn't have, or that their decision gives up.
  claim every resource: Resource {
    if access.holds(state, result.account, resource) {
      move_spec.may_hold(state, person.loaded, decision, resource)
    }
  }

  // Nor does a pairing add a direct grant of what they'd have anyway.
  claim every resource: Resource {
    if access.holds(state, result.account, resource)
        and move_spec.would_reach_alone(state, person.loaded, decision, resource) {
      access.holds(state, person.loaded, resource) or decision.kept.has(resource)
    }
  }

  // It shows every difference and nothing else, and holds back just those that aren't accepted.
  claim if is_fresh {
    every resource: Resource {
      before = access.reaches(state, person.loaded, resource)
      after = access.reaches(state, result.account, resource)
      is_open = not move_spec.is_accepted(state, person.loaded, decision, resource, has: after)
      result.difference.gains.has(resource) == (after and not before)
        and result.difference.losses.has(resource) == (before and not after)
        and result.unaccepted.gains.has(resource) == (after and is_open)
        and result.unaccepted.losses.has(resource) == (before and is_open)
    }
  }

  var move = outlook_alone(state, person, decision)
  covers = cache.covers(state, person.loaded, decision)

  // A decision only counts by the name that it used. By any other, the loss stays unaccepted.
  open = Difference {
    gains: move.unaccepted.gains,
    losses: move.unaccepted.losses.difference(spoken_for(state, decision)),
  }

  settled = covering.settle(state, person.loaded, covers, open)
  prove if is_fresh {
    covering.are_covers_of(covers, state, person.loaded, decision)
  }

  prove every resource: Resource {
    if is_fresh and settled.losses.has(resource) {
      move_spec.is_accepted(state, person.loaded, decision, resource, has: false)
    }
  }

  prove every resource: Resource {
    if is_fresh
        and move.unaccepted.losses.has(resource)
        and not settled.kept.has(resource)
        and not settled.losses.has(resource) {
      not move_spec.is_accepted(state, person.loaded, decision, resource, has: false)
    }
  }

  prove every resource: Resource {
    if is_fresh and move.unaccepted.gains.has(resource) {
      settled.gains.has(resource)
        == move_spec.is_accepted(state, person.loaded, decision, resource, has: true)
    }
  }

  spec alone = move.account
  if not settled.kept.is_empty() {
    move.account.grants = in_order(Set.of(move.account.grants).union(settled.kept))
  }

  prove every resource: Resource {
    move.account.grants.has(resource) == (alone.grants.has(resource) or settled.kept.has(resource))
  }

  prove every grant in move.account.grants { access.reaches(state, person.loaded, grant) }
  proof grants_as_named(state, person.loaded, alone)
  proof grants_as_named(state, person.loaded, move.account)
  prove every resource: Resource {
    access.reaches(state, move.account, resource)
      == (access.reaches(state, alone, resource) or settled.kept.has(resource))
  }

  move.difference.losses.remove_all(settled.kept)
  move.unaccepted.gains.remove_all(settled.gains)
  move.unaccepted.losses.remove_all(settled.kept)
  move.unaccepted.losses.remove_all(settled.losses)
  prove every resource: Resource {
    if settled.losses.has(resource) { not access.holds(state, person.loaded, resource) }
  }

  Outlook { ..move, covers, settled }
}

// The outlook if no pairing had a decision.
pub fn outlook_alone(state: State, person: Person, decision: Decision) -> Outlook {
  claim every resource: Resource {
    access.reaches(state, result.account, resource)
      == move_spec.would_reach_alone(state, person.loaded, decision, resource)
  }

  claim result.account.company == :target, result.account.username == person.new_name
  claim every grant in result.account.grants {
    access.holds(state, person.loaded, grant)
      or (decision.kept.has(grant) and access.reaches(state, person.loaded, grant))
  }

  // It shows every difference and nothing else, and holds back just those that aren't accepted.
  claim every resource: Resource {
    before = access.reaches(state, person.loaded, resource)
    after = access.reaches(state, result.account, resource)
    result.difference.gains.has(resource) == (after and not before)
      and result.difference.losses.has(resource) == (before and not after)
      and result.unaccepted.gains.has(resource)
        == (after and not before and not decision.accepted_gains.has(resource))
      and result.unaccepted.losses.has(resource)
        == (before and not after and not decision.accepted_losses.has(resource))
  }

  had = access.resources_of(state, person.loaded)
  kept = decision.kept.intersection(had)
  account = Account {
    company: :target,
    username: person.new_name else panic("someone in a wave has no new name"),
    groups: partners(state, person.loaded.groups)
      .filter(group => not decision.declined_groups.has(group)),
    grants: in_order(access.held_directly(state, person.loaded).union(kept)),
  }

  prove every grant in account.grants { access.reaches(state, person.loaded, grant) }

  prove every group in person.loaded.groups {
    if state.pairings.row(group) is some(pairing)
        and not decision.declined_groups.has(pairing.target) {
      account.groups.has(pairing.target)
    }
  }

  difference = access.difference(had, access.resources_of(state, account))
  unaccepted = Difference {
    gains: difference.gains.difference(decision.accepted_gains),
    losses: difference.losses.difference(decision.accepted_losses),
  }

  Outlook { account, difference, unaccepted }
}

// What an account reaches already goes by the name that it counts as, so a grant of it means no
// more.
proof fn grants_as_named(state: State, had: Account, account: Account) {
  require every grant in account.grants { access.reaches(state, had, grant) }
  claim every resource: Resource {
    access.holds(state, account, resource) == account.grants.has(resource)
  }
}

pub fn partners(state: State, source_groups: [Label]) -> List<Label> {
  claim every group in source_groups {
    if state.pairings.row(group) is some(pairing) { result.has(pairing.target) }
  }

  claim every partner in result {
    any group in source_groups { state.pairings.row(group)?.target == partner }
  }

  tidy(source_groups.filter_map(group => state.partner(group)))
}

pub fn Outlook.record(self, person: Person, decision: Decision) -> Record {
  report = MoveReport {
    old_name: person.loaded.username,
    new_name: @account.username,
    groups: @account.groups,
    grants: @account.grants,
    gains: in_order(@difference.gains),
    losses: in_order(@difference.losses),
    decided_by: decision.by,
  }

  Record { report, covers: @covers, settled: @settled }
}
