// What a move should do, in the terms that claims use. None of this runs, and it stays apart from
// the code that it judges, in outlooks.stet and moves.stet.
import ./access
import ./covering
import ./guarantees
import ./outlooks { Outcome }
import ./state { Account, Decision, Key, Person, State }
import ./terms { Resource }

// What someone with this source account would have after a move, for claims.
pub spec fn would_reach(
  state: State,
  account: Account,
  decision: Decision,
  resource: Resource,
) -> Bool {
  would_reach_alone(state, account, decision, resource)
    or (access.reaches(state, account, resource)
      and covering.any_decides(state, account, decision, :keep, resource)
      and not keeps_or_gives_up_by_any_name(state, decision, resource))
}

// Whether their own decision keeps this resource or gives it up, whatever it was called then.
pub spec fn keeps_or_gives_up_by_any_name(
  state: State,
  decision: Decision,
  resource: Resource,
) -> Bool {
  decision.keeps_or_gives_up(resource) or any named: Resource {
    decision.keeps_or_gives_up(named) and access.current_name(state, named) == resource
  }
}

// What they'd have if no pairing had a decision.
pub spec fn would_reach_alone(
  state: State,
  account: Account,
  decision: Decision,
  resource: Resource,
) -> Bool {
  access.holds(state, account, resource)
    or (decision.kept.has(resource) and access.reaches(state, account, resource))
    or any group in account.groups {
      state.pairings.row(group) is some(pairing)
        and not decision.declined_groups.has(pairing.target)
        and access.gives(state, :target, pairing.target, resource)
    }
}

// Whether it's no change for them to have this resource, or not to, or is one that's been accepted.
// No pairing can accept the loss of a direct grant, or of what their own decision keeps or gives
// up.
pub spec fn is_accepted(
  state: State,
  account: Account,
  decision: Decision,
  resource: Resource,
  has: Bool,
) -> Bool {
  match (access.reaches(state, account, resource), has) {
    (false, true) => decision.accepted_gains.has(resource)
      or covering.any_decides(state, account, decision, :accept_gains, resource)
    (true, false) => decision.accepted_losses.has(resource)
      or (not access.holds(state, account, resource)
        and not keeps_or_gives_up_by_any_name(state, decision, resource)
        and covering.any_decides(state, account, decision, :accept_losses, resource)
        and covering.all_give_up(state, account, decision, resource))
    else => true
  }
}

// Whether it's what moving them now should do.
pub spec fn is_outcome(state: State, person: Person, decision: Decision, outcome: Outcome) -> Bool {
  outcome.account.company == :target
    and outcome.account.username == person.new_name
    and every resource: Resource {
      access.reaches(state, outcome.account, resource)
        == would_reach(state, person.loaded, decision, resource)
    }
    // Keeping never gives them something that they didn't have, or that their decision gives up.
    and every resource: Resource {
      if access.holds(state, outcome.account, resource) {
        may_hold(state, person.loaded, decision, resource)
      }
    }
    // Nor does a pairing add a direct grant of what they'd have anyway.
    and every resource: Resource {
      if access.holds(state, outcome.account, resource)
          and would_reach_alone(state, person.loaded, decision, resource) {
        access.holds(state, person.loaded, resource) or decision.kept.has(resource)
      }
    }
    // It shows every difference and nothing else, and holds back just those that aren't accepted.
    and every resource: Resource {
      before = access.reaches(state, person.loaded, resource)
      after = access.reaches(state, outcome.account, resource)
      is_open = not is_accepted(state, person.loaded, decision, resource, has: after)
      outcome.difference.gains.has(resource) == (after and not before)
        and outcome.difference.losses.has(resource) == (before and not after)
        and outcome.unaccepted.gains.has(resource) == (after and is_open)
        and outcome.unaccepted.losses.has(resource) == (before and is_open)
    }
}

// Whether it's what moving them should do if no pairing had a decision.
pub spec fn is_outcome_alone(
  state: State,
  person: Person,
  decision: Decision,
  outcome: Outcome,
) -> Bool {
  outcome.account.company == :target
    and outcome.account.username == person.new_name
    and every resource: Resource {
      access.reaches(state, outcome.account, resource)
        == would_reach_alone(state, person.loaded, decision, resource)
    }
    and every grant in outcome.account.grants {
      access.holds(state, person.loaded, grant)
        or (decision.kept.has(grant) and access.reaches(state, person.loaded, grant))
    }
    and every resource: Resource {
      before = access.reaches(state, person.loaded, resource)
      after = access.reaches(state, outcome.account, resource)
      outcome.difference.gains.has(resource) == (after and not before)
        and outcome.difference.losses.has(resource) == (before and not after)
        and outcome.unaccepted.gains.has(resource)
          == (after and not before and not decision.accepted_gains.has(resource))
        and outcome.unaccepted.losses.has(resource)
          == (before and not after and not decision.accepted_losses.has(resource))
    }
}

// Whether they're in a planned wave, and each difference that their move would make is accepted.
pub spec fn is_cleared(state: State, person: Person) -> Bool {
  person.stage is :planned(_, decision) and every resource: Resource {
    has = would_reach(state, person.loaded, decision, resource)
    is_accepted(state, person.loaded, decision, resource, has)
  }
}

// Whether they've moved with their wave, and have the same resources but for accepted differences.
pub spec fn has_moved(before: State, after: State, key: Key) -> Bool {
  before.people.row(key) is some(was)
    and was.stage is :planned(wave, decision)
    and after.people.row(key) is some(now)
    and now.stage is :moved(same, account)
    and same == wave
    and now.loaded == was.loaded
    and now.new_name == was.new_name
    and account.company == :target
    and account.username == was.new_name
    and after.owner_of(:target, account.username) == key
    and every resource: Resource {
      has = access.reaches(after, account, resource)
      is_accepted(before, was.loaded, decision, resource, has)
        and (if access.holds(after, account, resource) {
          may_hold(before, was.loaded, decision, resource)
        })
    }
}

// Whether a move may make it a direct grant. It has to be something that they had, and no pairing
// can keep what their own decision keeps or gives up.
pub spec fn may_hold(
  state: State,
  account: Account,
  decision: Decision,
  resource: Resource,
) -> Bool {
  access.reaches(state, account, resource)
    and (access.holds(state, account, resource)
      or decision.kept.has(resource)
      or not keeps_or_gives_up_by_any_name(state, decision, resource))
}

// Whether all that a move's outlook reads, besides the person, is the same in both.
spec fn has_same_access(one: State, another: State) -> Bool {
  identical(one.groups, another.groups)
    and identical(one.equivalences, another.equivalences)
    and identical(one.withdrawn, another.withdrawn)
    and identical(one.pairings, another.pairings)
}

// Other people's moves, before or after theirs, make no difference to it.
pub proof fn stays_moved(before: State, after: State, first: State, last: State, key: Key) {
  require has_moved(before, after, key)
  require has_same_access(first, before), has_same_access(after, last)
  require identical(first.people.row(key), before.people.row(key))
  require identical(after.people.row(key), last.people.row(key))
  require guarantees.owners_stay(after, last)
  claim has_moved(first, last, key)
}
