// Why the steps of `outlook` add up to the outcome that move_spec.stet asks for. None of this runs.
part of outlooks

spec fn is_left_to_pairings(
  state: State,
  decision: Decision,
  unaccepted: Difference,
  open: Difference,
) -> Bool {
  every resource: Resource {
    open.gains.has(resource) == unaccepted.gains.has(resource)
      and open.losses.has(resource)
        == (unaccepted.losses.has(resource)
          and not move_spec.keeps_or_gives_up_by_any_name(state, decision, resource))
  }
}

spec fn is_applied(alone: Outcome, settled: Settled, outcome: Outcome) -> Bool {
  identical(outcome.account, Account { ..alone.account, grants: outcome.account.grants })
    and every resource: Resource {
      is_kept = settled.kept.has(resource)
      outcome.account.grants.has(resource) == (alone.account.grants.has(resource) or is_kept)
        and outcome.difference.gains.has(resource) == alone.difference.gains.has(resource)
        and outcome.difference.losses.has(resource)
          == (alone.difference.losses.has(resource) and not is_kept)
        and outcome.unaccepted.gains.has(resource)
          == (alone.unaccepted.gains.has(resource) and not settled.gains.has(resource))
        and outcome.unaccepted.losses.has(resource)
          == (alone.unaccepted.losses.has(resource)
            and not is_kept
            and not settled.losses.has(resource))
    }
}

proof fn settling_gives_the_outcome(
  state: State,
  person: Person,
  decision: Decision,
  alone: Outcome,
  open: Difference,
  settled: Settled,
  outcome: Outcome,
) {
  require move_spec.is_outcome_alone(state, person, decision, alone)
  require is_left_to_pairings(state, decision, alone.unaccepted, open)
  require every resource: Resource {
    covering.settles_rightly(state, person.loaded, decision, open, settled, resource)
  }

  require is_applied(alone, settled, outcome)
  claim move_spec.is_outcome(state, person, decision, outcome)

  // Pairings settle just the open gains that count as accepted.
  prove every resource: Resource {
    if alone.unaccepted.gains.has(resource) {
      settled.gains.has(resource)
        == move_spec.is_accepted(state, person.loaded, decision, resource, has: true)
    }
  }

  // All that the new account reaches beyond the one without pairings is what they keep.
  grants_as_named(state, person.loaded, alone.account)
  grants_as_named(state, person.loaded, outcome.account)
  prove every resource: Resource {
    access.reaches(state, outcome.account, resource)
      == (access.reaches(state, alone.account, resource) or settled.kept.has(resource))
  }
}

// What an account reaches already goes by the name that it counts as, so a grant of it means no
// more.
proof fn grants_as_named(state: State, had: Account, account: Account) {
  require every grant in account.grants { access.reaches(state, had, grant) }
  claim every resource: Resource {
    access.holds(state, account, resource) == account.grants.has(resource)
  }
}
