// What moving someone now would do. A preview shows it, and a move carries it out.
part outlooks_proof

import ./access { Difference }
import ./covering { Covers, Settled }
import ./move_spec
import ./records { Record }
import ./state { Account, Decision, MoveReport, Person, State }
import ./terms { in_order, Label, Resource, tidy }

// The account that a move would make, the difference in resources, and the part of that which holds
// the move back.
pub data Outcome { account: Account, difference: Difference, unaccepted: Difference }

// A move's outcome, and the part that pairings have in it.
pub data Outlook { outcome: Outcome, covers: Covers, settled: Settled }

// It's worked out afresh each time, since groups, pairings and equivalences can change after a wave
// is planned. The person's own decision comes first, and their pairings settle what it leaves.
pub fn outlook(
  state: State,
  edit cache: covering.Cache,
  person: Person,
  decision: Decision,
) -> Outlook {
  proved require cache.is_true_of(state)
  claim cache.is_true_of(state)
  claim move_spec.is_outcome(state, person, decision, result.outcome)

  var outcome = outcome_alone(state, person, decision)
  covers = cache.covers(state, person.loaded, decision)
  open = left_to_pairings(state, decision, outcome.unaccepted)
  settled = covering.settle(state, person.loaded, covers, open)
  spec alone = outcome
  outcome.apply(settled)
  proof settling_gives_the_outcome(state, person, decision, alone, open, settled, outcome)
  Outlook { outcome, covers, settled }
}

// The outcome if no pairing had a decision.
pub fn outcome_alone(state: State, person: Person, decision: Decision) -> Outcome {
  claim move_spec.is_outcome_alone(state, person, decision, result)

  had = access.resources_of(state, person.loaded)
  kept = decision.kept.intersection(had)
  account = Account {
    company: :target,
    username: person.new_name else panic("someone in a wave has no new name"),
    groups: partners(state, person.loaded.groups)
      .filter(group => not decision.declined_groups.has(group)),
    grants: in_order(access.held_directly(state, person.loaded).union(kept)),
  }

  prove every grant in account.grants { access.reaches(state, person.loaded, grant) }

  prove every group in person.loaded.groups {
    if state.pairings.row(group) is some(pairing)
        and not decision.declined_groups.has(pairing.target) {
      account.groups.has(pairing.target)
    }
  }

  difference = access.difference(had, access.resources_of(state, account))
  unaccepted = Difference {
    gains: difference.gains.difference(decision.accepted_gains),
    losses: difference.losses.difference(decision.accepted_losses),
  }

  Outcome { account, difference, unaccepted }
}

pub fn partners(state: State, source_groups: [Label]) -> List<Label> {
  claim every group in source_groups {
    if state.pairings.row(group) is some(pairing) { result.has(pairing.target) }
  }

  claim every partner in result {
    any group in source_groups { state.pairings.row(group)?.target == partner }
  }

  tidy(source_groups.filter_map(group => state.partner(group)))
}

// A decision only counts by the name that it used. By any other, the loss stays unaccepted, and no
// pairing may settle it.
fn left_to_pairings(state: State, decision: Decision, unaccepted: Difference) -> Difference {
  claim is_left_to_pairings(state, decision, unaccepted, result)

  Difference {
    gains: unaccepted.gains,
    losses: unaccepted.losses.difference(kept_or_given_up_by_any_name(state, decision)),
  }
}

fn kept_or_given_up_by_any_name(state: State, decision: Decision) -> Set<Resource> {
  claim every resource: Resource {
    result.has(resource) == move_spec.keeps_or_gives_up_by_any_name(state, decision, resource)
  }

  named = decision.kept_or_given_up()
  named.union(Set.of(named.keys().map(resource => access.current_name(state, resource))))
}

// What pairings keep becomes a direct grant, and what they accept no longer holds the move back.
fn Outcome.apply(edit self, settled: Settled) {
  claim is_applied(old self, settled, self)

  if not settled.kept.is_empty() {
    @account.grants = in_order(Set.of(@account.grants).union(settled.kept))
  }

  @difference.losses.remove_all(settled.kept)
  @unaccepted.gains.remove_all(settled.gains)
  @unaccepted.losses.remove_all(settled.kept)
  @unaccepted.losses.remove_all(settled.losses)
}

pub fn Outlook.record(self, person: Person, decision: Decision) -> Record {
  report = MoveReport {
    old_name: person.loaded.username,
    new_name: @outcome.account.username,
    groups: @outcome.account.groups,
    grants: @outcome.account.grants,
    gains: in_order(@outcome.difference.gains),
    losses: in_order(@outcome.difference.losses),
    decided_by: decision.by,
  }

  Record { report, covers: @covers, settled: @settled }
}
