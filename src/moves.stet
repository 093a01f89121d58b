// Moving one person across, and back.
import ./access { Difference }
import ./covering
import ./guarantees
import ./move_spec
import ./names
import ./outlooks
import ./records { Record }
import ./refusals
import ./retirement
import ./state { Key, Person, State }
import ./terms { in_order, Resource }

// Fails if their resources would change in a way that nobody has accepted.
pub fn move_across(
  edit state: State,
  edit cache: covering.Cache,
  key: Key,
  alias_end: Moment,
) -> Record {
  proved require cache.is_true_of(state)
  claim cache.is_true_of(state)
  claim if succeeds { move_spec.has_moved(old state, state, key) }
  claim if succeeds {
    result.report.new_name == (old state).people.row(key)?.new_name
  }

  claim guarantees.owners_stay(old state, state)

  // Nothing else holds a move back, so long as the name that's reserved for them is theirs.
  claim if (old state).people.row(key) is some(was) and (old state).has_own_names(key, was) {
    succeeds == move_spec.is_cleared(old state, was)
  }

  claim state.people.differs_only_at((old state).people, key)
  claim if (old state).people.row(key) is some(was) and (old state).has_own_names(key, was) {
    state.has_same_owners(old state)
  }

  person = state.people.get(key) else panic("someone in a wave doesn't exist")
  :planned(wave, decision) = person.stage else panic("someone in a planned wave has moved")
  outlook = outlooks.outlook(state, edit cache, person, decision)
  require_none(key.1, outlook.outcome.unaccepted)

  account = outlook.outcome.account
  names.assign(edit state, :target, account.username, key)
  names.keep_as_alias(edit state, person.loaded, alias_end)
  state.people.put(key, Person { ..person, stage: :moved(wave, account) })
  outlook.record(person, decision)
}

fn require_none(id: Str, difference: Difference) {
  claim succeeds == every resource: Resource {
    not difference.gains.has(resource) and not difference.losses.has(resource)
  }

  if in_order(difference.gains).first() is some(resource) {
    fail refusals.conflict(
      "gain_not_accepted",
      `{user} would gain {resource}, and no administrator has accepted that.`,
      [("user", id), ("resource", "{resource}")],
    )
  }

  if in_order(difference.losses).first() is some(resource) {
    fail refusals.conflict(
      "loss_not_accepted",
      `{user} would lose {resource}, and no administrator has accepted that.`,
      [("user", id), ("resource", "{resource}")],
    )
  }
}

// Their name in the target stays reserved for them, and what was decided about the move is dropped.
pub fn move_back(edit state: State, key: Key, alias_end: Moment) {
  person = state.people.get(key) else panic("someone in a wave doesn't exist")
  :moved(_, account) = person.stage else panic("someone in a moved wave hasn't moved")

  retirement.require_no_retired_group(state, person.loaded)
  names.assign(edit state, person.loaded.company, person.loaded.username, key)
  names.keep_as_alias(edit state, account, alias_end)
  state.people.put(key, Person { ..person, stage: :unplanned })
}
