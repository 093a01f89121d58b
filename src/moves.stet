// Moving one person across.
import ./access { Difference }
import ./names
import ./refusals
import ./state { Account, Key, MoveReport, Person, State }
import ./terms { in_order, Label, tidy }

// What moving someone now would do.
pub data Outlook { account: Account, difference: Difference }

// It's worked out afresh each time, since groups, pairings and equivalences can change after a wave
// is planned.
pub fn outlook(state: State, person: Person) -> Outlook {
  account = Account {
    company: :target,
    username: person.new_name else panic("someone in a wave has no new name"),
    groups: partners(state, person.loaded.groups),
    grants: in_order(access.held_directly(state, person.loaded)),
  }

  Outlook { account, difference: access.difference(state, person.loaded, account) }
}

fn partners(state: State, source_groups: [Label]) -> List<Label> {
  tidy(source_groups.filter_map(group => state.pairings.get(group)?.target))
}

pub fn Outlook.report(self, person: Person) -> MoveReport {
  MoveReport {
    old_name: person.loaded.username,
    new_name: @account.username,
    groups: @account.groups,
    grants: @account.grants,
    gains: in_order(@difference.gains),
    losses: in_order(@difference.losses),
  }
}

// Fails if their resources would change.
pub fn move_across(edit state: State, key: Key, alias_end: Moment) -> MoveReport {
  person = state.people.get(key) else panic("someone in a wave doesn't exist")
  :planned(wave) = person.stage else panic("someone in a planned wave has moved")
  move = outlook(state, person)
  require_none(key.1, move.difference)

  names.assign(edit state, :target, move.account.username, key)
  names.keep_as_alias(edit state, person.loaded, alias_end)
  state.people.put(key, Person { ..person, stage: :moved(wave, move.account) })
  move.report(person)
}

fn require_none(id: Str, difference: Difference) {
  if in_order(difference.gains).first() is some(resource) {
    fail refusals.conflict(
      "gain_not_accepted",
      `{user} would gain {resource}, and no administrator has accepted that.`,
      [("user", id), ("resource", "{resource}")],
    )
  }

  if in_order(difference.losses).first() is some(resource) {
    fail refusals.conflict(
      "loss_not_accepted",
      `{user} would lose {resource}, and no administrator has accepted that.`,
      [("user", id), ("resource", "{resource}")],
    )
  }
}
