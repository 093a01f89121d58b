// Moving one person across.
import ./access { Difference }
import ./state { Account, Person, State }
import ./terms { in_order, Label, tidy }

// What moving someone now would do.
pub data Outlook { account: Account, difference: Difference }

// It's worked out afresh each time, since groups, pairings and equivalences can change after a wave
// is planned.
pub fn outlook(state: State, person: Person) -> Outlook {
  account = Account {
    company: :target,
    username: person.new_name else panic("someone in a wave has no new name"),
    groups: partners(state, person.loaded.groups),
    grants: in_order(access.held_directly(state, person.loaded)),
  }

  Outlook { account, difference: access.difference(state, person.loaded, account) }
}

fn partners(state: State, source_groups: [Label]) -> List<Label> {
  tidy(source_groups.filter_map(group => state.pairings.get(group)?.target))
}
