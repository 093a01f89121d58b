// The tests that `State.rules` makes of every change. They call none of the routes' helpers, so
// that one slip can't be in both.
import ./state { Account, Key, State }

pub fn names_keep_their_owners(before: State, after: State) -> Bool {
  after.names.all_changes(before.names, (_, was, now) => was is none or now?.owner == was?.owner)
}

// A name has one owner, so this also keeps two people from sharing one.
pub fn people_take_their_own_names(before: State, after: State) -> Bool {
  after.people.all_changes(before.people, (key, was, now) => {
    account = now?.account() else return true
    was?.account() == account or owns_name(after, key, account)
  })
}

fn owns_name(state: State, person: Key, account: Account) -> Bool {
  state.names.get((account.company.name, account.username))?.owner == person
}
