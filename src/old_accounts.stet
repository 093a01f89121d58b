// Loading someone who has moved. Their entry may take groups and grants from their old account, the
// one that a rollback would give them, and may change nothing else.
//
// A load comes here twice. `revoke_all` goes before its groups, so that a group that it takes from
// someone can change in the same batch. `require_as_listed` waits for that person's turn among its
// users, so that a batch is refused for the first thing that's wrong with it.
import ./batches { UserEntry }
import ./refusals
import ./state { Account, Key, Person, State }
import ./terms { Company, Label, tidy }

// Returns the sorted ids of the moved people who had something taken away.
pub fn revoke_all(edit state: State, company: Company, entries: [UserEntry]) -> List<Label> {
  claim only_revokes(old state, state)
  claim every id: Label {
    result.has(id) == has_lost_access(old state, state, (company.name, id))
  }

  var changed = List<Label>()
  for entry in entries {
    invariant only_revokes(old state, state)
    invariant every id: Label {
      changed.has(id) == has_lost_access(old state, state, (company.name, id))
    }

    if revoke(edit state, company, entry) { changed.push(entry.id) }
  }

  tidy(changed)
}

// If they've moved, and the entry is a revocation, it becomes their old account. Returns whether it
// was one.
fn revoke(edit state: State, company: Company, entry: UserEntry) -> Bool {
  claim if (old state).people.row((company.name, entry.id)) is some(was)
      and was.stage is :moved(_, _)
      and is_part_of(entry.account(company), was.loaded) {
    state.people.row((company.name, entry.id)) is some(now)
      and batches.is_as_listed(now.loaded, company, entry)
  }

  key: Key = (company.name, entry.id)
  person = state.people.get(key) else return false
  if person.stage is not :moved(_, _) { return false }

  loaded = entry.account(company)
  if not is_revocation(person.loaded, loaded) { return false }
  state.people.put(key, Person { ..person, loaded })
  true
}

fn is_revocation(old_account: Account, listed: Account) -> Bool {
  adds_nothing = is_within(listed, old_account)
  takes_something = not is_within(old_account, listed)
  adds_nothing and takes_something
}

fn is_within(part: Account, whole: Account) -> Bool {
  claim result == is_part_of(part, whole)

  part.company == whole.company
    and part.username == whole.username
    and Set.of(whole.groups).has_all(Set.of(part.groups))
    and Set.of(whole.grants).has_all(Set.of(part.grants))
}

// After `revoke_all`, an entry that still differs from the old account asks for something else.
pub fn require_as_listed(state: State, company: Company, entry: UserEntry) {
  is_as_listed =
    state.people.read((company.name, entry.id), person => person.loaded == entry.account(company))
  if is_as_listed != true { fail refusals.has_moved(entry.id) }
}

// Whether nobody has changed, but for moved people's old accounts, which have gained nothing.
spec fn only_revokes(before: State, after: State) -> Bool {
  every key: Key {
    if before.people.row(key) is some(was) and was.stage is :moved(_, _) {
      after.people.row(key) is some(now)
        and identical(now, Person { ..was, loaded: now.loaded })
        and is_part_of(now.loaded, was.loaded)
    } else {
      identical(after.people.row(key), before.people.row(key))
    }
  }
}

spec fn has_lost_access(before: State, after: State, key: Key) -> Bool {
  before.people.row(key) is some(was)
    and after.people.row(key) is some(now)
    and not is_part_of(was.loaded, now.loaded)
}

spec fn is_part_of(part: Account, whole: Account) -> Bool {
  part.company == whole.company
    and part.username == whole.username
    and every name in part.groups { whole.groups.has(name) }
    and every grant in part.grants { whole.grants.has(grant) }
}
