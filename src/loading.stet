// Loading a company's directory. A large one comes in several batches, and a later batch replaces
// what it names again.
import error
import json { Json }
import server/http { Request, Response, SignedIn }
import server/verbs { Verbs }
import ./bodies { NoBody }
import ./guarantees
import ./names
import ./path_names { PathName }
import ./refusals
import ./retirement
import ./state { Account, database, Group, Key, Person, State }
import ./terms { Company, folded, Label, Resource, tidy, Username }

pub fn add_routes(edit router: http.Router<Text>) {
  router.write("POST /directories/:company", load_batch)
  router.write("DELETE /users/:origin/:id*", remove_user)
}

type Grants = List<Label> where it.size <= 1_000, "may have at most 1,000 resources"
type Memberships = List<Label> where it.size <= 200, "may have at most 200 groups"

data GroupEntry { name: Label, grants: Grants, accept_for_moved: Bool = false }
data UserEntry { id: Label, username: Username, groups: Memberships = [], grants: Grants = [] }

type GroupEntries = List<GroupEntry> where it.size <= 2_000, "may have at most 2,000 groups"
type UserEntries = List<UserEntry> where it.size <= 2_000, "may have at most 2,000 users"

pub data Batch is Json { groups: GroupEntries = [], users: UserEntries = [] }

// `groups` and `users` are how many have been loaded for the company so far.
data Loaded is Json {
  groups: Int,
  users: Int,
  moved_users_changed: List<Label>?,
  returned_users: List<Label>?,
}

fn load_batch(
  caller: SignedIn<Text>,
  request: Request,
  company: Company,
  batch: Batch,
) -> Response {
  refusals.require_no_repeats(batch.groups.map(group => Text(group.name)))
  refusals.require_no_repeats(batch.users.map(user => Text(user.id)))

  database.write(request, caller, (state, tx) => {
    // This comes first, so that a group that it takes from someone can change in the same batch.
    changed = revoke_all(edit state, company, batch.users)
    load_groups(edit state, company, batch.groups)
    returned = returning(state, company, batch.users)
    load_users(edit state, company, batch.users, names.alias_end(tx.now))
    http.json_of(200, Loaded {
      groups: state.groups.count_under(company.name),
      users: state.people.count_under(company.name),
      moved_users_changed: if changed.is_empty() { none } else { changed },
      returned_users: if returned.is_empty() { none } else { returned },
    })
  })
}

fn UserEntry.account(self, company: Company) -> Account {
  claim is_as_listed(result, company, self)

  Account {
    company,
    username: folded(@username),
    groups: tidy(@groups),
    grants: tidy(@grants).map(name => Resource { company, name }),
  }
}

// Whether the account has just the name, groups and direct grants that the entry lists.
spec fn is_as_listed(account: Account, company: Company, entry: UserEntry) -> Bool {
  account.company == company
    and account.username == folded(entry.username)
    and every name: Label { account.groups.has(name) == entry.groups.has(name) }
    and every grant: Resource {
      account.grants.has(grant) == (grant.company == company and entry.grants.has(grant.name))
    }
}

// Returns the sorted ids of the moved people who had something taken away.
fn revoke_all(edit state: State, company: Company, entries: [UserEntry]) -> List<Label> {
  claim only_revokes(old state, state)
  claim every id: Label {
    result.has(id) == has_lost_access(old state, state, (company.name, id))
  }

  var changed = List<Label>()
  for entry in entries {
    invariant only_revokes(old state, state)
    invariant every id: Label {
      changed.has(id) == has_lost_access(old state, state, (company.name, id))
    }

    if revoke(edit state, company, entry) { changed.push(entry.id) }
  }

  tidy(changed)
}

// Whether nobody has changed, but for moved people's old accounts, which have gained nothing.
spec fn only_revokes(before: State, after: State) -> Bool {
  every key: Key {
    if before.people.row(key) is some(was) and was.stage is :moved(_, _) {
      after.people.row(key) is some(now)
        and identical(now, Person { ..was, loaded: now.loaded })
        and is_part_of(now.loaded, was.loaded)
    } else {
      identical(after.people.row(key), before.people.row(key))
    }
  }
}

spec fn has_lost_access(before: State, after: State, key: Key) -> Bool {
  before.people.row(key) is some(was)
    and after.people.row(key) is some(now)
    and not is_part_of(was.loaded, now.loaded)
}

spec fn is_part_of(part: Account, whole: Account) -> Bool {
  part.company == whole.company
    and part.username == whole.username
    and every name in part.groups { whole.groups.has(name) }
    and every grant in part.grants { whole.grants.has(grant) }
}

// If they've moved, and the entry only takes groups or grants away, it becomes their old account.
// Returns whether that changed it. `load_user` refuses any other change to them.
fn revoke(edit state: State, company: Company, entry: UserEntry) -> Bool {
  claim if (old state).people.row((company.name, entry.id)) is some(was)
      and was.stage is :moved(_, _)
      and is_part_of(entry.account(company), was.loaded) {
    state.people.row((company.name, entry.id)) is some(now)
      and is_as_listed(now.loaded, company, entry)
  }

  key: Key = (company.name, entry.id)
  person = state.people.get(key) else return false
  if person.stage is not :moved(_, _) { return false }

  loaded = entry.account(company)
  if not is_within(loaded, person.loaded) or is_within(person.loaded, loaded) { return false }
  state.people.put(key, Person { ..person, loaded })
  true
}

fn is_within(part: Account, whole: Account) -> Bool {
  claim result == is_part_of(part, whole)

  part.company == whole.company
    and part.username == whole.username
    and Set.of(whole.groups).has_all(Set.of(part.groups))
    and Set.of(whole.grants).has_all(Set.of(part.grants))
}

fn load_groups(edit state: State, company: Company, entries: [GroupEntry]) {
  claim every key: Key {
    state.groups.row(key)?.retired == (old state).groups.row(key)?.retired
  }

  for entry in entries { load_group(edit state, company, entry) }
}

fn load_group(edit state: State, company: Company, entry: GroupEntry) {
  // A change is only marked as accepted if the administrator said so.
  claim entry.accept_for_moved or every other: Key {
    if (old state).groups.row(other) is some(was) {
      state.groups.row(other)?.accepted_changes == was.accepted_changes
    }
  }

  key: Key = (company.name, entry.name)
  grants = tidy(entry.grants)
  known = state.groups.get(key) else return state.groups.insert(key, Group { grants })
  if known.grants == grants { return }

  // This would change what a move gave someone, or what its rollback would.
  if not entry.accept_for_moved and not state.waves_through(company, entry.name).is_empty() {
    fail refusals.conflict(
      "affects_moved_users",
      `People have moved into or out of {group}. To change its grants, set accept_for_moved.`,
      [("group", entry.name)],
    )
  }

  accepted_changes = known.accepted_changes + if entry.accept_for_moved { 1 } else { 0 }
  state.groups.put(key, Group { ..known, grants, accepted_changes })
}

// The sorted ids of those who have been removed, and whom these entries would bring back.
fn returning(state: State, company: Company, entries: [UserEntry]) -> List<Label> {
  claim every id: Label {
    result.has(id)
      == (entries.any(entry => entry.id == id)
        and state.people.row((company.name, id)) is none
        and state.is_owner_of_any_name((company.name, id)))
  }

  tidy(entries.map(entry => entry.id).filter(id => state.was_removed((company.name, id))))
}

fn load_users(edit state: State, company: Company, entries: [UserEntry], alias_end: Moment) {
  claim if succeeds { is_safe_load(old state, state) }

  // A load that's saved leaves nobody with a group or a grant that it left out, even after a
  // rollback.
  claim if succeeds { are_as_listed(state, company, entries) }

  for entry in entries {
    invariant is_safe_load(old state, state)

    load_user(edit state, company, entry, alias_end)
  }
}

// The route refuses a batch that lists an id twice.
spec fn are_as_listed(state: State, company: Company, entries: [UserEntry]) -> Bool {
  every listed in entries {
    state.people.row((company.name, listed.id)) is some(person) and any entry in entries {
      entry.id == listed.id and is_as_listed(person.loaded, company, entry)
    }
  }
}

// Past its revocations, a load leaves waves, decisions and moved people as they were, and keeps the
// guarantees.
spec fn is_safe_load(before: State, after: State) -> Bool {
  guarantees.names_stay_sound(before, after)
    and guarantees.owners_stay(before, after)
    and every key: Key {
      if before.people.row(key) is some(was) {
        after.people.row(key) is some(now)
          and identical(now.stage, was.stage)
          and (now.loaded == was.loaded or was.stage is not :moved(_, _))
      } else {
        after.people.row(key)?.stage is none | some(:unplanned)
      }
    }
    and (if guarantees.retired_groups_are_empty(before) {
      guarantees.retired_groups_are_empty(after)
    })
}

fn load_user(edit state: State, company: Company, entry: UserEntry, alias_end: Moment) {
  // Someone who comes back has no alias.
  claim if succeeds and (old state).people.row((company.name, entry.id)) is none {
    every name: Key {
      if state.names.row(name) is some(held) and held.owner == (company.name, entry.id) {
        held.alias_until is none
      }
    }
  }

  claim if succeeds { is_safe_load(old state, state) }
  claim if succeeds { are_as_listed(state, company, [entry]) }
  claim state.people.differs_only_at((old state).people, (company.name, entry.id))

  for group in entry.groups { require_group(state, company, group) }

  key: Key = (company.name, entry.id)
  loaded = entry.account(company)

  // If they were removed, that retired their names, and coming back mustn't revive an alias.
  if not state.people.has(key) { names.end_aliases(edit state, key) }

  var person = state.people.get(key) else Person { loaded }
  if person.stage is :moved(_, _) {
    if person.loaded == loaded { return }
    fail refusals.has_moved(entry.id)
  }

  retirement.require_no_retired_group(state, loaded)
  names.assign(edit state, company, loaded.username, key)
  if person.loaded.username != loaded.username {
    names.keep_as_alias(edit state, person.loaded, alias_end)
  }

  person.loaded = loaded
  state.people.put(key, person)
}

// Their names stay theirs, and no longer lead to anyone.
fn remove_user(
  caller: SignedIn<Text>,
  request: Request,
  origin: Company,
  id: PathName,
  _: NoBody,
) -> Response {
  key: Key = (origin.name, id.text)
  database.write(request, caller, (state, _) => {
    if not state.people.has(key) { fail error.not_found() }
    state.people.remove(key)
    http.empty(204)
  })
}

pub fn require_group(state: State, company: Company, name: Str) {
  if not state.groups.has((company.name, name)) {
    about: List<(Text, Text)> = [("company", company.name), ("group", name)]
    fail refusals.conflict("unknown_group", `The {company} company has no group {group}.`, about)
  }
}
