// Loading a company's directory. A large one comes in several batches, and a later batch replaces
// what it names again.
import error
import json { Json }
import server/http { Request, Response, SignedIn }
import server/verbs { Verbs }
import ./batches { Batch, GroupEntry, UserEntry }
import ./bodies { NoBody }
import ./directories
import ./guarantees
import ./names
import ./old_accounts
import ./path_names { PathName }
import ./refusals
import ./retirement
import ./state { Account, database, Group, Key, Person, State }
import ./terms { Company, Label, tidy }

pub fn add_routes(edit router: http.Router<Text>) {
  router.write("POST /directories/:company", load_batch)
  router.write("DELETE /users/:origin/:id*", remove_user)
}

// `groups` and `users` are how many have been loaded for the company so far.
data Loaded is Json {
  groups: Int,
  users: Int,
  moved_users_changed: List<Label>?,
  returned_users: List<Label>?,
}

fn load_batch(
  caller: SignedIn<Text>,
  request: Request,
  company: Company,
  batch: Batch,
) -> Response {
  refusals.require_no_repeats(batch.groups.map(group => Text(group.name)))
  refusals.require_no_repeats(batch.users.map(user => Text(user.id)))

  database.write(request, caller, (state, tx) => {
    // This comes first, so that a group that it takes from someone can change in the same batch.
    changed = old_accounts.revoke_all(edit state, company, batch.users)
    load_groups(edit state, company, batch.groups)
    returned = load_users(edit state, company, batch.users, names.alias_end(tx.now))
    http.json_of(200, Loaded {
      groups: state.groups.count_under(company.name),
      users: state.people.count_under(company.name),
      moved_users_changed: if changed.is_empty() { none } else { changed },
      returned_users: if returned.is_empty() { none } else { returned },
    })
  })
}

fn load_groups(edit state: State, company: Company, entries: [GroupEntry]) {
  claim every key: Key {
    state.groups.row(key)?.retired == (old state).groups.row(key)?.retired
  }

  for entry in entries { load_group(edit state, company, entry) }
}

fn load_group(edit state: State, company: Company, entry: GroupEntry) {
  // A change is only marked as accepted if the administrator said so.
  claim entry.accept_for_moved or every other: Key {
    if (old state).groups.row(other) is some(was) {
      state.groups.row(other)?.accepted_changes == was.accepted_changes
    }
  }

  key: Key = (company.name, entry.name)
  grants = tidy(entry.grants)
  known = state.groups.get(key) else return state.groups.insert(key, Group { grants })
  if known.grants == grants { return }

  // This would change what a move gave someone, or what its rollback would.
  if not entry.accept_for_moved and not state.waves_through(company, entry.name).is_empty() {
    fail refusals.conflict(
      "affects_moved_users",
      `People have moved into or out of {group}. To change its grants, set accept_for_moved.`,
      [("group", entry.name)],
    )
  }

  accepted_changes = known.accepted_changes + if entry.accept_for_moved { 1 } else { 0 }
  state.groups.put(key, Group { ..known, grants, accepted_changes })
}

// Returns the sorted ids of those who had been removed, and whom these entries bring back.
fn load_users(
  edit state: State,
  company: Company,
  entries: [UserEntry],
  alias_end: Moment,
) -> List<Label> {
  claim if succeeds { is_safe_load(old state, state) }

  // A load that's saved leaves nobody with a group or a grant that it left out, even after a
  // rollback.
  claim if succeeds { are_as_listed(state, company, entries) }

  claim if succeeds {
    every id: Label {
      result.has(id)
        == (entries.any(entry => entry.id == id)
          and (old state).people.row((company.name, id)) is none
          and (old state).is_owner_of_any_name((company.name, id)))
    }
  }

  // This has to come first. Once they're loaded, nothing shows that they had been removed.
  returning =
    tidy(entries.map(entry => entry.id).filter(id => state.was_removed((company.name, id))))
  for entry in entries {
    invariant is_safe_load(old state, state)

    load_user(edit state, company, entry, alias_end)
  }

  returning
}

// The route refuses a batch that lists an id twice.
spec fn are_as_listed(state: State, company: Company, entries: [UserEntry]) -> Bool {
  every listed in entries {
    state.people.row((company.name, listed.id)) is some(person) and any entry in entries {
      entry.id == listed.id and batches.is_as_listed(person.loaded, company, entry)
    }
  }
}

// Past its revocations, a load leaves waves, decisions and moved people as they were, and keeps the
// guarantees.
spec fn is_safe_load(before: State, after: State) -> Bool {
  guarantees.names_stay_sound(before, after)
    and guarantees.owners_stay(before, after)
    and every key: Key {
      if before.people.row(key) is some(was) {
        after.people.row(key) is some(now)
          and identical(now.stage, was.stage)
          and (now.loaded == was.loaded or was.stage is not :moved(_, _))
      } else {
        after.people.row(key)?.stage is none | some(:unplanned)
      }
    }
    and (if guarantees.retired_groups_are_empty(before) {
      guarantees.retired_groups_are_empty(after)
    })
}

fn load_user(edit state: State, company: Company, entry: UserEntry, alias_end: Moment) {
  // Someone who comes back has no alias.
  claim if succeeds and (old state).people.row((company.name, entry.id)) is none {
    every name: Key {
      if state.names.row(name) is some(held) and held.owner == (company.name, entry.id) {
        held.alias_until is none
      }
    }
  }

  claim if succeeds { is_safe_load(old state, state) }
  claim if succeeds { are_as_listed(state, company, [entry]) }
  claim state.people.differs_only_at((old state).people, (company.name, entry.id))

  for group in entry.groups { directories.require_group(state, company, group) }

  key: Key = (company.name, entry.id)
  if state.people.read(key, person => person.stage is :moved(_, _)) == true {
    old_accounts.require_as_listed(state, company, entry)
  } else {
    save_account(edit state, key, entry.account(company), alias_end)
  }
}

// This is for someone who's new, has come back or hasn't moved.
fn save_account(edit state: State, key: Key, take loaded: Account, alias_end: Moment) {
  known = state.people.get(key)

  // If they were removed, that retired their names, and coming back mustn't revive an alias.
  if known is none { names.end_aliases(edit state, key) }

  var person = known else Person { loaded }
  retirement.require_no_retired_group(state, loaded)
  names.assign(edit state, loaded.company, loaded.username, key)
  if person.loaded.username != loaded.username {
    names.keep_as_alias(edit state, person.loaded, alias_end)
  }

  person.loaded = loaded
  state.people.put(key, person)
}

// Their names stay theirs, and no longer lead to anyone.
fn remove_user(
  caller: SignedIn<Text>,
  request: Request,
  origin: Company,
  id: PathName,
  _: NoBody,
) -> Response {
  key: Key = (origin.name, id.text)
  database.write(request, caller, (state, _) => {
    if not state.people.has(key) { fail error.not_found() }
    state.people.remove(key)
    http.empty(204)
  })
}
