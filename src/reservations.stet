// The name that's reserved in the target for each of the source's people. It stays theirs, even
// once another has replaced it, until an administrator gives it back. No other module frees a name.
import error
import json { Json }
import server/http { Request, Response, SignedIn }
import server/verbs { Verbs }
import ./bodies { NoBody }
import ./clashes
import ./directories { user_view }
import ./names
import ./path_names { PathName }
import ./refusals
import ./state { database, Key, Person, State }
import ./terms { Company, folded, Username }

pub fn add_routes(edit router: http.Router<Text>) {
  router.write("PUT /users/source/:id*/new-name", choose_name)
  router.write("DELETE /users/source/:id*/new-name", give_back_name)
  router.write("DELETE /users/source/:id*/replaced-names/:name*", give_back_replaced_name)
}

// Reserves a name in the target for one of the source's people. With none chosen, they keep the one
// that's reserved already, or else get the suggestion.
pub fn reserve(edit state: State, key: Key, chosen: Text?) {
  // A name that's newly reserved isn't anyone else's in either company, even as a retired one.
  claim if state.people.row(key)?.new_name is some(reserved)
      and (old state).people.row(key)?.new_name != reserved {
    every company: Company {
      if (old state).owner_of(company, reserved) is some(owner) { owner == key }
    }
  }

  var person = error.found(state.people.get(key))
  if person.stage is :moved(_, _) { fail refusals.has_moved(key.1) }
  if person.new_name is not none and (chosen is none or chosen == person.new_name) { return }

  name = chosen else clashes.suggest(state, key, person.loaded.username)
  if names.company_that_refuses(state, name, key) is some(company) {
    fail names.taken(company, name)
  }

  names.assign(edit state, :target, name, key)
  person.new_name = name
  state.people.put(key, person)
}

pub data NewName is Json { username: Username? = none }

fn choose_name(caller: SignedIn<Text>, request: Request, id: PathName, new: NewName) -> Response {
  key: Key = ("source", id.text)
  database.write(request, caller, (state, _) => {
    reserve(edit state, key, new.username.map(typed => folded(typed)))
    http.json_of(200, user_view(key, error.found(state.people.get(key))))
  })
}

fn give_back_name(caller: SignedIn<Text>, request: Request, id: PathName, _: NoBody) -> Response {
  database.write(request, caller, (state, _) => {
    give_back(edit state, ("source", id.text))
    http.empty(204)
  })
}

// Ends the reservation of one of the source's people, if they have one. If they've moved under that
// name before, it stays theirs, like any other that they've used.
fn give_back(edit state: State, key: Key) {
  // Rule 3. Nothing changes but their reservation, and who owns that name.
  claim identical(state, State { ..old state, people: state.people, names: state.names })
  claim state.people.differs_only_at((old state).people, key)
  claim if fails { identical(state, old state) }
  claim succeeds == ((old state).people.row(key)?.stage is some(:unplanned))
  claim if succeeds and (old state).people.row(key) is some(was) {
    identical(state.people.row(key), some(Person { ..was, new_name: none })) and every name: Key {
      if name.0 == "target"
          and name.1 == was.new_name
          and not has_anyone_moved_under(old state, name.1) {
        state.names.row(name) is none
      } else {
        state.names.row(name) == (old state).names.row(name)
      }
    }
  }

  // Everyone else still owns the names that they use, and the one that's reserved for them.
  claim every other: Key {
    if other != key
        and (old state).people.row(other) is some(person)
        and (old state).has_own_names(other, person) {
      state.has_own_names(other, person)
    }
  }

  person = error.found(state.people.get(key))
  match person.stage {
    :planned(wave, _) => fail refusals.already_in_wave(key.1, wave)
    :moved(_, _) => fail refusals.has_moved(key.1)
    :unplanned => {}
  }

  name = person.new_name else return
  if not was_moved_under(state, name) { free(edit state, key, person, name) }
  state.people.put(key, Person { ..person, new_name: none })
}

fn give_back_replaced_name(
  caller: SignedIn<Text>,
  request: Request,
  id: PathName,
  name: PathName,
  _: NoBody,
) -> Response {
  database.write(request, caller, (state, _) => {
    give_back_replaced(edit state, ("source", id.text), folded(name.text))
    http.empty(204)
  })
}

// Frees a name that was once reserved for one of the source's people. A reservation is the only way
// that they come to own a name in the target.
fn give_back_replaced(edit state: State, key: Key, name: Str) {
  // Rule 3. Nothing changes but that this name is free in the target.
  claim identical(state, State { ..old state, names: state.names })
  claim state.names.differs_only_at((old state).names, ("target", name))
  claim if succeeds { state.owner_of(:target, name) is none } else { identical(state, old state) }
  claim succeeds
    == ((old state).people.row(key) is some(was)
      and (old state).owner_of(:target, name) == key
      and was.new_name != name
      and not has_anyone_moved_under(old state, name))

  // Everyone still owns the names that they use, and the one that's reserved for them.
  claim if (old state).all_have_own_names() { state.all_have_own_names() }

  person = error.found(state.people.get(key))
  if state.names.get(("target", name))?.owner != key
      or person.new_name == name
      or was_moved_under(state, name) {
    fail refusals.conflict(
      "does_not_apply",
      `{username} isn't a name that {user} once had reserved, has no longer, and never moved under.`,
      [("user", key.1), ("username", name)],
    )
  }

  free(edit state, key, person, name)
}

// Frees a name that's theirs in the target only because it is or was reserved for them.
fn free(edit state: State, key: Key, person: Person, name: Str) {
  proved require not has_anyone_moved_under(state, name)

  // None of these panics can happen, but that rests on how the rows were written, which a proof of
  // one change can't see. They're how it knows that the name isn't one that anyone uses.

  // `reserve` makes a name theirs as it reserves it, and only this function takes one away.
  if state.names.get(("target", name))?.owner != key { panic("a reserved name isn't its owner's") }

  // Both routes only take the source's ids, and a load keeps each person under their own company.
  if person.loaded.company != :source { panic("one of the source's people was loaded elsewhere") }

  // A move puts its name in its wave's record, which is kept for good, and this one is in none.
  if person.stage is :moved(_, account) and account.username == name {
    panic("a move isn't in its wave's record")
  }

  state.names.remove(("target", name))
}

// Whether a move has ever given someone this name in the target. Only the waves' records can say,
// since removing a person ends their aliases and may leave no other sign.
fn was_moved_under(state: State, name: Str) -> Bool {
  claim result == has_anyone_moved_under(state, name)

  state.reports.count_by(it => it.new_name, name) > 0
}

spec fn has_anyone_moved_under(state: State, name: Str) -> Bool {
  any key: (Text, Text) { state.reports.row(key)?.new_name == name }
}
