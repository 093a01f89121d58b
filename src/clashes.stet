// The name that each of the source's people will have in the target. In a clash it's always they
// who get a new one, since a name that the target's person gave up could go to nobody else.
import error
import json { Json }
import server/http { Request, Response, SignedIn }
import server/verbs { Verbs }
import ./bodies { NoBody }
import ./directories { user_view }
import ./names
import ./pages { Page, Wanted }
import ./path_names { PathName }
import ./refusals
import ./state { database, Key, Person, State }
import ./terms { Company, folded, max_username_bytes, Username }

pub fn add_routes(edit router: http.Router<Text>) {
  router.read("GET /clashes", list)
  router.write("PUT /users/source/:id*/new-name", choose_name)
  router.write("DELETE /users/source/:id*/new-name", give_back_name)
  router.write("DELETE /users/source/:id*/replaced-names/:name*", give_back_replaced_name)
}

data Holder { origin: Text, id: Text }
data Clash is Json { id: Text, username: Text, held_by: Holder, suggestion: Text }

// The clashes of those who have no name reserved yet.
fn list(_: SignedIn<Text>, request: Request, wanted: Wanted) -> Page<Clash> {
  database.read(request, state => {
    Page.of(state.people.all().under("source").page(wanted.from, wanted.limit, (key, person) => {
      username = person.loaded.username
      (origin, id) = (try state.names.get(("target", username))).owner
      if person.new_name is not none or (origin, id) == key { return none }
      some(Clash {
        id: key.1,
        username,
        held_by: Holder { origin, id },
        suggestion: suggest(state, key, username),
      })
    }))
  })
}

// Their own name if that's free, and otherwise the first of NAME-2, NAME-3 and so on that is.
fn suggest(state: State, person: Key, username: Str) -> Text {
  claim result.size <= 200

  // It isn't anyone else's in either company, even as a retired name.
  claim every company: Company {
    if state.names.row((company.name, result)) is some(held) { held.owner == person }
  }

  var name = with_suffix(username, ""), number = 1
  while company_that_refuses(state, name, person) is not none {
    number += 1
    name = with_suffix(username, "-{number}")
  }

  name
}

// Shortens the name if that's needed to make room.
fn with_suffix(username: Str, suffix: Str) -> Text {
  username.first_bytes(max_username_bytes - suffix.size) + suffix
}

// A new name has to be free in the source too. Otherwise it would start another clash, or pass on
// a name that was retired there.
fn company_that_refuses(state: State, name: Str, person: Key) -> Company? {
  if not names.is_free_for(state, :target, name, person) { return :target }
  if not names.is_free_for(state, :source, name, person) { return :source }
  none
}

// Reserves a name in the target for one of the source's people. With none chosen, they keep the one
// that's reserved already, or else get the suggestion.
pub fn reserve(edit state: State, key: Key, chosen: Text?) {
  // A name that's newly reserved isn't anyone else's in either company, even as a retired one.
  claim if state.people.row(key)?.new_name is some(reserved)
      and (old state).people.row(key)?.new_name != reserved {
    every company: Company {
      if (old state).owner_of(company, reserved) is some(owner) { owner == key }
    }
  }

  var person = error.found(state.people.get(key))
  if person.stage is :moved(_, _) { fail refusals.has_moved(key.1) }
  if person.new_name is not none and (chosen is none or chosen == person.new_name) { return }

  name = chosen else suggest(state, key, person.loaded.username)
  if company_that_refuses(state, name, key) is some(company) { fail names.taken(company, name) }
  names.assign(edit state, :target, name, key)
  person.new_name = name
  state.people.put(key, person)
}

pub data NewName is Json { username: Username? = none }

fn choose_name(caller: SignedIn<Text>, request: Request, id: PathName, new: NewName) -> Response {
  key: Key = ("source", id.text)
  database.write(request, caller, (state, _) => {
    reserve(edit state, key, new.username.map(typed => folded(typed)))
    http.json_of(200, user_view(key, error.found(state.people.get(key))))
  })
}

fn give_back_name(caller: SignedIn<Text>, request: Request, id: PathName, _: NoBody) -> Response {
  database.write(request, caller, (state, _) => {
    give_back(edit state, ("source", id.text))
    http.empty(204)
  })
}

// Ends the reservation of one of the source's people, if they have one.
fn give_back(edit state: State, key: Key) {
  // Rule 3. Nothing changes but their reservation, and who owns that name.
  claim identical(state, State { ..old state, people: state.people, names: state.names })
  claim state.people.differs_only_at((old state).people, key)
  claim if fails { identical(state, old state) }
  claim succeeds == ((old state).people.row(key)?.stage is some(:unplanned))
  claim if succeeds and (old state).people.row(key) is some(was) {
    identical(state.people.row(key), some(Person { ..was, new_name: none })) and every name: Key {
      if name.0 == "target" and name.1 == was.new_name and not (old state).has_record_of(name.1) {
        state.names.row(name) is none
      } else {
        state.names.row(name) == (old state).names.row(name)
      }
    }
  }

  // Everyone else still owns the names that they use, and the one that's reserved for them.
  claim every other: Key {
    if other != key
        and (old state).people.row(other) is some(person)
        and (old state).has_own_names(other, person) {
      state.has_own_names(other, person)
    }
  }

  person = error.found(state.people.get(key))
  match person.stage {
    :planned(wave, _) => fail refusals.already_in_wave(key.1, wave)
    :moved(_, _) => fail refusals.has_moved(key.1)
    :unplanned => {}
  }

  name = person.new_name else return
  if person.loaded.company != :source { panic("one of the source's people was loaded elsewhere") }
  names.free_if_unused(edit state, name, key)
  state.people.put(key, Person { ..person, new_name: none })
}

fn give_back_replaced_name(
  caller: SignedIn<Text>,
  request: Request,
  id: PathName,
  name: PathName,
  _: NoBody,
) -> Response {
  database.write(request, caller, (state, _) => {
    give_back_replaced(edit state, ("source", id.text), folded(name.text))
    http.empty(204)
  })
}

// Frees a name that was once reserved for one of the source's people. A reservation is the only way
// that they come to own a name in the target.
fn give_back_replaced(edit state: State, key: Key, name: Str) {
  // Rule 3. Nothing changes but that this name is free in the target.
  claim identical(state, State { ..old state, names: state.names })
  claim state.names.differs_only_at((old state).names, ("target", name))
  claim if succeeds { state.owner_of(:target, name) is none } else { identical(state, old state) }
  claim succeeds
    == ((old state).people.row(key) is some(was)
      and (old state).owner_of(:target, name) == key
      and was.new_name != name
      and not (old state).has_record_of(name))

  // Everyone still owns the names that they use, and the one that's reserved for them.
  claim if (old state).all_have_own_names() { state.all_have_own_names() }

  person = error.found(state.people.get(key))
  if state.names.get(("target", name))?.owner != key
      or person.new_name == name
      or state.was_moved_into(name) {
    fail refusals.conflict(
      "does_not_apply",
      `{username} isn't a name that {user} once had reserved, has no longer, and never moved under.`,
      [("user", key.1), ("username", name)],
    )
  }

  if person.loaded.company != :source { panic("one of the source's people was loaded elsewhere") }
  if person.stage is :moved(_, account) and account.username == name {
    panic("a move isn't in its wave's record")
  }

  names.free_if_unused(edit state, name, key)
}
