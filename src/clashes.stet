// Usernames of the source's people that are or were someone else's in the target. It's always the
// source's person who gets a new name, since one that the target's person gave up could go to
// nobody else.
import json { Json }
import server/http { Request, SignedIn }
import server/verbs { Verbs }
import ./names
import ./pages { Page, Wanted }
import ./state { database, Key, State }
import ./terms { Company, max_username_bytes }

pub fn add_routes(edit router: http.Router<Text>) { router.read("GET /clashes", list) }

data Holder { origin: Text, id: Text }
data Clash is Json { id: Text, username: Text, held_by: Holder, suggestion: Text }

// The clashes of those who have no name reserved yet.
fn list(_: SignedIn<Text>, request: Request, wanted: Wanted) -> Page<Clash> {
  database.read(request, state => {
    Page.of(state.people.all().under("source").page(wanted.from, wanted.limit, (key, person) => {
      username = person.loaded.username
      (origin, id) = (try state.names.get(("target", username))).owner
      if person.new_name is not none or (origin, id) == key { return none }
      some(Clash {
        id: key.1,
        username,
        held_by: Holder { origin, id },
        suggestion: suggest(state, key, username),
      })
    }))
  })
}

// Their own name if that's free, and otherwise the first of NAME-2, NAME-3 and so on that is.
pub fn suggest(state: State, person: Key, username: Str) -> Text {
  claim result.size <= 200

  // It isn't anyone else's in either company, even as a retired name.
  claim every company: Company {
    if state.names.row((company.name, result)) is some(held) { held.owner == person }
  }

  var name = with_suffix(username, ""), number = 1
  while names.company_that_refuses(state, name, person) is not none {
    number += 1
    name = with_suffix(username, "-{number}")
  }

  name
}

// Shortens the name if that's needed to make room.
fn with_suffix(username: Str, suffix: Str) -> Text {
  username.first_bytes(max_username_bytes - suffix.size) + suffix
}
