// Usernames and aliases. A company's name has one owner for good, unless it's only reserved and is
// given back (reservations.stet). So whether it's in use, an alias or retired only decides whether
// it still leads to them.
import error
import json { Json }
import settings
import server/http { Request, SignedIn }
import server/verbs { Verbs }
import ./directories { user_view, UserView }
import ./path_names { PathName }
import ./refusals
import ./state { Account, database, Key, Name, State }
import ./terms { Company, folded }

pub fn add_routes(edit router: http.Router<Text>) {
  router.read("GET /directories/:company/names/:name*", resolve)
}

pub data AliasPolicy { lifetime: Duration }

pub fn alias_policy_from_env() -> AliasPolicy {
  days = settings.int("ALIAS_DAYS", 1, 36_500) else 90
  AliasPolicy { lifetime: 24h * days }
}

// When an alias that's made now will end.
pub fn alias_end(now: Moment) -> Moment { now + settings.Given<AliasPolicy>.get().lifetime }

pub fn is_free_for(state: State, company: Company, name: Str, person: Key) -> Bool {
  held = state.names.get((company.name, name)) else return true
  held.owner == person
}

// A new name has to be free in the source too. Otherwise it would start another clash, or pass on
// a name that was retired there.
pub fn company_that_refuses(state: State, name: Str, person: Key) -> Company? {
  if not is_free_for(state, :target, name, person) { return :target }
  if not is_free_for(state, :source, name, person) { return :source }
  none
}

// Makes the name theirs, or fails if it's someone else's, even as a retired one.
pub fn assign(edit state: State, company: Company, name: Str, person: Key) {
  if not is_free_for(state, company, name, person) { fail taken(company, name) }
  if not state.names.has((company.name, name)) {
    state.names.insert((company.name, name), Name { owner: person })
  }
}

pub fn taken(company: Company, name: Str) -> error.Error {
  refusals.conflict(
    "name_taken",
    `In the {company} company, {username} is or was someone else's name.`,
    [("company", company.name), ("username", name)],
  )
}

// Keeps the name of an account that its owner is leaving.
pub fn keep_as_alias(edit state: State, left: Account, until: Moment) {
  key: Key = (left.company.name, left.username)
  if not state.names.update(key, name => { name.alias_until = until }) {
    panic("an account's name isn't recorded")
  }
}

pub fn end_aliases(edit state: State, person: Key) {
  claim every key: Key {
    match (old state).names.row(key) {
      some(was) if was.owner == person => state.names.row(key) == Name { owner: person }
      other => state.names.row(key) == other
    }
  }

  aliases = state.names.all_with_key(it => it.alias_of, person).keys()
  for at, key in aliases {
    invariant every other: Key {
      if aliases[..at].has(other) {
        state.names.row(other) == Name { owner: person }
      } else {
        state.names.row(other) == (old state).names.row(other)
      }
    }

    state.names.put(key, Name { owner: person })
  }
}

type Standing = current | alias

data Resolved is Json { standing: Standing, alias_until: Moment? = none, user: UserView }

fn resolve(_: SignedIn<Text>, request: Request, company: Company, name: PathName) -> Resolved {
  now = Clock.now()
  database.read(request, state => look_up(state, company, folded(name.text), now))
}

fn look_up(state: State, company: Company, name: Str, now: Moment) -> Resolved {
  // Whether it's in use or an alias, a name only ever leads to its owner.
  claim if succeeds {
    state.names.row((company.name, name))?.owner == (result.user.origin, result.user.id)
  }

  // It leads to them just while they're here, and either use it or have it as an alias.
  claim succeeds
    == (state.names.row((company.name, name)) is some(row)
      and state.people.row(row.owner) is some(owner)
      and ((owner.account().company == company and owner.account().username == name)
        or (row.alias_until is some(end) and now < end)))

  held = error.found(state.names.get((company.name, name)))
  person = state.people.get(held.owner) else fail retired()
  user = user_view(held.owner, person)
  if user.company == company and user.username == name {
    return Resolved { standing: :current, user }
  }

  if held.alias_until is some(until) and now < until {
    return Resolved { standing: :alias, alias_until: until, user }
  }

  if company == :target and person.new_name == name {
    fail error.new(
      404,
      "That name is reserved for someone who hasn't moved.",
      code: "name_reserved",
    )
  }

  fail retired()
}

fn retired() -> error.Error {
  error.new(410, "That name is retired.", code: "name_retired")
}
