// Planning waves, which are the sets of people who move together.
import error
import json { Json }
import server/http { Request, Response, SignedIn, WithSlashes }
import server/verbs { Verbs }
import ./clashes
import ./moves
import ./pages { Page, Wanted }
import ./refusals
import ./state { database, Key, Person, Stamp, State, Wave }
import ./terms { in_order, Label, Resource }

pub fn add_routes(edit router: http.Router<Text>) {
  router.read("GET /waves", list)
  router.write("POST /waves", plan)
  router.read("GET /waves/:name*", show)
  router.write("DELETE /waves/:name*", cancel)
  router.read("GET /waves/:name*/users", list_users)
  router.write("DELETE /waves/:name*/users/:id*", leave_out)
}

data WaveView is Json { name: Text, users: Int, planned: Stamp }

fn view(state: State, name: Str, wave: Wave) -> WaveView {
  WaveView { name, users: state.people.count_by(it => it.wave, name), planned: wave.planned }
}

fn list(_: SignedIn<Text>, request: Request, wanted: Wanted) -> Page<WaveView> {
  database.read(request, state => {
    Page.of(
      state.waves.all()
        .page(wanted.from, wanted.limit, (name, wave) => some(view(state, name, wave)))
    )
  })
}

fn show(_: SignedIn<Text>, request: Request, name: WithSlashes) -> WaveView {
  database.read(request, state => view(state, name.text, error.found(state.waves.get(name.text))))
}

// A wave is one change to the store, which other writers wait for.
type Ids = List<Label> where 1 <= it.size <= 1_000, "must have 1 to 1,000 users"

data NewWave is Json { name: Label, users: Ids }

fn plan(caller: SignedIn<Text>, request: Request, new: NewWave) -> Response {
  refusals.require_no_repeats(new.users.map(id => Text(id)))
  database.write(request, caller, (state, tx) => {
    if state.waves.has(new.name) {
      fail refusals.conflict("wave_exists", `There's already a wave {wave}.`, [("wave", new.name)])
    }

    for id in new.users { enlist(edit state, id, new.name) }
    wave = Wave { planned: Stamp.of(tx) }
    state.waves.insert(new.name, wave)
    http.json_of(201, view(state, new.name, wave))
  })
}

// Their name in the target is reserved now, so that no clash can come up before the wave runs.
fn enlist(edit state: State, id: Str, wave: Str) {
  key: Key = ("source", id)
  person = state.people.get(key)
    else fail refusals.conflict("unknown_user", `The source company has no user {user}.`, [
      ("user", id),
    ])

  if person.wave() is some(other) {
    fail refusals.conflict("already_in_wave", `{user} is already in the wave {wave}.`, [
      ("user", id),
      ("wave", other),
    ])
  }

  state.people.put(key, Person { ..person, stage: :planned(wave) })
  clashes.settle(edit state, key, chosen: none)
}

fn cancel(caller: SignedIn<Text>, request: Request, name: WithSlashes) -> Response {
  database.write(request, caller, (state, _) => {
    _ = error.found(state.waves.get(name.text))
    for key in state.people_in(name.text) { release(edit state, key, name.text) }
    state.waves.remove(name.text)
    http.empty(204)
  })
}

fn leave_out(
  caller: SignedIn<Text>,
  request: Request,
  name: WithSlashes,
  id: WithSlashes,
) -> Response {
  database.write(request, caller, (state, _) => {
    release(edit state, ("source", id.text), name.text)
    http.empty(204)
  })
}

fn release(edit state: State, key: Key, wave: Str) {
  person = error.found(state.people.get(key))
  if not (person.stage is :planned(theirs) and theirs == wave) { fail error.not_found() }
  state.people.put(key, Person { ..person, stage: :unplanned })
}

data MoveView is Json {
  id: Text,
  old_name: Text,
  new_name: Text,
  groups: List<Label>,
  grants: List<Resource>,
  gains: List<Resource>,
  losses: List<Resource>,
}

fn list_users(
  _: SignedIn<Text>,
  request: Request,
  name: WithSlashes,
  wanted: Wanted,
) -> Page<MoveView> {
  database.read(request, state => {
    _ = error.found(state.waves.get(name.text))
    people = state.people.all_with_key(it => it.wave, name.text)
    Page.of(
      people.page(wanted.from, wanted.limit, ((_, id), person) => some(preview(state, id, person)))
    )
  })
}

fn preview(state: State, id: Str, person: Person) -> MoveView {
  outlook = moves.outlook(state, person)
  MoveView {
    id,
    old_name: person.loaded.username,
    new_name: outlook.account.username,
    groups: outlook.account.groups,
    grants: outlook.account.grants,
    gains: in_order(outlook.difference.gains),
    losses: in_order(outlook.difference.losses),
  }
}
