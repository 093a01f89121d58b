// Planning waves, which are the sets of people who move together. runs.stet runs them and rolls
// them back, and previews.stet shows what their moves do.
import error
import json { Json }
import server/http { Request, Response, SignedIn }
import server/verbs { Verbs }
import ./bodies { NoBody }
import ./guarantees
import ./pages { Page, Wanted }
import ./path_names { PathName }
import ./refusals
import ./reservations
import ./state { database, Decision, Key, Person, Stamp, State, Wave, WaveStatus }
import ./terms { Label }
import ./wave_limits

pub fn add_routes(edit router: http.Router<Text>) {
  router.read("GET /waves", list)
  router.write("POST /waves", plan)
  router.read("GET /waves/:name*", show)
  router.write("DELETE /waves/:name*", cancel)
  router.write("DELETE /waves/:name*/users/:id*", leave_out)
}

pub data WaveView is Json {
  name: Text,
  status: WaveStatus,
  users: Int,
  planned: Stamp,
  moved: Stamp?,
  rolled_back: Stamp?,
}

pub fn view(state: State, name: Str, wave: Wave) -> WaveView {
  status = wave.status()
  users = if status == :planned {
    state.people.count_by(it => it.wave, name)
  } else {
    state.reports.count_under(name)
  }

  WaveView {
    name,
    status,
    users,
    planned: wave.planned,
    moved: wave.moved,
    rolled_back: wave.rolled_back,
  }
}

pub fn planned_wave(state: State, name: Str) -> Wave {
  wave = error.found(state.waves.get(name))
  if wave.status() != :planned {
    fail refusals.conflict("wave_not_planned", `The wave {wave} has already run.`, [("wave", name)])
  }

  wave
}

fn list(_: SignedIn<Text>, request: Request, wanted: Wanted) -> Page<WaveView> {
  database.read(request, state => {
    Page.of(
      state.waves.all()
        .page(wanted.from, wanted.limit, (name, wave) => some(view(state, name, wave)))
    )
  })
}

fn show(_: SignedIn<Text>, request: Request, name: PathName) -> WaveView {
  database.read(request, state => view(state, name.text, error.found(state.waves.get(name.text))))
}

pub data NewWave is Json { name: Label, users: wave_limits.Ids }

fn plan(caller: SignedIn<Text>, request: Request, new: NewWave) -> Response {
  refusals.require_no_repeats(new.users.map(id => Text(id)))
  database.write(request, caller, (state, tx) => {
    if state.waves.has(new.name) {
      fail refusals.conflict("wave_exists", `There's already a wave {wave}.`, [("wave", new.name)])
    }

    enlist_all(edit state, new.users, new.name)
    wave_limits.require_manageable(state, new.name)
    wave = Wave { planned: Stamp.of(tx) }
    state.waves.insert(new.name, wave)
    http.json_of(201, view(state, new.name, wave))
  })
}

fn enlist_all(edit state: State, ids: [Label], wave: Str) {
  claim if succeeds { guarantees.names_stay_sound(old state, state) }
  claim guarantees.owners_stay(old state, state)
  claim every key: Key {
    is_same_or_enlisted((old state).people.row(key), state.people.row(key), wave)
  }

  for id in ids {
    invariant guarantees.names_stay_sound(old state, state)
    invariant guarantees.owners_stay(old state, state)
    invariant every key: Key {
      is_same_or_enlisted((old state).people.row(key), state.people.row(key), wave)
    }

    enlist(edit state, id, wave)
  }
}

// Their name in the target is reserved now, so that no clash can come up before the wave runs.
fn enlist(edit state: State, id: Str, wave: Str) {
  key: Key = ("source", id)
  person = state.people.get(key)
    else fail refusals.conflict("unknown_user", `The source company has no user {user}.`, [
      ("user", id),
    ])

  if person.wave() is some(other) { fail refusals.already_in_wave(id, other) }

  state.people.put(key, Person { ..person, stage: :planned(wave, Decision.blank()) })
  reservations.reserve(edit state, key, chosen: none)
}

spec fn is_same_or_enlisted(was: Person?, now: Person?, wave: Str) -> Bool {
  identical(was, now)
    or (was?.stage is some(:unplanned)
      and now?.loaded == was?.loaded
      and now?.stage is some(:planned(theirs, decision))
      and theirs == wave
      and identical(decision, Decision.blank()))
}

fn cancel(caller: SignedIn<Text>, request: Request, name: PathName, _: NoBody) -> Response {
  database.write(request, caller, (state, _) => {
    _ = planned_wave(state, name.text)
    release_all(edit state, name.text)
    state.waves.remove(name.text)
    http.empty(204)
  })
}

fn release_all(edit state: State, wave: Str) {
  claim if succeeds { is_emptied(old state, state, wave) }

  people = state.people_in(wave)
  for at, key in people {
    invariant every other: Key {
      is_released_if(people[..at].has(other), old state, state, other)
    }

    release(edit state, key, wave)
  }
}

// Whether all of the wave's people are out of it, with the accounts that they were loaded with, and
// nobody else has changed.
pub spec fn is_emptied(before: State, after: State, wave: Str) -> Bool {
  every key: Key {
    is_released_if(before.is_in_wave(key, wave), before, after, key)
  }
}

pub spec fn is_released_if(is_chosen: Bool, before: State, after: State, key: Key) -> Bool {
  if is_chosen {
    before.people.row(key) is some(was)
      and identical(after.people.row(key), some(Person { ..was, stage: :unplanned }))
  } else {
    identical(after.people.row(key), before.people.row(key))
  }
}

fn leave_out(
  caller: SignedIn<Text>,
  request: Request,
  name: PathName,
  id: PathName,
  _: NoBody,
) -> Response {
  database.write(request, caller, (state, _) => {
    _ = planned_wave(state, name.text)
    release(edit state, ("source", id.text), name.text)
    http.empty(204)
  })
}

fn release(edit state: State, key: Key, wave: Str) {
  person = error.found(state.people.get(key))
  if not (person.stage is :planned(theirs, _) and theirs == wave) { fail error.not_found() }
  state.people.put(key, Person { ..person, stage: :unplanned })
}
