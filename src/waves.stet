// Planning, running and rolling back waves, which are the sets of people who move together.
import error
import format
import json { Json }
import server/http { Request, Response, SignedIn }
import server/verbs { Verbs }
import ./access { ListedDifference }
import ./bodies { NoBody }
import ./covering { ByPairing }
import ./guarantees
import ./move_spec
import ./moves
import ./names
import ./outlooks
import ./pages { Page, PageSize, Wanted }
import ./path_names { PathName }
import ./records { Record }
import ./refusals
import ./reservations
import ./state { database, Decision, Key, MoveReport, Person, Stamp, State, Wave, WaveStatus }
import ./terms { Label, Resource }

pub fn add_routes(edit router: http.Router<Text>) {
  router.read("GET /waves", list)
  router.write("POST /waves", plan)
  router.read("GET /waves/:name*", show)
  router.write("DELETE /waves/:name*", cancel)
  router.read("GET /waves/:name*/users", list_users)
  router.write("DELETE /waves/:name*/users/:id*", leave_out)
  router.write("POST /waves/:name*/run", run)
  router.write("POST /waves/:name*/rollback", roll_back)
}

data WaveView is Json {
  name: Text,
  status: WaveStatus,
  users: Int,
  planned: Stamp,
  moved: Stamp?,
  rolled_back: Stamp?,
}

fn view(state: State, name: Str, wave: Wave) -> WaveView {
  status = wave.status()
  users = if status == :planned {
    state.people.count_by(it => it.wave, name)
  } else {
    state.reports.count_under(name)
  }

  WaveView {
    name,
    status,
    users,
    planned: wave.planned,
    moved: wave.moved,
    rolled_back: wave.rolled_back,
  }
}

pub fn planned_wave(state: State, name: Str) -> Wave {
  wave = error.found(state.waves.get(name))
  if wave.status() != :planned {
    fail refusals.conflict("wave_not_planned", `The wave {wave} has already run.`, [("wave", name)])
  }

  wave
}

fn list(_: SignedIn<Text>, request: Request, wanted: Wanted) -> Page<WaveView> {
  database.read(request, state => {
    Page.of(
      state.waves.all()
        .page(wanted.from, wanted.limit, (name, wave) => some(view(state, name, wave)))
    )
  })
}

fn show(_: SignedIn<Text>, request: Request, name: PathName) -> WaveView {
  database.read(request, state => view(state, name.text, error.found(state.waves.get(name.text))))
}

// A wave is one change to the store, which other writers wait for.
type Ids = List<Label> where 1 <= it.size <= 1_000, "must have 1 to 1,000 users"

pub data NewWave is Json { name: Label, users: Ids }

fn plan(caller: SignedIn<Text>, request: Request, new: NewWave) -> Response {
  refusals.require_no_repeats(new.users.map(id => Text(id)))
  database.write(request, caller, (state, tx) => {
    if state.waves.has(new.name) {
      fail refusals.conflict("wave_exists", `There's already a wave {wave}.`, [("wave", new.name)])
    }

    enlist_all(edit state, new.users, new.name)
    require_manageable(state, new.name)
    wave = Wave { planned: Stamp.of(tx) }
    state.waves.insert(new.name, wave)
    http.json_of(201, view(state, new.name, wave))
  })
}

fn enlist_all(edit state: State, ids: [Label], wave: Str) {
  claim if succeeds { guarantees.names_stay_sound(old state, state) }
  claim guarantees.owners_stay(old state, state)
  claim every key: Key {
    is_same_or_enlisted((old state).people.row(key), state.people.row(key), wave)
  }

  for id in ids {
    invariant guarantees.names_stay_sound(old state, state)
    invariant guarantees.owners_stay(old state, state)
    invariant every key: Key {
      is_same_or_enlisted((old state).people.row(key), state.people.row(key), wave)
    }

    enlist(edit state, id, wave)
  }
}

spec fn is_same_or_enlisted(was: Person?, now: Person?, wave: Str) -> Bool {
  identical(was, now)
    or (was?.stage is some(:unplanned)
      and now?.loaded == was?.loaded
      and now?.stage is some(:planned(theirs, decision))
      and theirs == wave
      and identical(decision, Decision.blank()))
}

// One person has at most 401,000, so everyone fits in some wave.
const max_grants = 500_000

// A wave's row lists the resources that it swaps, and the store can't save a row of over 64 MiB.
const max_swapped_bytes = 60_000_000

// The work of a wave grows with its people's grants, in their old groups and their new ones. Groups
// and pairings can change, so this is tested again before that work is done.
pub fn require_manageable(state: State, wave: Str) {
  var total = 0
  for row in state.people.all_with_key(it => it.wave, wave) {
    account = row.value().loaded
    total += account.grants.size
      + account.groups.sum(name => state.group(:source, name).grants.size)
      + outlooks.partners(state, account.groups).sum(name => state.group(:target, name).grants.size)

    if total > max_grants {
      fail refusals.conflict(
        "wave_too_large",
        `The people of {wave} have over 500,000 grants between them. Split them into smaller waves.`,
        [("wave", wave)],
      )
    }
  }

  swapped = swapped_resources(state, state.people_in(wave))
  if swapped.map(name => name.size).sum() > max_swapped_bytes {
    fail refusals.conflict(
      "wave_too_large",
      `The resources that {wave} would swap have over 60 MB of names. Split it into smaller waves.`,
      [("wave", wave)],
    )
  }
}

// Their name in the target is reserved now, so that no clash can come up before the wave runs.
fn enlist(edit state: State, id: Str, wave: Str) {
  key: Key = ("source", id)
  person = state.people.get(key)
    else fail refusals.conflict("unknown_user", `The source company has no user {user}.`, [
      ("user", id),
    ])

  if person.wave() is some(other) { fail refusals.already_in_wave(id, other) }

  state.people.put(key, Person { ..person, stage: :planned(wave, Decision.blank()) })
  reservations.reserve(edit state, key, chosen: none)
}

fn cancel(caller: SignedIn<Text>, request: Request, name: PathName, _: NoBody) -> Response {
  database.write(request, caller, (state, _) => {
    _ = planned_wave(state, name.text)
    release_all(edit state, name.text)
    state.waves.remove(name.text)
    http.empty(204)
  })
}

fn release_all(edit state: State, wave: Str) {
  claim if succeeds { is_emptied(old state, state, wave) }

  people = state.people_in(wave)
  for at, key in people {
    invariant every other: Key {
      is_released_if(people[..at].has(other), old state, state, other)
    }

    release(edit state, key, wave)
  }
}

// Whether all of the wave's people are out of it, with the accounts that they were loaded with, and
// nobody else has changed.
spec fn is_emptied(before: State, after: State, wave: Str) -> Bool {
  every key: Key {
    is_released_if(before.is_in_wave(key, wave), before, after, key)
  }
}

spec fn is_released_if(is_chosen: Bool, before: State, after: State, key: Key) -> Bool {
  if is_chosen {
    before.people.row(key) is some(was)
      and identical(after.people.row(key), some(Person { ..was, stage: :unplanned }))
  } else {
    identical(after.people.row(key), before.people.row(key))
  }
}

fn leave_out(
  caller: SignedIn<Text>,
  request: Request,
  name: PathName,
  id: PathName,
  _: NoBody,
) -> Response {
  database.write(request, caller, (state, _) => {
    _ = planned_wave(state, name.text)
    release(edit state, ("source", id.text), name.text)
    http.empty(204)
  })
}

fn release(edit state: State, key: Key, wave: Str) {
  person = error.found(state.people.get(key))
  if not (person.stage is :planned(theirs, _) and theirs == wave) { fail error.not_found() }
  state.people.put(key, Person { ..person, stage: :unplanned })
}

fn run(caller: SignedIn<Text>, request: Request, name: PathName, _: NoBody) -> Response {
  database.write(request, caller, (state, tx) => {
    var wave = planned_wave(state, name.text)
    require_manageable(state, name.text)
    wave.swapped = swapped_resources(state, state.people_in(name.text))
    move_all(edit state, name.text, names.alias_end(tx.now))
    wave.moved = Stamp.of(tx)
    state.waves.put(name.text, wave)
    http.json_of(200, view(state, name.text, wave))
  })
}

fn move_all(edit state: State, wave: Str, alias_end: Moment) {
  // It moves all of the wave's people, and nobody else.
  claim if succeeds {
    every key: Key {
      if (old state).is_in_wave(key, wave) {
        move_spec.has_moved(old state, state, key)
      } else {
        identical(state.people.row(key), (old state).people.row(key))
      }
    }
  }

  claim guarantees.owners_stay(old state, state), guarantees.records_stay(old state, state)
  claim if succeeds { guarantees.moves_are_recorded(old state, state) }

  // It's refused only for a difference that isn't accepted.
  claim if (old state).all_have_own_names() {
    state.has_same_owners(old state)
      and succeeds == every key: Key {
        if (old state).is_in_wave(key, wave) and (old state).people.row(key) is some(person) {
          move_spec.is_cleared(old state, person)
        }
      }
  }

  var cache = covering.Cache()
  people = state.people_in(wave)
  for at, key in people {
    invariant cache.is_true_of(state)
    invariant guarantees.owners_stay(old state, state), guarantees.records_stay(old state, state)
    invariant guarantees.moves_are_recorded(old state, state)
    invariant every other: Key {
      if people[..at].has(other) {
        move_spec.has_moved(old state, state, other)
      } else {
        identical(state.people.row(other), (old state).people.row(other))
      }
    }

    invariant if (old state).all_have_own_names() {
      state.has_same_owners(old state) and every other in people[..at] {
        (old state).people.row(other) is some(person) and move_spec.is_cleared(old state, person)
      }
    }

    prove not people[..at].has(key)

    // Earlier moves make no difference to whether this one is cleared.
    prove (old state).is_in_wave(key, wave)
      and (old state).people.row(key) is some(person)
      and identical(state.people.row(key), some(person))
      and move_spec.is_cleared(state, person) == move_spec.is_cleared(old state, person)

    spec earlier = state
    record = moves.move_across(edit state, edit cache, key, alias_end)
    spec moved = state
    records.save(edit state, wave, key.1, record)
    proof move_spec.stays_moved(earlier, moved, old state, state, key)
    prove every other in people[..at] { move_spec.has_moved(old state, state, other) } by {
      move_spec.stays_moved(old state, earlier, old state, state, other)
    }
  }
}

// The source's resources that these people hold, and that have an equivalent.
fn swapped_resources(state: State, people: [Key]) -> Set<Label> {
  var groups = Set<Label>(), resources = Set<Label>()
  for (_, person) in state.people.get_all(people) {
    groups.extend(person.loaded.groups)
    for grant in person.loaded.grants { resources.add(grant.name) }
  }

  for group in groups { resources.extend(state.group(:source, group).grants) }
  resources.filter(name => state.equivalences.has(name))
}

// The wave stays as a record, and its people are free to join another.
fn roll_back(caller: SignedIn<Text>, request: Request, name: PathName, _: NoBody) -> Response {
  database.write(request, caller, (state, tx) => {
    var wave = error.found(state.waves.get(name.text))
    if wave.status() != :moved {
      fail refusals.conflict(
        "wave_not_moved",
        `The wave {wave} hasn't run, or is already rolled back.`,
        [("wave", name.text)],
      )
    }

    move_all_back(edit state, name.text, names.alias_end(tx.now))
    wave.rolled_back = Stamp.of(tx)
    state.waves.put(name.text, wave)
    http.json_of(200, view(state, name.text, wave))
  })
}

fn move_all_back(edit state: State, wave: Str, alias_end: Moment) {
  // It's refused if someone would return to a retired group, and for nothing else.
  claim if succeeds { can_return(old state, wave) }
  claim if (old state).all_have_own_names() {
    state.has_same_owners(old state) and succeeds == can_return(old state, wave)
  }

  claim if succeeds { is_emptied(old state, state, wave) }
  claim guarantees.owners_stay(old state, state)

  people = state.people_in(wave)
  for at, key in people {
    invariant every other: Key {
      is_released_if(people[..at].has(other), old state, state, other)
    }

    invariant guarantees.owners_stay(old state, state)
    invariant if (old state).all_have_own_names() { state.has_same_owners(old state) }
    invariant every other in people[..at] {
      (old state).people.row(other) is some(person)
        and guarantees.has_no_retired_group(old state, person.loaded)
    }

    prove not people[..at].has(key)
    moves.move_back(edit state, key, alias_end)
  }
}

spec fn can_return(state: State, wave: Str) -> Bool {
  every key: Key {
    if state.is_in_wave(key, wave) and state.people.row(key) is some(person) {
      guarantees.has_no_retired_group(state, person.loaded)
    }
  }
}

data MoveView is Json {
  id: Text,
  report: format.Flat<MoveReport>,
  by_pairing: List<ByPairing>?,
  blocked_by: ListedDifference?,
}

fn move_view(id: Str, take record: Record, take blocked_by: ListedDifference?) -> MoveView {
  shares = covering.by_pairing(record.covers, record.settled)
  MoveView {
    id,
    report: format.Flat(record.report),
    by_pairing: if shares.is_empty() { none } else { shares },
    blocked_by,
  }
}

data WantedUsers is http.Query { from: Text = "", limit: PageSize = 50, blocked: Bool = false }

// What each move would do now, or once the wave has run, what it did.
fn list_users(
  _: SignedIn<Text>,
  request: Request,
  name: PathName,
  wanted: WantedUsers,
) -> Page<MoveView> {
  database.read(request, state => {
    if error.found(state.waves.get(name.text)).status() != :planned {
      reports = state.reports.all().under(name.text)
      return Page.of(reports.page(wanted.from, wanted.limit, ((_, id), row) => {
        if wanted.blocked { return none }
        some(move_view(id, records.restore(state, name.text, id, row), blocked_by: none))
      }))
    }

    var previewer = Previewer { state, cache: covering.Cache() }
    people = state.people.all_with_key(it => it.wave, name.text)
    Page.of(people.page(wanted.from, wanted.limit, ((_, id), person) => {
      Preview { record, blocked_by } = previewer.preview(person)
      if wanted.blocked and blocked_by is none { return none }
      some(move_view(id, record, blocked_by))
    }))
  })
}

data Preview { record: Record, blocked_by: ListedDifference? }

// Previews moves in one state, and remembers its pairings from one person to the next. A proof
// can't follow a cache through the store's `page`, so it's this type that keeps the cache current.
type Previewer { state: read State, cache: covering.Cache }
  claim @cache.is_true_of(@state)

fn Previewer.preview(edit self, person: Person) -> Preview {
  claim identical(@state, old @state)

  // What the administrator is shown is every difference that the move would make, and no other.
  claim if person.stage is :planned(_, decided) {
    every resource: Resource {
      had = access.reaches(@state, person.loaded, resource)
      has = move_spec.would_reach(@state, person.loaded, decided, resource)
      result.record.report.gains.has(resource) == (has and not had)
        and result.record.report.losses.has(resource) == (had and not has)
    }
  }

  claim (result.blocked_by is none) == move_spec.is_cleared(@state, person)

  :planned(_, decision) = person.stage else panic("someone in a planned wave has moved")
  outlook = outlooks.outlook(@state, edit @cache, person, decision)
  unaccepted = outlook.outcome.unaccepted.listed()
  prove if unaccepted.gains.first() is some(gain) { outlook.outcome.unaccepted.gains.has(gain) }
  prove if unaccepted.losses.first() is some(loss) { outlook.outcome.unaccepted.losses.has(loss) }

  Preview {
    record: outlook.record(person, decision),
    blocked_by: if unaccepted.is_empty() { none } else { unaccepted },
  }
}
