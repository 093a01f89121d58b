// Running a wave, and rolling it back. Each is one change to the store, so its people move together
// or not at all.
import error
import server/http { Request, Response, SignedIn }
import server/verbs { Verbs }
import ./bodies { NoBody }
import ./covering
import ./guarantees
import ./move_spec
import ./moves
import ./names
import ./path_names { PathName }
import ./records
import ./refusals
import ./state { database, Key, Stamp, State }
import ./wave_limits
import ./waves

pub fn add_routes(edit router: http.Router<Text>) {
  router.write("POST /waves/:name*/run", run)
  router.write("POST /waves/:name*/rollback", roll_back)
}

fn run(caller: SignedIn<Text>, request: Request, name: PathName, _: NoBody) -> Response {
  database.write(request, caller, (state, tx) => {
    var wave = waves.planned_wave(state, name.text)
    wave_limits.require_manageable(state, name.text)
    wave.swapped = wave_limits.swapped_resources(state, name.text)
    move_all(edit state, name.text, names.alias_end(tx.now))
    wave.moved = Stamp.of(tx)
    state.waves.put(name.text, wave)
    http.json_of(200, waves.view(state, name.text, wave))
  })
}

fn move_all(edit state: State, wave: Str, alias_end: Moment) {
  // It moves all of the wave's people, and nobody else.
  claim if succeeds {
    every key: Key {
      if (old state).is_in_wave(key, wave) {
        move_spec.has_moved(old state, state, key)
      } else {
        identical(state.people.row(key), (old state).people.row(key))
      }
    }
  }

  claim guarantees.owners_stay(old state, state), guarantees.records_stay(old state, state)
  claim if succeeds { guarantees.moves_are_recorded(old state, state) }

  // It's refused only for a difference that isn't accepted.
  claim if (old state).all_have_own_names() {
    state.has_same_owners(old state)
      and succeeds == every key: Key {
        if (old state).is_in_wave(key, wave) and (old state).people.row(key) is some(person) {
          move_spec.is_cleared(old state, person)
        }
      }
  }

  var cache = covering.Cache()
  people = state.people_in(wave)
  for at, key in people {
    invariant cache.is_true_of(state)
    invariant guarantees.owners_stay(old state, state), guarantees.records_stay(old state, state)
    invariant guarantees.moves_are_recorded(old state, state)
    invariant every other: Key {
      if people[..at].has(other) {
        move_spec.has_moved(old state, state, other)
      } else {
        identical(state.people.row(other), (old state).people.row(other))
      }
    }

    invariant if (old state).all_have_own_names() {
      state.has_same_owners(old state) and every other in people[..at] {
        (old state).people.row(other) is some(person) and move_spec.is_cleared(old state, person)
      }
    }

    prove not people[..at].has(key)

    // Earlier moves make no difference to whether this one is cleared.
    prove (old state).is_in_wave(key, wave)
      and (old state).people.row(key) is some(person)
      and identical(state.people.row(key), some(person))
      and move_spec.is_cleared(state, person) == move_spec.is_cleared(old state, person)

    spec earlier = state
    record = moves.move_across(edit state, edit cache, key, alias_end)
    spec moved = state
    records.save(edit state, wave, key.1, record)
    proof move_spec.stays_moved(earlier, moved, old state, state, key)
    prove every other in people[..at] { move_spec.has_moved(old state, state, other) } by {
      move_spec.stays_moved(old state, earlier, old state, state, other)
    }
  }
}

// The wave stays as a record, and its people are free to join another.
fn roll_back(caller: SignedIn<Text>, request: Request, name: PathName, _: NoBody) -> Response {
  database.write(request, caller, (state, tx) => {
    var wave = error.found(state.waves.get(name.text))
    if wave.status() != :moved {
      fail refusals.conflict(
        "wave_not_moved",
        `The wave {wave} hasn't run, or is already rolled back.`,
        [("wave", name.text)],
      )
    }

    move_all_back(edit state, name.text, names.alias_end(tx.now))
    wave.rolled_back = Stamp.of(tx)
    state.waves.put(name.text, wave)
    http.json_of(200, waves.view(state, name.text, wave))
  })
}

fn move_all_back(edit state: State, wave: Str, alias_end: Moment) {
  // It's refused if someone would return to a retired group, and for nothing else.
  claim if succeeds { can_return(old state, wave) }
  claim if (old state).all_have_own_names() {
    state.has_same_owners(old state) and succeeds == can_return(old state, wave)
  }

  claim if succeeds { waves.is_emptied(old state, state, wave) }
  claim guarantees.owners_stay(old state, state)

  people = state.people_in(wave)
  for at, key in people {
    invariant every other: Key {
      waves.is_released_if(people[..at].has(other), old state, state, other)
    }

    invariant guarantees.owners_stay(old state, state)
    invariant if (old state).all_have_own_names() { state.has_same_owners(old state) }
    invariant every other in people[..at] {
      (old state).people.row(other) is some(person)
        and guarantees.has_no_retired_group(old state, person.loaded)
    }

    prove not people[..at].has(key)
    moves.move_back(edit state, key, alias_end)
  }
}

spec fn can_return(state: State, wave: Str) -> Bool {
  every key: Key {
    if state.is_in_wave(key, wave) and state.people.row(key) is some(person) {
      guarantees.has_no_retired_group(state, person.loaded)
    }
  }
}
