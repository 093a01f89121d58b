// What an administrator decides about the differences that a move would make. A decision names one
// person and exact resources, so it never covers a difference that comes up later.
import error
import json { Json }
import server/http { Request, Response, SignedIn }
import server/verbs { Verbs }
import ./access
import ./outlooks
import ./path_names { PathName }
import ./refusals
import ./state { database, Decision, Key, Person, State }
import ./terms { in_order, Label, Resource }
import ./wave_limits
import ./waves

pub fn add_routes(edit router: http.Router<Text>) {
  router.write("POST /waves/:name*/decisions", decide_all)
}

data Entry {
  user: Label,
  accept_gains: List<Resource> = [],
  accept_losses: List<Resource> = [],
  keep: List<Resource> = [],
  stay_out_of: List<Label> = [],
}

pub data NewDecisions is Json { decisions: List<Entry> }

fn decide_all(
  caller: SignedIn<Text>,
  request: Request,
  name: PathName,
  new: NewDecisions,
) -> Response {
  claim before save_decisions(_, wave, entries, _) {
    wave == name.text and entries == new.decisions
  }

  refusals.require_no_repeats(new.decisions.map(entry => Text(entry.user)))
  database.write(request, caller, (state, tx) => {
    save_decisions(edit state, name.text, new.decisions, tx.user_id)
    http.empty(204)
  })
}

fn save_decisions(edit state: State, wave: Str, entries: [Entry], administrator: Str) {
  // Each person who's listed gets just what was sent about them, and nothing else changes.
  claim identical(state, State { ..old state, people: state.people })
  claim if succeeds { are_saved(old state, state, wave, entries, administrator) }

  _ = waves.planned_wave(state, wave)
  wave_limits.require_manageable(state, wave)
  for entry in entries { save_decision(edit state, wave, entry, administrator) }
}

spec fn are_saved(
  before: State,
  after: State,
  wave: Str,
  entries: [Entry],
  administrator: Str,
) -> Bool {
  every key: Key {
    if any entry in entries { key == ("source", entry.user) } {
      before.people.row(key) is some(was)
        and was.stage is :planned(theirs, _)
        and theirs == wave
        and after.people.row(key) is some(now)
        and now.loaded == was.loaded
        and now.new_name == was.new_name
        and now.stage is :planned(same, decision)
        and same == wave
        and decision.by == administrator
        and any entry in entries { entry.user == key.1 and says_just(decision, entry) }
    } else {
      identical(after.people.row(key), before.people.row(key))
    }
  }
}

spec fn says_just(decision: Decision, entry: Entry) -> Bool {
  every resource: Resource {
    decision.accepted_gains.has(resource) == entry.accept_gains.has(resource)
      and decision.accepted_losses.has(resource) == entry.accept_losses.has(resource)
      and decision.kept.has(resource) == entry.keep.has(resource)
  }
    and every group: Label {
      decision.declined_groups.has(group) == entry.stay_out_of.has(group)
    }
}

// Replaces any earlier decision about this person.
fn save_decision(edit state: State, wave: Str, entry: Entry, administrator: Str) {
  claim if succeeds { are_saved(old state, state, wave, [entry], administrator) }

  key: Key = ("source", entry.user)
  person = state.people.get(key) else fail not_in_wave(entry.user)
  if not (person.stage is :planned(theirs, _) and theirs == wave) { fail not_in_wave(entry.user) }

  decision = Decision.of(
    administrator, entry.accept_gains, entry.accept_losses, entry.keep, entry.stay_out_of,
  )

  require_relevant(state, entry.user, person, decision)
  state.people.put(key, Person { ..person, stage: :planned(wave, decision) })
}

fn not_in_wave(id: Str) -> error.Error {
  refusals.conflict("not_in_wave", `{user} isn't in this wave.`, [("user", id)])
}

// Nothing can be accepted in advance, and a misspelled name doesn't pass unnoticed.
fn require_relevant(state: State, id: Str, person: Person, decision: Decision) {
  difference = outlooks.outcome_alone(state, person, decision).difference
  held = access.resources_of(state, person.loaded)
  offered = outlooks.partners(state, person.loaded.groups)

  strays = in_order(decision.accepted_gains.difference(difference.gains))
    + in_order(decision.accepted_losses.difference(difference.losses))
    + in_order(decision.kept.difference(held))

  stray = strays.first().map(resource => "{resource}")
    else decision.declined_groups.difference(Set.of(offered))
      .keys()
      .first()
      .map(group => Text(group))

  if stray is some(item) {
    fail refusals.conflict(
      "does_not_apply",
      `The decision about {item} doesn't apply to the move of {user}.`,
      [("user", id), ("item", item)],
    )
  }
}
