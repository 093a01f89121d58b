// What an administrator decides about the differences that a move would make. A decision names one
// person and exact resources, so it never covers a difference that comes up later.
import error
import json { Json }
import server/http { Request, Response, SignedIn, WithSlashes }
import server/verbs { Verbs }
import ./access
import ./moves
import ./refusals
import ./state { database, Decision, Key, Person, State }
import ./terms { in_order, Label, Resource }
import ./waves

pub fn add_routes(edit router: http.Router<Text>) {
  router.write("POST /waves/:name*/decisions", decide_all)
}

data Entry {
  user: Label,
  accept_gains: List<Resource> = [],
  accept_losses: List<Resource> = [],
  keep: List<Resource> = [],
  stay_out_of: List<Label> = [],
}

data Decided is Json { decisions: List<Entry> }

fn decide_all(
  caller: SignedIn<Text>,
  request: Request,
  name: WithSlashes,
  decided: Decided,
) -> Response {
  refusals.require_no_repeats(decided.decisions.map(entry => Text(entry.user)))
  database.write(request, caller, (state, tx) => {
    _ = waves.planned_wave(state, name.text)
    waves.require_manageable(state, name.text)
    for entry in decided.decisions { decide(edit state, name.text, entry, tx.user_id) }
    http.empty(204)
  })
}

// Replaces any earlier decision about this person.
fn decide(edit state: State, wave: Str, entry: Entry, administrator: Str) {
  key: Key = ("source", entry.user)
  person = state.people.get(key) else fail not_in_wave(entry.user)
  if not (person.stage is :planned(theirs, _) and theirs == wave) { fail not_in_wave(entry.user) }

  decision = Decision {
    by: administrator,
    accepted_gains: Set.of(entry.accept_gains),
    accepted_losses: Set.of(entry.accept_losses),
    kept: Set.of(entry.keep),
    declined_groups: Set.of(entry.stay_out_of),
  }

  require_relevant(state, entry.user, person, decision)
  state.people.put(key, Person { ..person, stage: :planned(wave, decision) })
}

fn not_in_wave(id: Str) -> error.Error {
  refusals.conflict("not_in_wave", `{user} isn't in this wave.`, [("user", id)])
}

// Nothing can be accepted in advance, and a misspelled name doesn't pass unnoticed.
fn require_relevant(state: State, id: Str, person: Person, decision: Decision) {
  difference = moves.outlook(state, person, decision).difference
  held = access.resources_of(state, person.loaded)
  offered = moves.partners(state, person.loaded.groups)

  strays = in_order(decision.accepted_gains.difference(difference.gains))
    + in_order(decision.accepted_losses.difference(difference.losses))
    + in_order(decision.kept.difference(held))

  stray = strays.first().map(resource => "{resource}")
    else decision.declined_groups.difference(Set.of(offered))
      .keys()
      .first()
      .map(group => Text(group))

  if stray is some(item) {
    fail refusals.conflict(
      "does_not_apply",
      `The decision about {item} doesn't apply to the move of {user}.`,
      [("user", id), ("item", item)],
    )
  }
}
