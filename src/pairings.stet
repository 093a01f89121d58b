// The target group that each source group's members join when they move, and what an administrator
// has decided about the difference between the two. A pairing changes nobody's access by itself.
import error
import json { Json }
import server/http { Request, Response, SignedIn }
import server/verbs { Verbs }
import ./access
import ./loading { require_group }
import ./pages { Page, PageSize }
import ./path_names { PathName }
import ./refusals
import ./state { database, Pairing, State }
import ./terms { in_order, Label, Resource }

pub fn add_routes(edit router: http.Router<Text>) {
  router.read("GET /pairings", list)
  router.write("PUT /pairings/:source*", pair)
  router.write("DELETE /pairings/:source*", unpair)
}

data Undecided { gains: List<Resource>, losses: List<Resource> }

data PairingView is Json {
  source: Text,
  target: Text,
  paired_by: Text,
  accept_gains: List<Resource>,
  accept_losses: List<Resource>,
  keep: List<Resource>,
  undecided: Undecided,
}

fn view(state: State, source: Str, pairing: Pairing) -> PairingView {
  fitting = access.between_groups(state, source, pairing.target)
  PairingView {
    source,
    target: pairing.target,
    paired_by: pairing.paired_by,
    accept_gains: in_order(pairing.accepted_gains),
    accept_losses: in_order(pairing.accepted_losses),
    keep: in_order(pairing.kept),
    undecided: Undecided {
      gains: in_order(fitting.gains.difference(pairing.accepted_gains)),
      losses: in_order(fitting.losses.difference(pairing.accepted_losses).difference(pairing.kept)),
    },
  }
}

data Wanted is http.Query { from: Text = "", limit: PageSize = 50, undecided: Bool = false }

fn list(_: SignedIn<Text>, request: Request, wanted: Wanted) -> Page<PairingView> {
  database.read(request, state => {
    Page.of(state.pairings.all().page(wanted.from, wanted.limit, (source, pairing) => {
      shown = view(state, source, pairing)
      is_decided = shown.undecided.gains.is_empty() and shown.undecided.losses.is_empty()
      if wanted.undecided and is_decided { none } else { some(shown) }
    }))
  })
}

data Chosen is Json {
  target: Label,
  accept_gains: List<Resource> = [],
  accept_losses: List<Resource> = [],
  keep: List<Resource> = [],
}

fn pair(caller: SignedIn<Text>, request: Request, source: PathName, chosen: Chosen) -> Response {
  database.write(request, caller, (state, tx) => {
    pairing = record(edit state, source.text, chosen, tx.user_id)
    http.json_of(200, view(state, source.text, pairing))
  })
}

// Replaces any earlier pairing of this group, and all of its decision.
fn record(edit state: State, source: Str, chosen: Chosen, administrator: Str) -> Pairing {
  if not state.groups.has(("source", source)) { fail error.not_found() }
  require_group(state, :target, chosen.target)
  pairing =
    Pairing.of(chosen.target, administrator, chosen.accept_gains, chosen.accept_losses, chosen.keep)

  require_relevant(state, source, pairing)
  state.pairings.put(source, pairing)
  pairing
}

// Nothing can be accepted in advance, and a misspelled name doesn't pass unnoticed.
fn require_relevant(state: State, source: Str, pairing: Pairing) {
  fitting = access.between_groups(state, source, pairing.target)
  strays = pairing.accepted_gains.difference(fitting.gains)
    .union(pairing.accepted_losses.difference(fitting.losses))
    .union(pairing.kept.difference(fitting.losses))
    .union(pairing.kept.intersection(pairing.accepted_losses))

  if in_order(strays).first() is some(resource) {
    fail refusals.conflict(
      "does_not_apply",
      `The decision about {item} doesn't apply to the pairing of {group}.`,
      [("group", source), ("item", "{resource}")],
    )
  }
}

fn unpair(caller: SignedIn<Text>, request: Request, source: PathName) -> Response {
  database.write(request, caller, (state, _) => {
    if not state.pairings.has(source.text) { fail error.not_found() }
    state.pairings.remove(source.text)
    http.empty(204)
  })
}
