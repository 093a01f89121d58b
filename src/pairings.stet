// The target group that each source group's members join when they move, and what an administrator
// has decided about the difference between the two. A pairing changes nobody's access by itself.
import error
import json { Json }
import server/http { Request, Response, SignedIn }
import server/verbs { Verbs }
import ./access { Difference, ListedDifference }
import ./bodies { NoBody }
import ./directories
import ./pages { Page, PageSize }
import ./path_names { PathName }
import ./refusals
import ./state { database, Pairing, State }
import ./terms { in_order, Label, Resource }

pub fn add_routes(edit router: http.Router<Text>) {
  router.read("GET /pairings", list)
  router.write("PUT /pairings/:source*", pair)
  router.write("DELETE /pairings/:source*", unpair)
}

data PairingView is Json {
  source: Text,
  target: Text,
  paired_by: Text,
  accept_gains: List<Resource>,
  accept_losses: List<Resource>,
  keep: List<Resource>,
  undecided: ListedDifference,
}

fn view(state: State, source: Str, pairing: Pairing) -> PairingView {
  // What's undecided is every difference between the two groups that has no decision, and no other.
  claim every resource: Resource {
    result.undecided.gains.has(resource)
        == (access.is_gain(state, source, pairing.target, resource)
          and not pairing.accepted_gains.has(resource))
      and result.undecided.losses.has(resource)
        == (access.is_loss(state, source, pairing.target, resource)
          and not pairing.keeps_or_gives_up(resource))
  }

  fitting = access.between_groups(state, source, pairing.target)
  undecided = Difference {
    gains: fitting.gains.difference(pairing.accepted_gains),
    losses: fitting.losses.difference(pairing.kept_or_given_up()),
  }

  PairingView {
    source,
    target: pairing.target,
    paired_by: pairing.paired_by,
    accept_gains: in_order(pairing.accepted_gains),
    accept_losses: in_order(pairing.accepted_losses),
    keep: in_order(pairing.kept),
    undecided: undecided.listed(),
  }
}

data Wanted is http.Query { from: Text = "", limit: PageSize = 50, undecided: Bool = false }

fn list(_: SignedIn<Text>, request: Request, wanted: Wanted) -> Page<PairingView> {
  database.read(request, state => {
    Page.of(state.pairings.all().page(wanted.from, wanted.limit, (source, pairing) => {
      shown = view(state, source, pairing)
      if wanted.undecided and shown.undecided.is_empty() { none } else { some(shown) }
    }))
  })
}

pub data NewPairing is Json {
  target: Label,
  accept_gains: List<Resource> = [],
  accept_losses: List<Resource> = [],
  keep: List<Resource> = [],
}

fn pair(caller: SignedIn<Text>, request: Request, source: PathName, new: NewPairing) -> Response {
  database.write(request, caller, (state, tx) => {
    pairing = save_pairing(edit state, source.text, new, tx.user_id)
    http.json_of(200, view(state, source.text, pairing))
  })
}

// Replaces any earlier pairing of this group, and all of its decision.
fn save_pairing(edit state: State, source: Str, new: NewPairing, administrator: Str) -> Pairing {
  // The pairing gets just what was sent, and nothing else changes.
  claim identical(state, State { ..old state, pairings: state.pairings })
  claim state.pairings.differs_only_at((old state).pairings, source)
  claim if succeeds {
    identical(state.pairings.row(source), some(result))
      and result.target == new.target
      and every resource: Resource {
        result.accepted_gains.has(resource) == new.accept_gains.has(resource)
          and result.accepted_losses.has(resource) == new.accept_losses.has(resource)
          and result.kept.has(resource) == new.keep.has(resource)
      }
  }

  claim if succeeds {
    every resource: Resource { applies(state, source, result, resource) }
  }

  if not state.groups.has(("source", source)) { fail error.not_found() }
  directories.require_group(state, :target, new.target)
  pairing = Pairing.of(new.target, administrator, new.accept_gains, new.accept_losses, new.keep)

  require_relevant(state, source, pairing)
  state.pairings.put(source, pairing)
  pairing
}

spec fn applies(state: State, source: Str, pairing: Pairing, resource: Resource) -> Bool {
  fits_loss = access.is_loss(state, source, pairing.target, resource)
  (if pairing.accepted_gains.has(resource) {
    access.is_gain(state, source, pairing.target, resource)
  })
    and (if pairing.accepted_losses.has(resource) { fits_loss and not pairing.kept.has(resource) })
    and (if pairing.kept.has(resource) { fits_loss })
}

// Nothing can be accepted in advance, and a misspelled name doesn't pass unnoticed.
fn require_relevant(state: State, source: Str, pairing: Pairing) {
  // It's refused just if an item doesn't fit, or is in two lists.
  claim succeeds == every resource: Resource { applies(state, source, pairing, resource) }

  fitting = access.between_groups(state, source, pairing.target)
  strays = pairing.accepted_gains.difference(fitting.gains)
    .union(pairing.accepted_losses.difference(fitting.losses))
    .union(pairing.kept.difference(fitting.losses))
    .union(pairing.kept.intersection(pairing.accepted_losses))

  prove every resource: Resource {
    (if pairing.accepted_gains.has(resource) and not fitting.gains.has(resource) {
      strays.has(resource)
    })
  }

  prove every resource: Resource {
    (if pairing.accepted_losses.has(resource) and not fitting.losses.has(resource) {
      strays.has(resource)
    })
  }

  prove every resource: Resource {
    (if pairing.kept.has(resource) and not fitting.losses.has(resource) { strays.has(resource) })
  }

  prove every resource: Resource {
    (if pairing.kept.has(resource) and pairing.accepted_losses.has(resource) {
      strays.has(resource)
    })
  }

  prove every resource: Resource {
    strays.has(resource) == not applies(state, source, pairing, resource)
  }

  if in_order(strays).first() is some(resource) {
    prove strays.has(resource)
    fail refusals.conflict(
      "does_not_apply",
      `The decision about {item} doesn't apply to the pairing of {group}.`,
      [("group", source), ("item", "{resource}")],
    )
  }
}

fn unpair(caller: SignedIn<Text>, request: Request, source: PathName, _: NoBody) -> Response {
  database.write(request, caller, (state, _) => {
    if not state.pairings.has(source.text) { fail error.not_found() }
    state.pairings.remove(source.text)
    http.empty(204)
  })
}
