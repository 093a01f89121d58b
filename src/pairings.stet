// The target group that each source group's members join when they move. A pairing changes nobody's
// access by itself, and accepts no difference.
import error
import json { Json }
import server/http { Request, Response, SignedIn }
import server/verbs { Verbs }
import ./loading { require_group }
import ./pages { Page, Wanted }
import ./path_names { PathName }
import ./state { database, Pairing }
import ./terms { Label }

pub fn add_routes(edit router: http.Router<Text>) {
  router.read("GET /pairings", list)
  router.write("PUT /pairings/:source*", pair)
  router.write("DELETE /pairings/:source*", unpair)
}

data PairingView is Json { source: Text, target: Text, paired_by: Text }

fn view(source: Str, pairing: Pairing) -> PairingView {
  PairingView { source, target: pairing.target, paired_by: pairing.paired_by }
}

fn list(_: SignedIn<Text>, request: Request, wanted: Wanted) -> Page<PairingView> {
  database.read(request, state => {
    Page.of(
      state.pairings.all().page(wanted.from, wanted.limit, (source, row) => some(view(source, row)))
    )
  })
}

data Chosen is Json { target: Label }

fn pair(caller: SignedIn<Text>, request: Request, source: PathName, chosen: Chosen) -> Response {
  database.write(request, caller, (state, tx) => {
    if not state.groups.has(("source", source.text)) { fail error.not_found() }
    require_group(state, :target, chosen.target)
    pairing = Pairing { target: chosen.target, paired_by: tx.user_id }
    state.pairings.put(source.text, pairing)
    http.json_of(200, view(source.text, pairing))
  })
}

fn unpair(caller: SignedIn<Text>, request: Request, source: PathName) -> Response {
  database.write(request, caller, (state, _) => {
    if not state.pairings.has(source.text) { fail error.not_found() }
    state.pairings.remove(source.text)
    http.empty(204)
  })
}
