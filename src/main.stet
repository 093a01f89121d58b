// A service that merges one company's directory into another's. NOTES.md lists the rules that must
// always hold, and README.md says what checks each of them.
import cores
import settings
import system
import server/auth
import server/config
import server/http
import server/saved_state
import ./batches
import ./bodies { NoBody }
import ./clashes
import ./decisions
import ./directories
import ./equivalences
import ./loading
import ./names
import ./pairings
import ./previews
import ./proposals
import ./refusals
import ./reservations
import ./retirement
import ./runs
import ./state { database, State }
import ./waves

// No write ignores a body. It either takes one of these, or has refused any but an empty one.
claim before saved_state.Database<State>.write(_, _, _, _) inside http.run_route {
  http.has_read<NoBody> called
    or http.has_read<batches.Batch> called
    or http.has_read<equivalences.NewEquivalences> called
    or http.has_read<pairings.NewPairing> called
    or http.has_read<reservations.NewName> called
    or http.has_read<waves.NewWave> called
    or http.has_read<decisions.NewDecisions> called
}

fn add_routes(edit router: http.Router<Text>) {
  // Rule 6. Only an administrator can sign in.
  claim before http.Router.adds(_, route, _) {
    route.entry is :credential or route.text == "GET /healthz"
  }

  // A batch or a wave is one change to the store, and a large one needs more than the usual second.
  router.with(
    http.Options { cpu: 60s, time_limit: 2m, memory: 4 << 30 },
    group => add_administrators_routes(edit group),
  )
  router.health("/healthz", () => true)
}

fn add_administrators_routes(edit router: http.Router<Text>) {
  loading.add_routes(edit router)
  directories.add_routes(edit router)
  names.add_routes(edit router)
  equivalences.add_routes(edit router)
  pairings.add_routes(edit router)
  proposals.add_routes(edit router)
  clashes.add_routes(edit router)
  reservations.add_routes(edit router)
  waves.add_routes(edit router)
  previews.add_routes(edit router)
  decisions.add_routes(edit router)
  runs.add_routes(edit router)
  retirement.add_routes(edit router)
}

fn main() {
  system.private_file_modes()  // so that this machine's other users can't read what it saves
  host = settings.host("HOST") else "127.0.0.1"
  port = settings.port("PORT") else 8080
  administrators = config.tokens_from_env("ADMIN_TOKENS")
  alias_policy = names.alias_policy_from_env()
  http_config = http.Config {
    max_body: 2 << 20,
    // The log says which administrator made each write, and to what.
    logged_params: ["company", "origin", "id", "name", "source"],
  }

  // The limits on a batch and a wave bound each change. The heaviest wave saves hundreds of MB.
  store_options = saved_state.Options { max_change_bytes: system.no_limit }

  // Check the settings first, since opening the data may upgrade it, and that can't be undone.
  http_config.validate(host)
  with saved_state.Store = database.open(store_options),
      settings.Given = settings.give(alias_policy) {
    cores.each(config.core_count(port), _ => {
      http.serve(
        host,
        port,
        http_config,
        request => auth.by_token(request.bearer(), administrators),
        refusals.respond,
        add_routes,
        store: database.upkeep(),
      )
    })
  }
}
