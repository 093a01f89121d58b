// What each of a wave's moves would do now, or once the wave has run, what it did.
import error
import format
import json { Json }
import server/http { Request, SignedIn }
import server/verbs { Verbs }
import ./access { ListedDifference }
import ./covering { ByPairing }
import ./move_spec
import ./outlooks
import ./pages { Page, PageSize }
import ./path_names { PathName }
import ./records { Record }
import ./state { database, MoveReport, Person, State }
import ./terms { Resource }

pub fn add_routes(edit router: http.Router<Text>) {
  router.read("GET /waves/:name*/users", list_users)
}

data MoveView is Json {
  id: Text,
  report: format.Flat<MoveReport>,
  by_pairing: List<ByPairing>?,
  blocked_by: ListedDifference?,
}

fn move_view(id: Str, take record: Record, take blocked_by: ListedDifference?) -> MoveView {
  shares = covering.by_pairing(record.covers, record.settled)
  MoveView {
    id,
    report: format.Flat(record.report),
    by_pairing: if shares.is_empty() { none } else { shares },
    blocked_by,
  }
}

data WantedUsers is http.Query { from: Text = "", limit: PageSize = 50, blocked: Bool = false }

fn list_users(
  _: SignedIn<Text>,
  request: Request,
  name: PathName,
  wanted: WantedUsers,
) -> Page<MoveView> {
  database.read(request, state => {
    if error.found(state.waves.get(name.text)).status() != :planned {
      reports = state.reports.all().under(name.text)
      return Page.of(reports.page(wanted.from, wanted.limit, ((_, id), row) => {
        if wanted.blocked { return none }
        some(move_view(id, records.restore(state, name.text, id, row), blocked_by: none))
      }))
    }

    var previewer = Previewer { state, cache: covering.Cache() }
    people = state.people.all_with_key(it => it.wave, name.text)
    Page.of(people.page(wanted.from, wanted.limit, ((_, id), person) => {
      Preview { record, blocked_by } = previewer.preview(person)
      if wanted.blocked and blocked_by is none { return none }
      some(move_view(id, record, blocked_by))
    }))
  })
}

data Preview { record: Record, blocked_by: ListedDifference? }

// Previews moves in one state, and remembers its pairings from one person to the next. A proof
// can't follow a cache through the store's `page`, so it's this type that keeps the cache current.
type Previewer { state: read State, cache: covering.Cache }
  claim @cache.is_true_of(@state)

fn Previewer.preview(edit self, person: Person) -> Preview {
  claim identical(@state, old @state)

  // What the administrator is shown is every difference that the move would make, and no other.
  claim if person.stage is :planned(_, decided) {
    every resource: Resource {
      had = access.reaches(@state, person.loaded, resource)
      has = move_spec.would_reach(@state, person.loaded, decided, resource)
      result.record.report.gains.has(resource) == (has and not had)
        and result.record.report.losses.has(resource) == (had and not has)
    }
  }

  claim (result.blocked_by is none) == move_spec.is_cleared(@state, person)

  :planned(_, decision) = person.stage else panic("someone in a planned wave has moved")
  outlook = outlooks.outlook(@state, edit @cache, person, decision)
  unaccepted = outlook.outcome.unaccepted.listed()
  prove if unaccepted.gains.first() is some(gain) { outlook.outcome.unaccepted.gains.has(gain) }
  prove if unaccepted.losses.first() is some(loss) { outlook.outcome.unaccepted.losses.has(loss) }

  Preview {
    record: outlook.record(person, decision),
    blocked_by: if unaccepted.is_empty() { none } else { unaccepted },
  }
}
