// Loading a company's directory. A large one comes in several batches, and a later batch replaces
// what it names again.
import error
import json { Json }
import server/http { Request, Response, SignedIn }
import server/verbs { Verbs }
import ./state { database, Group, State }
import ./terms { Company, Label, tidy }

pub fn add_routes(edit router: http.Router<Text>) {
  router.write("POST /directories/:company", load_batch)
}

type Grants = List<Label> where it.size <= 1_000, "may have at most 1,000 resources"

data GroupEntry { name: Label, grants: Grants }

type GroupEntries = List<GroupEntry> where it.size <= 2_000, "may have at most 2,000 groups"

data Batch is Json { groups: GroupEntries = [] }

// How many the company has now.
data Totals is Json { groups: Int }

fn load_batch(
  caller: SignedIn<Text>,
  request: Request,
  company: Company,
  batch: Batch,
) -> Response {
  if Set.of(batch.groups.map(group => group.name)).size != batch.groups.size {
    fail error.bad_request("A group is listed twice.", code: "listed_twice")
  }

  database.write(request, caller, (state, _) => {
    for group in batch.groups { load_group(edit state, company, group) }
    http.json_of(200, Totals { groups: state.groups.count_under(company.name) })
  })
}

fn load_group(edit state: State, company: Company, entry: GroupEntry) {
  state.groups.put((company.name, entry.name), Group { grants: tidy(entry.grants) })
}
