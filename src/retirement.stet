// Which of the source's groups nobody needs any more.
import error
import json { Json }
import server/http { Request, Response, SignedIn }
import server/verbs { Verbs }
import ./bodies { NoBody }
import ./guarantees
import ./pages { Page, PageSize }
import ./path_names { PathName }
import ./refusals
import ./state { Account, database, Group, Key, Stamp, State }

pub fn add_routes(edit router: http.Router<Text>) {
  router.read("GET /old-groups", list)
  router.write("PUT /old-groups/:name*/retirement", retire)
  router.write("DELETE /old-groups/:name*/retirement", reinstate)
}

type Status = in_use | ready | retired

fn status_of(state: State, name: Str, group: Group) -> Status {
  if state.member_count(:source, name) > 0 { return :in_use }
  if group.retired is none { :ready } else { :retired }
}

data OldGroup is Json {
  name: Text,
  status: Status,
  members: Int,
  // These waves can't be rolled back while the group is retired.
  needed_to_roll_back: List<Text>,
  retired: Stamp?,
}

fn view(state: State, name: Str, group: Group) -> OldGroup {
  claim result.name == name
  claim (result.status == :ready) == (not state.has_member(:source, name) and group.retired is none)

  OldGroup {
    name,
    status: status_of(state, name, group),
    members: state.member_count(:source, name),
    needed_to_roll_back: state.waves_through(:source, name),
    retired: group.retired,
  }
}

data Wanted is http.Query { from: Text = "", limit: PageSize = 50, status: Status? = none }

fn list(_: SignedIn<Text>, request: Request, wanted: Wanted) -> Page<OldGroup> {
  database.read(request, state => {
    Page.of(
      state.groups.all().under("source").page(wanted.from, wanted.limit, ((_, name), group) => {
        if wanted.status is some(status) and status != status_of(state, name, group) { return none }
        some(view(state, name, group))
      })
    )
  })
}

fn retire(caller: SignedIn<Text>, request: Request, name: PathName, _: NoBody) -> Response {
  key: Key = ("source", name.text)
  database.write(request, caller, (state, tx) => {
    group = error.found(state.groups.get(key))
    match status_of(state, name.text, group) {
      :in_use =>
        fail refusals.conflict("group_in_use", `{group} still has members.`, [("group", name.text)])
      :ready => state.groups.put(key, Group { ..group, retired: Stamp.of(tx) })
      :retired => {}
    }

    http.empty(204)
  })
}

fn reinstate(caller: SignedIn<Text>, request: Request, name: PathName, _: NoBody) -> Response {
  key: Key = ("source", name.text)
  database.write(request, caller, (state, _) => {
    group = error.found(state.groups.get(key))
    state.groups.put(key, Group { ..group, retired: none })
    http.empty(204)
  })
}

// Call this before giving someone this account.
pub fn require_no_retired_group(state: State, account: Account) {
  claim succeeds == guarantees.has_no_retired_group(state, account)

  for name in account.groups {
    if state.is_retired(account.company, name) {
      fail refusals.conflict("group_retired", `{group} is retired. Reinstate it first.`, [
        ("group", name),
      ])
    }
  }
}
