// Looking at the two directories.
import error
import json { Json }
import server/http { Request, SignedIn }
import server/verbs { Verbs }
import ./access
import ./pages { Page, Wanted }
import ./path_names { PathName }
import ./refusals
import ./state { database, Key, Person, State }
import ./terms { Company, Label, Resource, in_order }

pub fn add_routes(edit router: http.Router<Text>) {
  router.read("GET /directories/:company/groups", list_groups)
  router.read("GET /directories/:company/users", list_users)
  router.read("GET /users/:origin/:id*", show_user)
}

data GroupView is Json { name: Text, grants: List<Label>, members: Int }

// A person is known for good by the company that they came from, and their id there.
pub data UserView is Json {
  origin: Text,
  id: Text,
  company: Company,
  username: Text,
  new_name: Text?,
  wave: Text?,
  groups: List<Label>,
  grants: List<Resource>,
  resources: List<Resource>? = none,  // All that they can reach. It's left out of lists.
  // Those of a moved person's resources that their old account doesn't give. It's left out of lists
  // too.
  not_in_source: List<Resource>? = none,
}

pub fn user_view(key: Key, person: Person) -> UserView {
  account = person.account()
  UserView {
    origin: key.0,
    id: key.1,
    company: account.company,
    username: account.username,
    new_name: person.new_name,
    wave: person.wave(),
    groups: account.groups,
    grants: account.grants,
  }
}

fn list_groups(
  _: SignedIn<Text>,
  request: Request,
  company: Company,
  wanted: Wanted,
) -> Page<GroupView> {
  database.read(request, state => {
    groups = state.groups.all().under(company.name)
    Page.of(groups.page(wanted.from, wanted.limit, ((_, name), group) => {
      some(GroupView { name, grants: group.grants, members: state.member_count(company, name) })
    }))
  })
}

fn list_users(
  _: SignedIn<Text>,
  request: Request,
  company: Company,
  wanted: Wanted,
) -> Page<UserView> {
  database.read(request, state => {
    people = state.people.all_with_key(it => it.company, company.name)
    Page.of(people.page(wanted.from, wanted.limit, (key, person) => some(user_view(key, person))))
  })
}

fn show_user(_: SignedIn<Text>, request: Request, origin: Company, id: PathName) -> UserView {
  key: Key = (origin.name, id.text)
  database.read(request, state => full_view(state, key, error.found(state.people.get(key))))
}

fn full_view(state: State, key: Key, person: Person) -> UserView {
  claim (result.not_in_source is not none) == (person.stage is :moved(_, _))
  claim if result.not_in_source is some(listed) and person.stage is :moved(_, account) {
    every resource: Resource {
      listed.has(resource)
        == (access.reaches(state, account, resource)
          and not access.reaches(state, person.loaded, resource))
    }
  }

  resources = access.resources_of(state, person.account())
  var view = UserView { ..user_view(key, person), resources: in_order(resources) }
  if person.stage is :moved(_, _) {
    view.not_in_source = in_order(resources.difference(access.resources_of(state, person.loaded)))
  }

  view
}

pub fn require_group(state: State, company: Company, name: Str) {
  if not state.groups.has((company.name, name)) {
    about: List<(Text, Text)> = [("company", company.name), ("group", name)]
    fail refusals.conflict("unknown_group", `The {company} company has no group {group}.`, about)
  }
}
