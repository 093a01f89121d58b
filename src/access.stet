// What an account can reach.
import ./state { Account, State }
import ./terms { Label, Company, Resource }

pub fn resources_of(state: State, account: Account) -> Set<Resource> {
  var resources = Set.of(account.grants)
  for name in account.groups { resources.add_all(granted_by(state, account.company, name)) }
  resources
}

pub fn granted_by(state: State, company: Company, group: Label) -> Set<Resource> {
  Set.of(state.group(company, group).grants.map(name => Resource { company, name }))
}
