// What an account can reach. Two equivalent resources count as one, which goes by the target's
// name.
import ./state { Account, State }
import ./terms { Company, Resource }

pub fn resources_of(state: State, account: Account) -> Set<Resource> {
  var resources = held_directly(state, account)
  for name in account.groups { resources.add_all(granted_by(state, account.company, name)) }
  resources
}

pub fn held_directly(state: State, account: Account) -> Set<Resource> {
  Set.of(account.grants.map(resource => merged(state, resource)))
}

pub fn granted_by(state: State, company: Company, group: Str) -> Set<Resource> {
  Set.of(state.group(company, group).grants.map(name => merged(state, Resource { company, name })))
}

// What a resource counts as.
pub fn merged(state: State, resource: Resource) -> Resource {
  if resource.company == :source and state.equivalences.get(resource.name) is some(equivalence) {
    return Resource { company: :target, name: equivalence.target }
  }

  resource
}

pub data Difference { gains: Set<Resource>, losses: Set<Resource> }

pub fn difference(had: Set<Resource>, has: Set<Resource>) -> Difference {
  Difference { gains: has.difference(had), losses: had.difference(has) }
}
