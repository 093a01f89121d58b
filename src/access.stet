// What an account can reach. Two equivalent resources count as one, which goes by the target's
// name.
import json { Json }
import ./state { Account, State }
import ./terms { Company, in_order, Resource }

// The meaning of "their set of resources", for claims.
pub spec fn reaches(state: State, account: Account, resource: Resource) -> Bool {
  holds(state, account, resource)
    or any group in account.groups { gives(state, account.company, group, resource) }
}

pub spec fn holds(state: State, account: Account, resource: Resource) -> Bool {
  any grant in account.grants { counts_as(state, grant.company, grant.name, resource) }
}

pub spec fn gives(state: State, company: Company, group: Str, resource: Resource) -> Bool {
  state.groups.row((company.name, group)) is some(row)
    and any name in row.grants { counts_as(state, company, name, resource) }
}

pub spec fn counts_as(state: State, company: Company, name: Str, resource: Resource) -> Bool {
  if company == :source and state.equivalences.row(name) is some(equivalence) {
    resource.company == :target and resource.name == equivalence.target
  } else {
    resource.company == company and resource.name == name
  }
}

pub fn resources_of(state: State, account: Account) -> Set<Resource> {
  claim every resource: Resource { result.has(resource) == reaches(state, account, resource) }

  var resources = held_directly(state, account)
  for at, name in account.groups {
    invariant every resource: Resource {
      resources.has(resource)
        == (holds(state, account, resource)
          or any group in account.groups[..at] { gives(state, account.company, group, resource) })
    }

    resources.add_all(granted_by(state, account.company, name))
  }

  resources
}

pub fn held_directly(state: State, account: Account) -> Set<Resource> {
  claim every resource: Resource { result.has(resource) == holds(state, account, resource) }

  Set.of(account.grants.map(resource => merged(state, resource)))
}

pub fn granted_by(state: State, company: Company, group: Str) -> Set<Resource> {
  claim every resource: Resource {
    result.has(resource) == gives(state, company, group, resource)
  }

  Set.of(state.group(company, group).grants.map(name => merged(state, Resource { company, name })))
}

// What a resource counts as.
pub fn merged(state: State, resource: Resource) -> Resource {
  if resource.company == :source and state.equivalences.get(resource.name) is some(equivalence) {
    return Resource { company: :target, name: equivalence.target }
  }

  resource
}

// What a resource goes by now, given what an earlier decision called it.
pub fn current_name(state: State, named: Resource) -> Resource {
  if named.company == :target and state.withdrawn.get(named.name) is some(name) {
    return merged(state, Resource { company: :source, name })
  }

  merged(state, named)
}

pub data Difference { gains: Set<Resource>, losses: Set<Resource> }

pub fn difference(had: Set<Resource>, has: Set<Resource>) -> Difference {
  Difference { gains: has.difference(had), losses: had.difference(has) }
}

// A difference as a reply shows it, in order.
pub data ListedDifference is Json { gains: List<Resource>, losses: List<Resource> }

pub fn Difference.listed(self) -> ListedDifference {
  ListedDifference { gains: in_order(@gains), losses: in_order(@losses) }
}

pub fn ListedDifference.is_empty(self) -> Bool { @gains.is_empty() and @losses.is_empty() }

// Whether it fits a pairing of these two groups as a gain, or as a loss.
pub spec fn is_gain(state: State, source: Str, target: Str, resource: Resource) -> Bool {
  gives(state, :target, target, resource) and not gives(state, :source, source, resource)
}

pub spec fn is_loss(state: State, source: Str, target: Str, resource: Resource) -> Bool {
  gives(state, :source, source, resource) and not gives(state, :target, target, resource)
}

// What the target group grants and the source group doesn't, and the other way around.
pub fn between_groups(state: State, source: Str, target: Str) -> Difference {
  claim every resource: Resource {
    result.gains.has(resource) == is_gain(state, source, target, resource)
      and result.losses.has(resource) == is_loss(state, source, target, resource)
  }

  difference(granted_by(state, :source, source), granted_by(state, :target, target))
}
