// What a load lists.
import json { Json }
import ./state { Account }
import ./terms { Company, folded, Label, Resource, tidy, Username }

type Grants = List<Label> where it.size <= 1_000, "may have at most 1,000 resources"
type Memberships = List<Label> where it.size <= 200, "may have at most 200 groups"

pub data GroupEntry { name: Label, grants: Grants, accept_for_moved: Bool = false }
pub data UserEntry { id: Label, username: Username, groups: Memberships = [], grants: Grants = [] }

type GroupEntries = List<GroupEntry> where it.size <= 2_000, "may have at most 2,000 groups"
type UserEntries = List<UserEntry> where it.size <= 2_000, "may have at most 2,000 users"

pub data Batch is Json { groups: GroupEntries = [], users: UserEntries = [] }

pub fn UserEntry.account(self, company: Company) -> Account {
  claim is_as_listed(result, company, self)

  Account {
    company,
    username: folded(@username),
    groups: tidy(@groups),
    grants: tidy(@grants).map(name => Resource { company, name }),
  }
}

// Whether the account has just the name, groups and direct grants that the entry lists.
pub spec fn is_as_listed(account: Account, company: Company, entry: UserEntry) -> Bool {
  account.company == company
    and account.username == folded(entry.username)
    and every name: Label { account.groups.has(name) == entry.groups.has(name) }
    and every grant: Resource {
      account.grants.has(grant) == (grant.company == company and entry.grants.has(grant.name))
    }
}
