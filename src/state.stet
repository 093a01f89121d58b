// The stored data. Rows are kept in memory, and each change is synced to disk before its reply.
import server/saved_state
import server/store
import ./terms { Company, Label, Resource }

// A company's name, and then a label that's unique in that company.
pub type Key = (Text, Text)

// A group only grants resources of its own company.
pub data Group { grants: List<Label> }

// `groups` are in `company`, and `grants` are what the account holds directly.
pub data Account { company: Company, username: Text, groups: List<Label>, grants: List<Resource> }

pub data Person { loaded: Account }

// The account that they use today.
pub fn Person.account(self) -> read Account { @loaded }

pub data PersonIndexes { company: store.Index<Text>, group: store.Index<Key> }

pub PersonIndexes is store.Indexes<Key, Person> {
  fn add_keys(edit self, _key: Key, person: Person) {
    account = person.account()
    @company.add(account.company.name)
    for name in account.groups { @group.add((account.company.name, name)) }
  }
}

pub type State {
  pub groups: store.Table<Key, Group> = store.Table(),
  // By the company that they came from, and their id there.
  pub people: store.Table<Key, Person, store.InMemory, PersonIndexes> = store.Table(),
}

// For a name that's in a stored row. Groups are never removed.
pub fn State.group(self, company: Company, name: Str) -> Group {
  @groups.get((company.name, name)) else panic("a stored row names a group that doesn't exist")
}

pub fn State.member_count(self, company: Company, group: Str) -> Int {
  @people.count_by(it => it.group, (company.name, group))
}

pub State is store.Tables

pub State is saved_state.Stored {
  fn rules(_before: State, _after: State, edit _tx: saved_state.Tx) {}
}

pub const database = saved_state.Database<State>.new()
