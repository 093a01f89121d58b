// The stored data. Rows are kept in memory, and each change is synced to disk before its reply.
import server/saved_state
import server/store
import ./terms { Label }

// A company's name, and then a label that's unique in that company.
pub type Key = (Text, Text)

// A group only grants resources of its own company.
pub data Group { grants: List<Label> }

pub type State { pub groups: store.Table<Key, Group> = store.Table() }

pub State is store.Tables

pub State is saved_state.Stored {
  fn rules(_before: State, _after: State, edit _tx: saved_state.Tx) {}
}

pub const database = saved_state.Database<State>.new()
