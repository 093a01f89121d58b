// These break each rule on purpose. The routes never do, so nothing else would notice a rule that
// had been weakened.
import server/saved_state
import ./state { Name, Person }
import ./terms { Company }

const ann: Key = ("source", "1")
const bo: Key = ("source", "2")

fn named(company: Company, username: Str) -> Account {
  Account { company, username, groups: [], grants: [] }
}

fn with_ann() -> State {
  var state = State {}
  state.people.insert(ann, Person { loaded: named(:source, "ann") })
  state.names.insert(("source", "ann"), Name { owner: ann })
  state
}

// The name of the rule that refuses this edit, or "" if none does.
fn broken_by(before: State, make_edit: fn(edit State)) -> Text {
  var after = copy before, tx = saved_state.fake_tx("ada", Moment.epoch())
  make_edit(edit after)
  saved_state.run_rules(before, after, edit tx)
  tx.broken_rule.map(broken => "{broken.text()}") else ""
}

test "a name is never given to someone else" {
  rule = "a name is never given to someone else"
  expect broken_by(with_ann(), state => state.names.put(("source", "ann"), Name { owner: bo }))
    == rule
  expect broken_by(with_ann(), state => state.names.remove(("source", "ann"))) == rule
  expect broken_by(with_ann(), state => state.names.put(("target", "ann"), Name { owner: bo }))
    == ""
}

test "a person only takes a name that's theirs" {
  person = Person { loaded: named(:source, each("ann", "unrecorded")) }
  expect broken_by(with_ann(), state => state.people.put(bo, person))
    == "a person only takes a name that's theirs"
}
