// These break each rule on purpose. The routes never do, so nothing else would notice a rule that
// had been weakened.
import server/saved_state
import ./state { Decision, Equivalence, Group, MoveReport, Name, Pairing, Stamp }

const ann: Key = ("source", "1")
const bo: Key = ("source", "2")

fn named(company: Company, username: Str) -> Account {
  Account { company, username, groups: [], grants: [] }
}

fn with_ann() -> State {
  var state = State {}
  state.people.insert(ann, Person { loaded: named(:source, "ann") })
  state.names.insert(("source", "ann"), Name { owner: ann })
  state
}

// The name of the rule that refuses this edit, or "" if none does.
fn broken_by(before: State, make_edit: fn(edit State)) -> Text {
  var after = copy before, tx = saved_state.fake_tx("ada", Moment.epoch())
  make_edit(edit after)
  saved_state.run_rules(before, after, edit tx)
  tx.broken_rule.map(broken => "{broken.text()}") else ""
}

test "a name is never given to someone else" {
  rule = "a name is never given to someone else"
  expect broken_by(with_ann(), state => state.names.put(("source", "ann"), Name { owner: bo }))
    == rule
  expect broken_by(with_ann(), state => state.names.remove(("source", "ann"))) == rule
  expect broken_by(with_ann(), state => state.names.put(("target", "ann"), Name { owner: bo }))
    == ""
}

fn reserve_for_ann(edit state: State, name: Text?) {
  expect state.people.update(ann, person => { person.new_name = name })
}

// The target's ann is reserved for her, and its annie was before that.
fn with_reservation() -> State {
  var state = with_ann()
  for name in ["annie", "ann"] { state.names.insert(("target", name), Name { owner: ann }) }
  reserve_for_ann(edit state, "ann")
  state
}

fn give_back(edit state: State, name: Key) {
  reserve_for_ann(edit state, none)
  state.names.remove(name)
}

test "a name is only freed by giving back a reservation that was never used" {
  rule = "a name is never given to someone else"
  reserved: Key = ("target", "ann")
  var before = with_reservation()
  expect broken_by(before, state => give_back(edit state, reserved)) == ""
  expect broken_by(before, state => give_back(edit state, ("target", "annie"))) == rule
  expect broken_by(before, state => give_back(edit state, ("source", "ann"))) == rule

  // It doesn't go straight to someone else, or go when she does or when she chooses another.
  expect broken_by(before, state => {
    give_back(edit state, reserved)
    match each(0..4) {
      0 => state.names.insert(reserved, Name { owner: bo })
      1 => state.people.remove(ann)
      2 => reserve_for_ann(edit state, "annie")
      else => reserve_for_ann(edit state, "ann")
    }
  }) == rule

  record_move(edit before, "ann")
  expect broken_by(before, state => give_back(edit state, reserved)) == rule
}

fn record_move(edit state: State, new_name: Str) {
  state.reports.insert(("first", "1"), MoveReport {
    old_name: "ann",
    new_name,
    groups: [],
    grants: [],
    gains: [],
    losses: [],
    decided_by: none,
  })
}

test "a replaced name is only freed if its owner is here, and has never moved under it" {
  rule = "a name is never given to someone else"
  replaced: Key = ("target", "annie")
  var before = with_reservation()
  expect broken_by(before, state => state.names.remove(replaced)) == ""
  expect broken_by(before, state => state.names.put(replaced, Name { owner: bo })) == rule

  if each(true, false) { record_move(edit before, "annie") } else { before.people.remove(ann) }
  expect broken_by(before, state => state.names.remove(replaced)) == rule
}

test "a person only takes a name that's theirs" {
  person = Person { loaded: named(:source, each("ann", "unrecorded")) }
  expect broken_by(with_ann(), state => state.people.put(bo, person))
    == "a person only takes a name that's theirs"
}

test "a new name has at most 200 bytes" {
  size = each(200, 201)
  key: Key = ("target", "a".repeat(size))
  expect broken_by(with_ann(), state => state.names.put(key, Name { owner: ann }))
    == if size == 200 { "" } else { "a new name has at most 200 bytes" }
}

test "someone who comes back has no alias" {
  var state = with_ann()
  state.names.insert(("source", "bo"), Name { owner: bo })
  person = Person { loaded: named(:source, "bo") }
  expect broken_by(state, later => later.people.put(bo, person)) == ""

  state.names.insert(("target", "bob"), Name { owner: bo, alias_until: Moment.epoch() + 1h })
  expect broken_by(state, later => later.people.put(bo, person))
    == "someone who comes back has no alias"
}

const prod: Resource = Resource { company: :target, name: "prod" }
const stamp: Stamp = Stamp { by: "ada", at: Moment.epoch() }

// Ann has no resources, and is ready to move in the wave "first".
fn with_wave() -> State {
  var state = with_ann()
  state.groups.insert(("target", "ops"), Group { grants: ["prod"] })
  state.names.insert(("target", "ann"), Name { owner: ann })
  state.waves.insert("first", Wave { planned: stamp })
  state.people.put(ann, Person {
    loaded: named(:source, "ann"),
    new_name: "ann",
    stage: :planned("first", Decision.blank()),
  })

  state
}

test "everyone in a planned wave has a name reserved" {
  rule = "everyone in a planned wave has a name reserved"
  expect broken_by(with_wave(), state => give_back(edit state, ("target", "ann"))) == rule

  var before = with_reservation()
  before.waves.insert("first", Wave { planned: stamp })
  expect broken_by(before, state => plan_ann(edit state, "first", Decision.blank())) == ""
  give_back(edit before, ("target", "ann"))
  expect broken_by(before, state => plan_ann(edit state, "first", Decision.blank())) == rule
}

fn plan_ann(edit state: State, wave: Str, decision: Decision) {
  expect state.people.update(ann, person => { person.stage = :planned(wave, decision) })
}

fn decided(decision: Decision) -> State {
  var state = with_wave()
  plan_ann(edit state, "first", decision)
  state
}

fn move_ann(edit state: State, account: Account) {
  expect state.people.update(ann, person => { person.stage = :moved("first", account) })
  state.waves.put("first", Wave { planned: stamp, moved: stamp })
}

test "a move makes only accepted differences" {
  rule = "a move makes only accepted differences"
  (plain, in_ops) = (named(:target, "ann"), Account { ..named(:target, "ann"), groups: ["ops"] })
  expect broken_by(with_wave(), state => move_ann(edit state, plain)) == ""
  expect broken_by(with_wave(), state => move_ann(edit state, in_ops)) == rule

  expect broken_by(
    decided(Decision.of("ada", gains: [prod], losses: [], kept: [], declined_groups: [])),
    state => move_ann(edit state, in_ops),
  ) == ""
  expect broken_by(
    decided(Decision.of("ada", gains: [], losses: [prod], kept: [], declined_groups: [])),
    state => move_ann(edit state, in_ops),
  ) == rule

  var with_vpn = with_wave()
  vpn = Resource { company: :source, name: "vpn" }
  expect with_vpn.people.update(ann, person => person.loaded.grants.push(vpn))
  expect broken_by(with_vpn, state => move_ann(edit state, plain)) == rule

  var moved = with_wave()
  move_ann(edit moved, plain)
  expect broken_by(moved, state => move_ann(edit state, in_ops)) == rule
}

const wiki: Resource = Resource { company: :source, name: "wiki" }

// Ann has the wiki through eng, which is paired with ops. Both her gain and her loss are accepted.
fn with_decided_pairing() -> State {
  var state = with_wave()
  for name in ["eng", "sales"] {
    state.groups.insert(("source", name), Group { grants: ["wiki"] })
  }

  state.groups.insert(("target", "idle"), Group { grants: [] })
  state.pairings.insert("eng", Pairing.of("ops", "ada", gains: [prod], losses: [wiki], kept: []))
  expect state.people.update(ann, person => person.loaded.groups.push("eng"))
  state
}

// She moves with just her gain, or just her loss.
fn move_with(edit state: State, is_gain: Bool) {
  plain = named(:target, "ann")
  move_ann(
    edit state,
    if is_gain { Account { ..plain, groups: ["ops"], grants: [wiki] } } else { plain },
  )
}

test "a pairing accepts differences only for those that it covers" {
  is_gain = each(true, false)
  var before = with_decided_pairing()
  expect broken_by(before, state => move_with(edit state, is_gain)) == ""

  if each(true, false) {
    plan_ann(edit before, "first", Decision.of("ada", [], [], [], declined_groups: ["ops"]))
  } else {
    expect before.people.update(ann, person => { person.loaded.groups = ["sales"] })
  }

  expect broken_by(before, state => move_with(edit state, is_gain))
    == "a move makes only accepted differences"
}

test "a pairing doesn't accept a gain that its target group doesn't give" {
  var before = with_decided_pairing()
  before.pairings.put("eng", Pairing.of("idle", "ada", gains: [prod], losses: [], kept: []))
  expect broken_by(before, state => move_with(edit state, is_gain: true))
    == "a move makes only accepted differences"
}

test "a pairing doesn't give up what it keeps, or what's held another way" {
  var before = with_decided_pairing()
  match each(0..3) {
    0 => before.pairings.put("eng", Pairing.of("ops", "ada", gains: [], losses: [], kept: [wiki]))
    1 => expect before.people.update(ann, person => person.loaded.groups.push("sales"))
    else => expect before.people.update(ann, person => person.loaded.grants.push(wiki))
  }

  expect broken_by(before, state => move_with(edit state, is_gain: false))
    == "a move makes only accepted differences"
}

test "a decision is only changed by the administrator who signs it" {
  rule = "a decision is only changed by the administrator who signs it"
  (adas, maxs) = (Decision.of("ada", [prod], [], [], []), Decision.of("max", [prod], [], [], []))
  expect broken_by(decided(maxs), state => plan_ann(edit state, "first", adas)) == ""
  expect broken_by(with_wave(), state => plan_ann(edit state, "first", maxs)) == rule
  expect broken_by(decided(maxs), state => plan_ann(edit state, "first", Decision.blank())) == rule

  // It isn't carried into another wave.
  var two_waves = decided(adas)
  two_waves.waves.insert("second", Wave { planned: stamp })
  expect broken_by(two_waves, state => plan_ann(edit state, "second", adas)) == rule
  expect broken_by(two_waves, state => plan_ann(edit state, "second", Decision.blank())) == ""
}

test "a pairing is only made by the administrator who signs it" {
  rule = "a pairing is only made by the administrator who signs it"
  var before = with_wave()
  if each(false, true) {
    before.pairings.insert("eng", Pairing.of("ops", "max", [], [], []))
  }

  (adas, maxs) =
    (Pairing.of("ops", "ada", [prod], [], []), Pairing.of("ops", "max", [prod], [], []))
  expect broken_by(before, state => state.pairings.put("eng", adas)) == ""
  expect broken_by(before, state => state.pairings.put("eng", maxs)) == rule
  expect broken_by(before, state => state.pairings.remove("eng")) == ""
}

// Ann has git through eng and a vpn of her own, and both have equivalents.
fn with_equivalents() -> State {
  var state = with_wave()
  state.groups.insert(("source", "eng"), Group { grants: ["git"] })
  state.groups.insert(("target", "dev"), Group { grants: ["code", "tunnel"] })
  for (source, target) in [("git", "code"), ("vpn", "tunnel"), ("crm", "leads")] {
    state.equivalences.insert(source, Equivalence { target, declared_by: "ada" })
  }

  expect state.people.update(ann, person => {
    person.loaded.groups.push("eng")
    person.loaded.grants.push(Resource { company: :source, name: "vpn" })
  })

  state
}

fn move_ann_to_dev(edit state: State, swapped: List<Label>) {
  move_ann(edit state, Account { ..named(:target, "ann"), groups: ["dev"] })
  expect state.waves.update("first", wave => { wave.swapped = Set.of(swapped) })
}

fn with_ann_in_dev() -> State {
  var state = with_equivalents()
  move_ann_to_dev(edit state, ["git", "vpn"])
  state
}

test "a moved person's groups only change if that's accepted" {
  (rule, moved) = ("a moved person's groups only change if that's accepted", with_ann_in_dev())
  key: Key = each(("source", "eng"), ("target", "dev"))
  other = Group { grants: ["payroll"] }
  expect broken_by(moved, state => state.groups.put(key, other)) == rule
  expect broken_by(moved, state => state.groups.put(key, Group { grants: [] })) == rule
  expect broken_by(moved, state => state.groups.remove(key)) == rule
  expect broken_by(moved, state => state.groups.put(("target", "ops"), other)) == ""

  // An acceptance covers one change.
  accepted = Group { ..other, accepted_changes: 1 }
  expect broken_by(moved, state => state.groups.put(key, accepted)) == ""
  var later = copy moved
  later.groups.put(key, accepted)
  expect broken_by(later, state => state.groups.put(key, Group { ..accepted, grants: [] })) == rule
}

test "an equivalence that a move relied on stays" {
  (rule, moved) = ("an equivalence that a move relied on stays", with_ann_in_dev())
  source: Label = each("git", "vpn")
  to_prod = Equivalence { target: "prod", declared_by: "ada" }
  expect broken_by(moved, state => state.equivalences.remove(source)) == rule
  expect broken_by(moved, state => state.equivalences.put(source, to_prod)) == rule
  expect broken_by(moved, state => state.equivalences.remove("crm")) == ""

  // Nor can a wave leave one off its list, when it moves or afterward.
  expect broken_by(with_equivalents(), state => move_ann_to_dev(edit state, ["git", "vpn"])) == ""
  expect broken_by(with_equivalents(), state => move_ann_to_dev(edit state, [source])) == rule
  expect broken_by(moved, state => move_ann_to_dev(edit state, [source])) == rule
}

test "a wave's people move together" {
  rule = "a wave's people move together"
  expect broken_by(with_wave(), state => state.waves.remove("first")) == rule
  expect broken_by(with_wave(), state => state.waves.put("first", Wave {
    planned: stamp,
    moved: stamp,
  })) == rule

  alone = Person { loaded: named(:source, "ann"), stage: :moved("first", named(:target, "ann")) }
  expect broken_by(with_wave(), state => state.people.put(ann, alone)) == rule

  // She's dropped from the wave as it runs, or sent back alone afterward.
  var before = with_wave()
  if each(false, true) { move_ann(edit before, named(:target, "ann")) }
  dropped = broken_by(before, state => {
    state.people.put(ann, Person { loaded: named(:source, "ann") })
    state.waves.put("first", Wave { planned: stamp, moved: stamp })
  })

  expect dropped == rule
}

test "a rollback gives the old account, which never gains" {
  (rule, moved) = ("a rollback gives the old account, which never gains", with_ann_in_dev())
  had = (moved.people.get(ann) else panic("she's there")).loaded
  (no_groups, no_grants) = (Account { ..had, groups: [] }, Account { ..had, grants: [] })
  less = each(no_groups, no_grants)
  expect broken_by(moved, state => set_old_account(edit state, less)) == ""

  other = each(
    Account { ..had, grants: had.grants + [Resource { company: :source, name: "crm" }] },
    Account { ..no_groups, grants: [prod] },
    Account { ..no_grants, groups: ["fin"] },
    Account { ..had, username: "anna" },
    Account { ..had, company: :target },
  )

  expect broken_by(moved, state => set_old_account(edit state, other)) == rule

  // Neither the move nor the rollback may take anything from it.
  expect broken_by(with_equivalents(), state => {
    move_ann_to_dev(edit state, ["git", "vpn"])
    set_old_account(edit state, less)
  }) == rule

  expect broken_by(moved, state => {
    state.people.put(ann, Person { loaded: less })
    expect state.waves.update("first", wave => { wave.rolled_back = stamp })
  }) == rule
}

fn set_old_account(edit state: State, account: Account) {
  expect state.people.update(ann, person => { person.loaded = account })
}

test "nobody is in a retired group" {
  (eng, member) =
    (Group { grants: [] }, Person { loaded: Account { ..named(:source, "ann"), groups: ["eng"] } })
  var in_use = with_ann(), retired = with_ann()
  in_use.groups.insert(("source", "eng"), eng)
  in_use.people.put(ann, member)
  retired.groups.insert(("source", "eng"), Group { ..eng, retired: stamp })

  rule = "nobody is in a retired group"
  expect broken_by(in_use, state => state.groups.put(("source", "eng"), Group {
    ..eng,
    retired: stamp,
  })) == rule

  expect broken_by(retired, state => state.people.put(ann, member)) == rule
}

// This takes about a second, and runs out of time if the rows are copied for each person.
test "the work of checking a wave doesn't grow with its people times its resources" {
  many: List<Label> = List.filled_by(500_000, at => Label("resource-{at}".pad_end(50, 'x')))
  var after = State {}
  after.groups.insert(("target", "ops"), Group { grants: many })
  after.waves.insert("first", Wave { planned: stamp, moved: stamp, swapped: Set.of(many) })
  for at in 0..1_000 {
    after.people.insert(("source", "{at}"), Person {
      loaded: named(:source, "{at}"),
      stage: :moved("first", Account { ..named(:target, "{at}"), groups: ["ops"] }),
    })
  }

  expect swaps_are_recorded(State {}, after)
  expect waves_move_whole(State {}, after)
  expect retired_groups_are_empty(State {}, after)
}
