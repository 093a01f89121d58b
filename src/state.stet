// The stored data. Rows are kept in memory, and each change is synced to disk before its reply.
import json { Json }
import server/saved_state
import server/store
import ./guarantees
import ./rules
import ./terms { Company, Label, Resource }

// A company's name, and then a label that's unique in that company.
pub type Key = (Text, Text)

// A group only grants resources of its own company.
pub data Group {
  grants: List<Label>,
  retired: Stamp? = none,
  // How many changes to its grants were accepted for moved people. A rule can't see the request, so
  // this is how it tells such a change from a quiet one.
  accepted_changes: Int = 0,
}

pub data GroupIndexes { grant: store.Index<Key> }

pub GroupIndexes is store.Indexes<Key, Group> {
  fn add_keys(edit self, key: Key, group: Group) {
    for name in group.grants { @grant.add((key.0, name)) }
  }
}

// `groups` are in `company`, and `grants` are what the account holds directly.
pub data Account { company: Company, username: Text, groups: List<Label>, grants: List<Resource> }

pub spec fn Account.is_in(self, company: Company, group: Str) -> Bool {
  @company == company and any name in @groups { name == group }
}

// What an administrator has decided about one person's move.
pub type Decision {
  pub readonly by: Text? = none,
  pub readonly accepted_gains: Set<Resource> = Set(),
  pub readonly accepted_losses: Set<Resource> = Set(),
  pub readonly kept: Set<Resource> = Set(),          // These become grants of their own.
  pub readonly declined_groups: Set<Label> = Set(),  // They don't join these target groups.
}

pub Decision is store.Row
pub Decision is Equal

pub fn Decision.blank() -> Decision { Decision {} }

// These two only go by the names that the decision uses.
pub spec fn Decision.keeps_or_gives_up(self, resource: Resource) -> Bool {
  @kept.has(resource) or @accepted_losses.has(resource)
}

pub fn Decision.kept_or_given_up(self) -> Set<Resource> { @kept.union(@accepted_losses) }

// package.stet lets only the route for decisions call this.
pub fn Decision.of(
  by: Str,
  gains: [Resource],
  losses: [Resource],
  kept: [Resource],
  declined_groups: [Label],
) -> Decision {
  Decision {
    by,
    accepted_gains: Set.of(gains),
    accepted_losses: Set.of(losses),
    kept: Set.of(kept),
    declined_groups: Set.of(declined_groups),
  }
}

// How far someone has got. The target's own people are always unplanned.
pub type Stage =
  | unplanned
  | planned(wave: Text, decision: Decision)
  | moved(wave: Text, account: Account)

pub data Person {
  // Their account in the company that they came from. Once they've moved, it's their old account:
  // the one that a rollback would give them.
  loaded: Account,
  new_name: Text? = none,  // The name that's reserved for them in the target.
  stage: Stage = :unplanned,
}

pub fn Person.wave(self) -> Str? {
  match @stage {
    :unplanned => none
    :planned(wave, _) | :moved(wave, _) => wave
  }
}

// The account that they use today.
pub fn Person.account(self) -> read Account {
  claim match @stage {
    :unplanned | :planned(_, _) => result == @loaded
    :moved(_, made) => result == made
  }

  if @stage is :moved(_, account) { account } else { @loaded }
}

pub data PersonIndexes {
  company: store.Index<Text>,
  group: store.Index<Key>,
  grant: store.Index<Key>,
  wave: store.Index<Text>,
  // The company and name of each group that a move took them out of or into, and then the wave.
  moved_through: store.Index<(Text, Text, Text)>,
  // The target's name for each resource that their decision keeps or gives up, until they move.
  decided: store.Index<Text>,
}

pub PersonIndexes is store.Indexes<Key, Person> {
  fn add_keys(edit self, _key: Key, person: Person) {
    claim every name: Text {
      @wave.has(name) == ((old @wave).has(name) or person.wave() == name)
    }

    claim every company: Company, name: Text {
      @group.has((company.name, name))
        == ((old @group).has((company.name, name)) or person.account().is_in(company, name))
    }

    claim every name: Label {
      @decided.has(name)
        == ((old @decided).has(name)
          or (person.stage is :planned(_, decided)
            and decided.keeps_or_gives_up(Resource { company: :target, name })))
    }

    account = person.account()
    @company.add(account.company.name)
    for at, name in account.groups {
      invariant every key: Key {
        @group.has(key)
          == ((old @group).has(key)
            or any added in account.groups[..at] { key == (account.company.name, added) })
      }

      @group.add((account.company.name, name))
    }

    for resource in account.grants { @grant.add((resource.company.name, resource.name)) }
    if person.wave() is some(name) { @wave.add(name) }
    if person.stage is :planned(_, decision) {
      add_target_names(edit @decided, decision.kept_or_given_up().keys())
    }

    if person.stage is :moved(wave, _) {
      for name in person.loaded.groups { @moved_through.add(("source", name, wave)) }
      for name in account.groups { @moved_through.add(("target", name, wave)) }
    }
  }
}

// `alias_until` is set when the owner stops using the name, and cleared if they're removed and come
// back.
pub data Name { owner: Key, alias_until: Moment? = none }

pub data NameIndexes { owner: store.Index<Key>, alias_of: store.Index<Key> }

pub NameIndexes is store.Indexes<Key, Name> {
  fn add_keys(edit self, _key: Key, name: Name) {
    @owner.add(name.owner)
    if name.alias_until is not none { @alias_of.add(name.owner) }
  }
}

pub data Equivalence { target: Label, declared_by: Text }

pub data EquivalenceIndexes { target: store.Index<Text> }

pub EquivalenceIndexes is store.Indexes<Text, Equivalence> {
  fn add_keys(edit self, _source: Text, row: Equivalence) { @target.add_unique(row.target) }
}

// A source group's partner, and what's been decided for the members who join it.
pub type Pairing {
  pub readonly target: Label,
  pub readonly paired_by: Text,
  pub readonly accepted_gains: Set<Resource> = Set(),
  pub readonly accepted_losses: Set<Resource> = Set(),
  pub readonly kept: Set<Resource> = Set(),
}

pub Pairing is store.Row
pub Pairing is Equal

// package.stet lets only the route for pairings call this.
pub fn Pairing.of(
  target: Label,
  by: Str,
  gains: [Resource],
  losses: [Resource],
  kept: [Resource],
) -> Pairing {
  Pairing {
    target,
    paired_by: by,
    accepted_gains: Set.of(gains),
    accepted_losses: Set.of(losses),
    kept: Set.of(kept),
  }
}

pub fn Pairing.is_blank(self) -> Bool {
  @accepted_gains.is_empty() and @accepted_losses.is_empty() and @kept.is_empty()
}

// The same pairing, deciding only about these gains and losses.
pub fn Pairing.narrowed(self, gains: Set<Resource>, losses: Set<Resource>) -> Pairing {
  Pairing {
    target: @target,
    paired_by: @paired_by,
    accepted_gains: @accepted_gains.intersection(gains),
    accepted_losses: @accepted_losses.intersection(losses),
    kept: @kept.intersection(losses),
  }
}

pub spec fn Pairing.keeps_or_gives_up(self, resource: Resource) -> Bool {
  @kept.has(resource) or @accepted_losses.has(resource)
}

pub fn Pairing.kept_or_given_up(self) -> Set<Resource> { @kept.union(@accepted_losses) }

// `decided` has the target's name for each resource that it keeps or gives up, even one that no
// longer fits.
pub data PairingIndexes { decided: store.Index<Text> }

pub PairingIndexes is store.Indexes<Text, Pairing> {
  fn add_keys(edit self, _source: Text, pairing: Pairing) {
    claim every name: Label {
      @decided.has(name)
        == ((old @decided).has(name)
          or pairing.keeps_or_gives_up(Resource { company: :target, name }))
    }

    add_target_names(edit @decided, pairing.kept_or_given_up().keys())
  }
}

fn add_target_names(edit index: store.Index<Text>, resources: [Resource]) {
  claim every name: Label {
    index.has(name) == ((old index).has(name) or resources.has(Resource { company: :target, name }))
  }

  for resource in resources {
    if resource.company == :target { index.add(resource.name) }
  }
}

// Who did something, and when.
pub data Stamp is Json { by: Text, at: Moment }

pub fn Stamp.of(tx: saved_state.Tx) -> Stamp { Stamp { by: tx.user_id, at: tx.now } }

pub type WaveStatus = planned | moved | rolled_back

pub data Wave {
  planned: Stamp,
  moved: Stamp? = none,
  rolled_back: Stamp? = none,
  // The source's resources that its moves swapped for their equivalents.
  swapped: Set<Label> = Set(),
}

pub data WaveIndexes { relies_on: store.Index<Text> }

pub WaveIndexes is store.Indexes<Text, Wave> {
  fn add_keys(edit self, _name: Text, wave: Wave) {
    if wave.status() == :moved {
      for resource in wave.swapped { @relies_on.add(resource) }
    }
  }
}

pub fn Wave.status(self) -> WaveStatus {
  if @rolled_back is not none {
    :rolled_back
  } else if @moved is not none {
    :moved
  } else {
    :planned
  }
}

// What a move did, or would do.
pub data MoveReport {
  old_name: Text,
  new_name: Text,
  groups: List<Label>,
  grants: List<Resource>,
  gains: List<Resource>,
  losses: List<Resource>,
  decided_by: Text?,
  covered_by: List<Label> = [],  // In a stored row, the source groups whose pairings covered them.
}

pub MoveReport is Json { skip covered_by }
pub MoveReport is store.Row

pub data ReportIndexes { new_name: store.Index<Text> }

pub ReportIndexes is store.Indexes<(Text, Text), MoveReport> {
  fn add_keys(edit self, _key: (Text, Text), report: MoveReport) { @new_name.add(report.new_name) }
}

pub type State {
  pub groups: store.Table<Key, Group, store.InMemory, GroupIndexes> = store.Table(),
  // By the company that they came from, and their id there.
  pub people: store.Table<Key, Person, store.InMemory, PersonIndexes> = store.Table(),
  // Every username that a company has ever had, and each reservation that hasn't been given back.
  pub names: store.Table<Key, Name, store.InMemory, NameIndexes> = store.Table(),
  // By the source's resource.
  pub equivalences: store.Table<Text, Equivalence, store.InMemory, EquivalenceIndexes> =
    store.Table(),
  // By the target's resource, the source's one that went by its name until their equivalence was
  // withdrawn. The row goes when it gets an equivalent again, which it can't while a decision
  // uses that name.
  pub withdrawn: store.Table<Text, Label> = store.Table(),
  // By the source's group.
  pub pairings: store.Table<Text, Pairing, store.InMemory, PairingIndexes> = store.Table(),
  pub waves: store.Table<Text, Wave, store.InMemory, WaveIndexes> = store.Table(),
  // By wave and person's id, once the wave has moved. A row leaves out what's in `settled`.
  pub reports: store.Table<(Text, Text), MoveReport, store.InMemory, ReportIndexes> = store.Table(),
  // What pairings settled in a move, by wave, person's id and the name of a `records.Part`.
  pub settled: store.Table<(Text, Text, Text), Set<Resource>> = store.Table(),
  // By wave and source group, the pairings that covered its people, with the items that then
  // fitted.
  pub wave_pairings: store.Table<(Text, Text), Frozen<Pairing>> = store.Table(),
}

// For a name that's in a stored row. Groups are never removed.
pub fn State.group(self, company: Company, name: Str) -> Group {
  @groups.get((company.name, name)) else panic("a stored row names a group that doesn't exist")
}

// Unlike `group`, this doesn't copy the group's grants.
pub fn State.is_retired(self, company: Company, name: Str) -> Bool {
  @groups.read((company.name, name), group => group.retired is not none)
    else panic("a stored row names a group that doesn't exist")
}

// The target group that a source group is paired with. It doesn't copy the pairing's decision.
pub fn State.partner(self, source: Str) -> Label? {
  @pairings.read(source, pairing => copy pairing.target)
}

pub spec fn State.owner_of(self, company: Company, name: Str) -> Key? {
  @names.row((company.name, name))?.owner
}

// Whether they own their old name, the one that they use, and any that's reserved for them.
pub spec fn State.has_own_names(self, key: Key, person: Person) -> Bool {
  @owner_of(person.loaded.company, person.loaded.username) == key
    and (if person.stage is :moved(_, account) {
      @owner_of(account.company, account.username) == key
    })
    and (if person.new_name is some(name) { @owner_of(:target, name) == key })
}

pub spec fn State.all_have_own_names(self) -> Bool {
  every key: Key {
    if @people.row(key) is some(person) { @has_own_names(key, person) }
  }
}

pub spec fn State.has_same_owners(self, other: State) -> Bool {
  every name: Key { @names.row(name)?.owner == other.names.row(name)?.owner }
}

pub spec fn State.is_owner_of_any_name(self, person: Key) -> Bool {
  any name: Key { @names.row(name)?.owner == person }
}

// Removing someone leaves them the name that they were loaded with, as it has in every release.
pub fn State.was_removed(self, person: Key) -> Bool {
  claim result == (@people.row(person) is none and @is_owner_of_any_name(person))

  not @people.has(person) and @names.count_by(it => it.owner, person) > 0
}

pub spec fn State.has_member(self, company: Company, group: Str) -> Bool {
  any key: Key {
    @people.row(key) is some(person) and person.account().is_in(company, group)
  }
}

pub fn State.member_count(self, company: Company, group: Str) -> Int {
  claim (result > 0) == @has_member(company, group)

  @people.count_by(it => it.group, (company.name, group))
}

// Whether any pairing does, or the decision of anyone who has yet to move.
pub spec fn State.keeps_or_gives_up(self, resource: Resource) -> Bool {
  any key: Key {
    @people.row(key)?.stage is some(:planned(_, decision)) and decision.keeps_or_gives_up(resource)
  }
    or any source: Text {
      @pairings.row(source) is some(pairing) and pairing.keeps_or_gives_up(resource)
    }
}

pub spec fn State.is_in_wave(self, person: Key, wave: Str) -> Bool {
  @people.row(person)?.stage is some(:planned(theirs, _) | :moved(theirs, _)) and theirs == wave
}

pub fn State.people_in(self, wave: Str) -> List<Key> {
  claim every key: Key { result.has(key) == @is_in_wave(key, wave) }
  claim every later in 0..result.size { not result[..later].has(result[later]) }

  @people.all_with_key(it => it.wave, wave).keys()
}

// The waves that took someone out of or into this group, and haven't been rolled back. It reads one
// person of each wave.
pub fn State.waves_through(self, company: Company, group: Str) -> List<Text> {
  var waves = List<Text>()
  loop {
    moved = @people.all_by(it => it.moved_through).under((company.name, group))
    later = moved.after((company.name, group, waves.last() else "")).limit(1).values()
    person = later.first() else return waves
    waves.push(person.wave() else panic("someone who has moved has no wave"))
  }
}

pub State is store.Tables

pub State is saved_state.Stored {
  // This runs after every change, whichever route made it. One that breaks a rule saves nothing.
  fn rules(before: State, after: State, edit tx: saved_state.Tx) {
    // A new table won't compile until it's listed here.
    State {
      groups: _,
      people: _,
      names: _,
      equivalences: _,
      withdrawn: _,
      pairings: _,
      waves: _,
      reports: _,
      settled: _,
      wave_pairings: _,
    } = after

    owners_stay = rules.names_keep_their_owners(before, after)
    kept_owners = tx.keeps_rule("a name is never given to someone else", owners_stay)
    proved require kept_owners

    names_are_own = rules.people_take_their_own_names(before, after)
    kept_own_names = tx.keeps_rule("a person only takes a name that's theirs", names_are_own)
    proved require kept_own_names

    are_reserved = rules.planned_people_have_names(before, after)
    kept_reserved = tx.keeps_rule("everyone in a planned wave has a name reserved", are_reserved)
    proved require kept_reserved

    tx.guard_rule("a new name has at most 200 bytes", rules.new_names_fit(before, after))
    tx.guard_rule("someone who comes back has no alias", rules.aliases_stay_retired(before, after))

    are_signed = rules.decisions_are_signed(before, after, tx.user_id)
    kept_signed =
      tx.keeps_rule("a decision is only changed by the administrator who signs it", are_signed)
    proved require kept_signed

    pairings_are_signed = rules.pairings_are_signed(before, after, tx.user_id)
    kept_pairings_signed =
      tx.keeps_rule("a pairing is only made by the administrator who signs it", pairings_are_signed)
    proved require kept_pairings_signed

    tx.guard_rule(
      "a move makes only accepted differences",
      rules.moves_keep_resources(before, after),
    )

    tx.guard_rule(
      "a moved person's groups only change if that's accepted",
      rules.group_changes_are_accepted(before, after),
    )
    tx.guard_rule(
      "an equivalence that a move relied on stays",
      rules.swaps_are_recorded(before, after) and rules.recorded_swaps_stay(before, after),
    )

    can_go_back = rules.old_accounts_are_kept(before, after)
    kept_old_accounts =
      tx.keeps_rule("a rollback gives the old account, which never gains", can_go_back)
    proved require kept_old_accounts

    tx.guard_rule("a wave's people move together", rules.waves_move_whole(before, after))
    tx.guard_rule("nobody is in a retired group", rules.retired_groups_are_empty(before, after))

    // Only a test that breaks a rule on purpose skips these, as package.stet makes sure.
    if not tx.skips_proof {
      proved require guarantees.moves_are_accepted(before, after)
      proved require guarantees.no_decision_passes_to_another_resource(before, after)
      proved require guarantees.no_decision_loses_its_resource(before, after)
      proved require guarantees.names_stay_sound(before, after)
      proved require guarantees.moves_are_recorded(before, after)
      proved require guarantees.records_stay(before, after)
      proved require if guarantees.waves_are_whole(before) { guarantees.waves_are_whole(after) }
      proved require guarantees.nobody_leaves_a_moved_wave(before, after)
      proved require if guarantees.retired_groups_are_empty(before) {
        guarantees.retired_groups_are_empty(after)
      }
    }
  }
}

pub const database = saved_state.Database<State>.new()
