// A plain model of a merger. It's written from the spec, and calls none of the server's code.
import json { Json }

pub type Company = source | target
pub type Who = p | q | r
pub type GroupName = g | h
pub type ResourceName = a | b | c

// Groups and resources are written as "source:g".
pub data Account { groups: List<Text>, grants: List<Text> }

pub data Decision {
  accept_gains: List<Text> = [],
  accept_losses: List<Text> = [],
  keep: List<Text> = [],
  stay_out_of: Text? = none,
  // For a person's own, the source's resources that it keeps or gives up, whatever it calls them.
  kept_or_given_up: List<Text> = [],
}

pub data Person {
  name: Text,
  in_source: Account,  // Once they've moved, it's their old account.
  new_name: Text? = none,
  in_target: Account? = none,
  wave: Text? = none,
  decision: Decision = Decision {},
  // What pairings accepted when they moved, what accepted edits have added to their groups or taken
  // from them since, and what loads have taken from their old account.
  accepted_since: List<Text> = [],
}

pub data Name { owner: Text, alias_until: Int = 0 }

pub data Model {
  groups: Map<Text, List<Text>> = Map(),  // What each group grants.
  equivalences: Map<Text, Text> = Map(),
  partners: Map<Text, Text> = Map(),
  pairing_decisions: Map<Text, Decision> = Map(),  // By source group.
  retired: Set<Text> = Set(),
  people: Map<Text, Person> = Map(),
  removed: Set<Text> = Set(),                 // Those who have been removed, and haven't come back.
  target_username: Text? = none,              // The name of the target's one person.
  names: Map<(Company, Text), Name> = Map(),  // Every name that has been given out.
  moved_under: Set<Text> = Set(),             // The names that people have had after a move.
  today: Int = 0,
  waves: Int = 0,
  relied_on: Map<Text, List<Text>> = Map(),  // The resources that each moved wave swapped.
  records: Map<Text, Text> = Map(),          // What each wave showed just before it ran.
}

pub fn Model.held(self, account: Account) -> List<Text> {
  account.grants + account.groups.flat_map(group => copy @groups[group])
}

pub fn Model.reach(self, account: Account) -> List<Text> {
  distinct(@held(account).map(resource => @current_name(resource)))
}

// What a resource is called now.
pub fn Model.current_name(self, resource: Str) -> Text { @equivalences.get(resource) else resource }

pub fn distinct(items: [Text]) -> List<Text> { Set.of(items).keys().sorted() }

pub fn Model.partners_of(self, person: Person) -> List<Text> {
  distinct(
    person.in_source.groups.filter_map(group => @partners.get(group).map(partner => Text(partner)))
  )
}

pub fn Model.only_in(self, group: Text, other: Text) -> List<Text> {
  without(@granted_by(group), @granted_by(other))
}

fn Model.granted_by(self, group: Text) -> List<Text> {
  @reach(Account { groups: [group], grants: [] })
}

// What counts of the decision of this group's pairing, for one of its members.
fn Model.pairing_decision_for(self, person: Person, group: Text) -> Decision {
  decision = @pairing_decisions.get(group) else return Decision {}
  partner = @partners[group]
  if partner == person.decision.stay_out_of { return Decision {} }
  Decision {
    accept_gains: among(decision.accept_gains, @only_in(partner, group)),
    accept_losses: among(decision.accept_losses, @only_in(group, partner)),
    keep: among(decision.keep, @only_in(group, partner)),
  }
}

// What their pairings settle, of what their own decision doesn't.
pub fn Model.settled(self, person: Person) -> Decision {
  groups = person.in_source.groups
  already_decided = person.decision.kept_or_given_up.map(resource => @current_name(resource))
  otherwise_lost = without(@losses_alone(person), already_decided)
  keep = among(otherwise_lost, groups.flat_map(group => @pairing_decision_for(person, group).keep))
  Decision {
    accept_gains: among(
      without(
        without(@reach(@destination_alone(person)), @reach(person.in_source)),
        person.decision.accept_gains,
      ),
      groups.flat_map(group => @pairing_decision_for(person, group).accept_gains),
    ),
    accept_losses: without(otherwise_lost, keep).filter(resource => {
      groups
        .filter(group => @granted_by(group).has(resource))
        .all(group => @pairing_decision_for(person, group).accept_losses.has(resource))
    }),
    keep,
  }
}

pub data ByPairing is Json { source: Text, paired_by: Text = "ada", resources: List<Text> }

pub fn Model.shares(self, person: Person) -> List<ByPairing> {
  settled = @settled(person)
  shares = person.in_source.groups.map(group => {
    decision = @pairing_decision_for(person, group)
    resources = among(decision.accept_gains, settled.accept_gains)
      + among(decision.accept_losses, settled.accept_losses)
      + among(decision.keep, settled.keep)
    ByPairing { source: group.trim_prefix("source:"), resources: resources.sorted() }
  })

  shares.filter(share => not share.resources.is_empty())
}

pub fn Model.destination(self, person: Person) -> Account {
  alone = @destination_alone(person)
  Account { ..alone, grants: alone.grants + @settled(person).keep }
}

// Where they'd be if no pairing had a decision.
fn Model.destination_alone(self, person: Person) -> Account {
  Account {
    groups: @partners_of(person).filter(group => group != person.decision.stay_out_of),
    grants: @reach(Account { groups: [], grants: person.in_source.grants })
      + @reach(person.in_source).filter(resource => person.decision.keep.has(resource)),
  }
}

pub fn without(items: [Text], others: [Text]) -> List<Text> {
  items.filter(item => not others.has(item))
}

pub fn among(items: [Text], others: [Text]) -> List<Text> { items.filter(item => others.has(item)) }

pub fn differences(one: [Text], another: [Text]) -> List<Text> {
  without(one, another) + without(another, one)
}

pub fn Model.gains(self, person: Person) -> List<Text> {
  without(@reach(@destination(person)), @reach(person.in_source))
}

pub fn Model.losses(self, person: Person) -> List<Text> {
  without(@reach(person.in_source), @reach(@destination(person)))
}

pub fn Model.losses_alone(self, person: Person) -> List<Text> {
  without(@reach(person.in_source), @reach(@destination_alone(person)))
}

pub data Difference is Json { gains: List<Text>, losses: List<Text> }

pub fn Model.blockers(self, person: Person) -> Difference {
  settled = @settled(person)
  Difference {
    gains: without(@gains(person), person.decision.accept_gains + settled.accept_gains),
    losses: without(@losses(person), person.decision.accept_losses + settled.accept_losses),
  }
}

pub fn Model.is_taken(self, company: Company, name: Str, asker: Str) -> Bool {
  @names.get((company, name)) is some(held) and held.owner != asker
}

pub fn Model.is_free(self, name: Str, asker: Str) -> Bool {
  not Company.all.any(company => @is_taken(company, name, asker))
}

pub fn Model.suggestion(self, id: Str) -> Text {
  name = @people[id].name
  candidates = List.filled_by(20, at => if at == 0 { "{name}" } else { "{name}-{at + 1}" })
  candidates.filter(candidate => @is_free(candidate, id))[0]
}

pub fn Model.take_name(edit self, company: Company, name: Str, owner: Str) {
  expect @names.get_or_insert((company, name), Name { owner }).owner == owner
}

pub fn Model.leave_name(edit self, company: Company, name: Str) {
  @names[(company, name)].alias_until = @today + 90
}

pub fn Model.reserve(edit self, id: Str, name: Str) {
  @take_name(:target, name, id)
  @people[id].new_name = name
}

pub fn Person.name_today(self) -> (Company, Text) {
  if @in_target is none { return (:source, @name) }
  (:target, @new_name else panic("someone has moved without a name"))
}

// What `who_is` should say.
pub fn Model.who_is(self, company: Company, name: Str) -> Text {
  held = @names.get((company, name)) else return "404 not_found"
  person = @people.get(held.owner)
  if person?.name_today() == (company, name) or (company == :target and @target_username == name) {
    return "current {held.owner}"
  }

  if @today < held.alias_until { return "alias {held.owner}" }
  if company == :target and person?.new_name == name {
    "404 name_reserved"
  } else {
    "410 name_retired"
  }
}

pub fn Model.is_granted(self, resource: Str) -> Bool {
  @groups.any((_, grants) => grants.has(resource))
    or @people.any((_, person) => (person.in_target else person.in_source).grants.has(resource))
}

pub fn Model.members(self, group: GroupName) -> List<Text> {
  @people.keys()
    .filter(
      id => @people[id].in_target is none and @people[id].in_source.groups.has("source:{group}")
    )
    .sorted()
}

pub fn Model.has_retired_group(self, account: Account) -> Bool {
  account.groups.any(group => @retired.has(group))
}

pub fn Person.has_moved_through(self, group: Str) -> Bool {
  @in_target is some(in_target) and (@in_source.groups + in_target.groups).has(group)
}

pub fn Model.people_in(self, wave: Str) -> List<Text> {
  @people.keys().filter(id => @people[id].wave == wave).sorted()
}

pub fn Model.has_moved(self, wave: Str) -> Bool { @relied_on.has(wave) }

pub fn Model.release(edit self, id: Str) {
  @people[id] = Person {
    ..@people[id],
    in_target: none,
    wave: none,
    decision: Decision {},
    accepted_since: [],
  }
}
