// Takes generated steps on the real server and on a plain model, which is written from the spec and
// calls none of the server's code. There are few of each thing, so that the steps run into each
// other.
import json { Json }
import server/scenarios { day, move_clock, Reply }
import ./helpers {
  ada, decide_in, equate, give_name_back, give_replaced_back, load, load_named, pair_up, plan_wave,
  put_pairing, refusal, roll_back_wave, run_wave, who_is, with_server,
}
import /test/support/entries { group, user }

with scenarios

type Company = source | target
type Who = p | q | r
type GroupName = g | h
type ResourceName = a | b | c
type Username = Int where 0 <= it < 5

const usernames: List<Text> = ["x", "y", "z", "x-2", "w"]

// What to decide about a person, of whatever their move would then gain or lose.
data PersonDraft {
  accepts_gains: Bool = false,
  accepts_losses: Bool = false,
  keeps: Bool = false,
  stays_out_of: GroupName? = none,
  // It neither keeps nor gives up this one of the source's resources.
  passes_over: ResourceName? = none,
}

type Fate = undecided | lost | kept | lost_and_kept

// What a pairing is to decide about each of the target's resources, and each of the source's.
// Unless it's careless, what would be refused is left out.
data PairingDraft { gained: [Bool; 3], fates: [Fate; 3], is_careless: Bool = false }

type Step =
  | load_group(Company, GroupName, List<ResourceName>, is_accepted: Bool)
  | load_user(Who, Username, List<GroupName>, List<ResourceName>)
  // This loads someone as they were, less these groups and grants.
  | revoke(Who, List<GroupName>, List<ResourceName>)
  | load_target_user(Username)
  | remove(Who)
  | equate(ResourceName, ResourceName)
  | withdraw(ResourceName)
  | pair(GroupName, GroupName)
  | pair_with(GroupName, GroupName, PairingDraft)
  | unpair(GroupName)
  | choose_name(Who, Username?)
  | give_back(Who)
  | give_back_replaced(Who, Username)
  | plan(List<Who>)
  | leave_out(Who)
  | decide(Who, PersonDraft)
  // These three act on the person's whole wave.
  | cancel(Who)
  | move(Who)
  | roll_back(Who)
  | retire(GroupName)
  | reinstate(GroupName)
  | wait

// Groups and resources are written as "source:g".
data Account { groups: List<Text>, grants: List<Text> }

data Decision {
  accept_gains: List<Text> = [],
  accept_losses: List<Text> = [],
  keep: List<Text> = [],
  stay_out_of: Text? = none,
  // For a person's own, the source's resources that it keeps or gives up, whatever it calls them.
  kept_or_given_up: List<Text> = [],
}

data Person {
  name: Text,
  in_source: Account,  // Once they've moved, it's their old account.
  new_name: Text? = none,
  in_target: Account? = none,
  wave: Text? = none,
  decision: Decision = Decision {},
  // What pairings accepted when they moved, what accepted edits have added to their groups or taken
  // from them since, and what loads have taken from their old account.
  accepted_since: List<Text> = [],
}

data Name { owner: Text, alias_until: Int = 0 }

data Model {
  groups: Map<Text, List<Text>> = Map(),  // What each group grants.
  equivalences: Map<Text, Text> = Map(),
  partners: Map<Text, Text> = Map(),
  pairing_decisions: Map<Text, Decision> = Map(),  // By source group.
  retired: Set<Text> = Set(),
  people: Map<Text, Person> = Map(),
  removed: Set<Text> = Set(),                 // Those who have been removed, and haven't come back.
  target_username: Text? = none,              // The name of the target's one person.
  names: Map<(Company, Text), Name> = Map(),  // Every name that has been given out.
  moved_under: Set<Text> = Set(),             // The names that people have had after a move.
  today: Int = 0,
  waves: Int = 0,
  relied_on: Map<Text, List<Text>> = Map(),  // The resources that each moved wave swapped.
  records: Map<Text, Text> = Map(),          // What each wave showed just before it ran.
}

fn Model.held(self, account: Account) -> List<Text> {
  account.grants + account.groups.flat_map(group => copy @groups[group])
}

fn Model.reach(self, account: Account) -> List<Text> {
  distinct(@held(account).map(resource => @current_name(resource)))
}

// What a resource is called now.
fn Model.current_name(self, resource: Str) -> Text { @equivalences.get(resource) else resource }

fn distinct(items: [Text]) -> List<Text> { Set.of(items).keys().sorted() }

fn Model.partners_of(self, person: Person) -> List<Text> {
  distinct(
    person.in_source.groups.filter_map(group => @partners.get(group).map(partner => Text(partner)))
  )
}

fn Model.only_in(self, group: Text, other: Text) -> List<Text> {
  without(@granted_by(group), @granted_by(other))
}

fn Model.granted_by(self, group: Text) -> List<Text> {
  @reach(Account { groups: [group], grants: [] })
}

// What counts of the decision of this group's pairing, for one of its members.
fn Model.pairing_decision_for(self, person: Person, group: Text) -> Decision {
  decision = @pairing_decisions.get(group) else return Decision {}
  partner = @partners[group]
  if partner == person.decision.stay_out_of { return Decision {} }
  Decision {
    accept_gains: among(decision.accept_gains, @only_in(partner, group)),
    accept_losses: among(decision.accept_losses, @only_in(group, partner)),
    keep: among(decision.keep, @only_in(group, partner)),
  }
}

// What their pairings settle, of what their own decision doesn't.
fn Model.settled(self, person: Person) -> Decision {
  groups = person.in_source.groups
  already_decided = person.decision.kept_or_given_up.map(resource => @current_name(resource))
  otherwise_lost = without(@losses_alone(person), already_decided)
  keep = among(otherwise_lost, groups.flat_map(group => @pairing_decision_for(person, group).keep))
  Decision {
    accept_gains: among(
      without(
        without(@reach(@destination_alone(person)), @reach(person.in_source)),
        person.decision.accept_gains,
      ),
      groups.flat_map(group => @pairing_decision_for(person, group).accept_gains),
    ),
    accept_losses: without(otherwise_lost, keep).filter(resource => {
      groups
        .filter(group => @granted_by(group).has(resource))
        .all(group => @pairing_decision_for(person, group).accept_losses.has(resource))
    }),
    keep,
  }
}

data ByPairing is Json { source: Text, paired_by: Text = "ada", resources: List<Text> }

fn Model.shares(self, person: Person) -> List<ByPairing> {
  settled = @settled(person)
  shares = person.in_source.groups.map(group => {
    decision = @pairing_decision_for(person, group)
    resources = among(decision.accept_gains, settled.accept_gains)
      + among(decision.accept_losses, settled.accept_losses)
      + among(decision.keep, settled.keep)
    ByPairing { source: group.trim_prefix("source:"), resources: resources.sorted() }
  })

  shares.filter(share => not share.resources.is_empty())
}

fn Model.destination(self, person: Person) -> Account {
  alone = @destination_alone(person)
  Account { ..alone, grants: alone.grants + @settled(person).keep }
}

// Where they'd be if no pairing had a decision.
fn Model.destination_alone(self, person: Person) -> Account {
  Account {
    groups: @partners_of(person).filter(group => group != person.decision.stay_out_of),
    grants: @reach(Account { groups: [], grants: person.in_source.grants })
      + @reach(person.in_source).filter(resource => person.decision.keep.has(resource)),
  }
}

fn without(items: [Text], others: [Text]) -> List<Text> {
  items.filter(item => not others.has(item))
}

fn among(items: [Text], others: [Text]) -> List<Text> { items.filter(item => others.has(item)) }

fn differences(one: [Text], another: [Text]) -> List<Text> {
  without(one, another) + without(another, one)
}

fn Model.gains(self, person: Person) -> List<Text> {
  without(@reach(@destination(person)), @reach(person.in_source))
}

fn Model.losses(self, person: Person) -> List<Text> {
  without(@reach(person.in_source), @reach(@destination(person)))
}

fn Model.losses_alone(self, person: Person) -> List<Text> {
  without(@reach(person.in_source), @reach(@destination_alone(person)))
}

data Difference is Json { gains: List<Text>, losses: List<Text> }

fn Model.blockers(self, person: Person) -> Difference {
  settled = @settled(person)
  Difference {
    gains: without(@gains(person), person.decision.accept_gains + settled.accept_gains),
    losses: without(@losses(person), person.decision.accept_losses + settled.accept_losses),
  }
}

// Takes each refusal that a request could get, with whether it applies. The server has to give one
// that does, or succeed if none does. Returns whether it's done.
fn is_done(reply: Reply, refusals: [(Text, Bool)]) -> Bool {
  due = refusals.filter(((_, applies)) => applies).map(((code, _)) => Text(code))
  if due.is_empty() {
    expect reply.status() is 200 | 201 | 204
  } else {
    expect due.has(refusal(reply))
  }

  due.is_empty()
}

fn Model.apply(edit self, step: Step) {
  match step {
    :load_group(company, group, resources, is_accepted) =>
      @load_group(company, group, resources, is_accepted)
    :load_user(who, username, groups, resources) =>
      @load_user(who, usernames[username], groups, resources)
    :revoke(who, groups, resources) => @revoke(who, groups, resources)
    :load_target_user(username) => @load_target_user(usernames[username])
    :remove(who) => {
      _ = is_done(ada().delete("/users/source/{who}"), [
        ("404 not_found", not @people.has(who.name)),
      ])
      if @people.swap_remove(who.name) is not none { @removed.add(who.name) }
      for _, edit held in @names {
        if held.owner == who.name { held.alias_until = 0 }
      }
    }
    :equate(old_one, new_one) => @equate(old_one, new_one)
    :withdraw(resource) => @withdraw(resource)
    :pair(old_one, new_one) => {
      expect pair_up(old_one.name, new_one.name).status() == 200
      @partners["source:{old_one}"] = "target:{new_one}"
      @pairing_decisions["source:{old_one}"] = Decision {}
    }
    :pair_with(old_one, new_one, draft) => @pair_with(old_one, new_one, draft)
    :unpair(group) => {
      _ = is_done(ada().delete("/pairings/{group}"), [
        ("404 not_found", not @partners.has("source:{group}")),
      ])
      _ = @partners.swap_remove("source:{group}")
      _ = @pairing_decisions.swap_remove("source:{group}")
    }
    :choose_name(who, username) => @choose_name(who.name, username.map(at => Text(usernames[at])))
    :give_back(who) => @give_back(who.name)
    :give_back_replaced(who, username) => @give_back_replaced(who.name, usernames[username])
    :plan(people) => @plan(Set.of(people.map(who => "{who}")).keys())
    :leave_out(who) => @leave_out(who)
    :decide(who, draft) => @decide(who, draft)
    :cancel(who) => @cancel(who)
    :retire(group) => {
      reply = ada().put("/old-groups/{group}/retirement", "")
      if is_done(reply, [("409 group_in_use", not @members(group).is_empty())]) {
        @retired.add("source:{group}")
      }
    }
    :reinstate(group) => {
      expect ada().delete("/old-groups/{group}/retirement").status() == 204
      _ = @retired.swap_remove("source:{group}")
    }
    :move(who) => @move(who)
    :roll_back(who) => @roll_back(who)
    :wait => {
      move_clock(day * 60)
      @today += 60
    }
  }
}

fn Model.load_group(
  edit self,
  company: Company,
  name: GroupName,
  resources: [ResourceName],
  is_accepted: Bool,
) {
  reply = load(company.name, groups: [
    group("{name}", resources.map(resource => "{resource}"), is_accepted),
  ])
  if resources.size > 1_000 {
    expect reply.status() == 400
    return
  }

  group = "{company}:{name}"
  grants = distinct(resources.map(resource => "{company}:{resource}"))
  changes = differences(grants, @groups.get(group) else [])
  affects_moved = not changes.is_empty() and @people.any((_, it) => it.has_moved_through(group))
  if is_done(reply, [("409 affects_moved_users", affects_moved and not is_accepted)]) {
    for _, edit person in @people {
      if person.has_moved_through(group) { person.accepted_since += changes }
    }

    @groups[group] = grants
  }
}

fn Person.has_moved_through(self, group: Str) -> Bool {
  @in_target is some(in_target) and (@in_source.groups + in_target.groups).has(group)
}

fn Model.is_taken(self, company: Company, name: Str, asker: Str) -> Bool {
  @names.get((company, name)) is some(held) and held.owner != asker
}

fn Model.take_name(edit self, company: Company, name: Str, owner: Str) {
  expect @names.get_or_insert((company, name), Name { owner }).owner == owner
}

fn Model.leave_name(edit self, company: Company, name: Str) {
  @names[(company, name)].alias_until = @today + 90
}

fn Model.load_user(edit self, who: Who, name: Str, groups: [GroupName], resources: [ResourceName]) {
  listed =
    user(who.name, name, groups.map(group => "{group}"), resources.map(resource => "{resource}"))
  reply = load("source", users: [listed])
  if groups.size > 200 or resources.size > 1_000 {
    expect reply.status() == 400
    return
  }

  in_source = Account {
    groups: distinct(groups.map(group => "source:{group}")),
    grants: distinct(resources.map(resource => "source:{resource}")),
  }

  was = copy (@people.get(who.name) else Person { name, in_source })
  added = without(in_source.groups, was.in_source.groups)
    + without(in_source.grants, was.in_source.grants)
  is_loaded = is_done(reply, [
    (
      "409 user_has_moved",
      was.in_target is not none and (was.name != name or not added.is_empty()),
    ),
    ("409 name_taken", @is_taken(:source, name, who.name)),
    ("409 group_retired", was.in_target is none and @has_retired_group(in_source)),
  ])

  if not is_loaded { return }
  if @removed.swap_remove(who.name) {
    expect reply.json_at("returned_users") == json.encode(["{who}"])
  } else {
    expect not reply.contains("returned_users")
  }

  @take_name(:source, name, who.name)
  if was.name != name { @leave_name(:source, was.name) }
  @people[who.name] = Person { ..was, name, in_source }
  if was.in_target is not none and was.in_source != in_source {
    expect reply.json_at("moved_users_changed") == json.encode(["{who}"])
    @people[who.name].accepted_since += without(@held(was.in_source), @held(in_source))
  } else {
    expect not reply.contains("moved_users_changed")
  }
}

fn Model.revoke(edit self, who: Who, groups: [GroupName], resources: [ResourceName]) {
  was = copy (@people.get(who.name) else return)
  @load_user(
    who,
    was.name,
    GroupName.all.filter(
      group => was.in_source.groups.has("source:{group}") and not groups.has(group)
    ),
    ResourceName.all.filter(
      resource => was.in_source.grants.has("source:{resource}") and not resources.has(resource)
    ),
  )
}

fn Model.load_target_user(edit self, name: Str) {
  reply = load_named("target", "native", name)
  if not is_done(reply, [("409 name_taken", @is_taken(:target, name, "native"))]) { return }
  @take_name(:target, name, "native")
  if @target_username is some(earlier) and earlier != name { @leave_name(:target, earlier) }
  @target_username = name
}

fn Model.is_granted(self, resource: Str) -> Bool {
  @groups.any((_, grants) => grants.has(resource))
    or @people.any((_, person) => (person.in_target else person.in_source).grants.has(resource))
}

fn Model.equate(edit self, old_one: ResourceName, new_one: ResourceName) {
  (source, target) = ("source:{old_one}", "target:{new_one}")
  is_new = @equivalences.get(source) != target
  pending = @pairing_decisions.values()
    + @people.values().filter(it => it.in_target is none).map(it => it.decision)
  is_declared = is_done(equate(old_one.name, new_one.name), [
    (
      "409 already_equivalent",
      is_new and (@equivalences.has(source) or @equivalences.values().has(target)),
    ),
    ("409 unknown_resource", is_new and not (@is_granted(source) and @is_granted(target))),
    (
      "409 decision_out_of_date",
      is_new and pending.any(it => (it.keep + it.accept_losses).has(target)),
    ),
  ])

  if is_declared { @equivalences[source] = target }
}

fn Model.withdraw(edit self, resource: ResourceName) {
  source = "source:{resource}"
  is_withdrawn = is_done(ada().delete("/equivalences/{resource}"), [
    ("404 not_found", not @equivalences.has(source)),
    ("409 equivalence_in_use", @relied_on.any((_, resources) => resources.has(source))),
  ])

  if is_withdrawn { _ = @equivalences.swap_remove(source) }
}

fn Model.pair_with(edit self, old_one: GroupName, new_one: GroupName, draft: PairingDraft) {
  (source, target) = ("source:{old_one}", "target:{new_one}")
  (gains, losses) = (@only_in(target, source), @only_in(source, target))
  var decision = Decision {}
  for at, resource in ResourceName.all {
    named = @current_name("source:{resource}")
    if draft.gained[at] { decision.accept_gains.push("target:{resource}") }
    if draft.fates[at] is :lost | :lost_and_kept { decision.accept_losses.push(named) }
    if draft.fates[at] is :kept | :lost_and_kept { decision.keep.push(named) }
  }

  allowed = Decision {
    accept_gains: among(decision.accept_gains, gains),
    accept_losses: without(among(decision.accept_losses, losses), decision.keep),
    keep: among(decision.keep, losses),
  }

  sent = if draft.is_careless { decision } else { allowed }
  body = json.object()
    .put("target", new_one.name)
    .put("accept_gains", sent.accept_gains)
    .put("accept_losses", sent.accept_losses)
    .put("keep", sent.keep)

  if is_done(put_pairing(old_one.name, body.finish()), [("409 does_not_apply", sent != allowed)]) {
    @partners[source] = target
    @pairing_decisions[source] = sent
  }
}

fn Model.is_free(self, name: Str, asker: Str) -> Bool {
  not Company.all.any(company => @is_taken(company, name, asker))
}

fn Model.suggestion(self, id: Str) -> Text {
  name = @people[id].name
  candidates = List.filled_by(20, at => if at == 0 { "{name}" } else { "{name}-{at + 1}" })
  candidates.filter(candidate => @is_free(candidate, id))[0]
}

fn Model.reserve(edit self, id: Str, name: Str) {
  @take_name(:target, name, id)
  @people[id].new_name = name
}

fn Model.choose_name(edit self, id: Str, chosen: Text?) {
  body = if chosen is some(name) { json.object().put("username", name) } else { json.object() }
  is_reserved = is_done(ada().put("/users/source/{id}/new-name", body.finish()), [
    ("404 not_found", not @people.has(id)),
    ("409 user_has_moved", @people.get(id)?.in_target is not none),
    (
      "409 name_taken",
      chosen is some(wanted) and wanted != @people.get(id)?.new_name and not @is_free(wanted, id),
    ),
  ])

  if is_reserved {
    @reserve(id, chosen else @people[id].new_name else @suggestion(id))
  }
}

fn Model.give_back(edit self, id: Str) {
  person = @people.get(id)
  is_given_back = is_done(give_name_back(id), [
    ("404 not_found", person is none),
    ("409 already_in_wave", person?.wave is not none and person?.in_target is none),
    ("409 user_has_moved", person?.in_target is not none),
  ])

  if not is_given_back { return }
  name = @people[id].new_name.take() else return
  if not @moved_under.has(name) { _ = @names.swap_remove((:target, name)) }
}

fn Model.give_back_replaced(edit self, id: Str, name: Str) {
  is_spare = @names.get((:target, name))?.owner == id
    and @people.get(id)?.new_name != name
    and not @moved_under.has(name)

  is_given_back = is_done(give_replaced_back(id, name.upper_ascii()), [
    ("404 not_found", not @people.has(id)),
    ("409 does_not_apply", @people.has(id) and not is_spare),
  ])

  if is_given_back { _ = @names.swap_remove((:target, name)) }
}

fn Model.plan(edit self, ids: [Text]) {
  if ids.is_empty() {
    expect plan_wave("empty", ids).status() == 400
    return
  }

  @waves += 1
  is_planned = is_done(plan_wave("w{@waves}", ids), [
    ("409 unknown_user", ids.any(id => not @people.has(id))),
    ("409 already_in_wave", ids.any(id => @people.get(id)?.wave is not none)),
  ])

  if not is_planned { return }
  for id in ids {
    @people[id].wave = "w{@waves}"
    @reserve(id, @people[id].new_name else @suggestion(id))
  }
}

// Someone who has no wave is first given one of their own.
fn Model.wave_for(edit self, who: Who) -> Text? {
  if @people.get(who.name)?.wave is none { @plan(["{who}"]) }
  @people.get(who.name)?.wave
}

fn Model.people_in(self, wave: Str) -> List<Text> {
  @people.keys().filter(id => @people[id].wave == wave).sorted()
}

fn Model.has_moved(self, wave: Str) -> Bool { @relied_on.has(wave) }

fn Model.release(edit self, id: Str) {
  @people[id] = Person {
    ..@people[id],
    in_target: none,
    wave: none,
    decision: Decision {},
    accepted_since: [],
  }
}

fn Model.leave_out(edit self, who: Who) {
  wave = @wave_for(who) else return
  reply = ada().delete("/waves/{wave}/users/{who}")
  if is_done(reply, [("409 wave_not_planned", @has_moved(wave))]) { @release(who.name) }
}

fn Model.cancel(edit self, who: Who) {
  wave = @wave_for(who) else return
  if is_done(ada().delete("/waves/{wave}"), [("409 wave_not_planned", @has_moved(wave))]) {
    for id in @people_in(wave) { @release(id) }
    expect run_wave(wave).status() == 404
  }
}

fn Model.decide(edit self, who: Who, draft: PersonDraft) {
  wave = @wave_for(who) else return
  stay_out_of = draft.stays_out_of.map(group => "target:{group}")
  var person = Person { ..@people[who.name], decision: Decision { stay_out_of } }
  resources = ResourceName.all
    .filter(resource => resource != draft.passes_over)
    .map(resource => "source:{resource}")
  names = resources.map(resource => @current_name(resource))
  if draft.keeps { person.decision.keep = among(@losses_alone(person), names) }
  if draft.accepts_gains { person.decision.accept_gains = @gains(person) }
  if draft.accepts_losses {
    person.decision.accept_losses = among(@losses_alone(person), names)
  }

  person.decision.kept_or_given_up = resources.filter(
    resource => (person.decision.keep + person.decision.accept_losses).has(@current_name(resource))
  )

  body = json.object()
    .put("user", who.name)
    .put("accept_gains", person.decision.accept_gains)
    .put("accept_losses", person.decision.accept_losses)
    .put("keep", person.decision.keep)
    .put(
      "stay_out_of",
      GroupName.all.filter(group => group == draft.stays_out_of).map(group => "{group}"),
    )

  is_decided = is_done(decide_in(wave, body.finish()), [
    ("409 wave_not_planned", @has_moved(wave)),
    ("409 does_not_apply", stay_out_of is some(group) and not @partners_of(person).has(group)),
  ])

  if is_decided { @people[who.name] = person }
}

data Previewed is Json { by_pairing: List<ByPairing>?, blocked_by: Difference? }

fn Model.move(edit self, who: Who) {
  wave = @wave_for(who) else return
  if @has_moved(wave) {
    expect refusal(run_wave(wave)) == "409 wave_not_planned"
    return
  }

  people = @people_in(wave).map(id => copy @people[id])
  preview = ada().get("/waves/{wave}/users")
  expect preview.int_at("items.size") == people.size
  for at, person in people {
    expect preview.json_at("items.{at}.gains") == json.encode(@gains(person))
    expect preview.json_at("items.{at}.losses") == json.encode(@losses(person))
    shown = json.decode<Previewed>(preview.json_at("items.{at}"))
    expect (shown.by_pairing else []) == @shares(person) and shown.by_pairing != some([])
    expect (shown.blocked_by else Difference { gains: [], losses: [] }) == @blockers(person)
  }

  blocked = ada().get("/waves/{wave}/users?blocked=true").int_at("items.size")
  has_run = is_done(run_wave(wave), [
    ("409 gain_not_accepted", people.any(it => @blockers(it).gains.size > 0)),
    ("409 loss_not_accepted", people.any(it => @blockers(it).losses.size > 0)),
  ])

  expect has_run == (blocked == 0)
  if not has_run { return }
  @records[wave] = preview.body
  @relied_on[wave] =
    people.flat_map(it => @held(it.in_source)).filter(resource => @equivalences.has(resource))
  for id in @people_in(wave) {
    @leave_name(:source, @people[id].name)
    settled = @settled(@people[id])
    @people[id].accepted_since = settled.accept_gains + settled.accept_losses
    @people[id].in_target = @destination(@people[id])
    @moved_under.add(@people[id].name_today().1)
  }
}

fn Model.roll_back(edit self, who: Who) {
  wave = @wave_for(who) else return
  is_back = is_done(roll_back_wave(wave), [
    ("409 wave_not_moved", not @has_moved(wave)),
    ("409 group_retired", @people_in(wave).any(id => @has_retired_group(@people[id].in_source))),
  ])

  if not is_back { return }
  _ = @relied_on.swap_remove(wave)
  for id in @people_in(wave) {
    @leave_name(:target, @people[id].name_today().1)
    @release(id)
  }
}

fn Model.has_retired_group(self, account: Account) -> Bool {
  account.groups.any(group => @retired.has(group))
}

fn Model.members(self, group: GroupName) -> List<Text> {
  @people.keys()
    .filter(
      id => @people[id].in_target is none and @people[id].in_source.groups.has("source:{group}")
    )
    .sorted()
}

fn Person.name_today(self) -> (Company, Text) {
  if @in_target is none { return (:source, @name) }
  (:target, @new_name else panic("someone has moved without a name"))
}

// What `who_is` should say.
fn Model.who_is(self, company: Company, name: Str) -> Text {
  held = @names.get((company, name)) else return "404 not_found"
  person = @people.get(held.owner)
  if person?.name_today() == (company, name) or (company == :target and @target_username == name) {
    return "current {held.owner}"
  }

  if @today < held.alias_until { return "alias {held.owner}" }
  if company == :target and person?.new_name == name {
    "404 name_reserved"
  } else {
    "410 name_retired"
  }
}

// A pairing's preview has to show what a wave would, of the resources that either group grants.
fn Model.compare_preview(self, old_one: GroupName, new_one: GroupName) {
  (source, target) = ("source:{old_one}", "target:{new_one}")
  var paired = copy self
  paired.partners[source] = target
  paired.pairing_decisions.clear()
  theirs = @reach(Account { groups: [source, target], grants: [] })

  preview = ada().get("/proposals/{old_one}/{new_one}")
  expect preview.int_at("items.size") == @members(old_one).size
  for at, id in @members(old_one) {
    person = Person { ..@people[id], decision: Decision {} }
    for (kind, in_wave) in [("gains", paired.gains(person)), ("losses", paired.losses(person))] {
      expect preview.json_at("items.{at}.{kind}")
        == json.encode(in_wave.filter(resource => theirs.has(resource)))
    }
  }
}

fn Model.compare_pairings(self) {
  (all, undecided) = (ada().get("/pairings"), ada().get("/pairings?undecided=true"))
  expect all.int_at("items.size") == @partners.size
  var open = List<Text>()
  for at, source in @partners.keys().sorted() {
    (target, decision) = (@partners[source], @pairing_decisions[source])
    gains = without(@only_in(target, source), decision.accept_gains)
    losses = without(@only_in(source, target), decision.accept_losses + decision.keep)
    expect all.json_at("items.{at}.accept_gains") == json.encode(distinct(decision.accept_gains))
    expect all.json_at("items.{at}.accept_losses") == json.encode(distinct(decision.accept_losses))
    expect all.json_at("items.{at}.keep") == json.encode(distinct(decision.keep))
    expect all.json_at("items.{at}.undecided") == json.encode(Difference { gains, losses })
    if gains.size + losses.size > 0 { open.push(all.json_at("items.{at}")) }
  }

  expect undecided.json_at("items") == "[{open.join(",")}]"
}

fn Model.compare_clashes(self) {
  clashing = @people.keys().sorted().filter(id => {
    @people[id].new_name is none and @is_taken(:target, @people[id].name, id)
  })

  clashes = ada().get("/clashes")
  expect clashes.int_at("items.size") == clashing.size
  for at, id in clashing {
    expect clashes.text_at("items.{at}.id") == id
    expect clashes.text_at("items.{at}.suggestion") == @suggestion(id)
  }
}

// The harm itself, whatever the rules about refusals say: no run of later edits leaves a moved
// person with a difference that nobody accepted.
fn Model.expect_only_accepted(self, person: Person, has: [Text]) {
  had = @reach(person.in_source)
  accepted = person.decision.accept_gains + person.decision.accept_losses + person.accepted_since
  expect without(differences(had, has), @reach(Account { groups: [], grants: accepted })).is_empty()
}

fn Model.compare(self) {
  for id, person in @people {
    user = ada().get("/users/source/{id}")
    account = person.in_target else person.in_source
    (company, name) = person.name_today()
    expect user.json_at("resources") == json.encode(@reach(account))
    expect user.text_at("company") == company.name and user.text_at("username") == name
    expect user.json_at("groups") == json.encode(account.groups).replace("{company}:", "")
    expect user.json_at("grants") == json.encode(distinct(account.grants))
    expect json.parse(user.body).at("wave").opt_text() == person.wave
    expect json.parse(user.body).at("new_name").opt_text() == person.new_name
    if person.in_target is some(in_target) {
      expect user.json_at("not_in_source")
        == json.encode(without(@reach(in_target), @reach(person.in_source)))
    } else {
      expect not user.contains("not_in_source")
    }

    @expect_only_accepted(person, json.decode<List<Text>>(user.json_at("resources")))
  }

  @compare_pairings()
  @compare_clashes()
  for wave, record in @records { expect ada().get("/waves/{wave}/users").body == record }

  old_groups = ada().get("/old-groups")
  for at, group in GroupName.all {
    (is_used, is_retired) = (not @members(group).is_empty(), @retired.has("source:{group}"))
    expect not (is_used and is_retired)
    expect old_groups.text_at("items.{at}.status")
      == if is_used { "in_use" } else if is_retired { "retired" } else { "ready" }

    for partner in GroupName.all { @compare_preview(group, partner) }
  }

  for company in Company.all {
    for name in distinct(usernames + @names.map((key, _) => Text(key.1))) {
      expect who_is(company.name, name) == @who_is(company, name)
    }
  }
}

const accept_all: PersonDraft = PersonDraft { accepts_gains: true, accepts_losses: true }

const opening: List<Step> = [
  :load_group(:source, :g, [:a, :b], false),
  :load_group(:source, :h, [:b, :c], false),
  :load_group(:target, :g, [:a, :c], false),
  :load_group(:target, :h, [:b], false),
  :load_target_user(0),
  :load_user(:p, 0, [:g], [:c]),
  :load_user(:q, 1, [:g, :h], []),
  :equate(:a, :a),
  :pair(:g, :g),
  :load_user(:r, 2, [:h], []),
  :plan([:p, :r]),
  :decide(:p, PersonDraft { accepts_gains: true, keeps: true }),
  :decide(:q, accept_all),
  :decide(:r, accept_all),
]

// Whatever the steps have done, end by moving everyone, with new decisions if the old ones won't
// do, and trying to bring them back.
fn ending() -> List<Step> {
  var steps = List<Step>()
  for who in Who.all { steps.push(:move(who)) }
  for who in Who.all { steps.extend([:decide(who, accept_all), :move(who)]) }
  for who in Who.all { steps.push(:roll_back(who)) }
  steps
}

fn play(steps: [Step]) {
  with_server(() => {
    var model = Model {}
    for step in opening { model.apply(step) }
    for step in steps + ending() {
      model.apply(step)
      model.compare()
    }
  })
}

test "the server agrees with a plain model" (steps: List<Step>) {
  set_time_limit(120s)
  play(steps)
}

// A revocation takes these away. Any other load lists just these, and so may try to give some back.
data Reload { is_revocation: Bool, groups: List<GroupName>, resources: List<ResourceName> }

test "the server agrees with a plain model about loads of someone who has moved" (
  reloads: [Reload; 4],
) {
  set_time_limit(120s)
  var steps: List<Step> = [
    :load_user(:q, 1, [:g, :h], [:a, :b, :c]),
    :decide(:q, accept_all),
    :move(:q),
  ]
  for reload in reloads {
    steps.push(
      if reload.is_revocation {
        :revoke(:q, reload.groups, reload.resources)
      } else {
        :load_user(:q, 1, reload.groups, reload.resources)
      }
    )
  }

  play(steps)
}

// These are all about p, and about one name that q or the target's person may want too.
type NameStep =
  | reserve
  | reserve_another
  | give_back
  | give_back_replaced
  | plan
  | move
  | roll_back
  | leave_and_return
  | load_target_user
  | offer_to_q
  | rename_q

table steps_for(step: NameStep) -> List<Step> {
  :reserve            => [:choose_name(:p, 4)]
  :reserve_another    => [:choose_name(:p, 3)]
  :give_back          => [:give_back(:p)]
  :give_back_replaced => [:give_back_replaced(:q, 4), :give_back_replaced(:p, 4)]
  :plan               => [:plan([:p])]
  :move               => [:decide(:p, accept_all), :move(:p)]
  :roll_back          => [:roll_back(:p)]
  :leave_and_return   => [:remove(:p), :load_user(:p, 0, [], [])]
  :load_target_user   => [:load_target_user(4)]
  :offer_to_q         => [:choose_name(:q, 4)]
  :rename_q           => [:load_user(:q, 4, [], [])]
}

test "the server agrees with a plain model about giving back names" (story: [NameStep; 6]) {
  set_time_limit(120s)
  var steps: List<Step> = [:cancel(:p), :choose_name(:p, 4)]
  for step in story { steps.extend(steps_for(step)) }
  play(steps + [:choose_name(:p, 4), :give_back(:p), :load_target_user(4)])
}

// Whatever has happened since, a name that p had reserved and never used can go to someone else.
test "the server agrees with a plain model about replaced names" (story: [NameStep; 5]) {
  set_time_limit(120s)
  var steps: List<Step> = [:cancel(:p), :choose_name(:p, 4)]
  for step in story { steps.extend(steps_for(step)) }
  play(steps + [:choose_name(:p, 3), :give_back_replaced(:p, 4), :load_target_user(4)])
}

// One source group's grants, and its pairing.
data Paired { resources: [Bool; 3], partner: GroupName, draft: PairingDraft }

// The later steps may leave a decision out of date, and the ending tries each wave as it is.
test "the server agrees with a plain model about pairings' decisions" (
  pairings: [Paired; 2],
  draft: PersonDraft,
  later: [Step; 2],
) {
  set_time_limit(120s)
  var steps: List<Step> = [:cancel(:p), :cancel(:q)]
  for at, paired in pairings {
    resources = ResourceName.all.filter(resource => paired.resources[Int(resource)])
    steps.push(:load_group(:source, GroupName.all[at], resources, false))
    steps.push(:pair_with(GroupName.all[at], paired.partner, paired.draft))
  }

  play(steps + [:decide(:q, draft)] + later)
}

// One of the source's resources loses any equivalent that it has, and may get another.
data Renaming { resource: ResourceName, equivalent: ResourceName? }

fn Renaming.steps(self) -> List<Step> {
  var steps: List<Step> = [:withdraw(@resource)]
  if @equivalent is some(other) { steps.push(:equate(@resource, other)) }
  steps
}

// p would lose all three resources, and has a decision of their own. Their pairing decides by the
// names that the resources end up with. q, who has no decision, is in the same group.
test "the server agrees with a plain model about decisions whose resources change names" (
  earlier: Renaming,
  keeps: Bool,
  passes_over: ResourceName?,
  later: [Renaming; 3],
  pairing_keeps: [Bool; 3],
) {
  set_time_limit(120s)
  var steps: List<Step> = [
    :cancel(:p),
    :cancel(:q),
    :load_group(:source, :g, [:a, :b, :c], false),
    :load_group(:target, :g, [], false),
    :load_group(:target, :h, [:a, :b, :c], false),
    :load_user(:p, 0, [:g], []),
    :load_user(:q, 1, [:g], []),
  ]

  steps.extend(earlier.steps())
  steps.push(:decide(:p, PersonDraft { keeps, accepts_losses: not keeps, passes_over }))
  for renaming in later { steps.extend(renaming.steps()) }
  var fates = [Fate.lost; 3]
  for at, is_kept in pairing_keeps {
    if is_kept { fates[at] = :kept }
  }

  play(steps + [:pair_with(:g, :g, PairingDraft { gained: [false; 3], fates })])
}

// Generated steps seldom line up like these.
test "the server agrees with a plain model through long stories" {
  set_time_limit(120s)
  retirement: List<Step> = [
    :move(:p),
    :retire(:g),
    :move(:q),
    :retire(:g),
    :load_user(:q, 1, [:g, :h], []),
    :roll_back(:r),
    :remove(:p),
    :load_user(:p, 0, [:g], []),
    :roll_back(:r),
    :roll_back(:q),
    :reinstate(:g),
    :roll_back(:q),
  ]

  later_edits: List<Step> = [
    :move(:r),
    :withdraw(:a),
    :equate(:c, :b),
    :withdraw(:c),
    :load_group(:target, :g, [:c, :a], false),
    :load_group(:target, :g, [:b], false),
    :load_group(:source, :h, [], false),
    :load_group(:target, :g, [:b], true),
    :load_group(:target, :g, [], false),
    :equate(:b, :c),
    :load_user(:p, 0, [:h], []),
    :leave_out(:p),
    :cancel(:p),
    :roll_back(:p),
    :withdraw(:a),
  ]

  replanning: List<Step> = [
    :leave_out(:r),
    :cancel(:p),
    :plan([:p, :q]),
    :cancel(:q),
    :plan([:q, :r, :p]),
    :choose_name(:p, 0),
    :choose_name(:p, 1),
    :choose_name(:p, 4),
    :load_target_user(3),
    :decide(:p, PersonDraft { keeps: true, stays_out_of: :h }),
    :decide(:p, PersonDraft { keeps: true, stays_out_of: :g }),
    :decide(:r, accept_all),
    :move(:p),
    :decide(:q, accept_all),
    :move(:p),
    :choose_name(:q, none),
    :wait,
    :wait,
  ]

  // The source gives q the name that's reserved for p, who can still ask for it again.
  renaming: List<Step> = [
    :load_user(:q, 3, [], []),
    :choose_name(:p, 3),
    :remove(:q),
    :load_user(:q, 4, [], []),
  ]

  // First p is to keep b by the name target:b, and then r may lose it by that name.
  corrections: List<Step> = [
    :equate(:b, :b),
    :decide(:p, PersonDraft { keeps: true }),
    :withdraw(:b),
    :equate(:c, :b),
    :decide(:p, PersonDraft {}),
    :equate(:b, :b),
    :decide(:r, accept_all),
    :withdraw(:b),
    :equate(:c, :b),
    :leave_out(:r),
    :equate(:c, :b),
  ]

  // Once p has moved, a decision that was out of date holds up no equivalence.
  late_equivalences: List<Step> = [
    :equate(:b, :b),
    :decide(:p, PersonDraft { accepts_gains: true, keeps: true }),
    :withdraw(:b),
    :load_group(:source, :g, [:a], false),
    :move(:p),
    :equate(:c, :b),
    :withdraw(:c),
    :equate(:b, :b),
    :load_group(:source, :g, [:a, :b], true),
    :load_group(:target, :g, [:a, :b, :c], true),
    :withdraw(:b),
    :equate(:b, :c),
  ]

  // What's taken from q holds up nothing more, though what q's wave relied on stays.
  revocations: List<Step> = [
    :move(:p),
    :move(:q),
    :retire(:g),
    :retire(:h),
    :revoke(:p, [], [:c]),
    :revoke(:q, [:h], []),
    :load_user(:q, 1, [:h], []),
    :load_user(:q, 4, [], []),
    :roll_back(:q),
    :revoke(:q, [:g], []),
    :load_group(:source, :g, [:c], false),
    :revoke(:p, [:g], []),
    :load_group(:source, :g, [:c], false),
    :load_group(:target, :g, [], false),
    :withdraw(:a),
    :roll_back(:q),
  ]

  // Both of q's groups grant b, which g's pairing gives up by the name target:b.
  lose_all = PairingDraft { gained: [true; 3], fates: [Fate.lost; 3] }
  shared_losses: List<Step> = [
    :cancel(:p),
    :cancel(:q),
    :equate(:b, :b),
    :pair_with(:g, :g, lose_all),
    :move(:q),
    :move(:p),
    :roll_back(:p),
    :withdraw(:b),
    :equate(:c, :b),
    :pair_with(:h, :g, lose_all),
    :move(:q),
    :pair_with(:g, :g, PairingDraft { gained: [false; 3], fates: [Fate.kept; 3] }),
    :equate(:c, :b),
    :move(:q),
    :decide(:q, PersonDraft { accepts_losses: true }),
    :move(:q),
    :unpair(:g),
  ]

  // The name that p has moved under stays theirs, though they leave and come back. The one that was
  // only reserved for r goes to the target's person.
  giving_back: List<Step> = [
    :give_back(:r),
    :move(:p),
    :give_back(:p),
    :remove(:p),
    :give_back(:p),
    :load_user(:p, 0, [], []),
    :choose_name(:p, none),
    :give_back(:p),
    :load_target_user(3),
    :roll_back(:r),
    :choose_name(:r, 4),
    :load_target_user(4),
    :give_back(:r),
    :load_target_user(4),
    :load_target_user(2),
  ]

  play(
    each(
      retirement, later_edits, replanning, renaming, corrections, late_equivalences, revocations,
      shared_losses, giving_back,
    )
  )
}
