// The steps that a story can take. Each sends its request to the real server, expects the refusal
// that the model calls for, if any, and otherwise makes the same change to the model.
import json
import server/scenarios { day, move_clock, Reply }
import ../helpers {
  ada, decide_in, equate, give_name_back, give_replaced_back, load, load_named, pair_up, plan_wave,
  put_pairing, refusal, roll_back_wave, run_wave,
}
import ./comparisons { compare_wave }
import ./plain {
  Account, among, Company, Decision, differences, distinct, GroupName, Model, Person, ResourceName,
  Who, without,
}
import /test/support/entries { group, user }

type Username = Int where 0 <= it < 5

pub const usernames: List<Text> = ["x", "y", "z", "x-2", "w"]

// What to decide about a person, of whatever their move would then gain or lose.
pub data PersonDraft {
  accepts_gains: Bool = false,
  accepts_losses: Bool = false,
  keeps: Bool = false,
  stays_out_of: GroupName? = none,
  // It neither keeps nor gives up this one of the source's resources.
  passes_over: ResourceName? = none,
}

pub type Fate = undecided | lost | kept | lost_and_kept

// What a pairing is to decide about each of the target's resources, and each of the source's.
// Unless it's careless, what would be refused is left out.
pub data PairingDraft { gained: [Bool; 3], fates: [Fate; 3], is_careless: Bool = false }

pub type Step =
  | load_group(Company, GroupName, List<ResourceName>, is_accepted: Bool)
  | load_user(Who, Username, List<GroupName>, List<ResourceName>)
  // This loads someone as they were, less these groups and grants.
  | revoke(Who, List<GroupName>, List<ResourceName>)
  | load_target_user(Username)
  | remove(Who)
  | equate(ResourceName, ResourceName)
  | withdraw(ResourceName)
  | pair(GroupName, GroupName)
  | pair_with(GroupName, GroupName, PairingDraft)
  | unpair(GroupName)
  | choose_name(Who, Username?)
  | give_back(Who)
  | give_back_replaced(Who, Username)
  | plan(List<Who>)
  | leave_out(Who)
  | decide(Who, PersonDraft)
  // These three act on the person's whole wave.
  | cancel(Who)
  | move(Who)
  | roll_back(Who)
  | retire(GroupName)
  | reinstate(GroupName)
  | wait

// Takes each refusal that a request could get, with whether it applies. The server has to give one
// that does, or succeed if none does. Returns whether it's done.
fn is_done(reply: Reply, refusals: [(Text, Bool)]) -> Bool {
  due = refusals.filter(((_, applies)) => applies).map(((code, _)) => Text(code))
  if due.is_empty() {
    expect reply.status() is 200 | 201 | 204
  } else {
    expect due.has(refusal(reply))
  }

  due.is_empty()
}

pub fn apply(edit model: Model, step: Step) {
  match step {
    :load_group(company, group, resources, is_accepted) =>
      model.load_group(company, group, resources, is_accepted)
    :load_user(who, username, groups, resources) =>
      model.load_user(who, usernames[username], groups, resources)
    :revoke(who, groups, resources) => model.revoke(who, groups, resources)
    :load_target_user(username) => model.load_target_user(usernames[username])
    :remove(who) => model.remove(who)
    :equate(old_one, new_one) => model.equate(old_one, new_one)
    :withdraw(resource) => model.withdraw(resource)
    :pair(old_one, new_one) => model.pair(old_one, new_one)
    :pair_with(old_one, new_one, draft) => model.pair_with(old_one, new_one, draft)
    :unpair(group) => model.unpair(group)
    :choose_name(who, username) =>
      model.choose_name(who.name, username.map(at => Text(usernames[at])))
    :give_back(who) => model.give_back(who.name)
    :give_back_replaced(who, username) => model.give_back_replaced(who.name, usernames[username])
    :plan(people) => model.plan(Set.of(people.map(who => "{who}")).keys())
    :leave_out(who) => model.leave_out(who)
    :decide(who, draft) => model.decide(who, draft)
    :cancel(who) => model.cancel(who)
    :retire(group) => model.retire(group)
    :reinstate(group) => model.reinstate(group)
    :move(who) => model.move(who)
    :roll_back(who) => model.roll_back(who)
    :wait => {
      move_clock(day * 60)
      model.today += 60
    }
  }
}

fn Model.load_group(
  edit self,
  company: Company,
  name: GroupName,
  resources: [ResourceName],
  is_accepted: Bool,
) {
  reply = load(company.name, groups: [
    group("{name}", resources.map(resource => "{resource}"), is_accepted),
  ])
  if resources.size > 1_000 {
    expect reply.status() == 400
    return
  }

  group = "{company}:{name}"
  grants = distinct(resources.map(resource => "{company}:{resource}"))
  changes = differences(grants, @groups.get(group) else [])
  affects_moved = not changes.is_empty() and @people.any((_, it) => it.has_moved_through(group))
  if is_done(reply, [("409 affects_moved_users", affects_moved and not is_accepted)]) {
    for _, edit person in @people {
      if person.has_moved_through(group) { person.accepted_since += changes }
    }

    @groups[group] = grants
  }
}

fn Model.load_user(edit self, who: Who, name: Str, groups: [GroupName], resources: [ResourceName]) {
  listed =
    user(who.name, name, groups.map(group => "{group}"), resources.map(resource => "{resource}"))
  reply = load("source", users: [listed])
  if groups.size > 200 or resources.size > 1_000 {
    expect reply.status() == 400
    return
  }

  in_source = Account {
    groups: distinct(groups.map(group => "source:{group}")),
    grants: distinct(resources.map(resource => "source:{resource}")),
  }

  was = copy (@people.get(who.name) else Person { name, in_source })
  added = without(in_source.groups, was.in_source.groups)
    + without(in_source.grants, was.in_source.grants)
  is_loaded = is_done(reply, [
    (
      "409 user_has_moved",
      was.in_target is not none and (was.name != name or not added.is_empty()),
    ),
    ("409 name_taken", @is_taken(:source, name, who.name)),
    ("409 group_retired", was.in_target is none and @has_retired_group(in_source)),
  ])

  if not is_loaded { return }
  if @removed.swap_remove(who.name) {
    expect reply.json_at("returned_users") == json.encode(["{who}"])
  } else {
    expect not reply.contains("returned_users")
  }

  @take_name(:source, name, who.name)
  if was.name != name { @leave_name(:source, was.name) }
  @people[who.name] = Person { ..was, name, in_source }
  if was.in_target is not none and was.in_source != in_source {
    expect reply.json_at("moved_users_changed") == json.encode(["{who}"])
    @people[who.name].accepted_since += without(@held(was.in_source), @held(in_source))
  } else {
    expect not reply.contains("moved_users_changed")
  }
}

fn Model.revoke(edit self, who: Who, groups: [GroupName], resources: [ResourceName]) {
  was = copy (@people.get(who.name) else return)
  @load_user(
    who,
    was.name,
    GroupName.all.filter(
      group => was.in_source.groups.has("source:{group}") and not groups.has(group)
    ),
    ResourceName.all.filter(
      resource => was.in_source.grants.has("source:{resource}") and not resources.has(resource)
    ),
  )
}

fn Model.load_target_user(edit self, name: Str) {
  reply = load_named("target", "native", name)
  if not is_done(reply, [("409 name_taken", @is_taken(:target, name, "native"))]) { return }
  @take_name(:target, name, "native")
  if @target_username is some(earlier) and earlier != name { @leave_name(:target, earlier) }
  @target_username = name
}

fn Model.remove(edit self, who: Who) {
  _ = is_done(ada().delete("/users/source/{who}"), [("404 not_found", not @people.has(who.name))])
  if @people.swap_remove(who.name) is not none { @removed.add(who.name) }
  for _, edit held in @names {
    if held.owner == who.name { held.alias_until = 0 }
  }
}

fn Model.equate(edit self, old_one: ResourceName, new_one: ResourceName) {
  (source, target) = ("source:{old_one}", "target:{new_one}")
  is_new = @equivalences.get(source) != target
  pending = @pairing_decisions.values()
    + @people.values().filter(it => it.in_target is none).map(it => it.decision)
  is_declared = is_done(equate(old_one.name, new_one.name), [
    (
      "409 already_equivalent",
      is_new and (@equivalences.has(source) or @equivalences.values().has(target)),
    ),
    ("409 unknown_resource", is_new and not (@is_granted(source) and @is_granted(target))),
    (
      "409 decision_out_of_date",
      is_new and pending.any(it => (it.keep + it.accept_losses).has(target)),
    ),
  ])

  if is_declared { @equivalences[source] = target }
}

fn Model.withdraw(edit self, resource: ResourceName) {
  source = "source:{resource}"
  is_withdrawn = is_done(ada().delete("/equivalences/{resource}"), [
    ("404 not_found", not @equivalences.has(source)),
    ("409 equivalence_in_use", @relied_on.any((_, resources) => resources.has(source))),
  ])

  if is_withdrawn { _ = @equivalences.swap_remove(source) }
}

fn Model.pair(edit self, old_one: GroupName, new_one: GroupName) {
  expect pair_up(old_one.name, new_one.name).status() == 200
  @partners["source:{old_one}"] = "target:{new_one}"
  @pairing_decisions["source:{old_one}"] = Decision {}
}

fn Model.pair_with(edit self, old_one: GroupName, new_one: GroupName, draft: PairingDraft) {
  (source, target) = ("source:{old_one}", "target:{new_one}")
  (gains, losses) = (@only_in(target, source), @only_in(source, target))
  var decision = Decision {}
  for at, resource in ResourceName.all {
    named = @current_name("source:{resource}")
    if draft.gained[at] { decision.accept_gains.push("target:{resource}") }
    if draft.fates[at] is :lost | :lost_and_kept { decision.accept_losses.push(named) }
    if draft.fates[at] is :kept | :lost_and_kept { decision.keep.push(named) }
  }

  allowed = Decision {
    accept_gains: among(decision.accept_gains, gains),
    accept_losses: without(among(decision.accept_losses, losses), decision.keep),
    keep: among(decision.keep, losses),
  }

  sent = if draft.is_careless { decision } else { allowed }
  body = json.object()
    .put("target", new_one.name)
    .put("accept_gains", sent.accept_gains)
    .put("accept_losses", sent.accept_losses)
    .put("keep", sent.keep)

  if is_done(put_pairing(old_one.name, body.finish()), [("409 does_not_apply", sent != allowed)]) {
    @partners[source] = target
    @pairing_decisions[source] = sent
  }
}

fn Model.unpair(edit self, group: GroupName) {
  _ = is_done(ada().delete("/pairings/{group}"), [
    ("404 not_found", not @partners.has("source:{group}")),
  ])
  _ = @partners.swap_remove("source:{group}")
  _ = @pairing_decisions.swap_remove("source:{group}")
}

fn Model.choose_name(edit self, id: Str, chosen: Text?) {
  body = if chosen is some(name) { json.object().put("username", name) } else { json.object() }
  is_reserved = is_done(ada().put("/users/source/{id}/new-name", body.finish()), [
    ("404 not_found", not @people.has(id)),
    ("409 user_has_moved", @people.get(id)?.in_target is not none),
    (
      "409 name_taken",
      chosen is some(wanted) and wanted != @people.get(id)?.new_name and not @is_free(wanted, id),
    ),
  ])

  if is_reserved {
    @reserve(id, chosen else @people[id].new_name else @suggestion(id))
  }
}

fn Model.give_back(edit self, id: Str) {
  person = @people.get(id)
  is_given_back = is_done(give_name_back(id), [
    ("404 not_found", person is none),
    ("409 already_in_wave", person?.wave is not none and person?.in_target is none),
    ("409 user_has_moved", person?.in_target is not none),
  ])

  if not is_given_back { return }
  name = @people[id].new_name.take() else return
  if not @moved_under.has(name) { _ = @names.swap_remove((:target, name)) }
}

fn Model.give_back_replaced(edit self, id: Str, name: Str) {
  is_spare = @names.get((:target, name))?.owner == id
    and @people.get(id)?.new_name != name
    and not @moved_under.has(name)

  is_given_back = is_done(give_replaced_back(id, name.upper_ascii()), [
    ("404 not_found", not @people.has(id)),
    ("409 does_not_apply", @people.has(id) and not is_spare),
  ])

  if is_given_back { _ = @names.swap_remove((:target, name)) }
}

fn Model.plan(edit self, ids: [Text]) {
  if ids.is_empty() {
    expect plan_wave("empty", ids).status() == 400
    return
  }

  @waves += 1
  is_planned = is_done(plan_wave("w{@waves}", ids), [
    ("409 unknown_user", ids.any(id => not @people.has(id))),
    ("409 already_in_wave", ids.any(id => @people.get(id)?.wave is not none)),
  ])

  if not is_planned { return }
  for id in ids {
    @people[id].wave = "w{@waves}"
    @reserve(id, @people[id].new_name else @suggestion(id))
  }
}

// Someone who has no wave is first given one of their own.
fn Model.wave_for(edit self, who: Who) -> Text? {
  if @people.get(who.name)?.wave is none { @plan(["{who}"]) }
  @people.get(who.name)?.wave
}

fn Model.leave_out(edit self, who: Who) {
  wave = @wave_for(who) else return
  reply = ada().delete("/waves/{wave}/users/{who}")
  if is_done(reply, [("409 wave_not_planned", @has_moved(wave))]) { @release(who.name) }
}

fn Model.cancel(edit self, who: Who) {
  wave = @wave_for(who) else return
  if is_done(ada().delete("/waves/{wave}"), [("409 wave_not_planned", @has_moved(wave))]) {
    for id in @people_in(wave) { @release(id) }
    expect run_wave(wave).status() == 404
  }
}

fn Model.decide(edit self, who: Who, draft: PersonDraft) {
  wave = @wave_for(who) else return
  stay_out_of = draft.stays_out_of.map(group => "target:{group}")
  var person = Person { ..@people[who.name], decision: Decision { stay_out_of } }
  resources = ResourceName.all
    .filter(resource => resource != draft.passes_over)
    .map(resource => "source:{resource}")
  names = resources.map(resource => @current_name(resource))
  if draft.keeps { person.decision.keep = among(@losses_alone(person), names) }
  if draft.accepts_gains { person.decision.accept_gains = @gains(person) }
  if draft.accepts_losses {
    person.decision.accept_losses = among(@losses_alone(person), names)
  }

  person.decision.kept_or_given_up = resources.filter(
    resource => (person.decision.keep + person.decision.accept_losses).has(@current_name(resource))
  )

  body = json.object()
    .put("user", who.name)
    .put("accept_gains", person.decision.accept_gains)
    .put("accept_losses", person.decision.accept_losses)
    .put("keep", person.decision.keep)
    .put(
      "stay_out_of",
      GroupName.all.filter(group => group == draft.stays_out_of).map(group => "{group}"),
    )

  is_decided = is_done(decide_in(wave, body.finish()), [
    ("409 wave_not_planned", @has_moved(wave)),
    ("409 does_not_apply", stay_out_of is some(group) and not @partners_of(person).has(group)),
  ])

  if is_decided { @people[who.name] = person }
}

fn Model.move(edit self, who: Who) {
  wave = @wave_for(who) else return
  if @has_moved(wave) {
    expect refusal(run_wave(wave)) == "409 wave_not_planned"
    return
  }

  people = @people_in(wave).map(id => copy @people[id])
  preview = compare_wave(self, wave)
  blocked = ada().get("/waves/{wave}/users?blocked=true").int_at("items.size")
  has_run = is_done(run_wave(wave), [
    ("409 gain_not_accepted", people.any(it => @blockers(it).gains.size > 0)),
    ("409 loss_not_accepted", people.any(it => @blockers(it).losses.size > 0)),
  ])

  expect has_run == (blocked == 0)
  if not has_run { return }
  @records[wave] = preview
  @relied_on[wave] =
    people.flat_map(it => @held(it.in_source)).filter(resource => @equivalences.has(resource))
  for id in @people_in(wave) {
    @leave_name(:source, @people[id].name)
    settled = @settled(@people[id])
    @people[id].accepted_since = settled.accept_gains + settled.accept_losses
    @people[id].in_target = @destination(@people[id])
    @moved_under.add(@people[id].name_today().1)
  }
}

fn Model.roll_back(edit self, who: Who) {
  wave = @wave_for(who) else return
  is_back = is_done(roll_back_wave(wave), [
    ("409 wave_not_moved", not @has_moved(wave)),
    ("409 group_retired", @people_in(wave).any(id => @has_retired_group(@people[id].in_source))),
  ])

  if not is_back { return }
  _ = @relied_on.swap_remove(wave)
  for id in @people_in(wave) {
    @leave_name(:target, @people[id].name_today().1)
    @release(id)
  }
}

fn Model.retire(edit self, group: GroupName) {
  reply = ada().put("/old-groups/{group}/retirement", "")
  if is_done(reply, [("409 group_in_use", not @members(group).is_empty())]) {
    @retired.add("source:{group}")
  }
}

fn Model.reinstate(edit self, group: GroupName) {
  expect ada().delete("/old-groups/{group}/retirement").status() == 204
  _ = @retired.swap_remove("source:{group}")
}
