// Takes generated steps on the real server and on a plain model, which is written from the spec and
// calls none of the server's code. There are few of each thing, so that the steps run into each
// other.
import json { Json }
import server/scenarios { day, move_clock, Reply }
import ./helpers {
  ada, decide_in, equate, give_name_back, give_replaced_back, load, load_named, pair_up, plan_wave,
  put_pairing, refusal, roll_back_wave, run_wave, who_is, with_server,
}
import /test/support/entries { group, user }

with scenarios

type Side = source | target
type Who = p | q | r
type Team = g | h
type Thing = a | b | c
type Handle = Int where 0 <= it < 5

const handles: List<Text> = ["x", "y", "z", "x-2", "w"]

data Stance {
  accepts_gains: Bool = false,
  accepts_losses: Bool = false,
  keeps: Bool = false,
  stays_out_of: Team? = none,
  passes_over: Thing? = none,  // It neither keeps nor gives up this one of the source's things.
}

type Fate = undecided | lost | kept | lost_and_kept

// What to decide about each of the target's things, and each of the source's. Unless it's careless,
// what would be refused is left out.
data Policy { gained: [Bool; 3], fates: [Fate; 3], is_careless: Bool = false }

type Step =
  | grant(Side, Team, List<Thing>, is_accepted: Bool)
  | enroll(Who, Handle, List<Team>, List<Thing>)
  // This loads someone as they were, less these groups and grants.
  | revoke(Who, List<Team>, List<Thing>)
  | hire(Handle)
  | dismiss(Who)
  | equate(Thing, Thing)
  | withdraw(Thing)
  | pair(Team, Team)
  | pair_with(Team, Team, Policy)
  | unpair(Team)
  | choose_name(Who, Handle?)
  | give_back(Who)
  | give_back_replaced(Who, Handle)
  | plan(List<Who>)
  | leave_out(Who)
  | decide(Who, Stance)
  // These three act on the person's whole wave.
  | cancel(Who)
  | move(Who)
  | roll_back(Who)
  | retire(Team)
  | reinstate(Team)
  | wait

// Groups and resources are written as "source:g".
data Holdings { groups: List<Text>, own: List<Text> }

data Ruling {
  may_gain: List<Text> = [],
  may_lose: List<Text> = [],
  keeps: List<Text> = [],
  shuns: Text? = none,
  // For a person's own, the source's things that it keeps or gives up, whatever it calls them.
  is_about: List<Text> = [],
}

data Mover {
  name: Text,
  home: Holdings,
  new_name: Text? = none,
  away: Holdings? = none,
  wave: Text? = none,
  ruling: Ruling = Ruling {},
  // What pairings accepted when they moved, what accepted edits have added to their groups or taken
  // from them since, and what loads have taken from their old account.
  accepted_since: List<Text> = [],
}

data Title { owner: Text, alias_until: Int = 0 }

data Model {
  grants: Map<Text, List<Text>> = Map(),
  same_as: Map<Text, Text> = Map(),
  partners: Map<Text, Text> = Map(),
  rulings: Map<Text, Ruling> = Map(),  // The decision of each source group's pairing.
  retired: Set<Text> = Set(),
  movers: Map<Text, Mover> = Map(),
  dismissed: Set<Text> = Set(),              // Those who have been removed, and haven't come back.
  native: Text? = none,                      // The name of the target's one person.
  titles: Map<(Side, Text), Title> = Map(),  // Every name that has been given out.
  moved_under: Set<Text> = Set(),            // The names that people have had after a move.
  today: Int = 0,
  waves: Int = 0,
  relied_on: Map<Text, List<Text>> = Map(),  // The resources that each moved wave swapped.
  records: Map<Text, Text> = Map(),          // What each wave showed just before it ran.
}

fn Model.held(self, holdings: Holdings) -> List<Text> {
  holdings.own + holdings.groups.flat_map(group => copy @grants[group])
}

fn Model.reach(self, holdings: Holdings) -> List<Text> {
  distinct(@held(holdings).map(resource => @name_of(resource)))
}

// What a resource is called now.
fn Model.name_of(self, resource: Str) -> Text { @same_as.get(resource) else resource }

fn distinct(items: [Text]) -> List<Text> { Set.of(items).keys().sorted() }

fn Model.partners_of(self, mover: Mover) -> List<Text> {
  distinct(
    mover.home.groups.filter_map(group => @partners.get(group).map(partner => Text(partner)))
  )
}

fn Model.only_in(self, group: Text, other: Text) -> List<Text> {
  without(@granted_by(group), @granted_by(other))
}

fn Model.granted_by(self, group: Text) -> List<Text> {
  @reach(Holdings { groups: [group], own: [] })
}

// What counts of the decision of this group's pairing, for one of its members.
fn Model.ruling_for(self, mover: Mover, group: Text) -> Ruling {
  ruling = @rulings.get(group) else return Ruling {}
  partner = @partners[group]
  if partner == mover.ruling.shuns { return Ruling {} }
  Ruling {
    may_gain: among(ruling.may_gain, @only_in(partner, group)),
    may_lose: among(ruling.may_lose, @only_in(group, partner)),
    keeps: among(ruling.keeps, @only_in(group, partner)),
  }
}

// What their pairings settle, of what their own decision doesn't.
fn Model.settled(self, mover: Mover) -> Ruling {
  groups = mover.home.groups
  spoken_for = mover.ruling.is_about.map(thing => @name_of(thing))
  otherwise_lost = without(@losses_alone(mover), spoken_for)
  keeps = among(otherwise_lost, groups.flat_map(group => @ruling_for(mover, group).keeps))
  Ruling {
    may_gain: among(
      without(
        without(@reach(@destination_alone(mover)), @reach(mover.home)),
        mover.ruling.may_gain,
      ),
      groups.flat_map(group => @ruling_for(mover, group).may_gain),
    ),
    may_lose: without(otherwise_lost, keeps).filter(resource => {
      groups
        .filter(group => @granted_by(group).has(resource))
        .all(group => @ruling_for(mover, group).may_lose.has(resource))
    }),
    keeps,
  }
}

data Share is Json { source: Text, paired_by: Text = "ada", resources: List<Text> }

fn Model.shares(self, mover: Mover) -> List<Share> {
  settled = @settled(mover)
  shares = mover.home.groups.map(group => {
    ruling = @ruling_for(mover, group)
    resources = among(ruling.may_gain, settled.may_gain)
      + among(ruling.may_lose, settled.may_lose)
      + among(ruling.keeps, settled.keeps)
    Share { source: group.trim_prefix("source:"), resources: resources.sorted() }
  })

  shares.filter(share => not share.resources.is_empty())
}

fn Model.destination(self, mover: Mover) -> Holdings {
  alone = @destination_alone(mover)
  Holdings { ..alone, own: alone.own + @settled(mover).keeps }
}

// Where they'd be if no pairing had a decision.
fn Model.destination_alone(self, mover: Mover) -> Holdings {
  Holdings {
    groups: @partners_of(mover).filter(group => group != mover.ruling.shuns),
    own: @reach(Holdings { groups: [], own: mover.home.own })
      + @reach(mover.home).filter(resource => mover.ruling.keeps.has(resource)),
  }
}

fn without(items: [Text], others: [Text]) -> List<Text> {
  items.filter(item => not others.has(item))
}

fn among(items: [Text], others: [Text]) -> List<Text> { items.filter(item => others.has(item)) }

fn differences(one: [Text], another: [Text]) -> List<Text> {
  without(one, another) + without(another, one)
}

fn Model.gains(self, mover: Mover) -> List<Text> {
  without(@reach(@destination(mover)), @reach(mover.home))
}

fn Model.losses(self, mover: Mover) -> List<Text> {
  without(@reach(mover.home), @reach(@destination(mover)))
}

fn Model.losses_alone(self, mover: Mover) -> List<Text> {
  without(@reach(mover.home), @reach(@destination_alone(mover)))
}

data Blockers is Json { gains: List<Text>, losses: List<Text> }

fn Model.blockers(self, mover: Mover) -> Blockers {
  settled = @settled(mover)
  Blockers {
    gains: without(@gains(mover), mover.ruling.may_gain + settled.may_gain),
    losses: without(@losses(mover), mover.ruling.may_lose + settled.may_lose),
  }
}

// Takes each refusal that a request could get, with whether it applies. The server has to give one
// that does, or succeed if none does. Returns whether it's done.
fn is_done(reply: Reply, refusals: [(Text, Bool)]) -> Bool {
  due = refusals.filter(((_, applies)) => applies).map(((code, _)) => Text(code))
  if due.is_empty() {
    expect reply.status() is 200 | 201 | 204
  } else {
    expect due.has(refusal(reply))
  }

  due.is_empty()
}

fn Model.apply(edit self, step: Step) {
  match step {
    :grant(side, team, things, is_accepted) => @grant(side, team, things, is_accepted)
    :enroll(who, handle, teams, things) => @enroll(who, handles[handle], teams, things)
    :revoke(who, teams, things) => @revoke(who, teams, things)
    :hire(handle) => @hire(handles[handle])
    :dismiss(who) => {
      _ = is_done(ada().delete("/users/source/{who}"), [
        ("404 not_found", not @movers.has(who.name)),
      ])
      if @movers.swap_remove(who.name) is not none { @dismissed.add(who.name) }
      for _, edit title in @titles {
        if title.owner == who.name { title.alias_until = 0 }
      }
    }
    :equate(old_one, new_one) => @equate(old_one, new_one)
    :withdraw(thing) => @withdraw(thing)
    :pair(old_one, new_one) => {
      expect pair_up(old_one.name, new_one.name).status() == 200
      @partners["source:{old_one}"] = "target:{new_one}"
      @rulings["source:{old_one}"] = Ruling {}
    }
    :pair_with(old_one, new_one, policy) => @pair_with(old_one, new_one, policy)
    :unpair(team) => {
      _ = is_done(ada().delete("/pairings/{team}"), [
        ("404 not_found", not @partners.has("source:{team}")),
      ])
      _ = @partners.swap_remove("source:{team}")
      _ = @rulings.swap_remove("source:{team}")
    }
    :choose_name(who, handle) => @choose_name(who.name, handle.map(at => Text(handles[at])))
    :give_back(who) => @give_back(who.name)
    :give_back_replaced(who, handle) => @give_back_replaced(who.name, handles[handle])
    :plan(people) => @plan(Set.of(people.map(who => "{who}")).keys())
    :leave_out(who) => @leave_out(who)
    :decide(who, stance) => @decide(who, stance)
    :cancel(who) => @cancel(who)
    :retire(team) => {
      reply = ada().put("/old-groups/{team}/retirement", "")
      if is_done(reply, [("409 group_in_use", not @members(team).is_empty())]) {
        @retired.add("source:{team}")
      }
    }
    :reinstate(team) => {
      expect ada().delete("/old-groups/{team}/retirement").status() == 204
      _ = @retired.swap_remove("source:{team}")
    }
    :move(who) => @move(who)
    :roll_back(who) => @roll_back(who)
    :wait => {
      move_clock(day * 60)
      @today += 60
    }
  }
}

fn Model.grant(edit self, side: Side, team: Team, things: [Thing], is_accepted: Bool) {
  reply = load(side.name, groups: [group(team.name, things.map(thing => "{thing}"), is_accepted)])
  if things.size > 1_000 {
    expect reply.status() == 400
    return
  }

  group = "{side}:{team}"
  grants = distinct(things.map(thing => "{side}:{thing}"))
  changes = differences(grants, @grants.get(group) else [])
  affects_moved = not changes.is_empty() and @movers.any((_, it) => it.has_moved_through(group))
  if is_done(reply, [("409 affects_moved_users", affects_moved and not is_accepted)]) {
    for _, edit mover in @movers {
      if mover.has_moved_through(group) { mover.accepted_since += changes }
    }

    @grants[group] = grants
  }
}

fn Mover.has_moved_through(self, group: Str) -> Bool {
  @away is some(away) and (@home.groups + away.groups).has(group)
}

fn Model.is_taken(self, side: Side, name: Str, asker: Str) -> Bool {
  @titles.get((side, name)) is some(title) and title.owner != asker
}

fn Model.take_name(edit self, side: Side, name: Str, owner: Str) {
  expect @titles.get_or_insert((side, name), Title { owner }).owner == owner
}

fn Model.leave_name(edit self, side: Side, name: Str) {
  @titles[(side, name)].alias_until = @today + 90
}

fn Model.enroll(edit self, who: Who, name: Str, teams: [Team], things: [Thing]) {
  listed = user(who.name, name, teams.map(team => "{team}"), things.map(thing => "{thing}"))
  reply = load("source", users: [listed])
  if teams.size > 200 or things.size > 1_000 {
    expect reply.status() == 400
    return
  }

  home = Holdings {
    groups: distinct(teams.map(team => "source:{team}")),
    own: distinct(things.map(thing => "source:{thing}")),
  }

  was = copy (@movers.get(who.name) else Mover { name, home })
  added = without(home.groups, was.home.groups) + without(home.own, was.home.own)
  is_loaded = is_done(reply, [
    ("409 user_has_moved", was.away is not none and (was.name != name or not added.is_empty())),
    ("409 name_taken", @is_taken(:source, name, who.name)),
    ("409 group_retired", was.away is none and @has_retired_group(home)),
  ])

  if not is_loaded { return }
  if @dismissed.swap_remove(who.name) {
    expect reply.json_at("returned_users") == json.encode(["{who}"])
  } else {
    expect not reply.contains("returned_users")
  }

  @take_name(:source, name, who.name)
  if was.name != name { @leave_name(:source, was.name) }
  @movers[who.name] = Mover { ..was, name, home }
  if was.away is not none and was.home != home {
    expect reply.json_at("moved_users_changed") == json.encode(["{who}"])
    @movers[who.name].accepted_since += without(@held(was.home), @held(home))
  } else {
    expect not reply.contains("moved_users_changed")
  }
}

fn Model.revoke(edit self, who: Who, teams: [Team], things: [Thing]) {
  was = copy (@movers.get(who.name) else return)
  @enroll(
    who,
    was.name,
    Team.all.filter(team => was.home.groups.has("source:{team}") and not teams.has(team)),
    Thing.all.filter(thing => was.home.own.has("source:{thing}") and not things.has(thing)),
  )
}

fn Model.hire(edit self, name: Str) {
  reply = load_named("target", "native", name)
  if not is_done(reply, [("409 name_taken", @is_taken(:target, name, "native"))]) { return }
  @take_name(:target, name, "native")
  if @native is some(earlier) and earlier != name { @leave_name(:target, earlier) }
  @native = name
}

fn Model.is_granted(self, resource: Str) -> Bool {
  @grants.any((_, grants) => grants.has(resource))
    or @movers.any((_, mover) => (mover.away else mover.home).own.has(resource))
}

fn Model.equate(edit self, old_one: Thing, new_one: Thing) {
  (source, target) = ("source:{old_one}", "target:{new_one}")
  is_new = @same_as.get(source) != target
  pending = @rulings.values() + @movers.values().filter(it => it.away is none).map(it => it.ruling)
  is_declared = is_done(equate(old_one.name, new_one.name), [
    ("409 already_equivalent", is_new and (@same_as.has(source) or @same_as.values().has(target))),
    ("409 unknown_resource", is_new and not (@is_granted(source) and @is_granted(target))),
    (
      "409 decision_out_of_date",
      is_new and pending.any(it => (it.keeps + it.may_lose).has(target)),
    ),
  ])

  if is_declared { @same_as[source] = target }
}

fn Model.withdraw(edit self, thing: Thing) {
  source = "source:{thing}"
  is_withdrawn = is_done(ada().delete("/equivalences/{thing}"), [
    ("404 not_found", not @same_as.has(source)),
    ("409 equivalence_in_use", @relied_on.any((_, resources) => resources.has(source))),
  ])

  if is_withdrawn { _ = @same_as.swap_remove(source) }
}

fn Model.pair_with(edit self, old_one: Team, new_one: Team, policy: Policy) {
  (source, target) = ("source:{old_one}", "target:{new_one}")
  (gains, losses) = (@only_in(target, source), @only_in(source, target))
  var ruling = Ruling {}
  for at, thing in Thing.all {
    resource = @name_of("source:{thing}")
    if policy.gained[at] { ruling.may_gain.push("target:{thing}") }
    if policy.fates[at] is :lost | :lost_and_kept { ruling.may_lose.push(resource) }
    if policy.fates[at] is :kept | :lost_and_kept { ruling.keeps.push(resource) }
  }

  allowed = Ruling {
    may_gain: among(ruling.may_gain, gains),
    may_lose: without(among(ruling.may_lose, losses), ruling.keeps),
    keeps: among(ruling.keeps, losses),
  }

  sent = if policy.is_careless { ruling } else { allowed }
  body = json.object()
    .put("target", new_one.name)
    .put("accept_gains", sent.may_gain)
    .put("accept_losses", sent.may_lose)
    .put("keep", sent.keeps)

  if is_done(put_pairing(old_one.name, body.finish()), [("409 does_not_apply", sent != allowed)]) {
    @partners[source] = target
    @rulings[source] = sent
  }
}

fn Model.is_free(self, name: Str, asker: Str) -> Bool {
  not Side.all.any(side => @is_taken(side, name, asker))
}

fn Model.suggestion(self, id: Str) -> Text {
  name = @movers[id].name
  candidates = List.filled_by(20, at => if at == 0 { "{name}" } else { "{name}-{at + 1}" })
  candidates.filter(candidate => @is_free(candidate, id))[0]
}

fn Model.reserve(edit self, id: Str, name: Str) {
  @take_name(:target, name, id)
  @movers[id].new_name = name
}

fn Model.choose_name(edit self, id: Str, chosen: Text?) {
  body = if chosen is some(name) { json.object().put("username", name) } else { json.object() }
  is_reserved = is_done(ada().put("/users/source/{id}/new-name", body.finish()), [
    ("404 not_found", not @movers.has(id)),
    ("409 user_has_moved", @movers.get(id)?.away is not none),
    (
      "409 name_taken",
      chosen is some(wanted) and wanted != @movers.get(id)?.new_name and not @is_free(wanted, id),
    ),
  ])

  if is_reserved {
    @reserve(id, chosen else @movers[id].new_name else @suggestion(id))
  }
}

fn Model.give_back(edit self, id: Str) {
  mover = @movers.get(id)
  is_given_back = is_done(give_name_back(id), [
    ("404 not_found", mover is none),
    ("409 already_in_wave", mover?.wave is not none and mover?.away is none),
    ("409 user_has_moved", mover?.away is not none),
  ])

  if not is_given_back { return }
  name = @movers[id].new_name.take() else return
  if not @moved_under.has(name) { _ = @titles.swap_remove((:target, name)) }
}

fn Model.give_back_replaced(edit self, id: Str, name: Str) {
  is_spare = @titles.get((:target, name))?.owner == id
    and @movers.get(id)?.new_name != name
    and not @moved_under.has(name)

  is_given_back = is_done(give_replaced_back(id, name.upper_ascii()), [
    ("404 not_found", not @movers.has(id)),
    ("409 does_not_apply", @movers.has(id) and not is_spare),
  ])

  if is_given_back { _ = @titles.swap_remove((:target, name)) }
}

fn Model.plan(edit self, ids: [Text]) {
  if ids.is_empty() {
    expect plan_wave("empty", ids).status() == 400
    return
  }

  @waves += 1
  is_planned = is_done(plan_wave("w{@waves}", ids), [
    ("409 unknown_user", ids.any(id => not @movers.has(id))),
    ("409 already_in_wave", ids.any(id => @movers.get(id)?.wave is not none)),
  ])

  if not is_planned { return }
  for id in ids {
    @movers[id].wave = "w{@waves}"
    @reserve(id, @movers[id].new_name else @suggestion(id))
  }
}

// Someone who has no wave is first given one of their own.
fn Model.wave_for(edit self, who: Who) -> Text? {
  if @movers.get(who.name)?.wave is none { @plan(["{who}"]) }
  @movers.get(who.name)?.wave
}

fn Model.people_in(self, wave: Str) -> List<Text> {
  @movers.keys().filter(id => @movers[id].wave == wave).sorted()
}

fn Model.has_moved(self, wave: Str) -> Bool { @relied_on.has(wave) }

fn Model.release(edit self, id: Str) {
  @movers[id] = Mover {
    ..@movers[id],
    away: none,
    wave: none,
    ruling: Ruling {},
    accepted_since: [],
  }
}

fn Model.leave_out(edit self, who: Who) {
  wave = @wave_for(who) else return
  reply = ada().delete("/waves/{wave}/users/{who}")
  if is_done(reply, [("409 wave_not_planned", @has_moved(wave))]) { @release(who.name) }
}

fn Model.cancel(edit self, who: Who) {
  wave = @wave_for(who) else return
  if is_done(ada().delete("/waves/{wave}"), [("409 wave_not_planned", @has_moved(wave))]) {
    for id in @people_in(wave) { @release(id) }
    expect run_wave(wave).status() == 404
  }
}

fn Model.decide(edit self, who: Who, stance: Stance) {
  wave = @wave_for(who) else return
  shuns = stance.stays_out_of.map(team => "target:{team}")
  var mover = Mover { ..@movers[who.name], ruling: Ruling { shuns } }
  things = Thing.all.filter(thing => thing != stance.passes_over).map(thing => "source:{thing}")
  names = things.map(thing => @name_of(thing))
  if stance.keeps { mover.ruling.keeps = among(@losses_alone(mover), names) }
  if stance.accepts_gains { mover.ruling.may_gain = @gains(mover) }
  if stance.accepts_losses { mover.ruling.may_lose = among(@losses_alone(mover), names) }
  mover.ruling.is_about =
    things.filter(thing => (mover.ruling.keeps + mover.ruling.may_lose).has(@name_of(thing)))

  decision = json.object()
    .put("user", who.name)
    .put("accept_gains", mover.ruling.may_gain)
    .put("accept_losses", mover.ruling.may_lose)
    .put("keep", mover.ruling.keeps)
    .put("stay_out_of", Team.all.filter(team => team == stance.stays_out_of).map(team => "{team}"))

  is_decided = is_done(decide_in(wave, decision.finish()), [
    ("409 wave_not_planned", @has_moved(wave)),
    ("409 does_not_apply", shuns is some(group) and not @partners_of(mover).has(group)),
  ])

  if is_decided { @movers[who.name] = mover }
}

data Previewed is Json { by_pairing: List<Share>?, blocked_by: Blockers? }

fn Model.move(edit self, who: Who) {
  wave = @wave_for(who) else return
  if @has_moved(wave) {
    expect refusal(run_wave(wave)) == "409 wave_not_planned"
    return
  }

  people = @people_in(wave).map(id => copy @movers[id])
  preview = ada().get("/waves/{wave}/users")
  expect preview.int_at("items.size") == people.size
  for at, mover in people {
    expect preview.json_at("items.{at}.gains") == json.encode(@gains(mover))
    expect preview.json_at("items.{at}.losses") == json.encode(@losses(mover))
    shown = json.decode<Previewed>(preview.json_at("items.{at}"))
    expect (shown.by_pairing else []) == @shares(mover) and shown.by_pairing != some([])
    expect (shown.blocked_by else Blockers { gains: [], losses: [] }) == @blockers(mover)
  }

  blocked = ada().get("/waves/{wave}/users?blocked=true").int_at("items.size")
  has_run = is_done(run_wave(wave), [
    ("409 gain_not_accepted", people.any(it => @blockers(it).gains.size > 0)),
    ("409 loss_not_accepted", people.any(it => @blockers(it).losses.size > 0)),
  ])

  expect has_run == (blocked == 0)
  if not has_run { return }
  @records[wave] = preview.body
  @relied_on[wave] =
    people.flat_map(it => @held(it.home)).filter(resource => @same_as.has(resource))
  for id in @people_in(wave) {
    @leave_name(:source, @movers[id].name)
    settled = @settled(@movers[id])
    @movers[id].accepted_since = settled.may_gain + settled.may_lose
    @movers[id].away = @destination(@movers[id])
    @moved_under.add(@movers[id].name_today().1)
  }
}

fn Model.roll_back(edit self, who: Who) {
  wave = @wave_for(who) else return
  is_back = is_done(roll_back_wave(wave), [
    ("409 wave_not_moved", not @has_moved(wave)),
    ("409 group_retired", @people_in(wave).any(id => @has_retired_group(@movers[id].home))),
  ])

  if not is_back { return }
  _ = @relied_on.swap_remove(wave)
  for id in @people_in(wave) {
    @leave_name(:target, @movers[id].name_today().1)
    @release(id)
  }
}

fn Model.has_retired_group(self, holdings: Holdings) -> Bool {
  holdings.groups.any(group => @retired.has(group))
}

fn Model.members(self, team: Team) -> List<Text> {
  @movers.keys()
    .filter(id => @movers[id].away is none and @movers[id].home.groups.has("source:{team}"))
    .sorted()
}

fn Mover.name_today(self) -> (Side, Text) {
  if @away is none { return (:source, @name) }
  (:target, @new_name else panic("someone has moved without a name"))
}

// What `who_is` should say.
fn Model.who_is(self, side: Side, name: Str) -> Text {
  title = @titles.get((side, name)) else return "404 not_found"
  mover = @movers.get(title.owner)
  if mover?.name_today() == (side, name) or (side == :target and @native == name) {
    return "current {title.owner}"
  }

  if @today < title.alias_until { return "alias {title.owner}" }
  if side == :target and mover?.new_name == name { "404 name_reserved" } else { "410 name_retired" }
}

// A pairing's preview has to show what a wave would, of the resources that either group grants.
fn Model.compare_preview(self, old_one: Team, new_one: Team) {
  (source, target) = ("source:{old_one}", "target:{new_one}")
  var paired = copy self
  paired.partners[source] = target
  paired.rulings.clear()
  theirs = @reach(Holdings { groups: [source, target], own: [] })

  preview = ada().get("/proposals/{old_one}/{new_one}")
  expect preview.int_at("items.size") == @members(old_one).size
  for at, id in @members(old_one) {
    mover = Mover { ..@movers[id], ruling: Ruling {} }
    for (kind, in_wave) in [("gains", paired.gains(mover)), ("losses", paired.losses(mover))] {
      expect preview.json_at("items.{at}.{kind}")
        == json.encode(in_wave.filter(resource => theirs.has(resource)))
    }
  }
}

fn Model.compare_pairings(self) {
  (all, undecided) = (ada().get("/pairings"), ada().get("/pairings?undecided=true"))
  expect all.int_at("items.size") == @partners.size
  var open = List<Text>()
  for at, source in @partners.keys().sorted() {
    (target, ruling) = (@partners[source], @rulings[source])
    gains = without(@only_in(target, source), ruling.may_gain)
    losses = without(@only_in(source, target), ruling.may_lose + ruling.keeps)
    expect all.json_at("items.{at}.accept_gains") == json.encode(distinct(ruling.may_gain))
    expect all.json_at("items.{at}.accept_losses") == json.encode(distinct(ruling.may_lose))
    expect all.json_at("items.{at}.keep") == json.encode(distinct(ruling.keeps))
    expect all.json_at("items.{at}.undecided") == json.encode(Blockers { gains, losses })
    if gains.size + losses.size > 0 { open.push(all.json_at("items.{at}")) }
  }

  expect undecided.json_at("items") == "[{open.join(",")}]"
}

fn Model.compare_clashes(self) {
  clashing = @movers.keys().sorted().filter(id => {
    @movers[id].new_name is none and @is_taken(:target, @movers[id].name, id)
  })

  clashes = ada().get("/clashes")
  expect clashes.int_at("items.size") == clashing.size
  for at, id in clashing {
    expect clashes.text_at("items.{at}.id") == id
    expect clashes.text_at("items.{at}.suggestion") == @suggestion(id)
  }
}

// The harm itself, whatever the rules about refusals say: no run of later edits leaves a moved
// person with a difference that nobody accepted.
fn Model.expect_only_accepted(self, mover: Mover, has: [Text]) {
  had = @reach(mover.home)
  accepted = mover.ruling.may_gain + mover.ruling.may_lose + mover.accepted_since
  expect without(differences(had, has), @reach(Holdings { groups: [], own: accepted })).is_empty()
}

fn Model.compare(self) {
  for id, mover in @movers {
    user = ada().get("/users/source/{id}")
    holdings = mover.away else mover.home
    (side, name) = mover.name_today()
    expect user.json_at("resources") == json.encode(@reach(holdings))
    expect user.text_at("company") == side.name and user.text_at("username") == name
    expect user.json_at("groups") == json.encode(holdings.groups).replace("{side}:", "")
    expect user.json_at("grants") == json.encode(distinct(holdings.own))
    expect json.parse(user.body).at("wave").opt_text() == mover.wave
    expect json.parse(user.body).at("new_name").opt_text() == mover.new_name
    if mover.away is some(away) {
      expect user.json_at("not_in_source") == json.encode(without(@reach(away), @reach(mover.home)))
    } else {
      expect not user.contains("not_in_source")
    }

    @expect_only_accepted(mover, json.decode<List<Text>>(user.json_at("resources")))
  }

  @compare_pairings()
  @compare_clashes()
  for wave, record in @records { expect ada().get("/waves/{wave}/users").body == record }

  old_groups = ada().get("/old-groups")
  for at, team in Team.all {
    (is_used, is_retired) = (not @members(team).is_empty(), @retired.has("source:{team}"))
    expect not (is_used and is_retired)
    expect old_groups.text_at("items.{at}.status")
      == if is_used { "in_use" } else if is_retired { "retired" } else { "ready" }

    for partner in Team.all { @compare_preview(team, partner) }
  }

  for side in Side.all {
    for name in distinct(handles + @titles.map((key, _) => Text(key.1))) {
      expect who_is(side.name, name) == @who_is(side, name)
    }
  }
}

const accept_all: Stance = Stance { accepts_gains: true, accepts_losses: true }

const opening: List<Step> = [
  :grant(:source, :g, [:a, :b], false),
  :grant(:source, :h, [:b, :c], false),
  :grant(:target, :g, [:a, :c], false),
  :grant(:target, :h, [:b], false),
  :hire(0),
  :enroll(:p, 0, [:g], [:c]),
  :enroll(:q, 1, [:g, :h], []),
  :equate(:a, :a),
  :pair(:g, :g),
  :enroll(:r, 2, [:h], []),
  :plan([:p, :r]),
  :decide(:p, Stance { accepts_gains: true, keeps: true }),
  :decide(:q, accept_all),
  :decide(:r, accept_all),
]

// Whatever the steps have done, end by moving everyone, with new decisions if the old ones won't
// do, and trying to bring them back.
fn ending() -> List<Step> {
  var steps = List<Step>()
  for who in Who.all { steps.push(:move(who)) }
  for who in Who.all { steps.extend([:decide(who, accept_all), :move(who)]) }
  for who in Who.all { steps.push(:roll_back(who)) }
  steps
}

fn play(steps: [Step]) {
  with_server(() => {
    var model = Model {}
    for step in opening { model.apply(step) }
    for step in steps + ending() {
      model.apply(step)
      model.compare()
    }
  })
}

test "the server agrees with a plain model" (steps: List<Step>) {
  set_time_limit(120s)
  play(steps)
}

// A revocation takes these away. Any other load lists just these, and so may try to give some back.
data Reload { is_revocation: Bool, teams: List<Team>, things: List<Thing> }

test "the server agrees with a plain model about loads of someone who has moved" (
  reloads: [Reload; 4],
) {
  set_time_limit(120s)
  var steps: List<Step> = [
    :enroll(:q, 1, [:g, :h], [:a, :b, :c]),
    :decide(:q, accept_all),
    :move(:q),
  ]
  for reload in reloads {
    steps.push(
      if reload.is_revocation {
        :revoke(:q, reload.teams, reload.things)
      } else {
        :enroll(:q, 1, reload.teams, reload.things)
      }
    )
  }

  play(steps)
}

// These are all about p, and about one name that q or the target's person may want too.
type NameStep =
  | reserve
  | reserve_another
  | give_back
  | give_back_replaced
  | plan
  | move
  | roll_back
  | leave_and_return
  | hire
  | offer_to_q
  | rename_q

table steps_for(step: NameStep) -> List<Step> {
  :reserve            => [:choose_name(:p, 4)]
  :reserve_another    => [:choose_name(:p, 3)]
  :give_back          => [:give_back(:p)]
  :give_back_replaced => [:give_back_replaced(:q, 4), :give_back_replaced(:p, 4)]
  :plan               => [:plan([:p])]
  :move               => [:decide(:p, accept_all), :move(:p)]
  :roll_back          => [:roll_back(:p)]
  :leave_and_return   => [:dismiss(:p), :enroll(:p, 0, [], [])]
  :hire               => [:hire(4)]
  :offer_to_q         => [:choose_name(:q, 4)]
  :rename_q           => [:enroll(:q, 4, [], [])]
}

test "the server agrees with a plain model about giving back names" (story: [NameStep; 6]) {
  set_time_limit(120s)
  var steps: List<Step> = [:cancel(:p), :choose_name(:p, 4)]
  for step in story { steps.extend(steps_for(step)) }
  play(steps + [:choose_name(:p, 4), :give_back(:p), :hire(4)])
}

// Whatever has happened since, a name that p had reserved and never used can go to someone else.
test "the server agrees with a plain model about replaced names" (story: [NameStep; 5]) {
  set_time_limit(120s)
  var steps: List<Step> = [:cancel(:p), :choose_name(:p, 4)]
  for step in story { steps.extend(steps_for(step)) }
  play(steps + [:choose_name(:p, 3), :give_back_replaced(:p, 4), :hire(4)])
}

// One source group's grants, and its pairing.
data Paired { things: [Bool; 3], partner: Team, policy: Policy }

// The later steps may leave a decision out of date, and the ending tries each wave as it is.
test "the server agrees with a plain model about pairings' decisions" (
  pairings: [Paired; 2],
  stance: Stance,
  later: [Step; 2],
) {
  set_time_limit(120s)
  var steps: List<Step> = [:cancel(:p), :cancel(:q)]
  for at, paired in pairings {
    things = Thing.all.filter(thing => paired.things[Int(thing)])
    steps.push(:grant(:source, Team.all[at], things, false))
    steps.push(:pair_with(Team.all[at], paired.partner, paired.policy))
  }

  play(steps + [:decide(:q, stance)] + later)
}

// One of the source's things loses any equivalent that it has, and may get another.
data Renaming { thing: Thing, equivalent: Thing? }

fn Renaming.steps(self) -> List<Step> {
  var steps: List<Step> = [:withdraw(@thing)]
  if @equivalent is some(other) { steps.push(:equate(@thing, other)) }
  steps
}

// p would lose all three things, and has a decision of their own. Their pairing decides by the
// names that the things end up with. q, who has no decision, is in the same group.
test "the server agrees with a plain model about decisions whose resources change names" (
  earlier: Renaming,
  keeps: Bool,
  passes_over: Thing?,
  later: [Renaming; 3],
  pairing_keeps: [Bool; 3],
) {
  set_time_limit(120s)
  var steps: List<Step> = [
    :cancel(:p),
    :cancel(:q),
    :grant(:source, :g, [:a, :b, :c], false),
    :grant(:target, :g, [], false),
    :grant(:target, :h, [:a, :b, :c], false),
    :enroll(:p, 0, [:g], []),
    :enroll(:q, 1, [:g], []),
  ]

  steps.extend(earlier.steps())
  steps.push(:decide(:p, Stance { keeps, accepts_losses: not keeps, passes_over }))
  for renaming in later { steps.extend(renaming.steps()) }
  var fates = [Fate.lost; 3]
  for at, is_kept in pairing_keeps {
    if is_kept { fates[at] = :kept }
  }

  play(steps + [:pair_with(:g, :g, Policy { gained: [false; 3], fates })])
}

// Generated steps seldom line up like these.
test "the server agrees with a plain model through long stories" {
  set_time_limit(120s)
  retirement: List<Step> = [
    :move(:p),
    :retire(:g),
    :move(:q),
    :retire(:g),
    :enroll(:q, 1, [:g, :h], []),
    :roll_back(:r),
    :dismiss(:p),
    :enroll(:p, 0, [:g], []),
    :roll_back(:r),
    :roll_back(:q),
    :reinstate(:g),
    :roll_back(:q),
  ]

  later_edits: List<Step> = [
    :move(:r),
    :withdraw(:a),
    :equate(:c, :b),
    :withdraw(:c),
    :grant(:target, :g, [:c, :a], false),
    :grant(:target, :g, [:b], false),
    :grant(:source, :h, [], false),
    :grant(:target, :g, [:b], true),
    :grant(:target, :g, [], false),
    :equate(:b, :c),
    :enroll(:p, 0, [:h], []),
    :leave_out(:p),
    :cancel(:p),
    :roll_back(:p),
    :withdraw(:a),
  ]

  replanning: List<Step> = [
    :leave_out(:r),
    :cancel(:p),
    :plan([:p, :q]),
    :cancel(:q),
    :plan([:q, :r, :p]),
    :choose_name(:p, 0),
    :choose_name(:p, 1),
    :choose_name(:p, 4),
    :hire(3),
    :decide(:p, Stance { keeps: true, stays_out_of: :h }),
    :decide(:p, Stance { keeps: true, stays_out_of: :g }),
    :decide(:r, accept_all),
    :move(:p),
    :decide(:q, accept_all),
    :move(:p),
    :choose_name(:q, none),
    :wait,
    :wait,
  ]

  // The source gives q the name that's reserved for p, who can still ask for it again.
  renaming: List<Step> = [
    :enroll(:q, 3, [], []),
    :choose_name(:p, 3),
    :dismiss(:q),
    :enroll(:q, 4, [], []),
  ]

  // First p is to keep b by the name target:b, and then r may lose it by that name.
  corrections: List<Step> = [
    :equate(:b, :b),
    :decide(:p, Stance { keeps: true }),
    :withdraw(:b),
    :equate(:c, :b),
    :decide(:p, Stance {}),
    :equate(:b, :b),
    :decide(:r, accept_all),
    :withdraw(:b),
    :equate(:c, :b),
    :leave_out(:r),
    :equate(:c, :b),
  ]

  // Once p has moved, a decision that was out of date holds up no equivalence.
  late_equivalences: List<Step> = [
    :equate(:b, :b),
    :decide(:p, Stance { accepts_gains: true, keeps: true }),
    :withdraw(:b),
    :grant(:source, :g, [:a], false),
    :move(:p),
    :equate(:c, :b),
    :withdraw(:c),
    :equate(:b, :b),
    :grant(:source, :g, [:a, :b], true),
    :grant(:target, :g, [:a, :b, :c], true),
    :withdraw(:b),
    :equate(:b, :c),
  ]

  // What's taken from q holds up nothing more, though what q's wave relied on stays.
  revocations: List<Step> = [
    :move(:p),
    :move(:q),
    :retire(:g),
    :retire(:h),
    :revoke(:p, [], [:c]),
    :revoke(:q, [:h], []),
    :enroll(:q, 1, [:h], []),
    :enroll(:q, 4, [], []),
    :roll_back(:q),
    :revoke(:q, [:g], []),
    :grant(:source, :g, [:c], false),
    :revoke(:p, [:g], []),
    :grant(:source, :g, [:c], false),
    :grant(:target, :g, [], false),
    :withdraw(:a),
    :roll_back(:q),
  ]

  // Both of q's groups grant b, which g's pairing gives up by the name target:b.
  lose_all = Policy { gained: [true; 3], fates: [Fate.lost; 3] }
  shared_losses: List<Step> = [
    :cancel(:p),
    :cancel(:q),
    :equate(:b, :b),
    :pair_with(:g, :g, lose_all),
    :move(:q),
    :move(:p),
    :roll_back(:p),
    :withdraw(:b),
    :equate(:c, :b),
    :pair_with(:h, :g, lose_all),
    :move(:q),
    :pair_with(:g, :g, Policy { gained: [false; 3], fates: [Fate.kept; 3] }),
    :equate(:c, :b),
    :move(:q),
    :decide(:q, Stance { accepts_losses: true }),
    :move(:q),
    :unpair(:g),
  ]

  // The name that p has moved under stays theirs, though they leave and come back. The one that was
  // only reserved for r goes to the target's person.
  giving_back: List<Step> = [
    :give_back(:r),
    :move(:p),
    :give_back(:p),
    :dismiss(:p),
    :give_back(:p),
    :enroll(:p, 0, [], []),
    :choose_name(:p, none),
    :give_back(:p),
    :hire(3),
    :roll_back(:r),
    :choose_name(:r, 4),
    :hire(4),
    :give_back(:r),
    :hire(4),
    :hire(2),
  ]

  play(
    each(
      retirement, later_edits, replanning, renaming, corrections, late_equivalences, revocations,
      shared_losses, giving_back,
    )
  )
}
