// Takes generated steps on the real server and on a plain model, which is written from the spec and
// calls none of the server's code. There are few of each thing, so that the steps run into each
// other.
import json
import server/scenarios { day, move_clock, Reply }
import ./helpers {
  ada, equate, load, load_named, pair_up, plan_wave, refusal, rule_on, run_wave, undo_wave, who_is,
  with_server,
}

with scenarios

type Side = source | target
type Who = p | q
type Team = g | h
type Thing = a | b | c
type Handle = Int where 0 <= it < 3

const handles: List<Text> = ["x", "y", "x-2"]

type Step =
  | grant(Side, Team, List<Thing>, is_accepted: Bool)
  | enroll(Who, Handle, List<Team>, List<Thing>)
  | hire(Handle)
  | dismiss(Who)
  | equate(Thing, Thing)
  | withdraw(Thing)
  | pair(Team, Team)
  | decide(Who, accepts_gains: Bool, accepts_losses: Bool, keeps: Bool)
  | move(Who)
  | roll_back(Who)
  | wait

// Groups and resources are written as "source:g".
data Holdings { groups: List<Text>, own: List<Text> }

data Ruling { may_gain: List<Text> = [], may_lose: List<Text> = [], keeps: List<Text> = [] }

data Mover {
  name: Text,
  home: Holdings,
  new_name: Text? = none,
  away: Holdings? = none,
  wave: Text? = none,
  ruling: Ruling = Ruling {},
}

data Title { owner: Text, alias_until: Int = 0 }

data Model {
  grants: Map<Text, List<Text>> = Map(),
  same_as: Map<Text, Text> = Map(),
  partners: Map<Text, Text> = Map(),
  movers: Map<Text, Mover> = Map(),
  native: Text? = none,                      // The name of the target's one person.
  titles: Map<(Side, Text), Title> = Map(),  // Every name that has been given out.
  today: Int = 0,
  waves: Int = 0,
  relied_on: Map<Text, List<Text>> = Map(),  // The resources that each moved wave swapped.
}

fn Model.held(self, holdings: Holdings) -> List<Text> {
  holdings.own + holdings.groups.flat_map(group => copy @grants[group])
}

fn Model.reach(self, holdings: Holdings) -> List<Text> {
  distinct(@held(holdings).map(resource => Text(@same_as.get(resource) else resource)))
}

fn distinct(items: [Text]) -> List<Text> { Set.of(items).keys().sorted() }

fn Model.destination(self, mover: Mover) -> Holdings {
  Holdings {
    groups: mover.home.groups.filter_map(
      group => @partners.get(group).map(partner => Text(partner))
    ),
    own: @reach(Holdings { groups: [], own: mover.home.own })
      + @reach(mover.home).filter(resource => mover.ruling.keeps.has(resource)),
  }
}

fn without(items: [Text], others: [Text]) -> List<Text> {
  items.filter(item => not others.has(item))
}

fn Model.gains(self, mover: Mover) -> List<Text> {
  without(@reach(@destination(mover)), @reach(mover.home))
}

fn Model.losses(self, mover: Mover) -> List<Text> {
  without(@reach(mover.home), @reach(@destination(mover)))
}

// Takes each refusal that a request could get, with whether it applies. The server has to give one
// that does, or succeed if none does. Returns whether it's done.
fn is_done(reply: Reply, refusals: [(Text, Bool)]) -> Bool {
  due = refusals.filter(((_, applies)) => applies).map(((code, _)) => Text(code))
  if due.is_empty() {
    expect reply.status() is 200 | 201 | 204
  } else {
    expect due.has(refusal(reply))
  }

  due.is_empty()
}

fn batch(kind: Str, entry: Str) -> Text { "\{\"{kind}\":[{entry}]}" }

fn Model.apply(edit self, step: Step) {
  match step {
    :grant(side, team, things, is_accepted) => @grant(side, team, things, is_accepted)
    :enroll(who, handle, teams, things) => @enroll(who, handles[handle], teams, things)
    :hire(handle) => @hire(handles[handle])
    :dismiss(who) => {
      _ = is_done(ada().delete("/users/source/{who}"), [
        ("404 not_found", not @movers.has(who.name)),
      ])
      _ = @movers.swap_remove(who.name)
      for _, edit title in @titles {
        if title.owner == who.name { title.alias_until = 0 }
      }
    }
    :equate(old_one, new_one) => @equate(old_one, new_one)
    :withdraw(thing) => @withdraw(thing)
    :pair(old_one, new_one) => {
      expect pair_up(old_one.name, new_one.name).status() == 200
      @partners["source:{old_one}"] = "target:{new_one}"
    }
    :decide(who, accepts_gains, accepts_losses, keeps) =>
      @decide(who, accepts_gains, accepts_losses, keeps)
    :move(who) => @move(who)
    :roll_back(who) => @roll_back(who)
    :wait => {
      move_clock(day * 60)
      @today += 60
    }
  }
}

fn Model.grant(edit self, side: Side, team: Team, things: [Thing], is_accepted: Bool) {
  entry = json.object()
    .put("name", team.name)
    .put("grants", things.map(thing => "{thing}"))
    .put("accept_for_moved", is_accepted)
  reply = load(side.name, batch("groups", entry.finish()))
  if things.size > 1_000 {
    expect reply.status() == 400
    return
  }

  group = "{side}:{team}"
  grants = distinct(things.map(thing => "{side}:{thing}"))
  affects_moved = @movers.any((_, mover) => {
    mover.away is some(away)
      and (mover.home.groups + away.groups).has(group)
      and @grants[group] != grants
  })

  if is_done(reply, [("409 affects_moved_users", affects_moved and not is_accepted)]) {
    @grants[group] = grants
  }
}

fn Model.is_taken(self, side: Side, name: Str, asker: Str) -> Bool {
  @titles.get((side, name)) is some(title) and title.owner != asker
}

fn Model.take_name(edit self, side: Side, name: Str, owner: Str) {
  expect @titles.get_or_insert((side, name), Title { owner }).owner == owner
}

fn Model.leave_name(edit self, side: Side, name: Str) {
  @titles[(side, name)].alias_until = @today + 90
}

fn Model.enroll(edit self, who: Who, name: Str, teams: [Team], things: [Thing]) {
  user = json.object()
    .put("id", who.name)
    .put("username", name)
    .put("groups", teams.map(team => "{team}"))
    .put("grants", things.map(thing => "{thing}"))

  reply = load("source", batch("users", user.finish()))
  if teams.size > 200 or things.size > 1_000 {
    expect reply.status() == 400
    return
  }

  home = Holdings {
    groups: distinct(teams.map(team => "source:{team}")),
    own: distinct(things.map(thing => "source:{thing}")),
  }

  was = copy (@movers.get(who.name) else Mover { name, home })
  is_loaded = is_done(reply, [
    ("409 user_has_moved", was.away is not none and (was.name != name or was.home != home)),
    ("409 name_taken", @is_taken(:source, name, who.name)),
  ])

  if not is_loaded { return }
  @take_name(:source, name, who.name)
  if was.name != name { @leave_name(:source, was.name) }
  @movers[who.name] = Mover { ..was, name, home }
}

fn Model.hire(edit self, name: Str) {
  reply = load_named("target", "native", name)
  if not is_done(reply, [("409 name_taken", @is_taken(:target, name, "native"))]) { return }
  @take_name(:target, name, "native")
  if @native is some(earlier) and earlier != name { @leave_name(:target, earlier) }
  @native = name
}

fn Model.is_granted(self, resource: Str) -> Bool {
  @grants.any((_, grants) => grants.has(resource))
    or @movers.any((_, mover) => (mover.away else mover.home).own.has(resource))
}

fn Model.equate(edit self, old_one: Thing, new_one: Thing) {
  (source, target) = ("source:{old_one}", "target:{new_one}")
  is_new = @same_as.get(source) != target
  is_declared = is_done(equate(old_one.name, new_one.name), [
    ("409 already_equivalent", is_new and (@same_as.has(source) or @same_as.values().has(target))),
    ("409 unknown_resource", is_new and not (@is_granted(source) and @is_granted(target))),
  ])

  if is_declared { @same_as[source] = target }
}

fn Model.withdraw(edit self, thing: Thing) {
  source = "source:{thing}"
  is_withdrawn = is_done(ada().delete("/equivalences/{thing}"), [
    ("404 not_found", not @same_as.has(source)),
    ("409 equivalence_in_use", @relied_on.any((_, resources) => resources.has(source))),
  ])

  if is_withdrawn { _ = @same_as.swap_remove(source) }
}

fn Model.is_free(self, name: Str, asker: Str) -> Bool {
  not Side.all.any(side => @is_taken(side, name, asker))
}

fn Model.suggestion(self, id: Str) -> Text {
  name = @movers[id].name
  candidates = List.filled_by(20, at => if at == 0 { "{name}" } else { "{name}-{at + 1}" })
  candidates.filter(candidate => @is_free(candidate, id))[0]
}

fn Model.reserve(edit self, id: Str, name: Str) {
  @take_name(:target, name, id)
  @movers[id].new_name = name
}

// Returns someone who hasn't moved, after giving them a wave if they had none.
fn Model.planned(edit self, who: Who) -> (Text, Mover)? {
  mover = copy (try @movers.get(who.name))
  if mover.away is not none { return none }
  if mover.wave is none {
    @waves += 1
    expect plan_wave("w{@waves}", [who.name]).status() == 201
    @movers[who.name].wave = "w{@waves}"
    @reserve(who.name, mover.new_name else @suggestion(who.name))
  }

  (try @movers[who.name].wave, @movers[who.name])
}

fn Model.decide(edit self, who: Who, accepts_gains: Bool, accepts_losses: Bool, keeps: Bool) {
  (wave, earlier) = @planned(who) else return
  var mover = Mover { ..earlier, ruling: Ruling {} }
  if keeps { mover.ruling.keeps = @losses(mover) }
  if accepts_gains { mover.ruling.may_gain = @gains(mover) }
  if accepts_losses { mover.ruling.may_lose = @losses(mover) }

  decision = json.object()
    .put("user", who.name)
    .put("accept_gains", mover.ruling.may_gain)
    .put("accept_losses", mover.ruling.may_lose)
    .put("keep", mover.ruling.keeps)

  expect rule_on(wave, decision.finish()).status() == 204
  @movers[who.name] = mover
}

fn Model.move(edit self, who: Who) {
  (wave, mover) = @planned(who) else return
  preview = ada().get("/waves/{wave}/users")
  expect preview.json_at("items.0.gains") == json.encode(@gains(mover))
  expect preview.json_at("items.0.losses") == json.encode(@losses(mover))

  has_run = is_done(run_wave(wave), [
    ("409 gain_not_accepted", not without(@gains(mover), mover.ruling.may_gain).is_empty()),
    ("409 loss_not_accepted", not without(@losses(mover), mover.ruling.may_lose).is_empty()),
  ])

  if not has_run { return }
  @relied_on[wave] = @held(mover.home).filter(resource => @same_as.has(resource))
  @leave_name(:source, mover.name)
  @movers[who.name].away = @destination(mover)
}

fn Model.roll_back(edit self, who: Who) {
  mover = copy (@movers.get(who.name) else return)
  wave = mover.wave else return
  if not is_done(undo_wave(wave), [("409 wave_not_moved", mover.away is none)]) { return }
  _ = @relied_on.swap_remove(wave)
  @leave_name(:target, mover.name_today().1)
  @movers[who.name] = Mover { name: mover.name, home: mover.home, new_name: mover.new_name }
}

fn Mover.name_today(self) -> (Side, Text) {
  if @away is none { return (:source, @name) }
  (:target, @new_name else panic("someone has moved without a name"))
}

// What `who_is` should say.
fn Model.who_is(self, side: Side, name: Str) -> Text {
  title = @titles.get((side, name)) else return "404 not_found"
  mover = @movers.get(title.owner)
  if mover?.name_today() == (side, name) or (side == :target and @native == name) {
    return "current {title.owner}"
  }

  if @today < title.alias_until { return "alias {title.owner}" }
  if side == :target and mover?.new_name == name { "404 name_reserved" } else { "410 name_retired" }
}

fn Model.compare(self) {
  for id, mover in @movers {
    user = ada().get("/users/source/{id}")
    expect user.json_at("resources") == json.encode(@reach(mover.away else mover.home))
    expect user.text_at("username") == mover.name_today().1
  }

  old_groups = ada().get("/old-groups")
  for at, team in Team.all {
    is_used =
      @movers.any((_, mover) => mover.away is none and mover.home.groups.has("source:{team}"))
    expect old_groups.text_at("items.{at}.status") == if is_used { "in_use" } else { "ready" }
  }

  for side in Side.all {
    for name in distinct(handles + @titles.map((key, _) => Text(key.1))) {
      expect who_is(side.name, name) == @who_is(side, name)
    }
  }
}

const opening: List<Step> = [
  :grant(:source, :g, [:a, :b], false),
  :grant(:source, :h, [:b, :c], false),
  :grant(:target, :g, [:a, :c], false),
  :grant(:target, :h, [:b], false),
  :hire(0),
  :enroll(:p, 0, [:g], [:c]),
  :enroll(:q, 1, [:g, :h], []),
  :equate(:a, :a),
  :pair(:g, :g),
  :decide(:p, true, false, true),
  :decide(:q, true, true, false),
]

test "the server agrees with a plain model" (steps: List<Step>) {
  set_time_limit(120s)
  with_server(() => {
    var model = Model {}
    for step in opening { model.apply(step) }

    // Whatever the steps have done, end by trying to move everyone and bring them back.
    for step in steps + [:move(:p), :move(:q), :roll_back(:p), :roll_back(:q)] {
      model.apply(step)
      model.compare()
    }
  })
}
