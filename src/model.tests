// Takes generated steps on the real server and on a plain model, which is written from the spec and
// calls none of the server's code. There are few of each thing, so that the steps run into each
// other.
import json
import server/scenarios { day, move_clock, Reply }
import ./helpers {
  ada, equate, load, pair_up, plan_wave, resources, rule_on, run_wave, undo_wave, with_server,
}

with scenarios

type Side = source | target
type Who = p | q
type Team = g | h
type Thing = a | b | c
type Handle = Int where 0 <= it < 3

const handles: List<Text> = ["x", "y", "x-2"]

type Step =
  | grant(Side, Team, List<Thing>)
  | enroll(Who, Handle, List<Team>, List<Thing>)
  | hire(Handle)
  | dismiss(Who)
  | equate(Thing, Thing)
  | withdraw(Thing)
  | pair(Team, Team)
  | decide(Who, accepts_gains: Bool, accepts_losses: Bool, keeps: Bool)
  | move(Who)
  | roll_back(Who)
  | wait

// Groups and resources are written as "source:g".
data Holdings { groups: List<Text>, own: List<Text> }

data Mover {
  home: Holdings,
  away: Holdings? = none,
  wave: Text? = none,
  may_gain: List<Text> = [],
  may_lose: List<Text> = [],
  keeps: List<Text> = [],
}

data Model {
  grants: Map<Text, List<Text>> = Map(),
  same_as: Map<Text, Text> = Map(),
  partners: Map<Text, Text> = Map(),
  movers: Map<Text, Mover> = Map(),
  owners: Map<Text, Text> = Map(),  // The first person that each name was seen to lead to.
  waves: Int = 0,
}

fn Model.reach(self, holdings: Holdings) -> List<Text> {
  held = holdings.own + holdings.groups.flat_map(group => copy @grants[group])
  Set.of(held.map(resource => Text(@same_as.get(resource) else resource))).keys().sorted()
}

fn Model.destination(self, mover: Mover) -> Holdings {
  Holdings {
    groups: mover.home.groups.filter_map(
      group => @partners.get(group).map(partner => Text(partner))
    ),
    own: @reach(Holdings { groups: [], own: mover.home.own })
      + @reach(mover.home).filter(resource => mover.keeps.has(resource)),
  }
}

fn without(items: [Text], others: [Text]) -> List<Text> {
  items.filter(item => not others.has(item))
}

fn Model.gains(self, mover: Mover) -> List<Text> {
  without(@reach(@destination(mover)), @reach(mover.home))
}

fn Model.losses(self, mover: Mover) -> List<Text> {
  without(@reach(mover.home), @reach(@destination(mover)))
}

// Whether the server did it. It has to refuse cleanly if it doesn't.
fn is_done(reply: Reply) -> Bool {
  expect reply.status() is 200 | 201 | 204 | 404 | 409
  reply.status() < 300
}

fn batch(kind: Str, entry: Str) -> Text { "\{\"{kind}\":[{entry}]}" }

fn Model.apply(edit self, step: Step) {
  match step {
    :grant(side, team, things) => {
      group = json.object().put("name", team.name).put("grants", things.map(thing => "{thing}"))
      reply = load(side.name, batch("groups", group.finish()))
      if things.size > 1_000 {
        expect reply.status() == 400
      } else if is_done(reply) {
        @grants["{side}:{team}"] = things.map(thing => "{side}:{thing}")
      }
    }
    :enroll(who, handle, teams, things) => @enroll(who, handle, teams, things)
    :hire(handle) => {
      user = json.object().put("id", "native").put("username", handles[handle])
      _ = is_done(load("target", batch("users", user.finish())))
    }
    :dismiss(who) => if is_done(ada().delete("/users/source/{who}")) {
      _ = @movers.swap_remove(who.name)
    }
    :equate(old_one, new_one) => if is_done(equate(old_one.name, new_one.name)) {
      @same_as["source:{old_one}"] = "target:{new_one}"
    }
    :withdraw(thing) => if is_done(ada().delete("/equivalences/{thing}")) {
      _ = @same_as.swap_remove("source:{thing}")
    }
    :pair(old_one, new_one) => {
      expect pair_up(old_one.name, new_one.name).status() == 200
      @partners["source:{old_one}"] = "target:{new_one}"
    }
    :decide(who, accepts_gains, accepts_losses, keeps) =>
      @decide(who, accepts_gains, accepts_losses, keeps)
    :move(who) => @move(who)
    :roll_back(who) => {
      mover = copy (@movers.get(who.name) else return)
      expect is_done(undo_wave(mover.wave else return)) == (mover.away is not none)
      if mover.away is not none { @movers[who.name] = Mover { home: mover.home } }
    }
    :wait => move_clock(day * 60)
  }
}

fn Model.enroll(edit self, who: Who, handle: Handle, teams: [Team], things: [Thing]) {
  user = json.object()
    .put("id", who.name)
    .put("username", handles[handle])
    .put("groups", teams.map(team => "{team}"))
    .put("grants", things.map(thing => "{thing}"))

  reply = load("source", batch("users", user.finish()))
  if teams.size > 200 or things.size > 1_000 {
    expect reply.status() == 400
    return
  }

  if not is_done(reply) { return }
  home = Holdings {
    groups: teams.map(team => "source:{team}"),
    own: things.map(thing => "source:{thing}"),
  }

  edit mover = @movers.get_or_insert(who.name, Mover { home })
  mover.home = home
}

// Returns someone who hasn't moved, after giving them a wave if they had none.
fn Model.planned(edit self, who: Who) -> (Text, Mover)? {
  var mover = copy (try @movers.get(who.name))
  if mover.away is not none { return none }
  if mover.wave is none {
    @waves += 1
    mover.wave = "w{@waves}"
    expect plan_wave("w{@waves}", [who.name]).status() == 201
    @movers[who.name] = mover
  }

  (try mover.wave, mover)
}

fn Model.decide(edit self, who: Who, accepts_gains: Bool, accepts_losses: Bool, keeps: Bool) {
  (wave, earlier) = @planned(who) else return
  var mover = Mover { home: earlier.home, wave }
  if keeps { mover.keeps = @losses(mover) }
  if accepts_gains { mover.may_gain = @gains(mover) }
  if accepts_losses { mover.may_lose = @losses(mover) }

  decision = json.object()
    .put("user", who.name)
    .put("accept_gains", mover.may_gain)
    .put("accept_losses", mover.may_lose)
    .put("keep", mover.keeps)

  expect rule_on(wave, decision.finish()).status() == 204
  @movers[who.name] = mover
}

fn Model.move(edit self, who: Who) {
  (wave, mover) = @planned(who) else return
  preview = ada().get("/waves/{wave}/users")
  expect preview.json_at("items.0.gains") == json.encode(@gains(mover))
  expect preview.json_at("items.0.losses") == json.encode(@losses(mover))

  unaccepted = without(@gains(mover), mover.may_gain) + without(@losses(mover), mover.may_lose)
  expect is_done(run_wave(wave)) == unaccepted.is_empty()
  if unaccepted.is_empty() {
    @movers[who.name] = Mover { ..mover, away: @destination(mover) }
  }
}

fn Model.compare(edit self) {
  for id, mover in @movers {
    now = @reach(mover.away else mover.home)
    expect resources(id) == json.encode(now)
  }

  old_groups = ada().get("/old-groups")
  for at, team in Team.all {
    is_used =
      @movers.any((_, mover) => mover.away is none and mover.home.groups.has("source:{team}"))
    expect old_groups.text_at("items.{at}.status") == if is_used { "in_use" } else { "ready" }
  }

  for side in Side.all {
    for handle in handles {
      reply = ada().get("/directories/{side}/names/{handle}")
      if reply.status() != 200 { continue }
      person = reply.text_at("user.id")
      expect @owners.get_or_insert("{side}/{handle}", person) == person
    }
  }
}

const opening: List<Step> = [
  :grant(:source, :g, [:a, :b]),
  :grant(:source, :h, [:b, :c]),
  :grant(:target, :g, [:a, :c]),
  :grant(:target, :h, [:b]),
  :hire(0),
  :enroll(:p, 0, [:g], [:c]),
  :enroll(:q, 1, [:g, :h], []),
  :equate(:a, :a),
  :pair(:g, :g),
  :decide(:p, true, false, true),
  :decide(:q, true, true, false),
]

test "the server agrees with a plain model" (steps: List<Step>) {
  set_time_limit(120s)
  with_server(() => {
    var model = Model {}
    for step in opening { model.apply(step) }

    // Whatever the steps have done, end by trying to move everyone and bring them back.
    for step in steps + [:move(:p), :move(:q), :roll_back(:p), :roll_back(:q)] {
      model.apply(step)
      model.compare()
    }
  })
}
