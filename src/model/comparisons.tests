// What the server shows has to be what the model says.
import json { Json }
import ../helpers { ada, who_is }
import ./plain {
  Account, ByPairing, Company, Decision, Difference, differences, distinct, GroupName, Model,
  Person, without,
}
import ./requests { usernames }

data Previewed is Json { by_pairing: List<ByPairing>?, blocked_by: Difference? }

// Returns the preview of a planned wave.
pub fn compare_wave(model: Model, wave: Str) -> Text {
  people = model.people_in(wave).map(id => copy model.people[id])
  preview = ada().get("/waves/{wave}/users")
  expect preview.int_at("items.size") == people.size
  for at, person in people {
    expect preview.json_at("items.{at}.gains") == json.encode(model.gains(person))
    expect preview.json_at("items.{at}.losses") == json.encode(model.losses(person))
    shown = json.decode<Previewed>(preview.json_at("items.{at}"))
    expect (shown.by_pairing else []) == model.shares(person) and shown.by_pairing != some([])
    expect (shown.blocked_by else Difference { gains: [], losses: [] }) == model.blockers(person)
  }

  preview.body
}

// A pairing's preview has to show what a wave would, of the resources that either group grants.
fn compare_preview(model: Model, old_one: GroupName, new_one: GroupName) {
  (source, target) = ("source:{old_one}", "target:{new_one}")
  var paired = copy model
  paired.partners[source] = target
  paired.pairing_decisions.clear()
  theirs = model.reach(Account { groups: [source, target], grants: [] })

  preview = ada().get("/proposals/{old_one}/{new_one}")
  expect preview.int_at("items.size") == model.members(old_one).size
  for at, id in model.members(old_one) {
    person = Person { ..model.people[id], decision: Decision {} }
    for (kind, in_wave) in [("gains", paired.gains(person)), ("losses", paired.losses(person))] {
      expect preview.json_at("items.{at}.{kind}")
        == json.encode(in_wave.filter(resource => theirs.has(resource)))
    }
  }
}

fn compare_pairings(model: Model) {
  (all, undecided) = (ada().get("/pairings"), ada().get("/pairings?undecided=true"))
  expect all.int_at("items.size") == model.partners.size
  var open = List<Text>()
  for at, source in model.partners.keys().sorted() {
    (target, decision) = (model.partners[source], model.pairing_decisions[source])
    gains = without(model.only_in(target, source), decision.accept_gains)
    losses = without(model.only_in(source, target), decision.accept_losses + decision.keep)
    expect all.json_at("items.{at}.accept_gains") == json.encode(distinct(decision.accept_gains))
    expect all.json_at("items.{at}.accept_losses") == json.encode(distinct(decision.accept_losses))
    expect all.json_at("items.{at}.keep") == json.encode(distinct(decision.keep))
    expect all.json_at("items.{at}.undecided") == json.encode(Difference { gains, losses })
    if gains.size + losses.size > 0 { open.push(all.json_at("items.{at}")) }
  }

  expect undecided.json_at("items") == "[{open.join(",")}]"
}

fn compare_clashes(model: Model) {
  clashing = model.people.keys().sorted().filter(id => {
    model.people[id].new_name is none and model.is_taken(:target, model.people[id].name, id)
  })

  clashes = ada().get("/clashes")
  expect clashes.int_at("items.size") == clashing.size
  for at, id in clashing {
    expect clashes.text_at("items.{at}.id") == id
    expect clashes.text_at("items.{at}.suggestion") == model.suggestion(id)
  }
}

// The harm itself, whatever the rules about refusals say: no run of later edits leaves a moved
// person with a difference that nobody accepted.
fn expect_only_accepted(model: Model, person: Person, has: [Text]) {
  had = model.reach(person.in_source)
  accepted = person.decision.accept_gains + person.decision.accept_losses + person.accepted_since
  expect without(differences(had, has), model.reach(Account { groups: [], grants: accepted }))
    .is_empty()
}

pub fn compare(model: Model) {
  for id, person in model.people {
    user = ada().get("/users/source/{id}")
    account = person.in_target else person.in_source
    (company, name) = person.name_today()
    expect user.json_at("resources") == json.encode(model.reach(account))
    expect user.text_at("company") == company.name and user.text_at("username") == name
    expect user.json_at("groups") == json.encode(account.groups).replace("{company}:", "")
    expect user.json_at("grants") == json.encode(distinct(account.grants))
    expect json.parse(user.body).at("wave").opt_text() == person.wave
    expect json.parse(user.body).at("new_name").opt_text() == person.new_name
    if person.in_target is some(in_target) {
      expect user.json_at("not_in_source")
        == json.encode(without(model.reach(in_target), model.reach(person.in_source)))
    } else {
      expect not user.contains("not_in_source")
    }

    expect_only_accepted(model, person, json.decode<List<Text>>(user.json_at("resources")))
  }

  compare_pairings(model)
  compare_clashes(model)
  for wave, record in model.records { expect ada().get("/waves/{wave}/users").body == record }

  old_groups = ada().get("/old-groups")
  for at, group in GroupName.all {
    (is_used, is_retired) =
      (not model.members(group).is_empty(), model.retired.has("source:{group}"))
    expect not (is_used and is_retired)
    expect old_groups.text_at("items.{at}.status")
      == if is_used { "in_use" } else if is_retired { "retired" } else { "ready" }

    for partner in GroupName.all { compare_preview(model, group, partner) }
  }

  for company in Company.all {
    for name in distinct(usernames + model.names.map((key, _) => Text(key.1))) {
      expect who_is(company.name, name) == model.who_is(company, name)
    }
  }
}
