// The tests that `State.rules` makes of every change. They call none of the routes' helpers, so
// that one slip can't be in both.
import ./state { Account, Decision, Key, Person, State, Wave, WaveStatus }
import ./terms { Company, Label, Resource }

pub fn names_keep_their_owners(before: State, after: State) -> Bool {
  after.names.all_changes(before.names, (key, was, now) => {
    owner = was?.owner else return true
    now?.owner == owner or (now is none and is_given_back(before, after, key, owner))
  })
}

// Whether it was only ever reserved for them, and they're still here. If it was their reservation
// they now have none, and otherwise that hasn't changed.
fn is_given_back(before: State, after: State, name: Key, owner: Key) -> Bool {
  name.0 == "target"
    and owner.0 == "source"
    and before.people.get(owner) is some(was)
    and after.people.get(owner) is some(now)
    and (if was.new_name == name.1 { now.new_name is none } else { now.new_name == was.new_name })
    and after.reports.count_by(it => it.new_name, name.1) == 0
}

// An earlier release could store a longer name, which stays as it is.
pub fn new_names_fit(before: State, after: State) -> Bool {
  after.names.all_changes(before.names, (key, was, _) => was is not none or key.1.size <= 200)
}

// A name has one owner, so this also keeps two people from sharing one.
pub fn people_take_their_own_names(before: State, after: State) -> Bool {
  after.people.all_changes(before.people, (key, was, now) => {
    account = now?.account() else return true
    was?.account() == account or owns_name(after, key, account)
  })
}

fn owns_name(state: State, person: Key, account: Account) -> Bool {
  state.names.get((account.company.name, account.username))?.owner == person
}

pub fn planned_people_have_names(before: State, after: State) -> Bool {
  after.people.all_changes(before.people, (_, was, now) => lacks_name(was) or not lacks_name(now))
}

fn lacks_name(person: Person?) -> Bool {
  person?.stage is some(:planned(_, _)) and person?.new_name is none
}

pub fn aliases_stay_retired(before: State, after: State) -> Bool {
  after.people.all_changes(before.people, (key, was, _) => {
    was is not none or after.names.count_by(it => it.alias_of, key) == 0
  })
}

// Everyone joins a wave with nothing decided.
pub fn decisions_are_signed(before: State, after: State, caller: Str) -> Bool {
  after.people.all_changes(before.people, (_, was, now) => {
    some(:planned(wave, decision)) = now?.stage else return true
    if was?.stage is some(:planned(same, earlier)) and same == wave {
      return decision == earlier or decision.by == caller
    }

    decision.by is none
      and decision.accepted_gains.is_empty()
      and decision.accepted_losses.is_empty()
      and decision.kept.is_empty()
      and decision.declined_groups.is_empty()
  })
}

pub fn pairings_are_signed(before: State, after: State, caller: Str) -> Bool {
  after.pairings.all_changes(before.pairings, (_, was, now) => {
    now is none or now == was or now?.paired_by == caller
  })
}

pub fn moves_keep_resources(before: State, after: State) -> Bool {
  after.people.all_changes(before.people, (_, was, now) => {
    some(:moved(_, account)) = now?.stage else return true
    person = was else return false
    if person.stage is :moved(_, same) { return account == same }
    :planned(_, decision) = person.stage else return false
    (had, has) = (reach(before, person.loaded), reach(after, account))
    gains = has.filter(it => not had.has(it) and not decision.accepted_gains.has(it))
    losses = had.filter(it => not has.has(it) and not decision.accepted_losses.has(it))
    (gains.is_empty() or pairings_accept_gains(before, person.loaded, decision, gains))
      and (losses.is_empty() or pairings_accept_losses(before, person.loaded, decision, losses))
  })
}

// Each has to be accepted by a pairing that covers them, and whose target group gives it.
fn pairings_accept_gains(
  state: State,
  account: Account,
  decision: Decision,
  take gains: Set<Resource>,
) -> Bool {
  var offers = Map<Label, Set<Resource>>()
  for group in account.groups {
    _ = state.pairings.read(group, pairing => {
      if decision.declined_groups.has(pairing.target) { return }
      offered = offers.get_or_insert_by(pairing.target, () => {
        reach_of_group(state, :target, pairing.target)
      })

      gains.remove_all(pairing.accepted_gains.filter(gain => gains.has(gain) and offered.has(gain)))
    })
  }

  gains.is_empty()
}

// None may be a direct grant, and each group that grants one needs a pairing that covers them and
// accepts its loss.
fn pairings_accept_losses(
  state: State,
  account: Account,
  decision: Decision,
  losses: Set<Resource>,
) -> Bool {
  if losses.has_any(reach(state, Account { ..account, groups: [] })) { return false }
  account.groups.all(group => {
    lost = losses.intersection(reach_of_group(state, :source, group))
    lost.is_empty()
      or (state.pairings.read(group, pairing => {
        not decision.declined_groups.has(pairing.target) and pairing.accepted_losses.has_all(lost)
      }) else false)
  })
}

fn reach_of_group(state: State, company: Company, group: Label) -> Set<Resource> {
  reach(state, Account { company, username: "", groups: [group], grants: [] })
}

fn reach(state: State, account: Account) -> Set<Resource> {
  var held = Set.of(account.grants)
  for name in account.groups {
    group = state.groups.get((account.company.name, name)) else continue
    for grant in group.grants { held.add(Resource { company: account.company, name: grant }) }
  }

  Set.of(held.map(resource => match (resource.company, state.equivalences.get(resource.name)) {
    (:source, some(same)) => Resource { company: :target, name: same.target }
    else => resource
  }))
}

// A moved person's resources also hang on the groups that they left and joined.
pub fn group_changes_are_accepted(before: State, after: State) -> Bool {
  after.groups.all_changes(before.groups, (key, was, now) => {
    if was?.grants == now?.grants { return true }
    if (was, now) is (some(earlier), some(later))
        and later.accepted_changes > earlier.accepted_changes {
      return true
    }

    after.people.all_by(it => it.moved_through).under(key).limit(1).count() == 0
  })
}

// A wave lists each equivalence that one of its moves relies on.
pub fn swaps_are_recorded(before: State, after: State) -> Bool {
  after.people.all_changes(before.people, (_, was, now) => {
    person = now else return true
    :moved(name, _) = person.stage else return true
    if was?.stage == person.stage { return true }

    after.waves.read(name, wave => {
      person.loaded.grants.all(grant => is_recorded(after, wave, grant.name))
        and person.loaded.groups.all(group => {
          row = before.groups.get(("source", group)) else return true
          row.grants.all(grant => is_recorded(after, wave, grant))
        })
    }) else false
  })
}

fn is_recorded(state: State, wave: Wave, resource: Label) -> Bool {
  wave.swapped.has(resource) or not state.equivalences.has(resource)
}

// Until that wave is rolled back, its list doesn't shrink, and what's on it doesn't change.
pub fn recorded_swaps_stay(before: State, after: State) -> Bool {
  lists_stay = after.waves.all_changes(before.waves, (_, was, now) => {
    (some(earlier), some(later)) = (was, now) else return true
    earlier.status() != :moved or later.status() != :moved or later.swapped.has_all(earlier.swapped)
  })

  lists_stay and after.equivalences.all_changes(before.equivalences, (source, was, now) => {
    was is none
      or was?.target == now?.target
      or after.waves.count_by(it => it.relies_on, source) == 0
  })
}

// A move and a rollback leave the old account as it is. In between, it can only lose groups and
// grants.
pub fn old_accounts_are_kept(before: State, after: State) -> Bool {
  after.people.all_changes(before.people, (_, was, now) => {
    (some(earlier), some(later)) = (was, now) else return true
    earlier.loaded == later.loaded or match (earlier.stage, later.stage) {
      (:moved(_, _), :moved(_, _)) => adds_nothing(earlier.loaded, later.loaded)
      (:moved(_, _), _) | (_, :moved(_, _)) => false
      else => true
    }
  })
}

fn adds_nothing(earlier: Account, later: Account) -> Bool {
  (groups, grants) = (Set.of(earlier.groups), Set.of(earlier.grants))
  later.company == earlier.company
    and later.username == earlier.username
    and later.groups.all(name => groups.has(name))
    and later.grants.all(resource => grants.has(resource))
}

pub fn waves_move_whole(before: State, after: State) -> Bool {
  each_is_with_wave = after.people.all_changes(before.people, (_, was, now) => {
    person = now else return true
    if was?.wave() is some(left) and person.wave() != left and status_of(after, left) == :moved {
      return false
    }

    is_with_wave(after, person)
  })

  each_is_with_wave and after.waves.all_changes(before.waves, (name, _, _) => {
    after.people
      .all_with_key(it => it.wave, name)
      .values()
      .all(person => is_with_wave(after, person))
  })
}

fn is_with_wave(state: State, person: Person) -> Bool {
  match person.stage {
    :unplanned => true
    :planned(wave, _) => status_of(state, wave) == :planned
    :moved(wave, _) => status_of(state, wave) == :moved
  }
}

// A wave's row can list 500,000 resources, so it mustn't be copied for each of its people.
fn status_of(state: State, wave: Str) -> WaveStatus? { state.waves.read(wave, row => row.status()) }

pub fn retired_groups_are_empty(before: State, after: State) -> Bool {
  none_left_behind = after.groups.all_changes(before.groups, (key, _, group) => {
    group?.retired is none or after.people.count_by(it => it.group, key) == 0
  })

  none_left_behind and after.people.all_changes(before.people, (_, _, person) => {
    account = person?.account() else return true
    account.groups.all(name => {
      after.groups.read((account.company.name, name), group => group.retired is none) else true
    })
  })
}
