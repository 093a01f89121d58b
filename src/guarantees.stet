// What's proved of every change, about the whole of the stored data. None of this runs. rules.stet
// has the tests that do, which only look at the rows that changed.
import ./access
import ./move_spec
import ./state { Account, Key, State }
import ./terms { Label, Resource }

// Rule 1: a move makes only the differences that were accepted before this change began, and
// the account that it made is never edited.
pub spec fn moves_are_accepted(before: State, after: State) -> Bool {
  every key: Key {
    if after.people.row(key) is some(now) and now.stage is :moved(_, _) {
      identical(before.people.row(key)?.stage, some(now.stage))
        or move_spec.has_moved(before, after, key)
    }
  }
}

// Rule 1, about pairings, from the side of someone who has moved.
pub proof fn pairings_do_no_harm(before: State, after: State, key: Key, resource: Resource) {
  claim if move_spec.has_moved(before, after, key)
      and before.people.row(key) is some(was)
      and was.stage is :planned(_, decision)
      and after.people.row(key)?.stage is some(:moved(_, account)) {
    had = access.reaches(before, was.loaded, resource)
    has = access.reaches(after, account, resource)

    // I only gain it by the word of one of my own groups' pairings, whose target group gives it.
    is_fair_gain = any group in was.loaded.groups {
      before.pairings.row(group) is some(pairing)
        and pairing.accepted_gains.has(resource)
        and not decision.declined_groups.has(pairing.target)
        and access.gives(before, :target, pairing.target, resource)
    }

    // I don't lose what I hold directly, or have by a group whose own pairing didn't give it up.
    is_still_mine = access.holds(before, was.loaded, resource) or any group in was.loaded.groups {
      access.gives(before, :source, group, resource)
        and not (before.pairings.row(group) is some(pairing)
          and pairing.accepted_losses.has(resource)
          and not decision.declined_groups.has(pairing.target))
    }

    (if has and not had { is_fair_gain or decision.accepted_gains.has(resource) })
      and (if had and is_still_mine { has or decision.accepted_losses.has(resource) })
  }
}

// Whether a decision that uses this name is about that one of the source's resources.
spec fn refers_to(state: State, named: Resource, source: Label) -> Bool {
  match named.company {
    :source => named.name == source
    :target => state.equivalences.row(source)?.target == named.name
      or state.withdrawn.row(named.name) == source
  }
}

// Rule 1, about their own decision, from the side of someone who has moved.
pub proof fn own_decisions_come_first(
  before: State,
  after: State,
  key: Key,
  named: Resource,
  source: Label,
) {
  claim if move_spec.has_moved(before, after, key)
      and before.people.row(key) is some(was)
      and was.stage is :planned(_, decision)
      and after.people.row(key)?.stage is some(:moved(_, account))
      and refers_to(before, named, source) {
    resource = access.merged(before, Resource { company: :source, name: source })

    // What I was to give up doesn't become a direct grant, unless my decision keeps it too.
    (if decision.accepted_losses.has(named) and access.holds(after, account, resource) {
      access.holds(before, was.loaded, resource) or decision.kept.has(resource)
    })
      // I don't lose what I was to keep, unless my decision gives it up too.
      and (if decision.kept.has(named) and access.reaches(before, was.loaded, resource) {
        access.reaches(after, account, resource) or decision.accepted_losses.has(resource)
      })
  }
}

// Rule 1: no change loses track of the resource that a decision is about.
pub spec fn no_decision_loses_its_resource(before: State, after: State) -> Bool {
  every named: Resource, source: Label {
    if before.keeps_or_gives_up(named) and refers_to(before, named, source) {
      refers_to(after, named, source)
    }
  }
}

// Rule 1: what an administrator has said to keep or give up never comes to mean another of the
// source's resources.
pub spec fn no_decision_passes_to_another_resource(before: State, after: State) -> Bool {
  every name: Text, resource: Resource {
    if resource.company == :target
        and before.keeps_or_gives_up(resource)
        and access.counts_as(after, :source, name, resource) {
      access.counts_as(before, :source, name, resource)
    }
  }
}

// Rule 2: a name has one owner, so people who own theirs never share one. A new name fits the
// limit.
pub spec fn names_stay_sound(before: State, after: State) -> Bool {
  if before.all_have_own_names() {
    after.all_have_own_names() and every key: Key {
      if before.names.row(key) is none and after.names.row(key) is not none { key.1.size <= 200 }
    }
  }
}

// Rule 3, for a change that gives nothing back.
pub spec fn owners_stay(before: State, after: State) -> Bool {
  every name: Key {
    if before.names.row(name) is some(held) { after.names.row(name)?.owner == held.owner }
  }
}

// Rule 3: a name that's in a wave's record is never freed. So each move has to put its name there,
// and the record has to keep it.
pub spec fn moves_are_recorded(before: State, after: State) -> Bool {
  every key: Key {
    if after.people.row(key)?.stage is some(:moved(wave, account))
        and before.people.row(key)?.stage is not some(:moved(_, _)) {
      after.reports.row((wave, key.1))?.new_name == account.username
    }
  }
}

pub spec fn records_stay(before: State, after: State) -> Bool {
  every key: (Text, Text) {
    if before.reports.row(key) is some(report) {
      after.reports.row(key)?.new_name == report.new_name
    }
  }
}

// Rule 4: each of a wave's people has moved if it has, and hasn't if it hasn't.
pub spec fn waves_are_whole(state: State) -> Bool {
  every key: Key {
    match state.people.row(key)?.stage {
      some(:planned(wave, _)) => is_planned(state, wave)
      some(:moved(wave, _)) => is_moved(state, wave)
      else => true
    }
  }
}

// Nor is a wave kept whole by dropping someone as it runs, or by sending one of them back alone.
pub spec fn nobody_leaves_a_moved_wave(before: State, after: State) -> Bool {
  every key: Key {
    if before.people.row(key)?.stage is some(:planned(wave, _) | :moved(wave, _))
        and is_moved(after, wave) {
      after.people.row(key) is none or after.is_in_wave(key, wave)
    }
  }
}

spec fn is_planned(state: State, name: Str) -> Bool {
  state.waves.row(name) is some(wave) and wave.moved is none and wave.rolled_back is none
}

spec fn is_moved(state: State, name: Str) -> Bool {
  state.waves.row(name) is some(wave) and wave.moved is not none and wave.rolled_back is none
}

// Rule 5. A move doesn't look at the groups that it joins, since none of the target's is retired.
pub spec fn retired_groups_are_empty(state: State) -> Bool {
  every name: Text { state.groups.row(("target", name))?.retired is none } and every key: Key {
    if state.people.row(key) is some(person) { has_no_retired_group(state, person.account()) }
  }
}

pub spec fn has_no_retired_group(state: State, account: Account) -> Bool {
  every name in account.groups {
    state.groups.row((account.company.name, name))?.retired is none
  }
}

pub proof fn hold_of_a_new_server() {
  claim State {}.all_have_own_names(), waves_are_whole(State {}), retired_groups_are_empty(State {})
}
