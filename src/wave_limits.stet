// How large a wave may be.
import ./outlooks
import ./refusals
import ./state { State }
import ./terms { Label }

// A wave is one change to the store, which other writers wait for.
pub type Ids = List<Label> where 1 <= it.size <= 1_000, "must have 1 to 1,000 users"

// One person has at most 401,000, so everyone fits in some wave.
const max_grants = 500_000

// A wave's row lists the resources that it swaps, and the store can't save a row of over 64 MiB.
const max_swapped_bytes = 60_000_000

// The work of a wave grows with its people's grants, in their old groups and their new ones. Groups
// and pairings can change, so this is tested again before that work is done.
pub fn require_manageable(state: State, wave: Str) {
  var total = 0
  for row in state.people.all_with_key(it => it.wave, wave) {
    account = row.value().loaded
    total += account.grants.size
      + account.groups.sum(name => state.group(:source, name).grants.size)
      + outlooks.partners(state, account.groups).sum(name => state.group(:target, name).grants.size)

    if total > max_grants {
      fail refusals.conflict(
        "wave_too_large",
        `The people of {wave} have over 500,000 grants between them. Split them into smaller waves.`,
        [("wave", wave)],
      )
    }
  }

  swapped = swapped_resources(state, wave)
  if swapped.map(name => name.size).sum() > max_swapped_bytes {
    fail refusals.conflict(
      "wave_too_large",
      `The resources that {wave} would swap have over 60 MB of names. Split it into smaller waves.`,
      [("wave", wave)],
    )
  }
}

// The source's resources that the wave's people hold, and that have an equivalent.
pub fn swapped_resources(state: State, wave: Str) -> Set<Label> {
  var groups = Set<Label>(), resources = Set<Label>()
  for (_, person) in state.people.get_all(state.people_in(wave)) {
    groups.extend(person.loaded.groups)
    for grant in person.loaded.grants { resources.add(grant.name) }
  }

  for group in groups { resources.extend(state.group(:source, group).grants) }
  resources.filter(name => state.equivalences.has(name))
}
