// What a wave keeps of each move. The store can't save a row of over 64 MiB, and pairings can
// settle more than that for one person, so what they settled is kept apart from the report. And
// each pairing is saved once for the wave, since its list would otherwise be repeated for all of
// its members.
import ./covering { Covers, Settled }
import ./state { MoveReport, State }
import ./terms { in_order, Resource }

// What a move did or would do, and the part that pairings had in it.
pub data Record { report: MoveReport, covers: Covers, settled: Settled }

// These names are in stored keys.
type Part = gains | losses | kept

pub fn save(edit state: State, wave: Str, id: Str, take record: Record) {
  Record { report, covers, settled } = take record
  state.reports.insert((wave, id), MoveReport {
    ..report,
    grants: report.grants.filter(grant => not settled.kept.has(grant)),
    gains: report.gains.filter(gain => not settled.gains.has(gain)),
    losses: report.losses.filter(loss => not settled.losses.has(loss)),
    covered_by: covers.keys(),
  })

  save_part(edit state, wave, id, :gains, settled.gains)
  save_part(edit state, wave, id, :losses, settled.losses)
  save_part(edit state, wave, id, :kept, settled.kept)
  for source, pairing in covers {
    if not state.wave_pairings.has((wave, source)) {
      state.wave_pairings.insert((wave, source), pairing)
    }
  }
}

fn save_part(edit state: State, wave: Str, id: Str, part: Part, resources: Set<Resource>) {
  if not resources.is_empty() { state.settled.insert((wave, id, part.name), resources) }
}

// Returns what was given to `save`. `row` is that person's in `state.reports`.
pub fn restore(state: State, wave: Str, id: Str, row: MoveReport) -> Record {
  settled = Settled {
    gains: saved_part(state, wave, id, :gains),
    losses: saved_part(state, wave, id, :losses),
    kept: saved_part(state, wave, id, :kept),
  }

  report = MoveReport {
    ..row,
    grants: joined(row.grants, settled.kept),
    gains: joined(row.gains, settled.gains),
    losses: joined(row.losses, settled.losses),
  }

  covers = Map.of(row.covered_by, source => {
    (source, state.wave_pairings.get((wave, source)) else panic("a wave's pairing wasn't saved"))
  })

  Record { report, covers, settled }
}

fn saved_part(state: State, wave: Str, id: Str, part: Part) -> Set<Resource> {
  state.settled.get((wave, id, part.name)) else Set()
}

fn joined(listed: List<Resource>, others: Set<Resource>) -> List<Resource> {
  if others.is_empty() { listed } else { in_order(Set.of(listed).union(others)) }
}
