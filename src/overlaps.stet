// Finds the target groups that overlap a set of resources most.
import sorted
import ./state { State }
import ./terms { Resource }

// How many resources a target group shares with a source group, and how many either of them grants.
pub data Overlap { target: Text, shared: Int, either: Int }

data TargetGroup { name: Text, grants: Int }

// What has been read of the target's groups, in one state. The source groups on a page may all ask
// about the same resources, so each is looked up once, and its groups are then counted by number.
pub type Finder {
  groups: List<TargetGroup> = [],
  numbers: Map<Text, Size> = Map(),         // Where each group is in `groups`.
  granters: Map<Text, List<Size>> = Map(),  // The numbers of the groups that grant each resource.
}

pub fn Finder.new() -> Finder { Finder {} }

// At most `limit` of the groups that grant any of these resources, best first. Of two that tie, the
// one that shares fewer resources is the one that adds fewer, so it comes first.
pub fn Finder.best(
  edit self,
  state: State,
  resources: Set<Resource>,
  limit: Size,
) -> List<Overlap> {
  in_target = resources.filter(resource => resource.company == :target)
  for resource in in_target { @look_up(state, resource.name) }

  var counts = List.filled(@groups.size, 0)
  for resource in in_target {
    for number in @granters[resource.name] { counts[number] += 1 }
  }

  var ranks = List<(F64, Int, Str, Int)>()
  for number, group in @groups {
    shared = counts[number]
    either = resources.size + group.grants - shared
    if shared > 0 {
      ranks.push((-F64(shared) / F64(either), shared, group.name, either))
    }
  }

  sorted
    .smallest(ranks, limit, (one, another) => one < another)
    .map(((_, shared, target, either)) => Overlap { target, shared, either })
}

fn Finder.look_up(edit self, state: State, resource: Str) {
  if @granters.has(resource) { return }
  keys = state.groups.all_with_key(it => it.grant, ("target", resource)).keys()
  @granters[resource] = keys.map(((_, name)) => @number_of(state, name))
}

fn Finder.number_of(edit self, state: State, name: Str) -> Size {
  @numbers.get_or_insert_by(name, () => {
    @groups.push(TargetGroup { name, grants: state.group(:target, name).grants.size })
    @groups.size - 1
  })
}
