// Takes steps on the real server and on the model, and compares the two after each. There are only
// a few people, groups, resources and names, so that the steps run into each other.
import server/scenarios
import ../helpers { with_server }
import ./comparisons { compare }
import ./plain { GroupName, Model, ResourceName, Who }
import ./requests { apply, Fate, PairingDraft, PersonDraft, Step }

with scenarios

const accept_all: PersonDraft = PersonDraft { accepts_gains: true, accepts_losses: true }

const opening: List<Step> = [
  :load_group(:source, :g, [:a, :b], false),
  :load_group(:source, :h, [:b, :c], false),
  :load_group(:target, :g, [:a, :c], false),
  :load_group(:target, :h, [:b], false),
  :load_target_user(0),
  :load_user(:p, 0, [:g], [:c]),
  :load_user(:q, 1, [:g, :h], []),
  :equate(:a, :a),
  :pair(:g, :g),
  :load_user(:r, 2, [:h], []),
  :plan([:p, :r]),
  :decide(:p, PersonDraft { accepts_gains: true, keeps: true }),
  :decide(:q, accept_all),
  :decide(:r, accept_all),
]

// Whatever the steps have done, end by moving everyone, with new decisions if the old ones won't
// do, and trying to bring them back.
fn ending() -> List<Step> {
  var steps = List<Step>()
  for who in Who.all { steps.push(:move(who)) }
  for who in Who.all { steps.extend([:decide(who, accept_all), :move(who)]) }
  for who in Who.all { steps.push(:roll_back(who)) }
  steps
}

fn play(steps: [Step]) {
  with_server(() => {
    var model = Model {}
    for step in opening { apply(edit model, step) }
    for step in steps + ending() {
      apply(edit model, step)
      compare(model)
    }
  })
}

test "the server agrees with a plain model" (steps: List<Step>) {
  set_time_limit(120s)
  play(steps)
}

// A revocation takes these away. Any other load lists just these, and so may try to give some back.
data Reload { is_revocation: Bool, groups: List<GroupName>, resources: List<ResourceName> }

test "the server agrees with a plain model about loads of someone who has moved" (
  reloads: [Reload; 4],
) {
  set_time_limit(120s)
  var steps: List<Step> = [
    :load_user(:q, 1, [:g, :h], [:a, :b, :c]),
    :decide(:q, accept_all),
    :move(:q),
  ]
  for reload in reloads {
    steps.push(
      if reload.is_revocation {
        :revoke(:q, reload.groups, reload.resources)
      } else {
        :load_user(:q, 1, reload.groups, reload.resources)
      }
    )
  }

  play(steps)
}

// These are all about p, and about one name that q or the target's person may want too.
type NameStep =
  | reserve
  | reserve_another
  | give_back
  | give_back_replaced
  | plan
  | move
  | roll_back
  | leave_and_return
  | load_target_user
  | offer_to_q
  | rename_q

table steps_for(step: NameStep) -> List<Step> {
  :reserve            => [:choose_name(:p, 4)]
  :reserve_another    => [:choose_name(:p, 3)]
  :give_back          => [:give_back(:p)]
  :give_back_replaced => [:give_back_replaced(:q, 4), :give_back_replaced(:p, 4)]
  :plan               => [:plan([:p])]
  :move               => [:decide(:p, accept_all), :move(:p)]
  :roll_back          => [:roll_back(:p)]
  :leave_and_return   => [:remove(:p), :load_user(:p, 0, [], [])]
  :load_target_user   => [:load_target_user(4)]
  :offer_to_q         => [:choose_name(:q, 4)]
  :rename_q           => [:load_user(:q, 4, [], [])]
}

// p starts in no wave, with that name reserved. After the story and the last steps, the target's
// person tries to take it.
fn play_with_name(story: [NameStep], last_steps: List<Step>) {
  var steps: List<Step> = [:cancel(:p), :choose_name(:p, 4)]
  for step in story { steps.extend(steps_for(step)) }
  play(steps + last_steps + [:load_target_user(4)])
}

test "the server agrees with a plain model about giving back names" (story: [NameStep; 6]) {
  set_time_limit(120s)
  play_with_name(story, [:choose_name(:p, 4), :give_back(:p)])
}

// Whatever has happened since, a name that p had reserved and never used can go to someone else.
test "the server agrees with a plain model about replaced names" (story: [NameStep; 5]) {
  set_time_limit(120s)
  play_with_name(story, [:choose_name(:p, 3), :give_back_replaced(:p, 4)])
}

// One source group's grants, and its pairing.
data Paired { resources: [Bool; 3], partner: GroupName, draft: PairingDraft }

// The later steps may leave a decision out of date, and the ending tries each wave as it is.
test "the server agrees with a plain model about pairings' decisions" (
  pairings: [Paired; 2],
  draft: PersonDraft,
  later: [Step; 2],
) {
  set_time_limit(120s)
  var steps: List<Step> = [:cancel(:p), :cancel(:q)]
  for at, paired in pairings {
    resources = ResourceName.all.filter(resource => paired.resources[Int(resource)])
    steps.push(:load_group(:source, GroupName.all[at], resources, false))
    steps.push(:pair_with(GroupName.all[at], paired.partner, paired.draft))
  }

  play(steps + [:decide(:q, draft)] + later)
}

// One of the source's resources loses any equivalent that it has, and may get another.
data Renaming { resource: ResourceName, equivalent: ResourceName? }

fn Renaming.steps(self) -> List<Step> {
  var steps: List<Step> = [:withdraw(@resource)]
  if @equivalent is some(other) { steps.push(:equate(@resource, other)) }
  steps
}

// p would lose all three resources, and has a decision of their own. Their pairing decides by the
// names that the resources end up with. q, who has no decision, is in the same group.
test "the server agrees with a plain model about decisions whose resources change names" (
  earlier: Renaming,
  keeps: Bool,
  passes_over: ResourceName?,
  later: [Renaming; 3],
  pairing_keeps: [Bool; 3],
) {
  set_time_limit(120s)
  var steps: List<Step> = [
    :cancel(:p),
    :cancel(:q),
    :load_group(:source, :g, [:a, :b, :c], false),
    :load_group(:target, :g, [], false),
    :load_group(:target, :h, [:a, :b, :c], false),
    :load_user(:p, 0, [:g], []),
    :load_user(:q, 1, [:g], []),
  ]

  steps.extend(earlier.steps())
  steps.push(:decide(:p, PersonDraft { keeps, accepts_losses: not keeps, passes_over }))
  for renaming in later { steps.extend(renaming.steps()) }
  var fates = [Fate.lost; 3]
  for at, is_kept in pairing_keeps {
    if is_kept { fates[at] = :kept }
  }

  play(steps + [:pair_with(:g, :g, PairingDraft { gained: [false; 3], fates })])
}

// Generated steps seldom line up like these.
test "the server agrees with a plain model through long stories" {
  set_time_limit(120s)
  retirement: List<Step> = [
    :move(:p),
    :retire(:g),
    :move(:q),
    :retire(:g),
    :load_user(:q, 1, [:g, :h], []),
    :roll_back(:r),
    :remove(:p),
    :load_user(:p, 0, [:g], []),
    :roll_back(:r),
    :roll_back(:q),
    :reinstate(:g),
    :roll_back(:q),
  ]

  later_edits: List<Step> = [
    :move(:r),
    :withdraw(:a),
    :equate(:c, :b),
    :withdraw(:c),
    :load_group(:target, :g, [:c, :a], false),
    :load_group(:target, :g, [:b], false),
    :load_group(:source, :h, [], false),
    :load_group(:target, :g, [:b], true),
    :load_group(:target, :g, [], false),
    :equate(:b, :c),
    :load_user(:p, 0, [:h], []),
    :leave_out(:p),
    :cancel(:p),
    :roll_back(:p),
    :withdraw(:a),
  ]

  replanning: List<Step> = [
    :leave_out(:r),
    :cancel(:p),
    :plan([:p, :q]),
    :cancel(:q),
    :plan([:q, :r, :p]),
    :choose_name(:p, 0),
    :choose_name(:p, 1),
    :choose_name(:p, 4),
    :load_target_user(3),
    :decide(:p, PersonDraft { keeps: true, stays_out_of: :h }),
    :decide(:p, PersonDraft { keeps: true, stays_out_of: :g }),
    :decide(:r, accept_all),
    :move(:p),
    :decide(:q, accept_all),
    :move(:p),
    :choose_name(:q, none),
    :wait,
    :wait,
  ]

  // The source gives q the name that's reserved for p, who can still ask for it again.
  renaming: List<Step> = [
    :load_user(:q, 3, [], []),
    :choose_name(:p, 3),
    :remove(:q),
    :load_user(:q, 4, [], []),
  ]

  // First p is to keep b by the name target:b, and then r may lose it by that name.
  corrections: List<Step> = [
    :equate(:b, :b),
    :decide(:p, PersonDraft { keeps: true }),
    :withdraw(:b),
    :equate(:c, :b),
    :decide(:p, PersonDraft {}),
    :equate(:b, :b),
    :decide(:r, accept_all),
    :withdraw(:b),
    :equate(:c, :b),
    :leave_out(:r),
    :equate(:c, :b),
  ]

  // Once p has moved, a decision that was out of date holds up no equivalence.
  late_equivalences: List<Step> = [
    :equate(:b, :b),
    :decide(:p, PersonDraft { accepts_gains: true, keeps: true }),
    :withdraw(:b),
    :load_group(:source, :g, [:a], false),
    :move(:p),
    :equate(:c, :b),
    :withdraw(:c),
    :equate(:b, :b),
    :load_group(:source, :g, [:a, :b], true),
    :load_group(:target, :g, [:a, :b, :c], true),
    :withdraw(:b),
    :equate(:b, :c),
  ]

  // What's taken from q holds up nothing more, though what q's wave relied on stays.
  revocations: List<Step> = [
    :move(:p),
    :move(:q),
    :retire(:g),
    :retire(:h),
    :revoke(:p, [], [:c]),
    :revoke(:q, [:h], []),
    :load_user(:q, 1, [:h], []),
    :load_user(:q, 4, [], []),
    :roll_back(:q),
    :revoke(:q, [:g], []),
    :load_group(:source, :g, [:c], false),
    :revoke(:p, [:g], []),
    :load_group(:source, :g, [:c], false),
    :load_group(:target, :g, [], false),
    :withdraw(:a),
    :roll_back(:q),
  ]

  // Both of q's groups grant b, which g's pairing gives up by the name target:b.
  lose_all = PairingDraft { gained: [true; 3], fates: [Fate.lost; 3] }
  shared_losses: List<Step> = [
    :cancel(:p),
    :cancel(:q),
    :equate(:b, :b),
    :pair_with(:g, :g, lose_all),
    :move(:q),
    :move(:p),
    :roll_back(:p),
    :withdraw(:b),
    :equate(:c, :b),
    :pair_with(:h, :g, lose_all),
    :move(:q),
    :pair_with(:g, :g, PairingDraft { gained: [false; 3], fates: [Fate.kept; 3] }),
    :equate(:c, :b),
    :move(:q),
    :decide(:q, PersonDraft { accepts_losses: true }),
    :move(:q),
    :unpair(:g),
  ]

  // The name that p has moved under stays theirs, though they leave and come back. The one that was
  // only reserved for r goes to the target's person.
  giving_back: List<Step> = [
    :give_back(:r),
    :move(:p),
    :give_back(:p),
    :remove(:p),
    :give_back(:p),
    :load_user(:p, 0, [], []),
    :choose_name(:p, none),
    :give_back(:p),
    :load_target_user(3),
    :roll_back(:r),
    :choose_name(:r, 4),
    :load_target_user(4),
    :give_back(:r),
    :load_target_user(4),
    :load_target_user(2),
  ]

  play(
    each(
      retirement, later_edits, replanning, renaming, corrections, late_equivalences, revocations,
      shared_losses, giving_back,
    )
  )
}
