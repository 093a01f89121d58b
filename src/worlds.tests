// The two mergers that scenes start from. In both, the source's s1, s2 and s3 are al, bo and cy.
// Each function whose name begins with `with_` starts the server, and the others are steps in a
// scene.
import ./helpers { decide_in, equate, load, pair_up, plan_wave, put_pairing, run_wave, with_server }
import /test/support/entries { group, user }

// Everyone is in eng (git, wiki, ci), which is paired with dev (code, prod), and git is equivalent
// to code. Nothing is decided, so each of them would gain prod, and lose ci and the wiki. Nobody is
// in the source's idle, or the target's writers (docs).
pub fn with_one_pairing(scene: fn()) {
  source_groups = [group("eng", ["git", "wiki", "ci"]), group("idle", [])]
  source_users = [user("s1", "al", ["eng"]), user("s2", "bo", ["eng"]), user("s3", "cy", ["eng"])]
  target_groups = [group("dev", ["code", "prod"]), group("writers", ["docs"])]

  with_server(() => {
    expect load("source", source_groups, source_users).status() == 200
    expect load("target", target_groups).status() == 200
    expect equate("git", "code").status() == 204 and pair_up("eng", "dev").status() == 200
    scene()
  })
}

// This adds ops (pager, wiki), which is paired with sre (page, prod), and pager is equivalent to
// page. So its members would gain prod and lose the wiki too. Bo is now in both groups, and Cy only
// in ops.
pub fn with_two_pairings(scene: fn()) {
  with_one_pairing(() => {
    members = [user("s2", "bo", ["eng", "ops"]), user("s3", "cy", ["ops"])]
    expect load("source", [group("ops", ["pager", "wiki"])], members).status() == 200
    expect load("target", groups: [group("sre", ["page", "prod"])]).status() == 200
    expect equate("pager", "page").status() == 204 and pair_up("ops", "sre").status() == 200
    scene()
  })
}

// In either of those, this decision leaves a member of eng nothing to be blocked by.
pub fn clearing(id: Str) -> Text {
  `{"user":"@","accept_gains":["target:prod"],"keep":["source:ci","source:wiki"]}`.replace("@", id)
}

// Has eng's pairing decide the same for all of its members.
pub fn clear_eng() {
  body = `{"target":"dev","accept_gains":["target:prod"],"keep":["source:ci","source:wiki"]}`
  expect put_pairing("eng", body).status() == 200
}

// Has eng's pairing use each of its three lists.
pub fn decide_for_eng() {
  body = `
    {"target":"dev","accept_gains":["target:prod"],"accept_losses":["source:wiki"],
     "keep":["source:ci"]}
    `

  expect put_pairing("eng", body).status() == 200
}

// The source has eng (git, ci, wiki) and sales (crm, wiki), and the target has dev (code, builds,
// prod) and field (leads, docs). Al is in eng and has a vpn of their own, Bo is in both, and Cy is
// in sales. The target's t1 is also called al.
pub fn with_sample(scene: fn()) {
  with_server(() => {
    load_sample()
    scene()
  })
}

// The sample, ready for waves. Moving s1 would add prod and take away the wiki, moving s2 would add
// prod, and moving s3 changes nothing.
pub fn with_paired_sample(scene: fn()) {
  with_sample(() => {
    pair_sample()
    scene()
  })
}

pub fn load_sample() {
  source_groups = [group("eng", ["git", "ci", "wiki"]), group("sales", ["crm", "wiki"])]
  source_users = [
    user("s1", "AL", ["eng"], ["vpn"]),
    user("s2", "bo", ["eng", "sales"]),
    user("s3", "cy", ["sales"]),
  ]

  target_groups = [group("dev", ["code", "builds", "prod"]), group("field", ["leads", "docs"])]
  expect load("source", source_groups, source_users).status() == 200
  expect load("target", target_groups, [user("t1", "al", ["dev"])]).status() == 200
}

// This leaves the source's vpn and the target's prod without an equivalent.
pub fn equate_sample() {
  for (source, target) in [("git", "code"), ("ci", "builds"), ("wiki", "docs"), ("crm", "leads")] {
    expect equate(source, target).status() == 204
  }
}

pub fn pair_sample() {
  equate_sample()
  expect pair_up("eng", "dev").status() == 200 and pair_up("sales", "field").status() == 200
}

// Plans and runs a wave of s1 and s3, in the paired sample.
pub fn move_sample(wave: Str) {
  accept_both = `{"user":"s1","accept_gains":["target:prod"],"accept_losses":["target:docs"]}`
  expect plan_wave(wave, ["s1", "s3"]).status() == 201
  expect decide_in(wave, accept_both).status() == 204 and run_wave(wave).status() == 200
}
