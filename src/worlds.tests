// Where the scenes start.
import ./helpers { equate, load, pair_up, put_pairing, with_server }
import /test/support/entries { group, user }

// Everyone is in eng (git, wiki, ci), which is paired with dev (code, prod), and git is equivalent
// to code. Nothing is decided, so each of them would gain prod, and lose ci and the wiki. Nobody is
// in the source's idle, or the target's writers (docs).
pub fn with_one_pairing(scene: fn()) {
  source_groups = [group("eng", ["git", "wiki", "ci"]), group("idle", [])]
  source_users = [user("s1", "al", ["eng"]), user("s2", "bo", ["eng"]), user("s3", "cy", ["eng"])]
  target_groups = [group("dev", ["code", "prod"]), group("writers", ["docs"])]

  with_server(() => {
    expect load("source", source_groups, source_users).status() == 200
    expect load("target", target_groups).status() == 200
    expect equate("git", "code").status() == 204 and pair_up("eng", "dev").status() == 200
    scene()
  })
}

// After `with_one_pairing`, this decision leaves that person nothing to be blocked by.
pub fn clearing(id: Str) -> Text {
  `{"user":"@","accept_gains":["target:prod"],"keep":["source:ci","source:wiki"]}`.replace("@", id)
}

// Has eng's pairing decide the same for all of its members.
pub fn clear_eng() {
  body = `{"target":"dev","accept_gains":["target:prod"],"keep":["source:ci","source:wiki"]}`
  expect put_pairing("eng", body).status() == 200
}
