// Where the scenes start.
import ./helpers { equate, load, pair_up, put_pairing, with_server }

// Everyone is in eng (git, wiki, ci), which is paired with dev (code, prod), and git is equivalent
// to code. Nothing is decided, so each of them would gain prod, and lose ci and the wiki. Nobody is
// in the source's idle, or the target's writers (docs).
pub fn with_one_pairing(scene: fn()) {
  source = `
    {"groups":[{"name":"eng","grants":["git","wiki","ci"]},{"name":"idle","grants":[]}],
     "users":[{"id":"s1","username":"al","groups":["eng"]},
       {"id":"s2","username":"bo","groups":["eng"]},
       {"id":"s3","username":"cy","groups":["eng"]}]}
    `

  target =
    `{"groups":[{"name":"dev","grants":["code","prod"]},{"name":"writers","grants":["docs"]}]}`
  with_server(() => {
    expect load("source", source).status() == 200 and load("target", target).status() == 200
    expect equate("git", "code").status() == 204 and pair_up("eng", "dev").status() == 200
    scene()
  })
}

// After `with_one_pairing`, this decision leaves that person nothing to be blocked by.
pub fn clearing(id: Str) -> Text {
  `{"user":"@","accept_gains":["target:prod"],"keep":["source:ci","source:wiki"]}`.replace("@", id)
}

// Has eng's pairing decide the same for all of its members.
pub fn clear_eng() {
  body = `{"target":"dev","accept_gains":["target:prod"],"keep":["source:ci","source:wiki"]}`
  expect put_pairing("eng", body).status() == 200
}
