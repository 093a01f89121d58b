# Two Directories Become One

An HTTP service that moves the people of one company, the *source*, into the directory of another, the *target*, without quietly widening anyone's access. Administrators load both directories, say which resources are equivalent, pair up groups, and move people in waves that can be rolled back. NOTES.md has the rules, and the questions that the brief left open.

## Running it

    stet build
    ADMIN_TOKENS=ada:a-long-random-token-of-your-own tmp/main

| Setting | Default | Meaning |
|-|-|-|
| `ADMIN_TOKENS` | Required | `name:token` pairs, separated by commas. Every route but `/healthz` needs one as a bearer token |
| `ALIAS_DAYS` | 90 | How long an old name stays an alias |
| `DATA` | data | The folder for its data |
| `HOST`, `PORT` | 127.0.0.1, 8080 | Where it listens |
| `HOSTS` | | The host names that it answers to |

## A small merger

```sh
api() {
  curl -s -X "$1" "127.0.0.1:8080$2" -H 'Authorization: Bearer a-long-random-token-of-your-own' \
    -H 'Content-Type: application/json' ${3:+-d} ${3:+"$3"} -w '\n'
}

api POST /directories/source '{"groups": [{"name": "eng", "grants": ["git", "wiki"]}],
  "users": [{"id": "s1", "username": "jsmith", "groups": ["eng"], "grants": ["vpn"]}]}'
api POST /directories/target '{"groups": [{"name": "developers", "grants": ["code", "prod"]}],
  "users": [{"id": "t1", "username": "jsmith", "groups": ["developers"]}]}'
api POST /equivalences '{"pairs": [{"source": "git", "target": "code"}]}'

api GET /proposals                 # eng overlaps with developers
api GET /proposals/eng/developers  # s1 would gain target:prod and lose source:wiki
api PUT /pairings/eng '{"target": "developers"}'
api GET /clashes                   # jsmith would become jsmith-2

api POST /waves '{"name": "pilot", "users": ["s1"]}'
api POST /waves/pilot/run          # refused, since nobody has accepted the gain
api POST /waves/pilot/decisions \
  '{"decisions": [{"user": "s1", "accept_gains": ["target:prod"], "keep": ["source:wiki"]}]}'
api POST /waves/pilot/run

api GET /directories/source/names/jsmith  # an alias of jsmith-2
api GET '/old-groups?status=ready'        # eng
api POST /waves/pilot/rollback
```

## Routes

| Route | What it does |
|-|-|
| `POST /directories/:company` | Loads a batch of `groups` and `users` into `source` or `target` |
| `GET /directories/:company/groups`, `…/users` | Lists who and what is in that company now |
| `GET /directories/:company/names/:name` | Finds the person with this name or alias. A retired name gets 410 |
| `GET`, `DELETE /users/:origin/:id` | Shows a person and all of their resources, or removes one who has left. `origin` is the company that they were loaded into |
| `GET`, `POST /equivalences`, `DELETE /equivalences/:source` | Lists, declares and withdraws equivalent resources |
| `GET /proposals` | Lists each source group with the three target groups that overlap it most |
| `GET /proposals/:source/:target` | Shows what each member would gain and lose by any pairing |
| `GET /pairings`, `PUT`, `DELETE /pairings/:source` | Lists, makes and undoes pairings |
| `GET /clashes` | Lists the unsettled username clashes, each with a suggestion |
| `PUT /users/source/:id/new-name` | Reserves `{"username": …}` in the target, or with `{}` the suggestion. Planning a wave does this for anyone who still needs it |
| `GET`, `POST /waves`, `GET`, `DELETE /waves/:name` | Lists, plans, shows and cancels waves |
| `GET /waves/:name/users` | Shows what each move would do, or did. `?blocked=true` keeps those with an unaccepted difference |
| `DELETE /waves/:name/users/:id` | Leaves someone out of a planned wave |
| `POST /waves/:name/decisions` | Decides about people's differences (below) |
| `POST /waves/:name/run`, `…/rollback` | Moves the wave's people, or moves them back |
| `GET /old-groups` | Lists the source's groups. `?status=` is `in_use`, `ready` or `retired` |
| `PUT`, `DELETE /old-groups/:name/retirement` | Retires a group that's ready, or reinstates it |

A person who moves joins their groups' partners and keeps their own grants. If that changes their resources, the wave waits for a decision about them, which has any of these lists:

- `accept_gains` and `accept_losses`: the differences that they may have.
- `keep`: resources that they have now, to give them as grants of their own.
- `stay_out_of`: target groups that they shouldn't join. With `keep`, this lets anyone move with no difference at all.

A resource is written as `source:wiki` or `target:code`, and one that has an equivalent goes by the target's name. Lists take `limit` (up to 200) and `from`, which is the last page's `next`. In a path, write a name's slash as `%2F`. A refusal has an `error` code and a `message`, and often says who or what it's `about`. A write may be retried under an `Idempotency-Key` header.

## What's proved, and what isn't

**Proved,** taking the store's word for how it keeps rows:

- The step that moves a person leaves their resources the same, apart from the gains and losses in the decision that's stored for them. The gains and losses that it works out for a preview are exactly the real ones. That an administrator's request is stored as that decision, and the reply's JSON, are only tested.
- No route takes a name from its owner or gives it to someone else in that company, whether it's in use, an alias or retired. Nobody takes a name that isn't theirs, and looking a name up never finds anyone but its owner.
- No route changes the old name, group memberships or direct grants that are kept for someone's rollback, short of removing the person.

**Checked on every write,** by separate code, which saves nothing if it fails: a move makes only accepted differences, a wave's people move and return together, and nobody is in a retired group.

**Only tested:** everything else. That includes sign-in, proposals, suggested names, how spellings of a name are matched, when aliases end, which groups are listed as ready, the refusal of edits that would affect moved people, and that a move with nothing unaccepted goes through. The tests also compare the server with a plain model, crash it during moves, race its requests, and run a merger of 20,000 people a side through the built program.
