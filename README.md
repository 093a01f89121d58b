# Two Directories Become One

When two companies merge, each has its own directory of users, groups and the resources that they grant. This HTTP service helps administrators move the people of one company, the *source*, into the directory of the other, the *target*, without quietly widening anyone's access. It works on copies of the two directories, and pushes nothing to a real one.

- An *equivalence* says that a resource of the source's is the same thing as one of the target's.
- A *pairing* gives a source group a partner in the target. A person who moves joins their groups' partners, and keeps their direct grants.
- A *wave* is a set of people who move together, and who can be rolled back together.
- A move's *difference* is the resources that the person would gain or lose by it. Their wave can't run until an administrator's *decision* has dealt with each one.
- A moved person's *old account* is their username, groups and direct grants in the source. It's what a rollback gives them.
- A username that someone stops using is an *alias* that still leads to them for a while. It's then *retired*, and is never given to anyone else.

NOTES.md has the rules that must always hold, and the finer ones that this page leaves out.

## Running it

    stet build
    ADMIN_TOKENS=ada:a-long-random-token-of-your-own tmp/main

| Setting | Default | Meaning |
|-|-|-|
| `ADMIN_TOKENS` | Required | `name:token` pairs, separated by commas. Every route but `/healthz` needs one as a bearer token |
| `ALIAS_DAYS` | 90 | How long an old name stays an alias |
| `DATA` | data | The folder for its data |
| `HOST`, `PORT` | 127.0.0.1, 8080 | Where it listens |
| `HOSTS` | | The host names that it answers to |

**Take a backup before you upgrade,** since an earlier release may refuse the data once a later one has used it. With the server stopped, a copy of the `DATA` folder will do.

## Running a merger

Start the server as above, with no data, and run these commands in another shell. The comments show the replies that matter.

First load both directories, and say which resources are equivalent.

```sh
api() {
  curl -s -X "$1" "127.0.0.1:8080$2" -H 'Authorization: Bearer a-long-random-token-of-your-own' \
    -H 'Content-Type: application/json' ${3:+-d} ${3:+"$3"} -w '\n'
}

api POST /directories/source '{"groups": [{"name": "eng", "grants": ["git", "wiki"]}],
  "users": [{"id": "s1", "username": "jsmith", "groups": ["eng"], "grants": ["vpn"]},
    {"id": "s2", "username": "mlee", "groups": ["eng"]}]}'
# {"groups":1,"users":2}
api POST /directories/target '{"groups": [{"name": "dev", "grants": ["code", "prod"]}],
  "users": [{"id": "t1", "username": "jsmith", "groups": ["dev"]}]}'
api POST /equivalences '{"pairs": [{"source": "git", "target": "code"}]}'
```

The service proposes dev as eng's partner, so pair them. It also finds that both companies have a jsmith, and suggests a new name for the source's.

```sh
api GET /proposals
# … "candidates":[{"target":"dev","overlap_percent":33,"gains":["target:prod"],"losses":["source:wiki"]}] …
api PUT /pairings/eng '{"target": "dev"}'
# … "undecided":{"gains":["target:prod"],"losses":["source:wiki"]}}
api GET /clashes
# … "username":"jsmith","held_by":{"origin":"target","id":"t1"},"suggestion":"jsmith-2" …
```

Plan a wave, which reserves a name in the target for each of its people. It can't run yet, since nobody has decided about their differences.

```sh
api POST /waves '{"name": "pilot", "users": ["s1", "s2"]}'
api POST /waves/pilot/run
# {"error":"gain_not_accepted", … "about":{"user":"s1","resource":"target:prod"}}
```

Decide once for all of eng, and make an exception of s1, who is to keep the wiki. The wave then runs.

```sh
api PUT /pairings/eng \
  '{"target": "dev", "accept_gains": ["target:prod"], "accept_losses": ["source:wiki"]}'
api POST /waves/pilot/decisions '{"decisions": [{"user": "s1", "keep": ["source:wiki"]}]}'
api GET '/waves/pilot/users?blocked=true'
# {"items":[]}
api POST /waves/pilot/run
# {"name":"pilot","status":"moved","users":2, …
api GET /users/source/s1
# … "username":"jsmith-2", … "resources":["source:vpn","source:wiki","target:code","target:prod"] …
```

The old name still leads to s1, and eng has no members left, so it's ready to retire. If something went wrong, roll the wave back instead.

```sh
api GET /directories/source/names/jsmith
# {"standing":"alias", … "username":"jsmith-2" …
api GET '/old-groups?status=ready'
# {"items":[{"name":"eng","status":"ready","members":0,"needed_to_roll_back":["pilot"]}]}
api POST /waves/pilot/rollback
# {"name":"pilot","status":"rolled_back","users":2, …
```

## Routes

| Route | What it does |
|-|-|
| `POST /directories/:company` | Loads a batch of `groups` and `users` into `source` or `target` |
| `GET /directories/:company/groups`, `…/users` | Lists who and what is in that company now |
| `GET /directories/:company/names/:name` | Finds the person with this name or alias. A retired name gets 410 |
| `GET`, `DELETE /users/:origin/:id` | Shows a person and all of their resources, or removes one who has left. `origin` is the company that they were loaded into |
| `GET`, `POST /equivalences`, `DELETE /equivalences/:source` | Lists, declares and withdraws equivalent resources |
| `GET /proposals` | Lists each source group with the three target groups that overlap it most |
| `GET /proposals/:source/:target` | Shows what each member would gain and lose by any pairing, with nothing decided |
| `GET /pairings`, `PUT`, `DELETE /pairings/:source` | Lists, makes and undoes pairings, each with its [decision](#decisions). `?undecided=true` keeps those that leave a difference undecided |
| `GET /clashes` | Lists the username clashes of people who have no name reserved yet, each with a suggestion |
| `PUT /users/source/:id/new-name` | Reserves `{"username": …}` in the target, or with `{}` the suggestion. Planning a wave does this for anyone who still needs it |
| `DELETE /users/source/:id/new-name` | [Gives back](#giving-back-a-name) the name that's reserved for someone who's in no wave |
| `DELETE /users/source/:id/replaced-names/:name` | Gives back a name that was once reserved for someone, and that they never used |
| `GET`, `POST /waves`, `GET`, `DELETE /waves/:name` | Lists, plans, shows and cancels waves |
| `GET /waves/:name/users` | Shows what each move would do, or did. `?blocked=true` keeps those with an unaccepted difference |
| `DELETE /waves/:name/users/:id` | Leaves someone out of a planned wave |
| `POST /waves/:name/decisions` | Saves [decisions](#decisions) about people's differences |
| `POST /waves/:name/run`, `…/rollback` | Moves the wave's people, or moves them back |
| `GET /old-groups` | Lists the source's groups. `?status=` is `in_use`, `ready` or `retired` |
| `PUT`, `DELETE /old-groups/:name/retirement` | Retires a group that's ready, or reinstates it |

### Requests and replies

A resource is written as `source:wiki` or `target:code`, and one that has an equivalent goes by the target's name. Lists take `limit` (up to 200) and `from`, which is the last page's `next`. A page of large items ends early, so go on until there's no `next`. A refusal has an `error` code and a `message`, and often says who or what it's `about`. A write that takes no body gets 400 `unexpected_body` if it has one other than `{}`. A write may be retried under an `Idempotency-Key` header.

### Names in a path

In a path, percent-encode a name, including its slashes. That isn't enough for one with U+FFFD, or with `.` or `..` between slashes, backslashes or semicolons. Nor is it for one with a leading, trailing or double slash, in a route that takes two names. **Any name can be written as `%20` and then its UTF-8 bytes in hex,** so `./bin` is `%202e2f62696e`. A script should always do that.

### Decisions

If a move would change someone's resources, their wave waits for a decision, either about them or about their groups' pairings. A decision about a person has any of these lists:

- `accept_gains` and `accept_losses`: the differences that they may have.
- `keep`: resources that they have now, to give them as grants of their own.
- `stay_out_of`: target groups that they shouldn't join. With `keep`, this lets anyone move with no difference at all, if the decision fits in one request.

A pairing takes the first three lists beside its `target`, and each `PUT` replaces them all. They may only name differences between its two groups, and `undecided` shows those that are left. When a wave is previewed or run, the decision *covers* everyone who's then in the source group, unless they stay out of the target group:

- A gain is accepted, or a resource that they'd lose is kept, if any pairing that covers them says so.
- A loss is accepted only if each of their groups that grants it has a pairing that covers them and accepts it.
- A person's own decision comes first. If an equivalence has since changed the name of a resource that it keeps or gives up, no pairing settles that loss. If they'd lose it, they're blocked until the decision is replaced or the name comes back.

A wave's `by_pairing` shows what each pairing accepted or kept for a person, and who made it.

### A wave that grows too large

A wave can outgrow its limits after it's planned, if its people's groups do. Running it then gets 409 `wave_too_large`, and previewing it may time out. Leave some people out, or cancel it and plan smaller ones.

### Revoking access after a move

When the source takes a group or a direct grant from someone who has moved, load them without it. That changes their old account, and not their account in the target. So that you can revoke it there too, the load's reply lists the ids of those people in `moved_users_changed`, if there are any. And `GET /users/source/:id` has `not_in_source` for anyone who has moved: the resources that they have and their old account doesn't give, including accepted gains.

### Bringing back someone who was removed

Loading someone who was removed brings them back, with the groups and grants that the load lists. So that a stale export doesn't go unnoticed, the reply to a load of either company lists their ids in `returned_users`, if there are any.

### Giving back a name

Giving back the name that's reserved for someone gets 204, even if none is reserved. It's refused with 409 `already_in_wave` for someone in a planned wave, and 409 `user_has_moved` for someone who has moved. The name is then free in the target, unless they once moved under it and came back: a name that they've used stays theirs.

A name that was once reserved for someone, and isn't now, stays theirs until it's given back under `replaced-names`. That gets 204, even if they're in a wave or have moved, and changes nothing but that the name is free in the target. It gets 409 `does_not_apply` for a name that they've moved under, the one that's reserved now, or any other.

### Usernames that are refused

A username that's loaded or chosen gets 400 if it has any of these:

- White space, or a control character.
- A format character (Unicode's category Cf), or any other that Unicode calls default ignorable. They include the joiners U+200C and U+200D, which some Persian and Indic names use.
- U+2800, the blank braille pattern, or U+1D159, the null notehead.
- One of the private-use characters U+10FE80 to U+10FEFF.

Other characters may still look blank, or like another letter, depending on the font.

## What's proved, and what isn't

This goes through NOTES.md's rules, with four degrees of certainty.

- What's proved of *every route* also holds for any route that's added later (`State.rules` and src/guarantees.stet).
- What's proved of *one step* holds for one function. That its route gives it the right values, and sends what it returns, is only tested.
- What's *checked on every write* is checked by separate code, which saves nothing if it fails (src/rules.stet). That code also checks the rows that a write changes for moves, decisions, pairings, names, reservations, whole waves and retired groups.
- Everything else is *only tested*.

### Rule 1: a move makes only accepted differences

**Every route.** The rule is proved, with its first three points. A pairing never takes away a direct grant, and what another group gives is only lost if that group's pairing accepts it too. While a decision keeps or gives up a resource by the target's name, that name can't come to mean another resource. Everyone joins a wave with nothing decided. Decisions and pairings are only made in the caller's own name, and only by their own routes.

**One step.**

- A move gives just the person's direct grants, what their groups' partners give unless they stay out, and what's kept. A pairing adds no direct grant of what they'd have anyway. Which groups they join, and that a direct grant stays one, are only tested.
- A wave's preview shows exactly the real gains and losses, and blocks someone just when one isn't accepted. A pairing's preview agrees with a wave's, as NOTES.md describes. Who is listed, `blocked_by`, `by_pairing`, a wave's saved record and which pairings are proposed are only tested.
- Saving decisions or a pairing stores just what was sent, and changes nothing else. A pairing's decision is refused just when an item doesn't fit or is in two lists, and `undecided` is exact. Reading the JSON, the other refusals, the lists' order and the `?undecided=true` filter are only tested.
- Declaring an equivalence opens no new difference for a moved person. A group's change only counts as accepted if its load has `accept_for_moved`. What those two requests save and refuse is only tested.

**Checked on every write, and not proved.** A group that a moved person joined, or has in their old account, only changes its grants with `accept_for_moved`. An equivalence that a wave's moves relied on stays until the wave is rolled back. Any other can be withdrawn, even if a moved person's groups have come to rely on it.

**A limit.** The proofs go by the withdrawals that are on record, and older releases recorded none. If one of those withdrew an equivalence, a pairing can still override a decision that uses the target's name for that resource. Replace such a decision.

### Rule 2: a name leads to one person

**Every route.** No two people in a company share a name. Everyone owns the name that they use, the one that they'd go back to and the one that's reserved for them. No new name has over 200 bytes.

**One step.** A lookup finds only a name's owner, just while they're here and either use it or have it as an alias that hasn't ended. Someone who comes back after being removed has no alias.

**Only tested.** A name that's left becomes an alias, for `ALIAS_DAYS`. The proofs compare usernames by their stored spelling, so it's also only tested that case can't disguise one, and that the characters listed above are refused.

### Rule 3: a name is never given to someone else

**Every route.** A name is never taken from its owner, unless it is or was reserved, is given back, and nobody has ever moved under it.

**One step.** Either way of giving back frees just that name, unless it was used, and changes nothing else but the reservation that it ends. Each is refused just for an unknown person, or as [described above](#giving-back-a-name). A suggested or newly reserved name isn't anyone else's in either company, and a suggestion has at most 200 bytes.

**Only tested.** The tests check which refusal is given, and that a clash is listed again after giving back. They also check that a suggestion is the first free name, that a free name isn't refused, and that the chosen name is the one that's reserved.

### Rule 4: a wave moves whole, and rolls back to the old accounts

**Every route.** A wave's people move together and come back together, unless they're removed altogether. The account that a move makes is never edited. A move and a rollback leave the old account as it is. In between, it keeps its name and gains nothing.

**One step.**

- Running a wave moves its people and nobody else, and is refused just when a difference isn't accepted. Rolling it back is refused just when someone would return to a retired group. The earlier refusals, for a wave's size or status, are only tested.
- A saved load leaves each person with just the username, groups and direct grants that it listed, which for a moved person is their old account. That nothing else takes from an old account is only tested.
- An entry that only takes from an old account is applied to it, and `moved_users_changed` has just those who lost something. That the rest of the load doesn't then refuse them is only tested.
- `not_in_source` is exact, and is there just for a moved person. The order of both lists is only tested.

### Rule 5: nobody is in a retired group

That's proved of every route. It's proved of one step that a group is called ready just when it has no member and isn't retired. The list's filter and pages are only tested.

### Rule 6: only an administrator gets in

It's proved that every route but `/healthz` needs its caller to sign in. Which tokens sign in is only tested.

### Rule 7: everyone in a planned wave has a name reserved

That's proved of every route.

### Rule 8: a load names those whom it brings back

It's proved of one step that `returned_users` has just those in the batch who weren't here and owned a name. That those are the people who were removed, and that they're sorted, is only tested.

### Bodies

It's proved that no route calls `database.write` until it has read its body, or had `NoBody` check it. Which bodies that refuses is only tested.

### Where all of the proofs stop

- They don't rule out a panic or a time limit, which fails the request and saves nothing.
- They trust the store to keep its rows and indexes.
- They start from a new server, and show that each change keeps the rules. Nothing checks that an earlier release's data kept rules 2 to 5 and 7.

### The tests

`stet test --scripts` runs them.

- Each module's scenes are beside it, and start from the mergers in src/worlds.tests. Some crash the server during moves, or race its requests.
- src/model/ compares the server with a plain model, which takes every kind of write and says for itself which should be refused. Proposals are compared with a plain ranking.
- The scripts in test/ run a merger of 20,000 people a side through the built program. They allow 10 seconds for a wave of 1,000 that only a pairing decides for, and for a page of 200 proposals among as many as 100,000 target groups.
- Two scripts are run by hand. slow/heaviest_wave.stet moves a wave that's at all of its limits, and needs about 3 GB of memory. slow/widest_move.stet moves someone for whom pairings settle 400,000 resources, and needs about 2 GB.
