# Two Directories Become One

An HTTP service that moves the people of one company, the *source*, into the directory of another, the *target*, without quietly widening anyone's access. Administrators load both directories, say which resources are equivalent, pair up groups, and move people in waves that can be rolled back. It pushes nothing to a real directory. NOTES.md has the rules.

## Running it

    stet build
    ADMIN_TOKENS=ada:a-long-random-token-of-your-own tmp/main

| Setting | Default | Meaning |
|-|-|-|
| `ADMIN_TOKENS` | Required | `name:token` pairs, separated by commas. Every route but `/healthz` needs one as a bearer token |
| `ALIAS_DAYS` | 90 | How long an old name stays an alias |
| `DATA` | data | The folder for its data |
| `HOST`, `PORT` | 127.0.0.1, 8080 | Where it listens |
| `HOSTS` | | The host names that it answers to |

## A small merger

```sh
api() {
  curl -s -X "$1" "127.0.0.1:8080$2" -H 'Authorization: Bearer a-long-random-token-of-your-own' \
    -H 'Content-Type: application/json' ${3:+-d} ${3:+"$3"} -w '\n'
}

api POST /directories/source '{"groups": [{"name": "eng", "grants": ["git", "wiki"]}],
  "users": [{"id": "s1", "username": "jsmith", "groups": ["eng"], "grants": ["vpn"]},
    {"id": "s2", "username": "mlee", "groups": ["eng"]}]}'
api POST /directories/target '{"groups": [{"name": "developers", "grants": ["code", "prod"]}],
  "users": [{"id": "t1", "username": "jsmith", "groups": ["developers"]}]}'
api POST /equivalences '{"pairs": [{"source": "git", "target": "code"}]}'

api GET /proposals                 # eng overlaps with developers
api GET /proposals/eng/developers  # both would gain target:prod and lose source:wiki
api PUT /pairings/eng '{"target": "developers"}'
api GET /clashes                   # jsmith would become jsmith-2

api POST /waves '{"name": "pilot", "users": ["s1", "s2"]}'
api POST /waves/pilot/run          # refused, since nobody has accepted the gain
api GET '/pairings?undecided=true' # eng, with that gain and that loss

# Decide once for all of eng, and then make an exception of s1.
api PUT /pairings/eng \
  '{"target": "developers", "accept_gains": ["target:prod"], "accept_losses": ["source:wiki"]}'
api POST /waves/pilot/decisions '{"decisions": [{"user": "s1", "keep": ["source:wiki"]}]}'
api POST /waves/pilot/run
api GET /waves/pilot/users         # by_pairing has target:prod for s1, and source:wiki too for s2

api GET /directories/source/names/jsmith  # an alias of jsmith-2
api GET '/old-groups?status=ready'        # eng
api POST /waves/pilot/rollback
```

## Routes

| Route | What it does |
|-|-|
| `POST /directories/:company` | Loads a batch of `groups` and `users` into `source` or `target` |
| `GET /directories/:company/groups`, `…/users` | Lists who and what is in that company now |
| `GET /directories/:company/names/:name` | Finds the person with this name or alias. A retired name gets 410 |
| `GET`, `DELETE /users/:origin/:id` | Shows a person and all of their resources, or removes one who has left. `origin` is the company that they were loaded into |
| `GET`, `POST /equivalences`, `DELETE /equivalences/:source` | Lists, declares and withdraws equivalent resources |
| `GET /proposals` | Lists each source group with the three target groups that overlap it most |
| `GET /proposals/:source/:target` | Shows what each member would gain and lose by any pairing, with nothing decided |
| `GET /pairings`, `PUT`, `DELETE /pairings/:source` | Lists, makes and undoes pairings, each with its decision (below). `?undecided=true` keeps those that leave a difference undecided |
| `GET /clashes` | Lists the unsettled username clashes, each with a suggestion |
| `PUT /users/source/:id/new-name` | Reserves `{"username": …}` in the target, or with `{}` the suggestion. Planning a wave does this for anyone who still needs it |
| `DELETE /users/source/:id/new-name` | Gives back the name that's reserved for someone who's in no wave (below) |
| `DELETE /users/source/:id/replaced-names/:name` | Gives back a name that was once reserved for someone, and that they never used (below) |
| `GET`, `POST /waves`, `GET`, `DELETE /waves/:name` | Lists, plans, shows and cancels waves |
| `GET /waves/:name/users` | Shows what each move would do, or did. `?blocked=true` keeps those with an unaccepted difference |
| `DELETE /waves/:name/users/:id` | Leaves someone out of a planned wave |
| `POST /waves/:name/decisions` | Decides about people's differences (below) |
| `POST /waves/:name/run`, `…/rollback` | Moves the wave's people, or moves them back |
| `GET /old-groups` | Lists the source's groups. `?status=` is `in_use`, `ready` or `retired` |
| `PUT`, `DELETE /old-groups/:name/retirement` | Retires a group that's ready, or reinstates it |

A person who moves joins their groups' partners and keeps their own grants. If that changes their resources, the wave waits for a decision, either about them or about their groups' pairings. One about a person has any of these lists:

- `accept_gains` and `accept_losses`: the differences that they may have.
- `keep`: resources that they have now, to give them as grants of their own.
- `stay_out_of`: target groups that they shouldn't join. With `keep`, this lets anyone move with no difference at all, if the decision fits in one request.

A pairing takes the first three lists beside its `target`, and each `PUT` replaces them all. They may only name differences between its two groups, and `undecided` shows those that are left. When a wave is previewed or run, the decision *covers* everyone who's then in the source group, unless they stay out of the target group:

- A gain is accepted, or a resource that they'd lose is kept, if any pairing that covers them says so.
- A loss is accepted only if each of their groups that grants it has a pairing that covers them and accepts it.
- A person's own decision comes first. If an equivalence has since changed the name of a resource that it keeps or gives up, no pairing settles that loss. They're blocked by it until the decision is replaced or the name comes back.

A wave's `by_pairing` shows what each pairing accepted or kept for a person, and who made it.

A wave can outgrow its limits after it's planned, if its people's groups do. Running it then gets 409 `wave_too_large`, and previewing it may time out. Leave some people out, or cancel it and plan smaller ones.

When the source takes a group or a direct grant from someone who has moved, load them without it. That changes their *old account*, the one that a rollback would give them, and not their account in the target. So that you can revoke it there too, the load's reply lists the ids of those people in `moved_users_changed`, if there are any. And `GET /users/source/:id` has `not_in_source` for anyone who has moved: the resources that they have and their old account doesn't give, including accepted gains.

Loading someone who was removed brings them back, with the groups and grants that the load lists. So that a stale export doesn't go unnoticed, the reply to a load of either company lists their ids in `returned_users`, if there are any.

Giving back a name gets 204, even if none is reserved. It's refused with 409 `already_in_wave` for someone in a planned wave, and 409 `user_has_moved` for someone who has moved. The name is then free in the target, unless they once moved under it and came back: a name that they've used stays theirs.

A name that was once reserved for someone, and isn't now, stays theirs until it's given back under `replaced-names`. That gets 204, even if they're in a wave or have moved, and changes nothing but that the name is free in the target. It gets 409 `does_not_apply` for a name that they've moved under, the one that's reserved now, or any other.

A username that's loaded or chosen gets 400 if it has any of these:

- White space, or a control character.
- A format character (Unicode's category Cf), or any other that Unicode calls default ignorable. They include the joiners U+200C and U+200D, which some Persian and Indic names use.
- U+2800, the blank braille pattern, or U+1D159, the null notehead.
- One of the private-use characters U+10FE80 to U+10FEFF.

Other characters may still look blank, or like another letter, depending on the font.

A resource is written as `source:wiki` or `target:code`, and one that has an equivalent goes by the target's name. Lists take `limit` (up to 200) and `from`, which is the last page's `next`. A page of large items ends early, so go on until there's no `next`. A refusal has an `error` code and a `message`, and often says who or what it's `about`. A write that takes no body gets 400 `unexpected_body` if it has one other than `{}`. A write may be retried under an `Idempotency-Key` header.

In a path, percent-encode a name, including its slashes. That isn't enough for one with U+FFFD, or with `.` or `..` between slashes, backslashes or semicolons. Nor is it for one with a leading, trailing or double slash, in a route that takes two names. **Any name can be written as `%20` and then its UTF-8 bytes in hex,** so `./bin` is `%202e2f62696e`. A script should always do that.

## What's proved, and what isn't

The numbers are those of NOTES.md's rules.

**Proved of every route,** including any that's added later (`State.rules` and src/guarantees.stet):

1. A move leaves a person's resources the same, apart from the gains and losses that are accepted by their own decision, or by the pairings that cover them.
   - Each direct grant that a move makes is of something that they had. The account that it makes is never edited (rule 4).
   - A pairing only accepts a gain that its target group gives. It never takes away a direct grant. Nor does it take away what another of their groups gives, unless that group's pairing accepts the loss too.
   - Everyone joins a wave with nothing decided about them. A decision or a pairing is only made or replaced in the caller's own name, and the compiler lets no other route fill in its lists.
   - While a person's decision or a pairing keeps or gives up a resource by the target's name, that name can't come to mean another resource.
   - No pairing keeps what a person's own decision gives up, or accepts the loss of what it keeps, however often that resource changes its name.
2. No two people in a company share a name. Everyone owns the name that they use, the one that they'd go back to and the one that's reserved for them. No new name has over 200 bytes. Everyone in a planned wave has one reserved (rule 7).
3. A name is never taken from its owner or given to someone else in that company, whether it's in use, an alias or retired. The one exception is a name that is or was reserved and is given back, if nobody has ever moved under it.
4. A wave's people move together and come back together. Nobody is dropped from a wave as it runs, unless they're removed altogether. A move and a rollback leave a person's old account as it is. In between, it keeps its name, and never gains a membership or a direct grant.
5. Nobody is in a retired group.
6. Every route but `/healthz` needs its caller to sign in.

Also, no route calls `database.write` until it has read its body, or had it checked by `NoBody`. Which bodies that refuses is only tested.

**Proved of one step.** That a route gives the step the right values, and sends what it returns, is only tested, unless this says otherwise.

| Proved | Only tested |
|-|-|
| Recording decisions stores just the four lists that were sent for each person named, and changes nobody else. The route hands it the request's own wave and decisions | Reading the JSON, and which decisions are refused |
| Making a pairing stores just the target and the three lists that were sent, and changes nothing else. Its decision is refused just when an item isn't that kind of difference between the two groups, or is in two lists. `undecided` has exactly the gains that aren't accepted, and the losses that are neither accepted nor kept | Reading the JSON, the refusal of an unknown group, the lists' order, and the `?undecided=true` filter |
| After a move, a person has just these resources: those that they held directly, those that their groups' partners give (unless they stay out), and those that their own decision or a covering pairing keeps. A pairing adds no direct grant of what they'd have anyway, or of what their own decision is about, by any name | Which groups they join, that a direct grant stays one if a new group gives it too, `by_pairing`, and that a wave's record is saved and read back as it was |
| Moving a wave's people moves all of them and nobody else. It's refused just when one of them has a difference that isn't accepted | The refusal, before that, of a wave that's too large or has already run |
| Moving them back gives each their old account. It's refused just when one would return to a retired group | The refusal, before that, of a wave that hasn't run or is already rolled back |
| The gains and losses in a wave's preview are exactly the real ones, and someone is shown as blocked just when one of theirs isn't accepted. A pairing's preview has those that a wave would with that pairing made and nothing decided, among the resources that its two groups grant | Who is listed, what `blocked_by` lists, and which pairings are proposed |
| Declaring an equivalence opens no new difference between a moved person's old account and their new one | That it's saved, and which are refused |
| A change to a group only counts as accepted for moved people if its load has `accept_for_moved`. Loading someone who was removed leaves them no alias | What a load saves of groups, and which loads are refused |
| `returned_users` has just those in the batch who aren't here and own a name | That those are the people who were removed (rule 8), and that the ids are sorted |
| Once a load's users are saved, each has just the username, groups and direct grants that it listed. For a moved person that's their old account, so it's what a rollback gives | That nothing but a load takes from an old account |
| Loading a moved person with the same username, and only some of their old groups and grants, takes the rest from their old account. Their account in the target stays as it is. `moved_users_changed` has just the people who lost something | That the rest of the load doesn't then refuse that person, and that the ids are sorted |
| `not_in_source` is there just for a moved person, and has exactly the resources that they have and their old account doesn't give | Its order |
| A lookup finds only a name's owner, and finds them just while they're here and either use the name or have it as an alias that hasn't ended | How spellings are matched, that a name that's left becomes an alias, and for how long |
| Giving back ends that person's reservation, and frees that name in the target unless someone has moved under it. It changes nothing else, and everyone else still owns their names (rule 3). It's refused just for an unknown person or one who's in a wave | Which refusal they get, and that they're listed in the clashes again |
| Giving back a replaced name frees it in the target, and changes nothing else (rule 3). It's refused just for an unknown person, or a name that isn't theirs there, is their reservation or has been moved under | Which refusal they get, and how spellings are matched |
| A suggested name has at most 200 bytes. One that's suggested or newly reserved isn't anyone else's in either company, even as a retired name | That a suggestion is the first such name, that the name that's reserved is the one that was chosen, and that a free name isn't refused |
| An old group is called ready just when it has no member and isn't retired | The list's filter and pages |

**Where all of the proofs stop.**

- They go by the withdrawals that are on record, and earlier releases recorded none. So a pairing can still override a decision that uses the target's name for a resource, if an earlier release withdrew that equivalence. Replace such a decision.
- They compare usernames by their stored spelling, so it's only tested that case can't disguise one, and that the characters listed above are refused.
- They don't rule out a panic or a time limit, which fails the request and saves nothing.
- They trust the store to keep its rows and indexes.
- They start from a new server, and show that each change keeps the rules. Nothing checks that an earlier release's data kept rules 2 to 5 and 7.

**Checked on every write,** by separate code that saves nothing if it fails (src/rules.stet). These two parts of rule 1 aren't proved:

- If a moved person joined a group, or has it in their old account, its grants only change with `accept_for_moved`.
- A wave records each equivalence that its moves rely on, and none of those is changed or withdrawn until it's rolled back. Any other equivalence can be withdrawn, even one that a moved person's groups have come to rely on since.

That code also checks the rows that a write changes for moves, decisions, pairings, names, reservations, whole waves and retired groups.

**Only tested:** everything else, including which tokens sign in. The tests compare the server with a plain model, which takes every kind of write and says for itself which should be refused, and why. They also crash the server during moves, race its requests, and run a merger of 20,000 people a side through the built program. Proposals are compared with a plain ranking, and a page of 200 has to come within 10 seconds when 2,000 target groups share 1,000 resources, or 100,000 share two. A wave of 1,000 people that only a pairing decides for has to run within 10 seconds. Two scripts are run by hand: slow/heaviest_wave.stet moves a wave that's at all of its limits, and needs about 3 GB of memory, and slow/widest_move.stet moves someone for whom pairings settle 400,000 resources, and needs about 2 GB.
