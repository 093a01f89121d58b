# Reviews
Both bugs below have since been fixed, and the owner has answered each question. README.md and NOTES.md say what holds today.

## 2027-01-07, of 7307b4c
One bug was found. Everything below was seen in the built server.

### Bug: a pairing overrides a person's own decision once an equivalence changes
Start afresh, and send these. Each succeeds.

    POST /directories/source  {"groups": [{"name": "eng", "grants": ["wiki"]}],
                               "users": [{"id": "s1", "username": "jsmith", "groups": ["eng"]}]}
    POST /directories/target  {"groups": [{"name": "developers", "grants": []},
                                          {"name": "writers", "grants": ["docs"]}]}
    PUT  /pairings/eng        {"target": "developers"}
    POST /waves               {"name": "w", "users": ["s1"]}
    POST /waves/w/decisions   {"decisions": [{"user": "s1", "accept_losses": ["source:wiki"]}]}
    POST /equivalences        {"pairs": [{"source": "wiki", "target": "docs"}]}
    PUT  /pairings/eng        {"target": "developers", "keep": ["target:docs"]}
    POST /waves/w/run

**The right answer:** s1 loses the wiki, which now goes by target:docs, or else a request is refused until the decision about s1 is replaced. README.md and NOTES.md say that a person's own decision comes first. The ticket "Decide once for a whole pairing" says "what it keeps is kept, and a loss that it accepts is lost, even if a pairing keeps it".

**What it did:** s1 isn't shown as blocked, the wave runs, and s1 has target:docs as a direct grant. The preview still has `decided_by`, and nothing says that the decision no longer counts. If the equivalence is declared before the decision, and that names target:docs, s1 loses it as they should.

It goes wrong in these ways too:
- **The other way around.** If s1's decision has `keep` and the pairing has `accept_losses`, s1 moves with no resources at all.
- **By a withdrawal, with no later decision.** After the two loads, pair eng with developers, keeping source:wiki. Declare the equivalence, plan the wave, and accept the loss of target:docs for s1. The preview shows that loss. Then `DELETE /equivalences/wiki` gets 204, the wave runs, and s1 has source:wiki as a direct grant.

### For the owner to decide
These follow the rules as they're written, or nearly, but could hurt.

1. **A name that another choice replaced can't always be freed.** README.md says to reserve it for them again first. But reserve john for s2, then mary, and then load s4 (john) into the source. Reserving john now gets 409 `name_taken` for both s2 and s4, and so does loading a john into the target. So that name is lost for good, though nobody has used it there. Likewise, plan a wave of s2 (mlee), choose mary for them, and run it. A target export with an mlee is refused whole, and reserving mlee again gets 409 `user_has_moved`, so it takes a rollback of the whole wave to free it. Should a replaced name have its own way back?
2. **Withdrawing an equivalence that a move didn't rely on can widen a moved person's difference.** Move s2 from eng into developers. With `accept_for_moved`, add ci to eng and build to developers, and declare them equivalent. s2's `not_in_source` is empty. `DELETE /equivalences/ci` gets 204, and it has target:build. Rule 1 says that no later edit of an equivalence quietly adds to the difference. Does accepting the groups' changes cover this?
3. **A stale source export brings back someone who moved and was then removed.** The load gets 200, they're in the source again with their old groups, and the reply doesn't name them. Should it, as it does for `moved_users_changed`?

### What else was tried, with nothing found
- Giving back a name as a stranger, for odd ids such as `a/b` and `new-name`, and repeated under one `Idempotency-Key` across a restart. 150 races of it against planning, running, reserving and loading that name.
- 33 odd names through a whole merger, both percent-encoded and in hex, and 27 usernames that change when they're folded or shortened. Paging one item at a time, and bad cursors, which mostly give the first page.
- 16,000 random requests, with 316 waves run. Each move matched its preview, no used name changed hands, and nothing got a 5xx.
- 26 kills around the run of a wave of 1,000: it always moved whole or not at all. A second server on the same data is refused. A journal that's cut short opens with the changes before the cut, and the log says that it was torn.
- 100,000 people a side, and people with 200 groups of 1,000 grants each. The slowest request was a pairing's preview of 200 such people, at 14 seconds.

An alias's expiry and an earlier release's data weren't tried.

## 2027-01-07, of 4c363ff
This one looked where the review above didn't, and found one small bug. The code hasn't changed since, so that review's bug and questions are still open. Everything below was seen in the built server, but for aliases' expiry, which was seen on a test's clock.

### Bug: a username can have a blank character, and so pass for someone else's
Start afresh, and send these. U+2800 is the blank braille pattern, which shows as nothing.

    POST   /directories/target  {"users": [{"id": "t1", "username": "jsmith"}]}
    DELETE /users/target/t1
    POST   /directories/target  {"users": [{"id": "t2", "username": "jsmith\u2800"}]}

**The right answer:** the last request gets 400, as it does with `jsmith\u200b`. NOTES.md has settled that a username may not have an invisible character, "since it would pass for another name", and the server's own refusal says "with nothing blank or invisible". This isn't a look-alike letter, which NOTES.md allows.

**What it did:** it got 200, so t2 has what reads as t1's retired name.

- If the source has `jsmith\u2800` and the target has jsmith, `GET /clashes` is empty and the wave runs. The target then lists two people who both read as jsmith.
- `PUT /users/source/:id/new-name` takes such names too, and even `\u2800` alone.
- A load also takes the format characters U+FFF9, U+FFFA and U+FFFB, and U+1D159, the null notehead.

### For the owner to decide
1. **Should a move carry an earlier release's invisible character into the target?** With the first release (00281f5), load `jsmith\u200b` into the source and jsmith into the target, and then upgrade. No clash is listed, and a wave gives them `jsmith\u200b` in the target, beside jsmith. NOTES.md says that such a name is kept, but here it's newly given out in the other company, where it couldn't be loaded or chosen.
2. **Should running or rolling back a wave refuse a body?** Both ignore one, though a load refuses a field that it doesn't know. `POST /waves/w/rollback` with `{"users": ["s1"]}` gets 200 and moves everyone back, and their own decisions don't carry over to a new wave. `POST /waves/w/run` with `{"dry_run": true}` moves them.
3. **Should the preview of a wave that has outgrown its limit be refused?** Plan 1,000 people who are each in the same 200 empty groups. Then give each group 1,000 resources of its own, and an exact partner. Running the wave gets 409 `wave_too_large` at once, but `GET /waves/w/users?blocked=true&limit=1` works for two minutes and gets 504. With 100 resources a group it takes 9 seconds. It isn't counted as a bug, since few directories are that large and the wave couldn't run anyway.

### What else was tried, with nothing found
- **Earlier releases' data.** 60 random histories, each begun on one of the five earlier releases and upgraded to this one, with 149 upgrades, 26,000 writes and 864 waves run in all. No upgrade changed a list, a record or a lookup. Moves matched their previews, rollbacks gave the old account, and no used name changed hands. The first release's reservations can be given back, its used names stay taken, and its decisions still hold back a new equivalence.
- **Aliases' expiry** after a move, a rollback, giving back and a second move, across restarts and a change of `ALIAS_DAYS`.
- **Two administrators at once.** 300 races of a run against widening its target group or withdrawing its equivalence, and 160 of a rollback against both a retirement and a revocation.
- **Storage.** A limit on file size or memory refuses the load, and a kill then loses nothing that was saved. The data opens through a link, a write gets 503 once the folder is replaced, and a changed byte in the journal stops the server from starting.
- **Slips in a request,** such as an empty id, a trailing slash, the id `s2/new-name`, nulls, and misspelled or repeated fields.
- **Pairings' work that a wave's limit doesn't count:** 200 groups that share one partner and each accept 1,000 gains, and long lists that no longer fit. The slowest run took 17 seconds.
