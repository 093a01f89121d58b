# Reviews

## 2027-01-07, of 7307b4c
One bug was found. Everything below was seen in the built server.

### Bug: a pairing overrides a person's own decision once an equivalence changes
Start afresh, and send these. Each succeeds.

    POST /directories/source  {"groups": [{"name": "eng", "grants": ["wiki"]}],
                               "users": [{"id": "s1", "username": "jsmith", "groups": ["eng"]}]}
    POST /directories/target  {"groups": [{"name": "developers", "grants": []},
                                          {"name": "writers", "grants": ["docs"]}]}
    PUT  /pairings/eng        {"target": "developers"}
    POST /waves               {"name": "w", "users": ["s1"]}
    POST /waves/w/decisions   {"decisions": [{"user": "s1", "accept_losses": ["source:wiki"]}]}
    POST /equivalences        {"pairs": [{"source": "wiki", "target": "docs"}]}
    PUT  /pairings/eng        {"target": "developers", "keep": ["target:docs"]}
    POST /waves/w/run

**The right answer:** s1 loses the wiki, which now goes by target:docs, or else a request is refused until the decision about s1 is replaced. README.md and NOTES.md say that a person's own decision comes first. The ticket "Decide once for a whole pairing" says "what it keeps is kept, and a loss that it accepts is lost, even if a pairing keeps it".

**What it did:** s1 isn't shown as blocked, the wave runs, and s1 has target:docs as a direct grant. The preview still has `decided_by`, and nothing says that the decision no longer counts. If the equivalence is declared before the decision, and that names target:docs, s1 loses it as they should.

It goes wrong in these ways too:
- **The other way around.** If s1's decision has `keep` and the pairing has `accept_losses`, s1 moves with no resources at all.
- **By a withdrawal, with no later decision.** After the two loads, pair eng with developers, keeping source:wiki. Declare the equivalence, plan the wave, and accept the loss of target:docs for s1. The preview shows that loss. Then `DELETE /equivalences/wiki` gets 204, the wave runs, and s1 has source:wiki as a direct grant.

### For the owner to decide
These follow the rules as they're written, or nearly, but could hurt.

1. **A name that another choice replaced can't always be freed.** README.md says to reserve it for them again first. But reserve john for s2, then mary, and then load s4 (john) into the source. Reserving john now gets 409 `name_taken` for both s2 and s4, and so does loading a john into the target. So that name is lost for good, though nobody has used it there. Likewise, plan a wave of s2 (mlee), choose mary for them, and run it. A target export with an mlee is refused whole, and reserving mlee again gets 409 `user_has_moved`, so it takes a rollback of the whole wave to free it. Should a replaced name have its own way back?
2. **Withdrawing an equivalence that a move didn't rely on can widen a moved person's difference.** Move s2 from eng into developers. With `accept_for_moved`, add ci to eng and build to developers, and declare them equivalent. s2's `not_in_source` is empty. `DELETE /equivalences/ci` gets 204, and it has target:build. Rule 1 says that no later edit of an equivalence quietly adds to the difference. Does accepting the groups' changes cover this?
3. **A stale source export brings back someone who moved and was then removed.** The load gets 200, they're in the source again with their old groups, and the reply doesn't name them. Should it, as it does for `moved_users_changed`?

### What else was tried, with nothing found
- Giving back a name as a stranger, for odd ids such as `a/b` and `new-name`, and repeated under one `Idempotency-Key` across a restart. 150 races of it against planning, running, reserving and loading that name.
- 33 odd names through a whole merger, both percent-encoded and in hex, and 27 usernames that change when they're folded or shortened. Paging one item at a time, and bad cursors, which mostly give the first page.
- 16,000 random requests, with 316 waves run. Each move matched its preview, no used name changed hands, and nothing got a 5xx.
- 26 kills around the run of a wave of 1,000: it always moved whole or not at all. A second server on the same data is refused. A journal that's cut short opens with the changes before the cut, and the log says that it was torn.
- 100,000 people a side, and people with 200 groups of 1,000 grants each. The slowest request was a pairing's preview of 200 such people, at 14 seconds.

An alias's expiry and an earlier release's data weren't tried.
