# Notes

## Open questions
There are none.

## Rules that must always hold
1. **Moving me leaves my resources exactly the same,** apart from the gains and losses that an administrator accepted for me in that wave, or for a pairing that covered me.
   - Keeping never gives me something that I didn't have.
   - A pairing's decision never reaches anyone that it doesn't cover, never accepts a gain that its target group doesn't give, and never takes away what another of my groups gives me.
   - No pairing keeps for me what my own decision gives up, or gives up what it keeps, whatever that resource is now called.
   - A decision about one resource never passes to another.
   - No later edit of a group or an equivalence quietly adds to the difference.
2. **Within a company, a name or an alias leads to one person.**
3. **A name that was mine is never given to someone else,** even after it's retired. The one exception is a name that was only ever reserved for me, and that an administrator gave back. Giving back changes nobody's username, groups or resources, and no reservation but the one that's given back.
4. **A wave moves all of its people or none, and rolling it back gives me my old account.** That's my old name, and all of my old groups and direct grants but those that a load has taken from me. While I'm moved, loading me never adds to my old account, and never changes my account in the target.
5. **Nobody is ever in a retired group,** and a group that still has a member is never called ready to retire.
6. **Only an administrator can see or change anything.**
7. **Everyone in a planned wave has a name reserved for them.**
8. **A load never brings back someone who was removed without naming them.**

## Other rules
These are the ones that neither SPEC.md nor README.md gives.

### Directories
- A server holds one merger. The target's own people stay where they are.
- Accounts are never joined, so a human who has one in each company counts as two people.
- A group can't contain a group. Flatten nested groups before loading them.
- A load replaces the groups and users that it names, and leaves the rest. It's saved whole or not at all. Groups are never removed, but can be emptied.
- An id stands for one person for good. Loading it with another username renames them, unless they've moved.

### Names
- A username is stored and shown in its case-folded form, so Weiß becomes weiss. Usernames match whatever their case or Unicode composition, but not by their looks, so jsmith with a Cyrillic or a full-width letter is another name. All other names are compared exactly.
- A stored username that could no longer be loaded, for its characters or its length, is kept. One with a refused character is kept even through a move, unless another name is chosen first.
- Any name that someone stops using, by a rename, a move or a rollback, becomes an alias in the company where they used it. The names of someone who's removed are retired at once, and stay retired if they come back, but for the one that they come back with.
- A name that the service suggests or an administrator chooses has to be free in both companies, even of retired names. A loaded name only has to be free in its own.
- In a clash it's the source's person who gets a new name: the first free one of NAME-2, NAME-3 and so on, with NAME shortened if the whole would be over 200 bytes.
- A reserved name stays theirs until it's given back. Canceling a wave, leaving them out, choosing another name, renaming them in the source and removing them give nothing back. Choosing the name that's already reserved for them does nothing, even if the source has since given it to someone else.
- A rollback leaves their name reserved. Giving it back ends the reservation, but the name stays their alias and is then retired, even if they've been removed and have come back since.
- A reserved name that their removal retired counts as a replaced name once they've come back.
- Giving back never frees a name in the source.

### Equivalences
- A resource has at most one equivalent, and resources that only share a name aren't equivalent. Both resources of an equivalence have to be granted somewhere in their directories.
- An equivalence may be declared after a move, with no other acceptance. Whoever holds the source's resource, moved or not, then counts as holding the target's.
- Withdrawing an equivalence that a wave relied on is refused until that wave is rolled back, whatever has been revoked since. Any other can be withdrawn, even if a moved person's groups have come to rely on it.
- If a decision keeps or gives up a resource by the target's name, and that equivalence is withdrawn, the target's resource can't be given an equivalent again, not even the same one. That gets 409 `decision_out_of_date` until the decision is replaced, its person has moved or left the wave, or its pairing is undone. So only the source's name for a resource can come back while a decision uses it.

### Pairings
- Overlap is the resources that two groups share, over those that either grants. A tie goes to the group that adds fewer, and then to the first by name. Groups that share nothing aren't proposed.
- A pairing's preview shows the gains and losses that a wave would, with that pairing made and nothing decided for any person or pairing, among the resources that either of its two groups grants.
- Several source groups may be paired with one target group. An unpaired group gives its members nothing after their move, so its resources count as losses unless they have them another way.
- Unpairing drops a pairing's decision, and a rollback doesn't. Changing it never changes anyone who has moved, or a wave's record.
- A pairing's gain *fits* if its target group grants it and its source group doesn't. A loss or a resource to keep fits if it's the other way around. A decision is refused if an item doesn't fit or is in two lists.
- Later changes leave a pairing's lists as they are, but an item counts only while it fits. So an accepted gain that has become a loss, or the other way around, shows both in its list and in `undecided`.
- If one pairing that covers a person keeps a resource and another accepts its loss, it's kept.

### Waves
- A person is in one wave at a time. A wave runs once, and can be rolled back at any time and in any order. It then stays as a record, and its people need a new wave. Their own decisions don't carry over.
- A person's decision replaces the last one about them. It's refused if any of it doesn't apply to the move as it stands, as though no pairing had a decision. A resource that's revoked before the wave runs isn't kept.
- A wave can't be rolled back while a group in one of its people's old accounts is retired.

### People who have moved
- The account that a move made can't be edited, short of rolling the wave back or removing the person. Leave moved people out of later loads of the target.
- A load of the source may name a moved person with the same username and any subset of their old account's groups, even retired ones, and direct grants. Their names, aliases and wave's record stay as they are. Any other change to them is refused, including giving back what a load took.
- So if their stored username can no longer be loaded, the only ways to revoke their access are to remove them, or to roll their wave back and load them under a new name.
- Changing the grants of a group that a moved person joined, or that's in their old account, needs `"accept_for_moved": true` on that group. A group that the same load takes from their old account no longer counts as theirs.

### Limits
- A request has at most 2 MiB, 2,000 groups, 2,000 users or 5,000 equivalences. A name has at most 200 bytes, and a username has to fit both as typed and in lower case. A user lists at most 200 groups, and a user or a group at most 1,000 grants.
- A decision has to fit in one request. So someone whose difference is over about 10,000 resources with the longest names can't move until pairings, their decisions or loads leave less to decide.
- A wave has at most 1,000 people, with 500,000 grants between them, counting those of their old groups and their new ones. The source's names for those of their resources that have equivalents come to at most 60 MB, counting each once.
