# Notes

## Open questions
These are the readings that the program takes, until the owner says otherwise.

- **Can the target's name come back while a decision uses it?** No. If someone's decision gives up target:docs, and wiki's equivalence to docs is withdrawn, declaring that same equivalence again still gets 409 `decision_out_of_date`. So only the source's name can come back, and this person is blocked until their decision is replaced.

## Rules that must always hold
1. Moving me leaves my resources exactly the same, apart from the gains and losses that an administrator accepted for me in that wave, or for a pairing that covered me. Keeping never gives me something that I didn't have. A decision about one resource never passes to another. No later edit of a group or an equivalence quietly adds to that difference.
2. Within a company, a name or an alias leads to one person.
3. A name that was mine is never given to someone else, even after it's retired. The one exception is a name that was only ever reserved for me, and that an administrator gave back.
4. A wave moves all of its people or none. Rolling it back never gives me a membership or a direct grant that a load has taken from me. It gives me my old name and all of my other old groups and grants.
5. A group that still has a member is never called ready to retire, and nobody is ever in a retired group.
6. Only an administrator can see or change anything.
7. While I'm moved, loading me never adds to my *old account*, the one that a rollback would give me, and never changes my account in the target.
8. A pairing's decision never reaches anyone that it doesn't *cover*, never accepts a gain that its target group doesn't give, and never takes away what another of my groups gives me. It covers those who are in its source group when their wave runs, unless they stay out of its target group.
9. Giving back a name changes nobody's username, groups or resources, and nobody else's reservation. Giving back a replaced name doesn't change its owner's reservation either.
10. Everyone in a planned wave has a name reserved for them.
11. No pairing keeps for me what my own decision gives up, or gives up what it keeps, whatever that resource is now called.
12. A load never brings back someone who was removed without naming them.

## Settled questions
SPEC.md is a short brief. The owner has decided on these readings of it.

- **Which way do people move?** From one company, the *source*, into the other, the *target*. The target's own people stay where they are, and the "old groups" are the source's. A server holds one merger.
- **What overlaps, when two groups are paired?** The resources that they grant, since the two companies have no people in common.
- **Can one human have an account in both companies?** They count as two people. Accounts are never joined, since that would widen both.
- **Can a group contain a group?** No. Flatten nested groups before loading them.
- **Can one resource be equivalent to several?** No. Two resources with one equivalent would give the holders of each the other's access.
- **May an equivalence be declared after a move?** Yes. Whoever holds the source's resource, moved or not, then counts as holding the target's. It's the administrator's word that the two are one, so it needs no other acceptance.
- **Is a retired name barred in both companies?** A name that the service suggests or an administrator chooses has to be free in both. A loaded name only has to be free in its own company, since that company has already given it out.
- **May a username have an invisible character?** Not one of those that README.md lists, since it would pass for another name. They include the joiners U+200C and U+200D, which some Persian and Indic names use.
- **What becomes of a stored username that could no longer be loaded?** It's kept, even through a move. Choose another name first to avoid that.
- **Are names that look alike the same name?** No, so jsmith with a Cyrillic or a full-width letter doesn't clash with jsmith, even if that's retired.
- **Should a username keep its own spelling?** It doesn't. Only its case-folded form is stored, so Weiß is shown and moved as weiss, and one company can't have both.
- **Who manages a person after their move?** The service keeps the account that the move made, and can't edit it, short of rolling the wave back or removing the person. Leave moved people out of later loads of the target. It pushes nothing to a real directory.
- **Does a decision ever need more than one request?** It has to fit in 2 MiB, since it replaces the last one. So someone whose difference is over about 10,000 resources with the longest names can't move until pairings, their decisions or loads leave less to decide.
- **Can one load take a group from a moved person, and change that group's grants?** Yes, with no `accept_for_moved` on their account, just as two loads in that order could.
- **How is access revoked from a moved person whose username can no longer be loaded?** An earlier release could store one with an invisible character, or of over 200 bytes. A load that has it gets 400, and any other name is a rename, so the only ways are to remove them, or to roll their wave back and then load them under a new name.
- **Is a resource undecided if it's in the wrong list?** Yes. If groups change so that a pairing's accepted gain becomes a loss, or the other way around, the old item doesn't fit and doesn't count. So the resource shows in `undecided`, and also in the list that it was put in.
- **Does giving back free a name that its owner has used?** No. Someone who moved and was rolled back still has that name reserved. Giving it back gets 204 and ends the reservation, but the name stays their alias and is then retired, as rule 3 requires. That holds even if they've been removed and have come back since.
- **Does it free a name that was retired without ever being used?** Yes. One that their removal retired is treated like one that another choice replaced, once they've come back.
- **May an equivalence that no move relied on be withdrawn, if a moved person's groups have come to rely on it?** Yes. Accepting those groups' change for moved people covers that too.
- **Is the preview of a wave that has outgrown its limits refused?** No, but it may time out.

## Other rules
- A load replaces the groups and users that it names, and leaves the rest. It's saved whole or not at all. Groups are never removed, but can be emptied.
- An id stands for one person for good. Loading it with another username renames them, unless they've moved, and loading it after they were removed brings the same person back.
- Usernames are stored in lower case, and match whatever their case or Unicode composition. All other names are compared exactly.
- Any name that someone stops using, by a rename, a move or a rollback, becomes an alias in the company where they used it. The names of someone who's removed are retired at once, and stay retired if they come back, but for the one that they come back with.
- In a clash it's the source's person who gets a new name: the first free one of NAME-2, NAME-3 and so on, with NAME shortened if the whole would be over 200 bytes. A reserved name stays theirs until it's given back, even if it's never used, and a later rename in the source doesn't change it. Choosing the name that's already reserved for them does nothing, even if the source has since given it to someone else.
- The name that's reserved now can only be given back for someone who's in no wave. One that was reserved before can be given back at any stage. Cancelling a wave, leaving someone out, choosing another name and removing a person give nothing back. Nor is a name freed in the source, if it's also theirs there.
- Resources that only share a name aren't equivalent. Both resources of an equivalence have to be granted somewhere in their directories.
- Overlap is the resources that two groups share, over those that either grants. A tie goes to the group that adds fewer, and then to the first by name. Groups that share nothing aren't proposed.
- Several source groups may be paired with one target group. An unpaired group gives its members nothing after their move, so its resources count as losses unless they have them another way.
- Making a pairing replaces its whole decision, and unpairing drops it. The decision outlasts a rollback. Changing it never changes anyone who has moved, or a wave's record.
- A pairing's gain *fits* if its target group grants it and its source group doesn't. A loss or a resource to keep fits if it's the other way around. A decision is refused if an item doesn't fit or is in two lists. Later changes leave its lists as they are, but an item counts only while it fits.
- A gain is accepted if any pairing that covers the person accepts it. What they'd otherwise lose becomes a direct grant if any of those keeps it. Failing that, its loss is accepted only if each of their source groups that grants it has a pairing that covers them and accepts the loss.
- A person's own decision comes before a pairing's, and is allowed or refused as though no pairing had one.
- While a resource goes by another name than the one that a person's own decision keeps it or gives it up by, neither that decision nor a pairing settles its loss. If they'd lose it, they're blocked until the decision is replaced or the name comes back. Only a withdrawal that was made under an earlier release goes unnoticed.
- A pairing's preview shows the gains and losses that a wave would, with that pairing made and nothing decided for any person or pairing, among the resources that either of its two groups grants.
- A person is in one wave at a time. A wave runs once, and can be rolled back at any time and in any order. It then stays as a record, and its people need a new wave. Their own decisions don't carry over.
- A person's decision replaces the last one about them, and is refused if any of it doesn't apply to the move as it stands. A resource that's revoked before the wave runs isn't kept.
- If a decision keeps or gives up a resource by the target's name, and that equivalence is withdrawn, the target's resource can't be given an equivalent again until the decision is replaced, its person has moved or left the wave, or its pairing is undone.
- A load of the source may name a moved person with the same username and any subset of their old account's groups, even retired ones, and direct grants. That becomes their old account, and their names, aliases and wave's record stay as they are. Any other change to them is refused, including giving back what a load took.
- Until a wave is rolled back, withdrawing an equivalence that it relied on is refused, whatever has been revoked since.
- Changing the grants of a group that a moved person joined, or that's in their old account, needs `"accept_for_moved": true` on that group.
- A wave can't be rolled back while a group in one of its people's old accounts is retired.
- A request has at most 2 MiB, 2,000 groups, 2,000 users or 5,000 equivalences. A name has at most 200 bytes, and a username has to fit both as typed and in lower case. A longer one that an earlier release stored is kept. A user lists at most 200 groups, and a user or a group at most 1,000 grants.
- A wave has at most 1,000 people, with 500,000 grants between them, counting those of their old groups and their new ones. The source's names for those of their resources that have equivalents come to at most 60 MB, counting each once.
