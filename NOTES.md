# Notes

## Open questions
SPEC.md is a short brief. These are the readings that the program takes, until the owner says otherwise.

- **Which way do people move?** From one company, the *source*, into the other, the *target*. The target's own people stay where they are, and the "old groups" are the source's. A server holds one merger.
- **What overlaps, when two groups are paired?** The resources that they grant, since the two companies have no people in common.
- **Can one human have an account in both companies?** They count as two people. Accounts are never joined, since that would widen both.
- **Can a group contain a group?** No. Flatten nested groups before loading them.
- **Can one resource be equivalent to several?** No. Two resources with one equivalent would give the holders of each the other's access.

## Rules that must always hold
1. Moving me leaves my resources exactly the same, apart from the gains and losses that an administrator accepted for me.
2. Within a company, a name or an alias leads to one person.
3. A name that was mine is never given to someone else, even after it's retired.
4. A wave moves all of its people or none, and rolling it back gives each of them their old name, groups and grants.
5. A group that still has a member is never called ready to retire, and nobody is ever in a retired group.
6. Only an administrator can see or change anything.
