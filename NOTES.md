# Notes

## Open questions
None.

## Rules that must always hold
Rules 1 to 6 hold of the declarations in force.
1. **No consequence is missed.** If two nodes are the same, so is whatever their matching fields point at, even around loops. A group has at most one target group for each field.
2. **Nothing is merged without cause.** Only the merges that the declarations force are made, whatever their order. Equal constants or equal fields never make two nodes the same.
3. **Nothing that I said is lost,** unless I take it back or correct it. A group has every field and the constant of each of its members, and no others.
4. **Two different constants are never equated,** and a declaration is refused only if it would equate two.
5. **A refused call changes nothing,** and a clash tells me the path of fields that leads to it. So a refused correction takes nothing back.
6. **I'm told of every further merge,** once each, and of none that didn't happen.
7. **Taking back leaves no trace.** Afterward every lookup, and whether any later declaration is accepted, is as if I had made only those still in force.
8. **The reasons that I'm given are all in force, are enough, and have none to spare.** Asking why changes nothing.
9. **A correction leaves just what I gave.** Once it's made, that's the only constant, or the only target of that field, in force for that very key. Every lookup is then as if I had made only the declarations in force.
10. **Nothing piles up.** However often I declare, take back and correct, the room and memory that I use go by the most that I've had in force, and by my nodes, field names and values.

## Other rules
- A declaration is known by the very keys that were given, and a pair is the same either way round. It's in force from when it's accepted until it's taken back, even if it already followed, as `a = a` does.
- Repeating a declaration that's in force adds nothing, so it keeps its age and the way round that it was first given. One that's taken back and made again is the newest.
- A new node's constant, and then its fields in the order listed, are declarations too.
- Nodes are never removed, and only a correction overwrites anything. A key is added once, and linking a field again merges its targets.
- Taking back doesn't try refused declarations again. It lists only the groups that came apart.
- A correction takes back only what was declared for that very key. What other members of its group declared stays, and can get it refused.
- A correction is refused only if the new declaration would clash once the old ones were gone, and its clash is one that would be met then.
- If a correction's new declaration is in force already, it keeps its age and isn't listed as taken back. Otherwise it's the newest.
- Correcting a field lists the groups that came apart once all the old targets were gone, and then the merges that the new one caused. A group can be in both.
- A key that was never added is refused everywhere but in `has`, so that a misspelling isn't taken for a new node or a missing field. That comes before a declaration is found not to be in force.
- `add` refuses a field that's listed twice, even with one target, since it never merges.
- If a declaration would cause several clashes, or an `add` has several faults, only the first that's met is reported. A clash keeps the path that's met first, even if another could be followed to both constants.
- Of two declarations that clash with each other, the later one is refused. So order can decide which is accepted, but not what the accepted ones add up to.
- Lookups don't depend on the order of declarations, or on what was taken back, apart from the order of the Map that `fields` returns. Reports may: which members, fields and causes the merges name, which clash is met first, with its path and holders, and which list of reasons is given.
