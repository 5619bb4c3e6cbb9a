# Notes

## Open questions
None.

## Rules that must always hold
Rules 1 to 6 hold of the declarations in force.
1. **No consequence is missed.** If two nodes are the same, so is whatever their matching fields point at, even around loops. A group has at most one target group for each field.
2. **Nothing is merged without cause.** Only the merges that the declarations force are made, whatever their order. Equal constants or equal fields never make two nodes the same.
3. **Nothing that I said is lost,** unless I take it back or correct it. A group has every field and the constant of each of its members, and no others.
4. **Two different constants are never equated,** and a declaration is refused only if it would equate two.
5. **A refused call changes nothing,** even if it's a correction, and a clash tells me the path of fields that leads to it.
6. **I'm told of every further merge,** once each, and of none that didn't happen.
7. **What's taken back leaves no trace,** whether I took it back or a correction did. Every lookup, and whether any later declaration is accepted, is as if I had made only the declarations in force.
8. **The reasons that I'm given are all in force, are enough, and have none to spare.** Asking why changes nothing.
9. **A correction leaves just what I gave.** Once it's made, that's the only constant, or the only target of that field, in force for that very key.
10. **Nothing piles up.** However often I declare, take back and correct, the room and memory that I use go by the most that I've had in force, and by my nodes, field names and values.

## Other rules
- A declaration is the newest when it comes into force, even if it was in force once before. Repeating one that's in force adds nothing, so it keeps its age and the way round that it was first given. A new node's constant is older than its fields, which are in the order listed.
- Of two declarations that clash with each other, the later one is refused.
- If a declaration would cause several clashes, or an `add` has several faults, only the first that's met is reported. A clash keeps the path that's met first, even if another could be followed to both constants.
- `take_back` reports an unknown key before it reports that a declaration isn't in force.
- `add` refuses a field that's listed twice even if both have one target, since it never merges.
- The order of declarations, and what was taken back, may change the order of the Map that `fields` returns. They may also change reports: which members, fields and causes the merges name, which clash is met first, with its path and holders, and which list of reasons is given.
