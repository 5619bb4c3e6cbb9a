# Notes

## Open questions
- **Which path does a clash report, if no one path leads to both constants?** Say that `a.f` and `a.g` are one node with no constant, `b.f` is 1 and `b.g` is 2. Then `a = b` clashes, though no one path gives two different constants. So a clash's path is the chain of fields that forced the clashing merge, which is where both constants would have ended up, and the clash also names the two nodes that hold them. The path may depend on merges that the refusal undid, so `follow` can't always retrace it, even from one of the two nodes.
- **Should a path that can be followed come before one that can't?** Add `a.h` = 1 and `b.h` = 2 to that example. The clash is still reported at `g`, which is met first, though `h` leads straight to both constants. The alternative is to search for such a path after each refusal, which can visit every pair of groups.
- **Are these two costs acceptable?** The spec sets no limits. Two groups that both have many fields are compared afresh at each refusal, so 20,000 refusals with 20,000 fields on each side take about 5 s. Remembering refusals would help, at the price of memory that grows with them. And one declaration that merges 260,000 nodes with a million fields, in pairs of equal size, takes the container from 100 MB to 550 MB until it returns. A smaller record for the undo would need a more intricate undo.
- **Do equal constants, or equal fields, make two nodes the same?** The spec allows only merges that the declarations force, so they don't. Two companies can share a head office.

## Rules that must always hold
1. **No consequence is missed.** If two nodes are the same, so is whatever their matching fields point at, even around loops. A group has at most one target group for each field.
2. **Nothing is merged without cause.** Only the merges that the declarations force are made, whatever their order.
3. **Nothing that I said is lost.** A group has every field and the constant of each of its members, and no others.
4. **Two different constants are never equated,** and a declaration is refused only if it would equate two.
5. **A refused call changes nothing,** and a clash tells me the path of fields that leads to it.
6. **I'm told of every further merge,** once each, and of none that didn't happen.

## Other rules
- Nothing is overwritten or removed. A key is added once, and linking a field again merges its targets.
- A key that was never added is refused everywhere but in `has`, so that a misspelling isn't taken for a new node or a missing field.
- `add` refuses a field that's listed twice, even with one target, since it never merges.
- If a declaration would cause several clashes, or an `add` has several faults, only the first that's met is reported.
- Of two declarations that clash with each other, the later one is refused. So order can decide which is accepted, but not what the accepted ones add up to.
- Lookups don't depend on the order of declarations, apart from the order of the Map that `fields` returns. Reports may: which members, fields and causes the merges name, and which clash is met first, with its path.
