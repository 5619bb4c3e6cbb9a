# congruence
Disjoint sets whose members have named fields that point at other members. Declaring two nodes the same also merges whatever their matching fields point at, even around loops, and tells you which merges followed. If two records are one company, their head offices are one place.

Add it to a project with `stet add PATH_TO_THIS_FOLDER local/congruence`.

```stet
import local/congruence { Clash, Groups }

fn main() {
  // The types are those of the keys, the fields' names and the constants.
  var records = Groups<Text, Text, Int>.new()
  records.add("Mill St", constant: 113)
  records.add("somewhere")
  records.add("Minster Yard", constant: 1904)
  records.add("Acme", fields: [("office", "Mill St")])
  records.add("ACME Ltd", fields: [("office", "somewhere")])
  records.add("Bakery", fields: [("office", "Minster Yard")])

  for merge in records.equate("Acme", "ACME Ltd") {
    Console.print("{merge.left} = {merge.right}")  // Mill St = somewhere
  }

  Console.print(records.follow("ACME Ltd", ["office"]) else "nowhere")  // Mill St

  records.equate("Acme", "Bakery") catch Clash(clash) {
    path = clash.path.join(".")
    Console.print("{path}: {clash.left.value} isn't {clash.right.value}")  // office: 113 isn't 1904
    return
  }
}
```
demo/main.stet is a longer program, with a loop, and a variant for its fields. Keys, field names and constants can be of any type that can be a Map's key, which leaves out floats.

| Call | What it does |
|-|-|
| `add(key, constant, fields)` | Adds a node. The last two are optional. Its fields point at earlier nodes, or at itself. |
| `equate(a, b)` | Declares two nodes the same, and returns the further merges. |
| `link(key, field, target)` | Declares a field, which may close a loop. If the group has that field already, the two targets are merged. Returns the merges. |
| `set_constant(key, value)` | Declares a constant. |
| `same(a, b)` | Says whether two nodes are in one group. |
| `leader(key)` | Returns the key that stands for a group, which is its first member to have been added. |
| `follow(key, path)` | Returns the leader at the end of a path of fields, or none if a field is missing. |
| `constant(key)`, `fields(key)`, `members(key)` | Return a group's constant, its fields with their targets' leaders, and its keys. |
| `leaders()`, `group_count()`, `node_count()`, `has(key)` | Describe the whole container. |

Merges are listed nearest first. A `Merge` has two keys, the `field` that had come to point at both, and its `cause`: the position of the merge that brought that about, or none if the declaration did.

A declaration that would equate two different constants fails with a `Clash`. It has both constants, the keys that hold them, and the `path` that would have led from the declaration's first key to the group with both. Between two separate trees, you can `follow` that path from each to its constant. Where nodes are shared, it may rest on merges that were undone. The other failures are `UnknownKey`, `DuplicateKey` and `DuplicateField`. A call that fails changes nothing.

A lookup takes logarithmic time for each step. With n nodes and fields, all the accepted declarations together take O(n log n), and a refused one costs the work that it did before the clash. Nothing recurses. Loading a million records with text keys, and merging them in pairs, takes about a second and under 350 MB.

## What's proved
The proofs are about the core, forest.stet, which knows keys, field names and constants by number. meaning.stet defines their terms.
- A declaration makes every merge that it forces and no others, and always ends. No field or constant is lost or made up, and the matching fields of a group's members point at one group.
- A declaration is refused exactly when there's no way to meet it without equating two different constants, and it then changes nothing.
- Order doesn't matter. If a list of declarations is accepted in full, so is any reordering of it, with the same groups, fields and constants (proved.stet).
- The merges that are listed all happened, none is missing or repeated, and each one's field and cause are true of the result.
- A clash from `equate` or `link` names two nodes with different constants. However the declaration were met, its path would lead to the group with both.

For the types that this package's own programs use, it's also proved that the public `equate`, `link` and `set_constant` keep the first two rules, in terms of those numbers, that `same` answers from the groups, and that a refused `add` changes nothing.

## What's only tested
Turning keys, names and values into numbers and back is only tested, and that includes what the public `add` stores and the keys in a `Merge` or a `Clash`. So are the lookups other than `same`, the order of the merges, and the clash from `set_constant`. tests/model.tests compares all of those with a plain model on random histories. The costs aren't proved: test/scale.stet runs the worst shapes at a million nodes. Indexes and sums are checked at run time.
