# congruence
Disjoint sets whose members have named fields that point at other members. Declaring two nodes the same also merges whatever their matching fields point at, even around loops, and tells you which merges followed. If two records are one company, their head offices are one place.

Add it to a project with `stet add PATH_TO_THIS_FOLDER local/congruence`.

```stet
import local/congruence { Clash, Groups }

fn main() {
  // The types are those of the keys, the fields' names and the constants.
  var records = Groups<Text, Text, Int>.new()
  records.add("Mill St", constant: 113)
  records.add("somewhere")
  records.add("Minster Yard", constant: 1904)
  records.add("Acme", fields: [("office", "Mill St")])
  records.add("ACME Ltd", fields: [("office", "somewhere")])
  records.add("Bakery", fields: [("office", "Minster Yard")])

  for merge in records.equate("Acme", "ACME Ltd") {
    Console.print("{merge.left} = {merge.right}")  // Mill St = somewhere
  }

  Console.print(records.follow("ACME Ltd", ["office"]) else "nowhere")  // Mill St

  records.equate("Acme", "Bakery") catch Clash(clash) {
    path = clash.path.join(".")
    Console.print("{path}: {clash.left.value} isn't {clash.right.value}")  // office: 113 isn't 1904
    return
  }
}
```
demo/main.stet is a longer program, with a loop, and a variant for its fields. Keys, field names and constants can be of any type that owns its data and can be a Map's key, which leaves out floats, and borrows such as Str.

| Call | What it does |
|-|-|
| `add(key, constant, fields)` | Adds a node. The last two are optional. Its fields point at earlier nodes, or at itself. |
| `equate(a, b)` | Declares two nodes the same, and returns the further merges. |
| `link(key, field, target)` | Declares a field, which may close a loop. If the group has that field already, the two targets are merged. Returns the merges. |
| `set_constant(key, value)` | Declares a constant. |
| `same(a, b)` | Says whether two nodes are in one group. |
| `leader(key)` | Returns the key that stands for a group, which is its first member to have been added. |
| `follow(key, path)` | Returns the leader at the end of a path of fields, or none if a field is missing. |
| `constant(key)`, `fields(key)`, `members(key)` | Return a group's constant, its fields with their targets' leaders, and its keys. |
| `leaders()`, `group_count()`, `node_count()`, `has(key)` | Describe the whole container. |

Merges are listed nearest first. A `Merge` has two keys, the `field` that had come to point at both, and its `cause`: the position of the merge that brought that about, or none if the declaration did.

A declaration that would equate two different constants fails with a `Clash`. It has both constants, the keys that hold them, and the `path` that would have led from the declaration's first key to the group with both. Between two separate trees, you can `follow` that path from each to its constant. A `link`'s path begins with the linked field, so leave that off to follow it from the new target. Where nodes are shared, it may rest on merges that were undone. The other failures are `UnknownKey`, `DuplicateKey` and `DuplicateField`. A call that fails changes nothing.

A lookup takes logarithmic time for each step or each item that it lists, and `leaders` for each node. With n nodes and fields, all the accepted declarations together take O(n log n). A refused one pays for the merges that it tried, every time, and a merge's cost goes by whichever of its two groups has fewer fields. Until it returns, a declaration holds what it would take to undo it, which can be O(n log n) too. Refusals don't pile up memory, and nothing recurses. Loading a million records with text keys, and merging them in pairs, takes about a second and under 350 MB.

## What's proved
These are proved of the public calls, with the keys, names and values that you pass and get back.
- `add` is accepted exactly when its key is new, no field is listed twice and its targets exist. The node is then in a group of its own, with just the constant and fields that it was given, and no other node changes.
- `equate`, `link` and `set_constant` make every merge that they force and no others. No field or constant is lost or made up, and the matching fields of a group's members point at one group.
- A declaration about known keys is refused exactly when there's no way to meet it without equating two different constants. A call that's refused changes nothing.
- The merges that are listed all happened, none is missing or repeated, and they come nearest first. Each one's field and cause are true of the result.
- A clash from `equate` or `link` has two different constants, each with a key whose group has it. However the declaration were met, its path would lead to the group with both. One from `set_constant` has the group's constant, the refused one and an empty path.
- Every lookup in the table gives the answer that's described there, and `members` and `leaders` list each key once, in the order that they were added. Those that take a key, apart from `has`, fail exactly when it's unknown.
- An `UnknownKey` names a key that you passed and no node has. A `DuplicateKey` names the new key, which a node has already, and a `DuplicateField` names a field that's listed twice.
- `add`, `equate`, `link`, `set_constant`, `leaders` and the lookups that can fail always end, and never panic, so long as memory and the room for about four billion keys, names or values don't run out.

These are proved only of the core, forest.stet, which knows keys, field names and constants by number.
- Order doesn't matter. If a list of declarations about existing nodes is accepted in full, so is any reordering of it, with the same groups, fields and constants.
- A group's weight is the number of its members, and the lighter of two groups is the one that's absorbed. Weights at least double with each step toward a group's root, so the way there is logarithmic in the group's size.
- The step that copies one group's fields into another's is only ever given the smaller table to copy.

terms.stet and meaning.stet define the claims' terms, and proved.stet has the laws about several calls. The public claims are proved for `Groups<Text, Text, Int>`, `Groups<Int, Int, Int>` and the demo's types, as far as this package's programs call them. To have one proved for your own types, make a claim of your own that relies on it.

## What's only tested
- **The costs.** No bound on total time or memory is proved. test/scale.stet runs costly shapes, most at a million nodes, and fails if one takes 15 s of CPU time or 400 MB. That catches a quadratic step or a leak, but not a call that gets a few times slower. It leaves out the two shapes in NOTES.md that go over those limits.
- **Order, through the public calls,** where it also changes the numbers that names and values get. tests/model.tests shuffles random histories, and compares them with a plain model.
- **Some details of a result.** A clash's keys are the very nodes that were given its constants. Between two trees, its path is a shortest one and can be followed from both. A merge's cause had already happened, and made its field point at both keys. The model checks those, and examples check the messages.
