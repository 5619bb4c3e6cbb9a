# congruence
Disjoint sets whose members have named fields that point at other members. Declaring two nodes the same also merges whatever their matching fields point at, even around loops, and tells you which merges followed. If two records are one company, their head offices are one place. You can ask why a match would be refused, take a wrong one back, and correct a constant or a field.

Add it to a project with `stet add PATH_TO_THIS_FOLDER local/congruence`.

```stet
import local/congruence { Clash, Groups }

fn main() {
  // The types are those of the keys, the fields' names and the constants.
  var records = Groups<Text, Text, Int>.new()
  records.add("Mill St", constant: 113)
  records.add("somewhere")
  records.add("Minster Yard", constant: 1904)
  records.add("Acme", fields: [("office", "Mill St")])
  records.add("ACME Ltd", fields: [("office", "somewhere")])
  records.add("Bakery", fields: [("office", "Minster Yard")])

  for merge in records.equate("Acme", "ACME Ltd") {
    Console.print("{merge.left} = {merge.right}")  // Mill St = somewhere
  }

  Console.print(records.follow("ACME Ltd", ["office"]) else "nowhere")  // Mill St

  records.equate("Acme", "Bakery") catch Clash(clash) {
    path = clash.path.join(".")
    Console.print("{path}: {clash.left.value} isn't {clash.right.value}")  // office: 113 isn't 1904
    return
  }
}
```
demo/main.stet is a longer program, with a loop, and a variant for its fields. Keys, field names and constants can be of any type that owns its data and can be a Map's key, which leaves out floats, and borrows such as Str.

| Call | What it does |
|-|-|
| `add(key, constant, fields)` | Adds a node. The last two are optional. Its fields point at earlier nodes, or at itself. |
| `equate(a, b)` | Declares two nodes the same, and returns the further merges. |
| `link(key, field, target)` | Declares a field, which may close a loop. If the group has that field already, the two targets are merged. Returns the merges. |
| `set_constant(key, value)` | Declares a constant. |
| `why(declaration)` | Says whether a declaration follows already, would be refused, or neither, with the reasons. |
| `take_back(declaration)` | Withdraws a declaration. Returns the leaders of the parts of each group that came apart. |
| `correct_constant(key, value)` | Replaces the constant that was declared for that very key. Returns what it took back. |
| `correct_field(key, field, target)` | Replaces every target that was declared for that field of that very key. Returns a `Correction`. |
| `same(a, b)` | Says whether two nodes are in one group. |
| `leader(key)` | Returns the key that stands for a group, which is its first member to have been added. |
| `follow(key, path)` | Returns the leader at the end of a path of fields, or none if a field is missing. |
| `constant(key)`, `fields(key)`, `members(key)` | Return a group's constant, its fields with their targets' leaders, and its keys. |
| `leaders()`, `group_count()`, `node_count()`, `has(key)` | Describe the whole container. |

Merges are listed nearest first. A `Merge` has two keys, the `field` that had come to point at both, and its `cause`: the position of the merge that brought that about, or none if the declaration did.

A declaration that would equate two different constants fails with a `Clash`. It has both constants, the keys that hold them, and the `path` that would have led from the declaration's first key to the group with both. Between two separate trees, you can `follow` that path from each to its constant. A `link`'s path begins with the linked field, so leave that off to follow it from the new target. Where nodes are shared, it may rest on merges that were undone. The other failures are `UnknownKey`, `DuplicateKey`, `DuplicateField` and `NotInForce`. A call that fails changes nothing.

## Finding a wrong match
A `Declaration` is `:equal(a, b)`, `:link(key, field, target)` or `:constant(key, value)`, and prints as `a = b`, `a.f -> b` or `a is 1`. A new node's constant and fields count as declarations too. Each is known by the very keys that you gave, and a pair is the same either way round. It's in force from when it's accepted until you take it back, even if it already followed from others.

```stet
import local/congruence { Groups }

fn main() {
  var records = Groups<Text, Text, Int>.new()
  records.add("Mill St", constant: 113)
  records.add("somewhere")
  records.add("Minster Yard", constant: 1904)
  records.add("Acme", fields: [("office", "Mill St")])
  records.add("AB Ltd", fields: [("office", "somewhere")])
  records.add("Bakery", fields: [("office", "Minster Yard")])
  records.equate("Acme", "AB Ltd")  // This is wrong, but nothing contradicts it yet.

  :refused(reasons) = records.why(:equal("AB Ltd", "Bakery")) else return
  for reason in reasons { Console.print("{reason}") }
  // Mill St is 113
  // Minster Yard is 1904
  // Acme.office -> Mill St
  // Bakery.office -> Minster Yard
  // Acme = AB Ltd

  for leaders in records.take_back(reasons[4]) { Console.print(leaders.join(" | ")) }
  // Mill St | somewhere
  // Acme | AB Ltd

  records.equate("AB Ltd", "Bakery")  // Now this is accepted.
}
```
`why` changes nothing, and answers `:follows(reasons)`, `:refused(reasons)` or `:neither`. The reasons are declarations in force, as you gave them and oldest first. They're enough by themselves, and wouldn't be without any one of them. Another list may qualify too, so a match can still be refused after you take one of its reasons back.

After `take_back`, every lookup and every later declaration goes as if you had made only those still in force. Nodes stay, and refused declarations aren't tried again. Groups and their parts are listed in the order that their leaders were added. A declaration that isn't in force fails with `NotInForce`, even if it follows from others.

## Correcting a constant or a field
A correction takes back what you declared for that very key, and then declares the new value or target. You don't need to know the old one.

```stet
import local/congruence { Groups }

fn main() {
  var records = Groups<Text, Text, Int>.new()
  records.add("Mill St", constant: 131)
  records.add("Dock Rd")
  records.add("somewhere")
  records.add("Acme", fields: [("office", "Mill St")])
  records.add("ACME Ltd", fields: [("office", "Dock Rd")])
  records.equate("Acme", "ACME Ltd")

  for wrong in records.correct_constant("Mill St", 113) { Console.print("{wrong}") }  // Mill St is 131

  moved = records.correct_field("ACME Ltd", "office", "somewhere")
  for wrong in moved.taken_back { Console.print("{wrong}") }  // ACME Ltd.office -> Dock Rd
  for leaders in moved.splits { Console.print(leaders.join(" | ")) }  // Mill St | Dock Rd
  for merge in moved.merges { Console.print("{merge.left} = {merge.right}") }  // Mill St = somewhere
}
```
What was taken back is listed as you gave it, oldest first. `splits` has the groups that came apart once all the old targets were gone, as `take_back` lists them, and `merges` has what the new target then caused, as `link` lists it. So a group can be in both. If there's nothing to take back, a correction just declares. If the new declaration is in force already, it keeps its age and isn't listed.

What you declared for other members of the group stays. If the new declaration would clash with that, even without the old ones, the correction fails with a `Clash` and takes nothing back. So if two matched records were given the same wrong constant, take one back before you correct the other. The clash describes the groups as they'd be without the old declarations. If there are several, it may not be the one that `take_back` and then `link` would meet first.

## Costs
A lookup takes logarithmic time for each step or each item that it lists, and `leaders` for each node. With n nodes and declarations, all the accepted declarations together take O(n log n). A refused one pays for the merges that it tried, every time, and a merge's cost goes by whichever of its two groups has fewer fields. Until it returns, a declaration holds what it would take to undo it, which can be O(n log n) too. Nothing recurses deeply. Loading a million records with text keys, and merging them in pairs, takes about a second and under 350 MB.

`why` pays for the merges that the declaration would try, and then for its reasons. `take_back` rebuilds the declaration's own group, and each group with a merge that rested on it. It pays for their members and their declarations, but not for all that points at them. So a city with 1,000 spellings takes about 0.1 ms, even if a million matched records point at it. An `equal` that holds no merge is just forgotten, however many others its nodes have. Among a million records matched in pairs, each with its own office, 10,000 of each call take under 0.1 s together.

A correction pays for taking back and for declaring, and for a look through the key's own declarations. Several old targets go together, at the cost of one. So that a refusal has nothing to undo, a correction is first tried out without changing anything, which makes `correct_field` take two to three times as long as the two calls would. Among those million records, 10,000 of each correction take under 0.1 s together.

However often you declare, take back and correct, memory and room go by the most declarations that have been in force at once, and by the nodes, field names and values. Refusals don't pile up memory either. Each declaration in force takes some tens of bytes, even one that already followed. A field name or a value is kept once it's been accepted, even if it's taken back. There's room for about four billion declarations in force. Taking back and correcting are sure to have room in a container of up to a billion nodes.

These are the worst cases.
- **Many reasons.** `why` collects the k declarations behind the merges that were really made, and tries leaving each out, in O(k² log k). 1,000 take 0.03 s and 10,000 take about 5 s, so 100,000 would take over ten minutes.
- **Taking back from a large group.** It's rebuilt even if it stays whole, unless the declaration is an `equal` that holds no merge. In a group of a million, each call takes about 0.1 s if the members were matched in the order that they were added, 0.5 s if they were matched in shuffled order, and 1.6 s if each also has its own office. An `equal` that merged nothing when you declared it can come to hold a merge, once another declaration in its group is taken back.
- **A large group that matching alone made.** If one register has a single node for the country, and the other has one for each record, then all those countries are one group. Among a million records, each match then takes 0.16 s to take back. Giving every record its own country node, with a constant, avoids that.
- **A node with very many declarations.** Looking for one that isn't in force can go through all of them, and so can a correction that has nothing to take back. A million take about 5 ms. Taking back an `equal` from among them may also index them, but each only once.
- **A long run of merges that rested on the declaration.** Those groups are rebuilt even if they come together again by a longer way, so the whole container can be, in O(n log n). Splitting a million nodes takes about 0.5 s.
- **The first `take_back` near a much-used target.** Matching two records ties their cities together, say. The first call that comes near those cities sorts their ties, in one or two microseconds each. Later calls don't sort them again.
- **Splitting a group into parts that are each much used.** To learn whether a tie still holds the parts together, a call may read each different pair of tied nodes in every part but the busiest, and do so a few times if there are many parts. If two cities each have 1,000 spellings and half a million matched records, taking back a match between the cities takes 2 ms each time. With 10,000 spellings each, it takes about 10 ms.
- **A refused `correct_field` near a much-used target.** It can't keep those ties sorted, since it changes nothing. So until a call that's accepted has sorted them, each refusal that would undo one of the target's merges may read them all. Half a million take 0.02 s if they tie the same two nodes, and 0.2 s if they tie many different pairs.
- **Very many merges that were undone and made again.** Once they outnumber the container's nodes and declarations, one `take_back` or correction may go through the whole container, to free the room that they used. That costs no more than those merges did.
- **Refusals between two groups that both have many fields.** They're compared afresh each time, so 20,000 refusals with 20,000 fields on each side take about 5 s.
- **One very large declaration.** One that merges 260,000 nodes with a million fields, in pairs of equal size, takes the container to about 850 MB until it returns.

## What's proved
These are proved of the public calls. Each is about one call, and takes the groups as it finds them. That the groups are still right after you take back or correct something is only tested.
- `add` is accepted exactly when its key is new, no field is listed twice and its targets exist. The node is then in a group of its own, with just the constant and fields that it was given, and no other node changes.
- `equate`, `link` and `set_constant` make every merge that they force and no others. No field or constant is lost or made up, and the matching fields of a group's members point at one group.
- `equate`, `link` or `set_constant` on known keys is refused exactly when it would equate two different constants. A call that's refused changes nothing.
- The merges that `equate` and `link` list all happened, none is missing or repeated, and they come nearest first. Each one's field and cause are true of the result.
- A clash from `equate` or `link` has two different constants, each with a key whose group has it. Had the declaration been accepted, the path would have led to the group with both. One from `set_constant` has the group's constant, the refused one and an empty path.
- Every lookup, from `same` to the end of the table, gives the answer that's described there, and `members` and `leaders` list each key once, in the order that they were added. Those that take a key, apart from `has`, fail exactly when it's unknown.
- An accepted `add`, `equate`, `link` or `set_constant` puts in force just what it declared, and all that was in force stays so.
- `why` changes nothing, and fails exactly when a key is unknown. It answers `:follows` exactly when the lookups already show the declaration to be true. Every reason that it gives is in force.
- `take_back` is accepted exactly when the declaration is in force. Otherwise it changes nothing, and names the declaration or an unknown key. The nodes stay in their order, no other declaration goes, and none is made. That the declaration itself goes is only tested.
- After an accepted correction, the only constant, or the only target of that field, in force for that very key is the one that you gave, and its group has it. No other declaration goes or is made, and just those that went are listed as taken back. That the others keep their field names and values is only tested.
- A correction that fails changes nothing, and it fails with `UnknownKey` exactly when a key is unknown. When it clashes is only tested.
- An `UnknownKey` names a key that you passed and no node has. A `DuplicateKey` names the new key, which a node has already, and a `DuplicateField` names a field that's listed twice.
- `add`, `equate`, `link`, `set_constant`, `leaders` and the lookups that can fail always end, and only panic if memory or room runs out. There's room for about four billion keys, names, values or declarations. `why`, `take_back` and the corrections aren't proved to end, or never to panic.

These are proved only of the core, forest.stet, pruning.stet and withdrawal.stet, which knows keys, field names and constants by number.
- `why` collects reasons and then cuts them down. Those that are left are enough, and have none to spare. That it collected enough is checked on every call. Passing the question and the reasons to that step, and its answer back to you, is only tested.
- Order doesn't matter. If a list of declarations about existing nodes is accepted in full, so is any reordering of it, with the same groups, fields and constants.
- A group's weight is the number of its members, and the lighter of two groups is the one that's absorbed. Weights at least double with each step toward a group's root, so the way there is logarithmic in the group's size.
- The step that copies one group's fields into another's is only ever given the smaller table to copy.
- Merges use room too, since each is ranked above those that it rests on. The step that takes declarations back leaves no rank above twice the nodes plus the most declarations that have been in force. That the merges made after it add at most one rank each is only tested.

terms.stet, meaning.stet and proofs/ledger.stet define the claims' terms, and proved.stet has the laws about several calls. Each public claim is proved for the types that this package's programs call it with, which for `why`, `take_back` and the corrections is just `Groups<Int, Int, Int>`. To have one proved for your own types, make a claim of your own that relies on it.

## What's only tested
- **The groups after `take_back`.** That they're as if only the declarations in force had been made, that the right parts are listed, and that the declaration is then no longer in force. tests/model.tests compares random histories with a plain model, which works everything out from the declarations in force, and history.tests checks that no merge comes to rest on itself, even when ranks are renumbered.
- **The rest of a correction.** That every lookup is then as if only the declarations in force had been made, that it's refused only if it would clash without the old ones, its clash, splits and merges, and the ages and order of declarations. The model checks those, and rehearsal.tests checks that trying a correction out gives the groups that taking back does, and rebuilds no others. If a correction passed that trial and then clashed, it would panic.
- **The rest of `why`.** That it answers `:neither` only for what would be accepted, that reasons come as you gave them and oldest first, and that a repeat adds nothing to them. The model checks those, and that each list is enough and has none to spare.
- **The costs.** No bound on total time or memory is proved. The scripts in test/ run costly shapes, most at a million nodes or more. Most fail at 15 s of CPU time or 600 MB, and those about memory at a few megabytes. That catches a quadratic step or a leak, but not a call that gets a few times slower. They don't check the times that the worst cases above give, and leave out answers with over 1,000 reasons. slow/ has two longer runs, of four billion merges and of forty million corrections, to build and run by hand.
- **Order, through the public calls,** where it also changes the numbers that names and values get. tests/model.tests shuffles random histories, and compares them with a plain model.
- **Some details of a result.** A clash's keys are the very nodes that were given its constants. Between two trees, its path is a shortest one and can be followed from both. A merge's cause had already happened, and made its field point at both keys. The model checks those, and examples check the messages.
