# congruence
This Stet package keeps track of which things are the same, and works out what follows from that. If two records turn out to be one company, then their head offices must be one place, and so must those offices' cities. It suits matching records from several sources, or analyzing a program's pointers.

You add *nodes*, each with a key. A node may have *fields* that point at other nodes, and a *constant*, such as a dialing code. When you declare two nodes the same, they become one *group*, and whatever their matching fields point at is merged too, even around loops. A declaration that would give a group two different constants is refused.

## What you can rely on
It's proved that a declaration makes every merge that follows from it and no others, and that it's refused only if two different constants would meet. It's also proved that lookups report the groups truly, and that a call that fails changes nothing.

You can also ask why a match would be refused, take a wrong one back, and correct a constant or a field. Only parts of those calls are proved. In particular, it's only tested that the groups are right after you take back or correct something. The last two sections give the exact scope.

Speed and memory are only tested too. Loading and matching a million records takes about a second and under 350 MB, but some calls are slow on very large groups. [COSTS.md](COSTS.md) has the limits and the worst cases.

## Matching records
Add the package to your project with `stet add PATH_TO_THIS_FOLDER local/congruence`. Then run this with `stet run`. The comments show what it prints.

```stet
import local/congruence { Clash, Groups }

fn main() {
  // The types are those of the keys, the fields' names and the constants.
  var records = Groups<Text, Text, Int>.new()
  records.add("Mill St", constant: 113)
  records.add("somewhere")
  records.add("Minster Yard", constant: 1904)
  records.add("Acme", fields: [("office", "Mill St")])
  records.add("ACME Ltd", fields: [("office", "somewhere")])
  records.add("Bakery", fields: [("office", "Minster Yard")])

  for merge in records.equate("Acme", "ACME Ltd") {
    Console.print("{merge.left} = {merge.right}")  // Mill St = somewhere
  }

  Console.print(records.follow("ACME Ltd", ["office"]) else "nowhere")  // Mill St

  records.equate("Acme", "Bakery") catch Clash(clash) {
    path = clash.path.join(".")
    Console.print("{path}: {clash.left.value} isn't {clash.right.value}")  // office: 113 isn't 1904
    return
  }
}
```
demo/main.stet is a longer example. Keys, field names and constants can be of any type that owns its data and can be a Map's key, so they can't be floats, or borrows such as Str.

| Call | What it does |
|-|-|
| `add(key, constant, fields)` | Adds a node. The last two are optional. Its fields point at earlier nodes, or at itself. |
| `equate(a, b)` | Declares two nodes the same, and returns the further merges. |
| `link(key, field, target)` | Declares a field, which may close a loop. If the group has that field already, the two targets are merged. Returns the merges. |
| `set_constant(key, value)` | Declares a constant. |
| `why(declaration)` | Says whether a declaration follows already, would be refused, or neither, with the reasons. |
| `take_back(declaration)` | Withdraws a declaration. Returns the leaders of the parts of each group that came apart. |
| `correct_constant(key, value)` | Replaces the constant that was declared for that very key. Returns what it took back. |
| `correct_field(key, field, target)` | Replaces every target that was declared for that field of that very key. Returns a `Correction`. |
| `same(a, b)` | Says whether two nodes are in one group. |
| `leader(key)` | Returns the key that stands for a group, which is its first member to have been added. |
| `follow(key, path)` | Returns the leader at the end of a path of fields, or none if a field is missing. |
| `constant(key)`, `fields(key)`, `members(key)` | Return a group's constant, its fields with their targets' leaders, and its keys. |
| `leaders()`, `group_count()`, `node_count()`, `has(key)` | Describe the whole container. |

**Merges** are listed nearest first. A `Merge` has two keys, and the `field` that had come to point at both. Its `cause` is the position of the merge that brought that about, or none if the declaration did.

**A `Clash`** has both constants, the keys that hold them, and the `path` that would have led from the declaration's first key to the group with both. Between two separate trees, you can `follow` that path from each to its constant. Where nodes are shared, it may rest on merges that were undone. A `link`'s path begins with the linked field, so leave that off to follow it from the new target.

**Other failures.** A key that was never added fails with `UnknownKey`, in every call but `has`. `add` fails with `DuplicateKey` or `DuplicateField` if the key is taken or a field is listed twice. Nodes are never removed.

## Finding a wrong match
A `Declaration` is `:equal(a, b)`, `:link(key, field, target)` or `:constant(key, value)`, and prints as `a = b`, `a.f -> b` or `a is 1`. A new node's constant and fields count as declarations too. Each is known by the very keys that you gave, and a pair is the same either way round. It's *in force* from when it's accepted until you take it back, even if it already followed from others.

```stet
import local/congruence { Groups }

fn main() {
  var records = Groups<Text, Text, Int>.new()
  records.add("Mill St", constant: 113)
  records.add("somewhere")
  records.add("Minster Yard", constant: 1904)
  records.add("Acme", fields: [("office", "Mill St")])
  records.add("AB Ltd", fields: [("office", "somewhere")])
  records.add("Bakery", fields: [("office", "Minster Yard")])
  records.equate("Acme", "AB Ltd")  // This is wrong, but nothing contradicts it yet.

  :refused(reasons) = records.why(:equal("AB Ltd", "Bakery")) else return
  for reason in reasons { Console.print("{reason}") }
  // Mill St is 113
  // Minster Yard is 1904
  // Acme.office -> Mill St
  // Bakery.office -> Minster Yard
  // Acme = AB Ltd

  for leaders in records.take_back(reasons[4]) { Console.print(leaders.join(" | ")) }
  // Mill St | somewhere
  // Acme | AB Ltd

  records.equate("AB Ltd", "Bakery")  // Now this is accepted.
}
```
`why` changes nothing, and answers `:follows(reasons)`, `:refused(reasons)` or `:neither`. The reasons are declarations in force, as you gave them and oldest first. They're enough by themselves, and wouldn't be without any one of them. Another list may qualify too, so a match can still be refused after you take one of its reasons back.

After `take_back`, every lookup and every later declaration goes as if you had made only those still in force. Declarations that were refused aren't tried again. The groups that came apart, and their parts, are listed in the order that their leaders were added. A declaration that isn't in force fails with `NotInForce`, even if it follows from others.

## Correcting a constant or a field
A correction takes back what you declared for that very key, if anything, and then declares the new value or target. You don't need to know the old one.

```stet
import local/congruence { Groups }

fn main() {
  var records = Groups<Text, Text, Int>.new()
  records.add("Mill St", constant: 131)
  records.add("Dock Rd")
  records.add("somewhere")
  records.add("Acme", fields: [("office", "Mill St")])
  records.add("ACME Ltd", fields: [("office", "Dock Rd")])
  records.equate("Acme", "ACME Ltd")

  for wrong in records.correct_constant("Mill St", 113) { Console.print("{wrong}") }  // Mill St is 131

  moved = records.correct_field("ACME Ltd", "office", "somewhere")
  for wrong in moved.taken_back { Console.print("{wrong}") }  // ACME Ltd.office -> Dock Rd
  for leaders in moved.splits { Console.print(leaders.join(" | ")) }  // Mill St | Dock Rd
  for merge in moved.merges { Console.print("{merge.left} = {merge.right}") }  // Mill St = somewhere
}
```
What was taken back is listed as you gave it, oldest first. If the new declaration is in force already, it stays as it is and isn't listed. `splits` has the groups that came apart once all the old targets were gone, as `take_back` lists them. `merges` has what the new target then caused, so a group can be in both.

What you declared for other members of the group stays. If the new declaration would clash even without the old ones, the correction fails with a `Clash` and takes nothing back. So if two matched records were given the same wrong constant, take one back before you correct the other. The clash describes the groups as they'd be without the old declarations. If there are several, it may not be the one that `take_back` and then `link` would meet first.

## What's proved
Each proof is about one call, and takes the groups as it finds them. It covers the types that this package's own programs use, which for `why`, `take_back` and the corrections means `Groups<Int, Int, Int>`. To have it proved for your types, make a claim of your own that relies on it.

**Adding and declaring**
- `add` is accepted exactly when its key is new, no field is listed twice and its targets exist. The node is then in a group of its own, with just the constant and fields that it was given, and no other node changes.
- `equate`, `link` and `set_constant` make every merge that they force and no others. No field or constant is lost or made up, and the matching fields of a group's members point at one group. On known keys, they're refused exactly when they would equate two different constants.
- All four put in force just what they declared, and what was in force stays so.
- The listed merges all happened, none is missing or repeated, and they come nearest first. Each one's field and cause are true of the result.
- A clash has two different constants. From `equate` or `link`, each comes with a key whose group has it, and the path would have led to the group with both. From `set_constant`, they're the group's constant and the refused one, and the path is empty.

**Looking up**
- Every call from `same` to the end of the table gives the answer that's described there. `members` and `leaders` list each key once, in the order that they were added.

**Asking why, taking back and correcting**
- `why` answers `:follows` exactly when the lookups already show the declaration to be true, and every reason that it gives is in force.
- `take_back` is accepted exactly when the declaration is in force. The nodes stay in their order, no other declaration goes, and none is made.
- After a correction, what you gave is the only constant, or the only target of that field, in force for that very key, and its group has it. No other declaration goes or is made, and just those that went are listed.

**Failing**
- A call that fails changes nothing. Apart from `add` and `has`, a call fails with `UnknownKey` exactly when a key is unknown. That failure, `DuplicateKey`, `DuplicateField` and `NotInForce` each name something that's really at fault.
- `add`, `equate`, `link`, `set_constant`, `leaders` and the lookups that can fail always end, and only panic if memory or room runs out. That isn't proved of `why`, `take_back` or the corrections.

**Inner steps.** These are proved of steps inside the package, and not of the public calls that use them.
- Once `why` has dropped its spare reasons, those left are enough, and none is spare. That it had collected enough is checked on every call.
- If a list of declarations about existing nodes is accepted in full, so is any reordering of it, with the same groups, fields and constants.
- Finding a node's group takes a number of steps that's logarithmic in the group's size, and a merge only copies the fields of the group that has fewer.
- After taking back, the counter that orders merges is at most twice the nodes plus the most declarations that have been in force.

## What's only tested
Most of this is tested by comparing random histories with a plain model, in tests/model.tests.
- **Taking back.** It's only tested that the declaration itself goes, that the groups are then right, and that the right parts are listed. The same goes for each later merge adding at most one to that counter.
- **Corrections.** It's only tested that the groups are then right, when a correction clashes, and which clash, splits and merges it reports. So is the fact that other declarations keep their ages, field names and values. A correction is tried out before it's made, and if it passed that trial and then clashed, it would panic.
- **Asking why.** It's only tested that `:neither` means that the declaration would be accepted, and that the reasons that reach you are enough, have none to spare, and come as you first gave them, oldest first.
- **Order.** Through the public calls, it's only tested that the order of declarations doesn't matter.
- **Details of a report.** It's only tested that a clash's keys are the very nodes that were given its constants, and that between two trees its path is a shortest one and can be followed from both. So are the messages, and that a merge's cause had already made its field point at both keys.
- **Costs.** The scripts in test/ run costly shapes, most with a million nodes or more. Most fail at 15 s of CPU time or 600 MB, and those about memory at a few megabytes. That catches a quadratic step or a leak, but not a call that gets a few times slower. They don't check the times in COSTS.md, or answers with over 1,000 reasons.

To work on the package itself, start with [DESIGN.md](DESIGN.md).
