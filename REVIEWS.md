# Reviews

## 2027-01-09, of 13c6c2d
I found two bugs, one of time and one panic, and no wrong answer.

I compared 115,000 random histories (78 million calls, up to 750 nodes) with a model of my own, on lookups, verdicts, merges, clashes, reasons, splits and corrections. They had loops, hubs, repeats and copies of one graph. I also ran the README's examples from another project, optional and list types, empty and odd text, two registers with wrong matches, and the shapes below at up to a million records. Times are of builds by `stet build`.

### Bug 1: taking back or correcting in a group of 1,000 pays for all the matched records that point at it
**Input.** A city has 1,000 spellings. A million records each point at one of them, and are matched in pairs.
```stet
var g = Groups<Int, Int, Int>.new(), rng = random.new(1)
for s in 1..=1000 { g.add(-s) }
for s in 2..=1000 { g.equate(-1, -s) }
g.set_constant(-1, 0)
for i in 0..1_000_000 { g.add(i, fields: [(0, -1 - rng.below(1000))]) }
for i in 0..1_000_000 by 2 { g.equate(i, i + 1) }
g.correct_constant(-1, 1)  // The README allows the first call to be slow. It takes 0.6 s.

for round in 0..1000 { g.correct_constant(-1, round % 2) }  // 102 s
for s in 2..=1000 { g.take_back(:equal(-1, -s)) }  // 108 s
```
**Right answer.** Each of the last two loops should take about 0.1 s, as it does if the records aren't matched. Only one group is involved, with 1,000 members and 1,000 declarations. The README says that `take_back` "pays for their members and their declarations, but not for all that points at them", and of the ties near a much-used target, that "later calls don't pay for them again".

**What it did.** Every call takes 0.1 s, which is a thousand times as long, and is the README's price for a group of a million. With 100 spellings, taking back a constant takes 0.5 ms. It also shows when only the records' matches join the spellings (leave out the third and fourth lines, and all after the matches): taking back the oldest 10,000 matches takes 44 s.

### Bug 2: making and taking back the same few links ends in a panic
**Input.** There are 2,005 nodes, and never more than 2,008 declarations in force. Each round folds two loops into one group, and unfolds them.
```stet
var g = Groups<Int, Text, Int>.new()
for i in 0..=2000 { g.add(i) }
for i in 0..1000 { g.link(i, "next", (i + 1) % 1000) }
for i in 0..=1000 { g.link(1000 + i, "next", 1000 + (i + 1) % 1001) }
for k in 1..=4 { g.add(-k) }
g.link(0, "f", -1)
g.link(0, "g", -3)
g.link(-1, "to", 0)
g.link(-3, "to", 0)
g.link(0, "f", -2)
for round in 0..2_300_000 {
  (this, field, other, other_field) = if round % 2 == 0 { (-2, "f", -4, "g") } else { (-4, "g", -2, "f") }
  g.link(this, "to", 1000)
  g.link(0, other_field, other)
  g.take_back(:link(this, "to", 1000))
  g.take_back(:link(0, field, this))
}
```
**Right answer.** It runs to the end. Every second round leaves the same declarations in force, and by rule 7 taking back leaves no trace on whether a later declaration is accepted. The README's room is for four billion declarations *in force*, and it called `link` proved never to panic within that.

**What it did.** After round 2,100,000 and before 2,200,000, some 16 minutes in, `link` panicked with "there's only room for about four billion declarations". I built this input on purpose, and it takes about four billion merges in all, so only a long-lived container with heavy churn could meet it.

### Known gaps, for the owner to decide
The README names each of these. I tried them, and they could hurt a user.
1. **Is it acceptable that one shared node makes every `take_back` slow?** Say that one register has a single node for the country, and the other has one for each record. Among a million records matched in pairs, taking back 100 matches then takes 20 s, so 10,000 would take over half an hour. Matching alone made the large group.
2. **Should there be a way to correct a constant that two matched records share?** With `p is 131`, `q is 131` and `p = q`, correcting either to 113 is refused. So if both registers send the same correction, both are refused, until the user takes one back by hand.
3. **Should `why` have a limit?** After `0 = 1`, `1 = 2` and so on up to 100,000, asking why the two ends are the same took 11 minutes. With 10,000 it took 5.5 s, where the README says 2.5 s.
4. **Is the cost of a refused `correct_field` near a much-used target acceptable?** With half a million ties there, 1,000 refusals took 28 s.
5. **Should replaced values be freed?** Correcting one node's constant to ten million different short texts took 590 MB, with one declaration in force.

The other worst cases that I tried were as the README says: refusals between two wide groups, and one very large declaration.

## 2027-01-09, second review, of 68ce7a3
I found two more bugs, one of time and one of memory, and no wrong answer or panic. Each needs a particular pattern of corrections. They're numbered on from the review above, whose bugs I didn't try again.

I looked where that review didn't:
- Large and wide containers. I ran 3,700 random histories (16 million steps) of two to five layered registers, with up to 374,000 nodes and 24 fields on each. At intervals I compared lookups, splits and refused corrections with a container built afresh from the declarations in force.
- JavaScript and WebAssembly builds, on 60 of those histories, and `stet release` of the package.
- More types for keys, names and constants: `()`, i128, decimals, ranges, times, records, arrays, recursive variants, Box and Frozen.
- Time and memory: `correct_field` against the two calls that it replaces, long runs of corrections, and other orders of adding and matching. On a million nodes of firms, offices, streets, cities and countries, 10,000 calls of `take_back`, `correct_field` or `why` took under 0.15 s. Where one wrong match had collapsed a million nodes, `why` gave up to 3,300 reasons in under a second.

Times are of builds by `stet build`.

### Bug 3: `correct_field` can take 15,000 times as long as `take_back` and `link`
**Input.** Two registers each have a city, with a list of its streets and 2,001 offices. One pair of offices is matched through its firms, and the others directly. Then 1,000 offices are corrected to point at the other register's record of the city.
```stet
var g = Groups<Text, Text, Int>.new()
for r in ["a", "b"] {
  g.add("{r} street 0")
  for i in 1..250_000 { g.add("{r} street {i}", fields: [("next", "{r} street {i - 1}")]) }
  g.add("{r} city", fields: [("streets", "{r} street 249999")])
  for i in 0..=2000 {
    g.add("{r} office {i}", fields: [("city", "{r} city")])
    g.add("{r} firm {i}", fields: [("office", "{r} office {i}")])
  }
}
for i in 0..=2000 {
  kind = if i == 1999 { "firm" } else { "office" }
  g.equate("a {kind} {i}", "b {kind} {i}")
}
for i in [0, 2000] + List.filled_by(998, at => at + 1) {
  g.correct_field("b office {i}", "city", "a city")  // 142 s in all
}
```
**Right answer.** The last loop should take about 0.03 s at most. With `g.take_back(:link("b office {i}", "city", "b city"))` and `g.link("b office {i}", "city", "a city")` in its place, it takes 0.009 s. The README says that `correct_field` takes "two to three times as long as the two calls would", and the ticket that it "should cost about what taking back and declaring do". Every correction is accepted, and none splits or merges anything.

**What it did.** It took 142 s, with the right answers. It takes under 0.01 s if pair 1999 is matched directly too, or if the offices are corrected in the order `0..1000`.

### Bug 4: memory grows with the corrections made, though no more is in force
**Input.** There are 200,000 records, matched in pairs. In each round they're all corrected to a new pair of targets, apart from one more pair of records that's left behind. There are always 300,000 declarations in force after the first round, with one field name and no constants.
```stet
var g = Groups<Int, Int, Int>.new()
for i in 0..200_000 { g.add(i) }
for i in 0..200_000 by 2 { g.equate(i, i + 1) }
for round in 0..200 {
  for side in 0..2 { g.add(-1 - 2 * round - side) }
  for i in 2 * round..200_000 { g.correct_field(i, 0, -1 - 2 * round - i % 2) }
}
```
**Right answer.** It should stay at about 67 MB, as it does if no record is left behind (`for i in 0..200_000`). The README says that each declaration in force "takes some tens of bytes", and names only field names and values as kept once they're taken back.

**What it did.** It peaked at 355 MB with 100 rounds, and at 657 MB with 200, which is over 2,000 bytes for each declaration in force. That's about 15 bytes for each correction, so it takes tens of millions of them to hurt.

### More gaps, for the owner to decide
Both are about large groups, which the README names as a worst case, but it suggests less than I measured.

6. **Should taking back a match that merged nothing always be quick?** Equate a million records with the first of them, and then each with one more node, in order. Taking back 10,000 of the oldest of those last matches, none of which merged anything, takes 37 s if that node was added last, and under 0.001 s if it was added first. The README only warns of such a search for a declaration that isn't in force.
7. **Is up to a second acceptable for each `take_back` in a group of a million?** The README's 0.1 s holds if the members were matched in the order that they were added. It's 0.4 s if the matches were shuffled. If each member has its own office, so that those form a second group, it's 0.9 s, and a `correct_field` takes 2.1 s.
