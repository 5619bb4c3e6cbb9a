# Costs and limits
No bound on total time or memory is proved. The times here were measured by hand, and README.md says what the tests check.

## What a call usually costs
**A lookup** takes logarithmic time for each step that it follows or each item that it lists. `leaders` takes that for each node.

**Declaring.** With n nodes and declarations, all the accepted declarations together take O(n log n). A merge's cost goes by whichever of its two groups has fewer fields. A refused declaration pays for the merges that it tried, every time. Until it returns, a declaration holds what it would take to undo it, which can be O(n log n) too. Nothing recurses deeply. Loading a million records with text keys, and merging them in pairs, takes about a second and under 350 MB.

**`why`** pays for the merges that the declaration would try, and then for its reasons.

**`take_back`** rebuilds the declaration's own group, and each group with a merge that rested on it. It pays for their members and their declarations, but not for all that points at them. So a city with 1,000 spellings takes about 0.1 ms, even if a million matched records point at it. An `equal` that holds no merge is just forgotten, however many others its nodes have.

**A correction** pays for taking back and for declaring, and for a look through the key's own declarations. Several old targets go together, at the cost of one. So that a refusal has nothing to undo, a correction is first tried out without changing anything. That makes `correct_field` take two to three times as long as the two calls would.

Among a million records matched in pairs, each with its own office, 10,000 calls each of `why` and `take_back` take under 0.1 s together. So do 10,000 of each correction.

## Memory and room
However often you declare, take back and correct, memory and room go by the most declarations that have been in force at once, and by the nodes, field names and values. Refusals don't pile up memory either. Each declaration in force takes some tens of bytes, even one that already followed. A field name or a value is kept once it's been accepted, even if it's taken back.

There's room for about four billion keys, field names, values or declarations in force. Taking back and correcting are sure to have room in a container of up to a billion nodes.

## The worst cases
Some of these speak of ties. When two matched records each point at a city, that *ties* the two cities together.

- **Many reasons.** `why` collects the k declarations behind the merges that were really made, and tries leaving each out, in O(k² log k). 1,000 take 0.03 s and 10,000 take about 5 s, so 100,000 would take over ten minutes.
- **Taking back from a large group.** It's rebuilt even if it stays whole, unless the declaration is an `equal` that holds no merge. In a group of a million, each call takes about 0.1 s if the members were matched in the order that they were added, 0.5 s if they were matched in shuffled order, and 1.6 s if each also has its own office. An `equal` that merged nothing when you declared it can come to hold a merge, once another declaration in its group is taken back.
- **A large group that matching alone made.** If one register has a single node for the country, and the other has one for each record, then all those countries are one group. Among a million records, each match then takes 0.16 s to take back. Giving every record its own country node, with a constant, avoids that.
- **A node with very many declarations.** Looking for one that isn't in force can go through all of them, and so can a correction that has nothing to take back. A million take about 5 ms. Taking back an `equal` from among them may also index them, but each only once.
- **A long run of merges that rested on the declaration.** Those groups are rebuilt even if they come together again by a longer way, so the whole container can be, in O(n log n). Splitting a million nodes takes about 0.5 s.
- **The first `take_back` near a much-used target.** The first call that comes near a city sorts its ties, in one or two microseconds each. Later calls don't sort them again.
- **Splitting a group into parts that are each much used.** To learn whether a tie still holds the parts together, a call may read each different pair of tied nodes in every part but the busiest, and do so a few times if there are many parts. If two cities each have 1,000 spellings and half a million matched records, taking back a match between the cities takes 2 ms each time. With 10,000 spellings each, it takes about 10 ms.
- **A refused `correct_field` near a much-used target.** It can't keep those ties sorted, since it changes nothing. So until a call that's accepted has sorted them, each refusal that would undo one of the target's merges may read them all. Half a million take 0.02 s if they tie the same two nodes, and 0.2 s if they tie many different pairs.
- **Very many merges that were undone and made again.** Once they outnumber the container's nodes and declarations, one `take_back` or correction may go through the whole container, to free the room that they used. That costs no more than those merges did.
- **Refusals between two groups that both have many fields.** They're compared afresh each time, so 20,000 refusals with 20,000 fields on each side take about 5 s.
- **One very large declaration.** One that merges 260,000 nodes with a million fields, in pairs of equal size, takes the container to about 850 MB until it returns.
