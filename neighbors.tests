type Member = u32 where it < 8

test "only a group with no tie between its parts has no crossings" (
  added: List<(Member, Member)>,
  removed: List<(Member, Member)>,
  roots: [Member; 8],
) {
  var neighbors = Neighbors.new(), pairs = Set<(Node, Node)>()
  for (a, b) in added.filter(pair => pair.0 != pair.1) {
    neighbors.add(a, b)
    pairs.extend([(a, b), (b, a)])
  }

  for (a, b) in removed {
    neighbors.remove(a, b)
    pairs.retain(pair => pair != (a, b) and pair != (b, a))
  }

  // Here a tie is known by its ends.
  members = List<Node>.filled_by(8, node => Node(node))
  found = neighbors.crossings(members, node => roots[node], (a, b) => Tie { dropped: a, kept: b })
  crossing = pairs.keys().filter(((a, b)) => roots[a] != roots[b])
  expect found.all(tie => crossing.has((tie.dropped, tie.kept)))

  // Every part that has a crossing is given one, apart from at most one part.
  missed = crossing.filter(((a, _)) => not found.any(tie => roots[tie.dropped] == roots[a]))
  expect Set.of(missed.map(((a, _)) => roots[a])).size <= 1
  expect neighbors.counts.values().sum() == pairs.size and not neighbors.counts.values().has(0)
}
