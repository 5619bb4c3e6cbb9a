// The lemmas that only the proofs of the public claims use.

part of congruence

proof fn dead_ends_stay_dead<K: Key + Copy + Owned, F: Key + Copy + Owned, V: Key + Copy + Owned>(
  groups: Groups<K, F, V>,
  start: Node,
  path: [F],
  length: Int,
) {
  require 0 <= length <= path.size

  claim if groups.end_of(start, path[..length]) is none { groups.end_of(start, path) is none }
}

// Whether a set's items have kept their numbers, and any new ones come after them.
spec fn extends<T: Key>(items: Set<T>, before: Set<T>) -> Bool {
  items.size >= before.size and every item: T {
    if before.has(item) {
      items.position(item) == before.position(item)
    } else {
      items.position(item) is not some(number) or number >= before.size
    }
  }
}

spec fn Groups.can_name_merges(self, merges: [Pair]) -> Bool {
  every merge in merges {
    merge.left < @keys.size
      and merge.right < @keys.size
      and merge.field is some(field)
      and field < @field_names.size
  }
}
