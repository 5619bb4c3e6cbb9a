// The lemmas that only the proofs of the public claims use.

part of congruence

proof fn dead_ends_stay_dead<K: Key + Copy + Owned, F: Key + Copy + Owned, V: Key + Copy + Owned>(
  groups: Groups<K, F, V>,
  start: Node,
  path: [F],
  length: Int,
) {
  require 0 <= length <= path.size

  claim if groups.end_of(start, path[..length]) is none { groups.end_of(start, path) is none }
}
