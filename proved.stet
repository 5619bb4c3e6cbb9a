// Laws about several calls. This file is only here for its proofs.
import ./congruence { Groups }
import ./declarations { Declaration, declare, declare_all, names_known_nodes }
import ./forest { Field, Forest, Node }

// Two lists with the same declarations, in any order and with any repeats, are either both accepted
// in full or both not. If they are, they give the same groups, fields and constants.
pub fn order_is_irrelevant(
  start: Forest,
  first: [Declaration],
  second: [Declaration],
) -> ProofOnly<Bool> {
  proved require every it in first { second.has(it) and names_known_nodes(start, it) }
  proved require every it in second { first.has(it) }
  claim result

  var one = copy start, other = copy start
  is_one_accepted = declare_all(edit one, first)
  is_other_accepted = declare_all(edit other, second)
  prove one.includes(one) and other.includes(other)
  proof_only(is_one_accepted == is_other_accepted and (not is_one_accepted or agree(one, other)))
}

// Says the first rules again without worlds: after a declaration, the two nodes are the same, no
// group has split, no constant has changed, and nodes that are the same had no fields whose targets
// are still apart.
pub fn nothing_is_lost_or_missed(edit groups: Forest, a: Node, b: Node) fails forest.Clash {
  proved require a < groups.size() and b < groups.size()
  claim if succeeds { groups.unites(a, b) }
  claim every x: Node {
    every y: Node {
      if (old groups).unites(x, y) { groups.unites(x, y) }
    }
  }

  claim every x: Node {
    (old groups).value_of(x) is not some(value) or groups.value_of(x) == value
  }

  claim every x: Node {
    every y: Node {
      every field: Field {
        if succeeds
            and groups.unites(x, y)
            and (old groups).target_of(x, field) is some(left)
            and (old groups).target_of(y, field) is some(right) {
          groups.unites(left, right)
        }
      }
    }
  }

  _ = declare(edit groups, :equal(a, b), 0)
  prove groups.includes(groups)
}

spec fn agree(one: Forest, other: Forest) -> Bool {
  every x in 0..one.size() {
    one.value_of(x) == other.value_of(x) and every y in 0..one.size() {
      one.unites(x, y) == other.unites(x, y)
        and every field: Field { one.points(x, field, y) == other.points(x, field, y) }
    }
  }
}

// The laws below use nothing but the public calls. So they don't depend on how keys are numbered,
// or on the terms that those calls' own claims are written in.
pub type Records = Groups<Text, Text, Int>

// The calls that only add to what's in force. `take_back`, `correct_constant` and `correct_field`
// are left out, since they're meant to change answers that were given before.
pub type Call =
  | add(Text, Int?, List<(Text, Text)>)
  | equate(Text, Text)
  | link(Text, Text, Text)
  | set_constant(Text, Int)

// The lookups agree on who is in a group, and a group has one constant, and one target for each
// field.
pub fn lookups_agree(groups: Records, a: Text, b: Text, field: Text) -> Bool {
  proved require groups.has(a) and groups.has(b)
  claim succeeds and result

  (is_same, target) = (groups.same(a, b), groups.follow(a, [field]))
  is_same == (groups.leader(a) == groups.leader(b))
    and is_same == groups.members(a).has(b)
    and groups.leaders().has(a) == (groups.leader(a) == a)
    and groups.fields(a).get(field) == target
    and (not is_same or groups.constant(a) == groups.constant(b))
    and (not is_same or groups.follow(b, [field]) == target)
}

// Whatever a Call has said, a lookup then finds.
pub fn what_is_said_is_found(edit groups: Records, call: Call) {
  claim if succeeds and call is :add(key, constant, _) {
    groups.leader(key) == key and groups.constant(key) == constant
  }

  claim if succeeds and call is :add(key, _, fields) {
    every field in fields { groups.follow(key, [field.0]) == groups.leader(field.1) }
  }

  claim if succeeds and call is :equate(a, b) { groups.same(a, b) }
  claim if succeeds and call is :link(key, field, target) {
    groups.follow(key, [field]) == groups.leader(target)
  }

  claim if succeeds and call is :set_constant(key, value) { groups.constant(key) == value }

  make(edit groups, call)
}

// No Call takes a key away, splits a group, changes a constant or moves a field. Taking back and
// correcting can do the last three.
pub fn no_answer_is_lost(edit groups: Records, call: Call, a: Text, b: Text, field: Text) {
  proved require groups.has(a) and groups.has(b)
  claim groups.has(a)
  claim if (old groups).same(a, b) { groups.same(a, b) }
  claim if (old groups).constant(a) is some(value) { groups.constant(a) == value }
  claim if (old groups).follow(a, [field]) is some(target) {
    groups.follow(a, [field]) == groups.leader(target)
  }

  make(edit groups, call)
}

inline fn make(edit groups: Records, call: Call) {
  match call {
    :add(key, constant, fields) => groups.add(key, constant, fields)
    :equate(a, b) => _ = groups.equate(a, b)
    :link(key, field, target) => _ = groups.link(key, field, target)
    :set_constant(key, value) => groups.set_constant(key, value)
  }
}
