// Examples of correcting a constant or a field.
import congruence { Clash, Constant, Groups, UnknownKey }
import ./reasons { Records, why, with_nodes }

test "a corrected constant replaces the old one, and correcting it again takes back nothing" {
  var groups = Records.new()
  groups.add("p", 1)
  groups.add("q")
  groups.equate("p", "q")
  expect groups.correct_constant("p", 2) == [:constant("p", 1)]
  expect why(groups, :constant("q", 2)) == "follows: p = q, p is 2"

  groups.add("r")
  groups.equate("q", "r")
  expect groups.correct_constant("p", 2).is_empty()
  expect why(groups, :constant("r", 2)) == "follows: p = q, p is 2, q = r"
}

test "another member's constant refuses a correction, which then takes nothing back" {
  var groups = with_nodes(["r"])
  for key in ["p", "q"] { groups.add(key, 1) }
  for key in ["q", "r"] { groups.equate("p", key) }
  before = copy groups
  for (key, holder) in [("p", "q"), ("q", "p"), ("r", "p")] {
    expect groups.correct_constant(key, 2) fails Clash {
      path: [],
      left: Constant { key: holder, value: 1 },
      right: Constant { key, value: 2 },
    }
  }

  expect groups.correct_constant("z", 2) fails UnknownKey { key: "z" }
  expect groups == before
}
