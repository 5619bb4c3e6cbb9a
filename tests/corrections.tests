// Examples of correcting a constant or a field.
import congruence { Clash, Constant, Correction, Merge, NotInForce, UnknownKey }
import ./helpers { Records, why, with_nodes }

test "a corrected constant replaces the old one, and correcting it again takes back nothing" {
  var groups = Records.new()
  groups.add("p", 1)
  groups.add("q")
  groups.equate("p", "q")
  expect groups.correct_constant("p", 2) == [:constant("p", 1)]
  expect why(groups, :constant("q", 2)) == "follows: p = q, p is 2"

  groups.add("r")
  groups.equate("q", "r")
  expect groups.correct_constant("p", 2).is_empty()
  expect why(groups, :constant("r", 2)) == "follows: p = q, p is 2, q = r"
}

test "another member's constant refuses a correction, which then takes nothing back" {
  var groups = with_nodes(["r"])
  for key in ["p", "q"] { groups.add(key, 1) }
  for key in ["q", "r"] { groups.equate("p", key) }
  before = copy groups
  for (key, holder) in [("p", "q"), ("q", "p"), ("r", "p")] {
    expect groups.correct_constant(key, 2) fails Clash {
      path: [],
      left: Constant { key: holder, value: 1 },
      right: Constant { key, value: 2 },
    }
  }

  expect groups.correct_constant("z", 2) fails UnknownKey { key: "z" }
  expect groups == before
}

test "a constant that two members share can be corrected once the other's is taken back" {
  var groups = Records.new()
  for key in ["p", "q"] { groups.add(key, 131) }
  groups.equate("p", "q")
  expect groups.correct_constant("p", 113) fails Clash {
    path: [],
    left: Constant { key: "q", value: 131 },
    right: Constant { key: "p", value: 113 },
  }

  expect groups.take_back(:constant("q", 131)).is_empty()
  expect groups.correct_constant("p", 113) == [:constant("p", 131)]
  expect why(groups, :constant("q", 113)) == "follows: p = q, p is 113"
}

test "a corrected field moves, and doesn't merge its targets" {
  var groups = with_nodes(["p", "q"])
  groups.add("A", fields: [("office", "p")])
  expect groups.correct_field("A", "office", "q")
    == Correction { taken_back: [:link("A", "office", "p")] }
  expect groups.follow("A", ["office"]) == "q" and not groups.same("p", "q")
  expect groups.take_back(:link("A", "office", "p")) fails NotInForce { .. }
}

// A and B are matched, and have the offices p and q.
fn two_companies() -> Records {
  var groups = with_nodes(["p", "q", "r"])
  groups.add("A", fields: [("office", "p")])
  groups.add("B", fields: [("office", "q")])
  groups.equate("A", "B")
  groups
}

test "a correction lists what came apart and then what merged, even if that's the same group" {
  is_tied_back = each(false, true)
  var groups = two_companies()
  if is_tied_back { groups.equate("q", "r") }
  expect groups.correct_field("B", "office", "r") == Correction {
    taken_back: [:link("B", "office", "q")],
    splits: [["p", "q"]],
    merges: [Merge { left: "p", right: "r", field: "office" }],
  }

  expect groups.members("q") == if is_tied_back { ["p", "q", "r"] } else { ["q"] }
  expect groups.follow("B", ["office"]) == "p"
}

test "a correction leaves the key's other fields alone, and outlasts a match that's taken back" {
  var groups = with_nodes(["p", "q"])
  groups.add("A", fields: [("office", "p")])
  groups.add("B", fields: [("office", "p"), ("owner", "p")])
  groups.equate("A", "B")
  expect groups.correct_field("B", "office", "q") == Correction {
    taken_back: [:link("B", "office", "p")],
    merges: [Merge { left: "p", right: "q", field: "office" }],
  }

  expect why(groups, :equal("p", "q")) == "follows: A.office -> p, A = B, B.office -> q"
  expect groups.take_back(:equal("A", "B")) == [["p", "q"], ["A", "B"]]
  expect groups.follow("A", ["office"]) == "p" and groups.follow("B", ["office"]) == "q"
  expect groups.follow("B", ["owner"]) == "p"
}

test "every other target is taken back, and one that's in force keeps its age" {
  var groups = with_nodes(["p", "q", "r"])
  groups.add("s", 6)
  groups.add("A", fields: [("office", "p")])
  for office in ["q", "r"] { groups.link("A", "office", office) }
  groups.set_constant("q", 5)
  expect groups.correct_field("A", "office", "q") == Correction {
    taken_back: [:link("A", "office", "p"), :link("A", "office", "r")],
    splits: [["p", "q", "r"]],
  }

  expect groups.constant("p") is none and groups.constant("r") is none
  expect why(groups, :link("A", "office", "s")) == "refused: s is 6, A.office -> q, q is 5"
}

test "with nothing of its own to take back, a correction just declares" {
  var groups = with_nodes(["p", "q"])
  groups.add("A", fields: [("office", "p")])
  groups.add("B")
  groups.equate("A", "B")
  expect groups.correct_field("B", "office", "q")
    == Correction { merges: [Merge { left: "p", right: "q", field: "office" }] }
  expect groups.correct_constant("B", 7).is_empty() and groups.constant("A") == 7
  expect groups.correct_constant("z", 7) fails UnknownKey { key: "z" }
  expect groups.correct_field("A", "never used", "q") == Correction {}
  expect groups.follow("B", ["never used"]) == groups.leader("q")
}

test "correcting a field can shorten a loop" {
  var groups = with_nodes(["a", "b", "c"])
  for (key, next) in [("a", "b"), ("b", "c"), ("c", "a")] { groups.link(key, "next", next) }
  groups.equate("a", "b")
  expect groups.group_count() == 1
  expect groups.correct_field("b", "next", "b")
    == Correction { taken_back: [:link("b", "next", "c")], splits: [["a", "c"]] }
  expect groups.leaders() == ["a", "c"]
  expect ["a", "c"].all(key => groups.follow(key, ["next"]) == "a")
}

test "a target that only clashes with what's taken back is accepted" {
  var groups = two_companies()
  groups.set_constant("q", 1)
  groups.set_constant("r", 2)
  expect groups.link("B", "office", "r") fails Clash { .. }
  expect groups.correct_field("B", "office", "r").merges.size == 1
  expect groups.constant("p") == 2 and groups.constant("q") == 1
}

test "a loop that rested on the old target doesn't hold itself together, and refuse the new one" {
  var groups = two_companies()
  for office in ["p", "q"] { groups.link(office, "next", office) }
  groups.set_constant("q", 1)
  groups.set_constant("r", 2)
  expect groups.correct_field("B", "office", "r").splits == [["p", "q"]]
}

test "a target that clashes with another member's is refused, and nothing is taken back" {
  var groups = two_companies()
  for (office, city, code) in [("q", "LDS", 113), ("p", "Leeds", 113), ("r", "York", 1904)] {
    groups.add(city, code)
    groups.link(office, "city", city)
  }

  before = copy groups
  expect groups.correct_field("B", "office", "r") fails Clash {
    path: ["office", "city"],
    left: Constant { key: "Leeds", value: 113 },
    right: Constant { key: "York", value: 1904 },
  }

  expect groups.correct_field("B", "office", "z") fails UnknownKey { key: "z" }
  expect groups.correct_field("y", "office", "z") fails UnknownKey { key: "y" }
  expect groups == before
}
