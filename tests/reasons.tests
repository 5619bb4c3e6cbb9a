// Examples of asking why.
import congruence { NotInForce, UnknownKey }
import ./helpers { three_companies, why, with_nodes }

test "a declaration follows, would be refused, or is neither" {
  groups = three_companies()
  expect why(groups, :equal("B", "C"))
    == "refused: p is 1, r is 2, A.office -> p, C.office -> r, A = B"
  expect why(groups, :constant("q", 1)) == "follows: p is 1, A.office -> p, B.office -> q, A = B"
  expect groups.why(:equal("A", "A")) == :follows([])
  expect why(groups, :link("A", "owner", "C")) == "neither"
  expect groups.follow("A", ["owner"]) is none
}

test "links and constants can be asked about, even with a value that's never been used" {
  groups = three_companies()
  expect why(groups, :link("B", "office", "q")) == "follows: B.office -> q"
  expect why(groups, :link("B", "office", "p")) == "follows: A.office -> p, A = B"
  expect why(groups, :link("C", "office", "p")) == "refused: p is 1, r is 2, C.office -> r"
  expect why(groups, :link("C", "office", "A")) == "neither"
  expect why(groups, :constant("p", 3)) == "refused: p is 1"
  expect why(groups, :constant("A", 3)) == "neither"
}

test "asking about an unknown key fails" {
  groups = three_companies()
  expect groups.why(:equal("y", "z")) fails UnknownKey { key: "y" }
  expect groups.why(:link("A", "owner", "z")) fails UnknownKey { key: "z" }
  expect groups.why(:constant("z", 1)) fails UnknownKey { key: "z" }
}

test "a reason is as it was first given" {
  var groups = with_nodes(["a", "b", "c"])
  groups.equate("c", "b")
  groups.equate("a", "b")
  groups.equate("b", "c")
  expect why(groups, :equal("a", "c")) == "follows: c = b, a = b"
}

test "a fact that was also declared outright is its own reason" {
  var groups = three_companies()
  groups.equate("q", "p")
  expect why(groups, :constant("q", 1)) == "follows: p is 1, q = p"
  groups.set_constant("q", 1)
  expect why(groups, :constant("q", 1)) == "follows: q is 1"
}

test "the reasons for a refusal tell what no one path does" {
  var groups = with_nodes(["x"])
  groups.add("u", 1)
  groups.add("v", 2)
  groups.add("a", fields: [("f", "x"), ("g", "x")])
  groups.add("b", fields: [("f", "u"), ("g", "v")])
  expect why(groups, :equal("a", "b"))
    == "refused: u is 1, v is 2, a.f -> x, a.g -> x, b.f -> u, b.g -> v"
}

test "a node is the same as itself for no reason, even if that was declared" {
  var groups = with_nodes(["a"])
  groups.equate("a", "a")
  expect groups.why(:equal("a", "a")) == :follows([])
  expect groups.take_back(:equal("a", "a")).is_empty()
  expect groups.take_back(:equal("a", "a")) fails NotInForce { declaration: :equal("a", "a") }
}
