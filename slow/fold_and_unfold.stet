// Folds two loops into one group and unfolds them, until they've made over 2^32 merges. It takes
// about twenty minutes, so the gate doesn't run it. history.tests has a small version.
import congruence { Groups }
import ../test/limits { verify }

fn main() {
  var groups = Groups<Int, Text, Int>.new()
  (a, b, p, q, r, s) = (0, 1000, -1, -2, -3, -4)
  for node in 0..=2000 { groups.add(node) }
  for at in 0..1000 { groups.link(a + at, "next", a + (at + 1) % 1000) }
  for at in 0..1001 { groups.link(b + at, "next", b + (at + 1) % 1001) }
  for node in [p, q, r, s] { groups.add(node) }
  groups.link(a, "f", p)
  groups.link(a, "g", r)
  groups.link(p, "to", a)
  groups.link(r, "to", a)
  groups.link(a, "f", q)

  for round in 0..2_300_000 {
    (this, field, other, other_field) = if round % 2 == 0 {
      (q, "f", s, "g")
    } else {
      (s, "g", q, "f")
    }

    verify("the loops fold into one group", groups.link(this, "to", b).size == 2000)
    groups.link(a, other_field, other)
    verify(
      "the loops come apart again",
      groups.take_back(:link(this, "to", b)).map(parts => parts.size) == [2001],
    )
    groups.take_back(:link(a, field, this))
    verify(
      "p and q are the same in every second round",
      groups.group_count() == 2004 and groups.same(p, q) == (round % 2 == 1),
    )
  }

  Console.print("ran 2,300,000 rounds")
}
