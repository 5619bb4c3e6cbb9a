// The examples that README.md shows.
import congruence { Clash, Constant, Correction, Merge }
import ./helpers { Records }

test "the README's example matches two records, and is refused a third" {
  var records = Records.new()
  records.add("Mill St", constant: 113)
  records.add("somewhere")
  records.add("Minster Yard", constant: 1904)
  records.add("Acme", fields: [("office", "Mill St")])
  records.add("ACME Ltd", fields: [("office", "somewhere")])
  records.add("Bakery", fields: [("office", "Minster Yard")])
  expect records.equate("Acme", "ACME Ltd")
    == [Merge { left: "Mill St", right: "somewhere", field: "office" }]
  expect records.follow("ACME Ltd", ["office"]) == "Mill St"
  expect records.equate("Acme", "Bakery") fails Clash {
    path: ["office"],
    left: Constant { key: "Mill St", value: 113 },
    right: Constant { key: "Minster Yard", value: 1904 },
  }
}

test "the README's example finds the wrong match, and takes it back" {
  var records = Records.new()
  records.add("Mill St", constant: 113)
  records.add("somewhere")
  records.add("Minster Yard", constant: 1904)
  records.add("Acme", fields: [("office", "Mill St")])
  records.add("AB Ltd", fields: [("office", "somewhere")])
  records.add("Bakery", fields: [("office", "Minster Yard")])
  records.equate("Acme", "AB Ltd")

  :refused(reasons) = records.why(:equal("AB Ltd", "Bakery")) else panic("it's refused")
  expect reasons.map(reason => "{reason}") == [
    "Mill St is 113",
    "Minster Yard is 1904",
    "Acme.office -> Mill St",
    "Bakery.office -> Minster Yard",
    "Acme = AB Ltd",
  ]
  expect records.take_back(reasons[4]) == [["Mill St", "somewhere"], ["Acme", "AB Ltd"]]
  expect records.equate("AB Ltd", "Bakery").size == 1
}

test "the README's example corrects a constant, and moves an office" {
  var records = Records.new()
  records.add("Mill St", constant: 131)
  records.add("Dock Rd")
  records.add("somewhere")
  records.add("Acme", fields: [("office", "Mill St")])
  records.add("ACME Ltd", fields: [("office", "Dock Rd")])
  records.equate("Acme", "ACME Ltd")
  expect records.correct_constant("Mill St", 113) == [:constant("Mill St", 131)]
  expect records.correct_field("ACME Ltd", "office", "somewhere") == Correction {
    taken_back: [:link("ACME Ltd", "office", "Dock Rd")],
    splits: [["Mill St", "Dock Rd"]],
    merges: [Merge { left: "Mill St", right: "somewhere", field: "office" }],
  }
}
