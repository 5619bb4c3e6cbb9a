// Matches the records of two company registers, and follows what each match implies.
import congruence { Clash, Groups }

type Field = head_office | city | parent | subsidiary

// A record's key is its name, and a city's constant is its dialing code.
type Records = Groups<Text, Field, Text>

fn load_records() -> Records {
  var records = Records.new()
  records.add("Leeds", constant: "0113")
  records.add("1 Mill St", fields: [(:city, "Leeds")])
  records.add("Acme", fields: [(:head_office, "1 Mill St")])
  records.add("Acme Group", fields: [(:subsidiary, "Acme")])
  records.link("Acme", :parent, "Acme Group")  // This closes a loop.

  records.add("Mill Street")
  records.add("ACME Ltd", fields: [(:head_office, "Mill Street")])
  records.add("ACME Holdings", fields: [(:subsidiary, "ACME Ltd")])
  records.link("ACME Ltd", :parent, "ACME Holdings")

  records.add("York", constant: "01904")
  records.add("9 Minster Yard", fields: [(:city, "York")])
  records.add("Acme Bakery", fields: [(:head_office, "9 Minster Yard")])
  records
}

fn declare_same(edit records: Records, a: Str, b: Str) {
  Console.print("{a} = {b}")
  merges = records.equate(a, b) catch Clash(clash) {
    path = clash.path.map(field => field.name).join(".")
    (left, right) = (clash.left, clash.right)
    Console.print(
      "  refused: {path} would be {left.key} ({left.value}) and {right.key} ({right.value})"
    )
    return
  }

  for merge in merges {
    Console.print("  so {merge.left} = {merge.right} ({merge.field.name})")
  }
}

fn print_city(records: Records, company: Str) {
  city = records.follow(company, [:head_office, :city])
  Console.print("{company} is based in {city else "an unknown city"}")
}

fn main() {
  var records = load_records()
  print_city(records, "ACME Ltd")
  declare_same(edit records, "Acme Group", "ACME Holdings")
  print_city(records, "ACME Ltd")
  declare_same(edit records, "ACME Ltd", "Acme Bakery")
  print_city(records, "Acme Bakery")
}
