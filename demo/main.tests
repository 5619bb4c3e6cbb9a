import system { FakeLog, FakeStdout }

test "the demo merges the two Acmes, and keeps the bakery apart" {
  var stdout = FakeStdout.new()
  code = with Console = edit stdout, Log = FakeLog.new() { main() }
  expect code == 0
  expect stdout.out.utf8_lossy().lines() == [
    "ACME Ltd is based in an unknown city",
    "Acme Group = ACME Holdings",
    "  so Acme = ACME Ltd (subsidiary)",
    "  so 1 Mill St = Mill Street (head_office)",
    "ACME Ltd is based in Leeds",
    "ACME Ltd = Acme Bakery",
    "  refused: head_office.city would be Leeds (0113) and York (01904)",
    "Acme Bakery is based in York",
  ]
}
