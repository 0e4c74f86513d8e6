import system { FakeLog, FakeStdout }

test "the example prints what the README shows" {
  var stdout = FakeStdout.new()
  code = with Console = edit stdout, Log = FakeLog.new() { main() }
  expect code == 0
  printed = stdout.out.utf8_lossy()
  expect printed.lines() == [
    "substitute: pay_wallet, as both have cart (1 before)",
    "companion: cart (1 before), seen 2 times",
    "companion: receipt (1 after), seen 2 times",
    "odd: search, as it has less of cart (1 before)",
    "group: pay_card, pay_wallet, as all have cart (1 before)",
    "index pay_wallet as pay_card",
    "index search as search",
    `"refund" lacks evidence: it has 1 occurrence, and needs 2`,
  ]
}
