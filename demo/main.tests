import system { FakeLog, FakeStdout }

test "the demo prints the winners, their costs and the unused goods" {
  var stdout = FakeStdout.new()
  code = with Console = edit stdout, Log = FakeLog.new() { main() }
  expect code == 0
  expect stdout.out.utf8_lossy().lines() == [
    "Nature by road wins with 400, and costs the others 250",
    "Sports wins with 450, and costs the others 300",
    "News wins with 200, and costs the others 50",
    "Unused: 1 van",
  ]
}
