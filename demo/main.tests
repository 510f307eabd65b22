import system { FakeLog, FakeStdout }

test "the large search falls back, and no ring loses a result" {
  var stdout = FakeStdout.new()
  code = with Console = edit stdout, Log = FakeLog.new() { main() }
  printed = stdout.out.utf8_lossy()
  expect code == 0 and printed.count("fell back") == 2
  expect [500, 6000, 200].all(results => printed.contains("The ring still has {results}."))
}
