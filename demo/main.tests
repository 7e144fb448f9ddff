import system { FakeLog, FakeStdout }

test "three answers complete the crystal" {
  var stdout = FakeStdout.new()
  code = with Console = edit stdout, Log = FakeLog.new() { main() }
  expect code == 0
  output = stdout.out.utf8_lossy()
  expect output.count("The artist draws") == 3

  // This is the Ulam-Warburton automaton, whose populations are sequence A147562 in the OEIS.
  last = output.split_text("Generation").last() else panic("nothing was printed")
  expect last.count("██") == 233 and not last.contains("?")
}
