import system { FakeLog, FakeStdout }

test "the tape has one line for each word, though the contacts chatter" {
  var stdout = FakeStdout.new()
  code = with Console = edit stdout, Log = FakeLog.new() { main() }
  expect code == 0

  output = stdout.out.utf8_lossy()
  expect output.lines().filter(line => line.starts_with("|")) == [
    "|                  T   |  the",
    "|  K    A          T   |  cat",
    "|S      A          T   |  sat",
    "|        O     PB      |  on",
    "|                  T   |  the",
    "|   P H A          T   |  mat",
  ]

  expect output.lines().any(line => line.contains("raw") and line.contains("#_#"))
  expect not output.lines().any(line => line.contains("clean") and line.contains("#_#"))
}
