import system { FakeLog, FakeStdout }

test "the tape has one line for each word, though the contacts chatter" {
  var stdout = FakeStdout.new()
  code = with Console = edit stdout, Log = FakeLog.new() { main() }
  expect code == 0

  output = stdout.out.utf8_lossy()
  expect output.lines().filter(line => line.starts_with("|")) == [
    "|                  T   |  the",
    "|  K    A          T   |  cat",
    "|S      A          T   |  sat",
    "|        O     PB      |  on",
    "|                  T   |  the",
    "|   P H A          T   |  mat",
  ]

  expect output.lines().any(line => line.contains("raw") and line.contains("#_#"))
  expect not output.lines().any(line => line.contains("clean") and line.contains("#_#"))
}

test "all-up runs the rolled strokes together, and first-up gives each one back" {
  var stdout = FakeStdout.new()
  code = with Console = edit stdout, Log = FakeLog.new() { main() }
  expect code == 0

  // "The" has just one key, so nothing overlaps its end.
  expect stdout.out.utf8_lossy().lines().filter(line => line.contains("-up")) == [
    "all-up    |                  T   |  the",
    "all-up    |S K    AO     PB  T   |  ?",
    "all-up    |   P H A          T   |  mat",
    "first-up  |                  T   |  the",
    "first-up  |  K    A          T   |  cat",
    "first-up  |S      A          T   |  sat",
    "first-up  |        O     PB      |  on",
    "first-up  |                  T   |  the",
    "first-up  |   P H A          T   |  mat",
  ]
}
