import system { FakeLog, FakeStdout }

test "the two years are joined and tidied" {
  var stdout = FakeStdout.new()
  code = with Console = edit stdout, Log = FakeLog.new() { main() }
  expect code == 0
  expect stdout.out.utf8_lossy().lines() == [
    "Refused: the codes belong to different code books, and have to be recoded first",
    "Answers that went up: 1",
    "United: zero 1, low 1, medium 2, high 3, extreme 0",
    "Trimmed: zero 1, low 1, medium 2, high 3",
    "Lumped: low or zero 2, medium 2, high 3",
    `Refused: the code books' orders conflict: book 0 has "low" below "high", and book 1 has "high" below "low"`,
  ]
}
