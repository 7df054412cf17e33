import system { FakeLog, FakeStdout }

test "the demo offers neither a homonym nor a variant as a second wrong answer" {
  var stdout = FakeStdout.new()
  code = with Console = edit stdout, Log = FakeLog.new() { main() }
  printed = stdout.out.utf8_lossy()
  expect code == 0
  expect printed.contains("APRENDER and OUVIR, in place: forehead or right ear")
  expect printed.count("that's SÁBADO") + printed.count("that's LARANJA") == 1
  expect printed.contains("that's SABER") and not printed.contains("that's MÃE")
  expect printed.contains("AMAR: 2 confirmed, 1 unrecorded, 0 wrong")
}
