import system { FakeLog, FakeStdout }

test "the picture has settled pieces, a tail, and the corners of the heart and the star" {
  var stdout = FakeStdout.new()
  code = with Console = edit stdout, Log = FakeLog.new() { main() }
  picture = stdout.out.utf8_lossy()
  expect code == 0 and picture.starts_with("<svg")
  expect picture.contains("#1565c0") and picture.contains("#ef6c00")
  expect picture.count("#d50000") == 2 + 4
}
