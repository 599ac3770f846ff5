import system { FakeLog, FakeStdout }

test "the picture has settled pieces, a tail, and the corners of the heart and the star" {
  var stdout = FakeStdout.new()
  code = with Console = edit stdout, Log = FakeLog.new() { main() }
  picture = stdout.out.utf8_lossy()
  expect code == 0 and picture.starts_with("<svg")
  expect picture.contains("#1565c0") and picture.contains("#ef6c00")
  expect picture.count("#d50000") == 2 + 4
}

test "the tapered stroke is thin at both ends and wide in between" {
  picture = with Log = FakeLog.new() { draw_tapered(500).text() }
  widths =
    picture.split_text("stroke-width=").filter_map(part => { (try part.slice(1, 5)).to_float() })
  expect widths[0] < 0.5 and widths[widths.size - 1] < 0.5 and widths.any(width => width > 20.0)
}
