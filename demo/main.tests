import system { FakeLog, FakeStdout }

test "the picture has a shape for each band, and names in most of them" {
  var stdout = FakeStdout.new()
  code = with Console = edit stdout, Log = FakeLog.new() { main() }
  expect code == 0

  picture = stdout.out.utf8_lossy()
  expect picture.starts_with("<svg ") and picture.ends_with("</svg>\n")
  expect picture.count("<polygon ") == 24 and picture.count("<text ") > 12
  expect picture.contains(">R&amp;B</text>") and picture.contains(">Other</text>")

  // One name has the greatest zoom, one is on two lines, and one is abbreviated.
  expect picture.contains("font-size='39.00'>Pop</text>")
  expect picture.contains(">Rock and</text>") and picture.contains(">roll</text>")
  expect picture.contains(">EDM</text>")
}
