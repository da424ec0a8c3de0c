import system { FakeDisk, FakeStdout }

with Fs, Disk, FileInfo, FileControl = FakeDisk.new()

test "the demo shows the stripes, and that the driver removes them" {
  var stdout = FakeStdout.new()
  code = with Console = edit stdout { main() }
  expect code == 0
  printed = stdout.out.utf8_lossy()
  expect printed.contains("(left): energy varies by 7.11%, and edges are up to 3.82 dots out")
  expect printed.contains("(right): energy varies by 0.05%, and edges are up to 0.21 dots out")
  expect io.read("tint.bmp").size == 54 + 1024 * 480 * 4
}

test "the demo shows that a reference level holds the exposure as the light drifts" {
  var stdout = FakeStdout.new()
  code = with Console = edit stdout { main() }
  expect code == 0
  printed = stdout.out.utf8_lossy()
  expect printed.contains("without reference_level (left): energy varies by 8.31%")
  expect printed.contains("with reference_level (right): energy varies by 0.27%")
  expect io.read("drift.bmp").size == 54 + 1024 * 480 * 4
}
