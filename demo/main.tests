import system { FakeLog, FakeStdout }

test "each picture is saved in the oldest version that fits" {
  var stdout = FakeStdout.new()
  code = with Console = edit stdout, Log = FakeLog.new() { main() }
  expect code == 0

  output = stdout.out.utf8_lossy()
  expect output.lines().filter_map(line => line.strip_prefix("  Saved as ")) == [
    `2.0: {"width":800,"gamma":2.4,"shapes":[{"kind":"box"}]}`,
    `1.1: {"width":800,"compression":"lzw","shapes":[{"kind":"box"}]}`,
    `2.1: {"width":800,"compression":"lzw","shapes":[{"kind":"box"},{"kind":"box","opacity":0.5}]}`,
  ]

  expect output.contains("  Fits: 1.1, 2.1\n")
}
