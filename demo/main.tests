import system { FakeDisk, FakeEnv, FakeLog, FakeStdout }

with Fs, Disk, FileInfo, FileControl = FakeDisk.new(), Env = FakeEnv.new(), Log = FakeLog.new()

test "the thief is seen as the flashlight crosses him, and once the door has swung past him" {
  var stdout = FakeStdout.new()
  code = with Console = edit stdout { main() }
  expect code == 0
  printed = stdout.out.utf8_lossy()
  expect printed.lines().map(line => line.ends_with("seen"))
    == [false, false, true, false, true, true]
  expect printed.count("2 of 4 lamps redrawn") == 5
  for frame, name in ["nobody", "nobody", "the guard", "nobody", "the torch", "the torch"] {
    expect printed.lines()[frame].contains("lit by {name},")
  }

  picture = io.read("frames/frame-5.bmp")
  expect picture.starts_with("BM") and picture.size == 54 + 4 * 640 * 360
}
