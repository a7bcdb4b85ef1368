import system { FakeDisk, FakeLog, FakeStdout }

with Fs, Disk, FileInfo, FileControl = FakeDisk.new()

test "the demo reports where rivals touch, and saves its picture" {
  set_time_limit(120s)

  var stdout = FakeStdout.new()
  code = with Console = edit stdout, Log = FakeLog.new() { main() }
  expect code == 0
  expect stdout.out.starts_with("fish 9 and fish 12 share ")

  file = io.read("fish.bmp")
  expect file.starts_with("BM") and file.size == 54 + 4 * width * height
  expect file.le32(2) == u32(file.size)
}
