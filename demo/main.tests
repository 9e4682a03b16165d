import system { FakeDisk, FakeLog, FakeStdout }

with Fs, Disk, FileInfo, FileControl = FakeDisk.new()

test "the three laps with an incident rank first, and the picture is saved" {
  set_time_limit(120s)
  var stdout = FakeStdout.new()
  code = with Console = edit stdout, Log = FakeLog.new() { main() }
  expect code == 0
  printed = stdout.out.utf8_lossy()
  first_three = printed.lines().first_items(3).map(line => line[..8]).sorted()
  expect first_three == ["lap 0217", "lap 0640", "lap 0888"]
  expect io.read("laps.png")[1..4] == "PNG".bytes
}
