import system { FakeDisk, FakeLog, FakeStdout }

with Fs, Disk, FileInfo, FileControl = FakeDisk.new()

test "the three laps with an incident rank first, and are drawn and described" {
  set_time_limit(120s)
  var stdout = FakeStdout.new()
  code = with Console = edit stdout, Log = FakeLog.new() { main() }
  expect code == 0
  printed = stdout.out.utf8_lossy()
  first_three = printed.lines().first_items(3).map(line => line[..8]).sorted()
  expect first_three == ["lap 0217", "lap 0640", "lap 0888"]
  expect io.read("laps.png")[1..4] == "PNG".bytes
  expect printed.contains("path:\nlap 0217\n  above from 2157 to 2300 m, by 142.6 bar at 2235 m\n")
  expect printed.contains("lap 0640\n  below from 234 to 424 m, by 75.4 bar at 295 m\n")
  expect printed.contains("lap 0888\n  above from 1139 to 1452 m, by 14.5 bar at 1220 m\n")
}
