import system { FakeDisk, FakeLog, FakeStdout }

with Fs, Disk, FileInfo, FileControl = FakeDisk.new()

test "the three laps with an incident rank first, and are drawn and described" {
  set_time_limit(120s)
  var stdout = FakeStdout.new()
  code = with Console = edit stdout, Log = FakeLog.new() { main() }
  expect code == 0
  printed = stdout.out.utf8_lossy()
  first_three = printed.lines().first_items(3).map(line => line[..8]).sorted()
  expect first_three == ["lap 0217", "lap 0640", "lap 0888"]
  expect io.read("laps.png")[1..4] == "PNG".bytes
  expect printed.contains("path:\nlap 0217\n  above from 2157 to 2300 m, by 142.6 bar at 2235 m\n")
  expect printed.contains("lap 0640\n  below from 234 to 424 m, by 75.4 bar at 295 m\n")
  expect printed.contains("lap 0888\n  above from 1139 to 1452 m, by 14.5 bar at 1220 m\n")

  // Where the last highlight is steepest, a row has just three of its pixels.
  (dark, blue) = ([u8(4), 4, 12], [u8(110), 150, 255])
  file = io.read("laps.png")
  expect [1, 2, 3].filter(pixels => file.contains(concat([dark, blue.repeat(pixels), dark]))) == [3]
}

test "among 60 laps, a sensor's offset is the most unusual, but a search finds the incidents" {
  set_time_limit(120s)
  (x, y) = (Axis { from: 0.0, to: circuit.length }, Axis { from: -6.0, to: 150.0 })
  var overlay = Overlay(View { width: 1920, height: 1080, x, y, max_gap: 5.0 })
  for id in List.filled_by(57, lap => lap) + Incident.all.map(each => each.lap) {
    (trace, offset) = (circuit.drive(id), F32(if id == 7 { 0.6 } else { 0.0 }))
    overlay.add(Lap { id, xs: trace.meters, ys: trace.bar.map(bar => bar + offset) })
  }

  expect overlay.ranking()[0].id == 7
  expect overlay.strays(Search(3.0, 2)).first_items(3).map(stray => stray.id) == [217, 640, 888]
}
