import system { FakeLog, FakeStdout }

test "the demo draws both regions, and the dark patches" {
  var stdout = FakeStdout.new()
  code = with Console = edit stdout, Log = FakeLog.new() { main() }
  picture = stdout.out.utf8_lossy()
  expect code == 0 and picture.starts_with("<svg") and picture.count("<polygon") == 2
  expect picture.count("<path") > 1
}

test "the lamp shines through the hall's door, and not through its wall" {
  view = flat().view_from(lamp)
  expect view.contains(Point { x: 110, y: 34 }) and not view.contains(Point { x: 80, y: 60 })
}
