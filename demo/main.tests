import system { FakeLog, FakeStdout }

test "the laptop ends up with the phone's changes, and with all that the phone couldn't see" {
  var stdout = FakeStdout.new()
  code = with Console = edit stdout, Log = FakeLog.new() { main() }
  expect code == 0

  printed = stdout.out.utf8_lossy()
  expect printed.contains(
    `Phone:  {"name":"Cabin","tasks":[{"details":{"due":"Monday"},"id":1,"owner":"Cy"}]}`
  )
  expect printed.contains(`"due":"Monday","id":1,"owners":["Cy","Bo"],"priority":"high"`)
}
