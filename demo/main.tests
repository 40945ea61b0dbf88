import system { FakeLog, FakeStdout }

test "both phones end up with the butter, and without the rest of the grocer's list" {
  var stdout = FakeStdout.new()
  code = with Console = edit stdout, Log = FakeLog.new() { main() }
  expect code == 0
  expect stdout.out.utf8_lossy().lines().last_items(2)
    == ["  Ann: rye (baker), butter (grocer/dairy)", "  Bo:  rye (baker), butter (grocer/dairy)"]
}
