import system { FakeLog, FakeStdout }

test "every order gets through, and only the stairs go early" {
  var stdout = FakeStdout.new()
  code = with Console = edit stdout, Log = FakeLog.new() { main() }
  expect code == 0
  expect stdout.out.utf8_lossy() == """
    hour 0: released hinge
    hour 0: released shelf
    hour 0: released gate
            rail waits for 60 minutes of room at saw
            sign waits for 60 minutes of room at weld
            stairs waits for 180 minutes of room at weld
    hour 2: finished hinge
    hour 2: released rail
    hour 2: released sign
    hour 3: finished shelf
    hour 5: finished sign
    hour 5: released stairs early, since saw is idle
    hour 7: finished gate
    hour 12: finished rail
    hour 15: finished stairs

    """
}
