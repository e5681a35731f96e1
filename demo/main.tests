import system { FakeLog, FakeStdout }

test "every order gets through, and the frame isn't overtaken once it's due" {
  var stdout = FakeStdout.new()
  code = with Console = edit stdout, Log = FakeLog.new() { main() }
  expect code == 0
  expect stdout.out.utf8_lossy() == """
    hour 0: released hinge
    hour 0: released shelf
    hour 0: released gate
            frame waits for 180 minutes of room at weld
            rail waits for 60 minutes of room at saw
            sign waits for 60 minutes of room at weld
            stairs waits for 180 minutes of room at weld
    hour 2: finished hinge
    hour 2: frame is due, and reserves room
            frame waits for 60 minutes of room at weld
            rail gives way to frame at saw
            sign gives way to frame at weld
            stairs waits for 60 minutes of room at saw
    hour 3: finished shelf
    hour 3: released frame early, since saw is idle
    hour 7: finished gate
    hour 7: released rail
    hour 13: finished frame
    hour 13: released sign
    hour 13: released stairs early, since saw is idle
    hour 18: finished rail
    hour 20: finished sign
    hour 22: finished stairs

    """
}
