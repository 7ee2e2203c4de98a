import system { FakeLog, FakeStdout }

test "the demo plays its performance and its lesson, and ends every note" {
  var stdout = FakeStdout.new()
  code = with Console = edit stdout, Log = FakeLog.new() { main() }
  expect code == 0

  printed = stdout.out.utf8_lossy()
  expect printed.lines().filter_map(line => line.strip_prefix("  -> ")) == [
    "start C4 at velocity 100",
    "bend C4 by 15 cents",
    "end C4 (released)",
    "start D4 at velocity 100",
    "start F4 at velocity 100",
    "start A4 at velocity 100",
    "end F4 (yielded)",
    "start C5 at velocity 100",
    "end D4 (released)",
    "end A4 (released)",
    "end C5 (released)",
    // The lesson begins here.
    "start C3 at velocity 60",
    "start E4 at velocity 80",
    "end E4 (restruck)",
    "start E4 at velocity 100",
    "start D4 at velocity 80",
    "end D4 (restruck)",
    "end E4 (released)",
    "start D4 at velocity 100",
    "end D4 (released)",
    "end C3 (released)",
  ]

  // D is guided while the pupil still presses E, and is then matched.
  expect printed.contains("|?????????|ooooooooo|")
  expect printed.contains("\n  |         |*********|         |")
}
