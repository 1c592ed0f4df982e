import system { FakeEnv, FakeLog, FakeStdout }

test "the demo repairs a search, runs it and offers checkboxes and links" {
  var stdout = FakeStdout.new()
  env = FakeEnv { arguments: ["status:open", "(crash", "OR", "size:>15"] }
  code = with Console = edit stdout, Log = FakeLog.new(), Env = env { main() }
  expect code == 0
  expect stdout.out.utf8_lossy() == """
    Colors:
      field    status:
      value    open
      bracket  (
      word     crash
      operator OR
      field    size:
      value    >15
    Repairs:
      at 12, closed a bracket that was left open: (
    Results:
      Draft: dark mode for mail
      Crash on an empty search
    Status:
      [x] open -> (crash OR size:>15
      [ ] closed -> status:open,closed (crash OR size:>15
    Links:
      remove status:open -> (crash OR size:>15
      remove size:>15 -> status:open (crash
      add label:bug -> status:open (crash OR size:>15) label:bug

    """
}

fn printed(text: Str) -> Text {
  var stdout = FakeStdout.new()
  env = FakeEnv { arguments: [text] }
  code = with Console = edit stdout, Log = FakeLog.new(), Env = env { main() }
  expect code == 0
  stdout.out.utf8_lossy()
}

test "with both statuses ticked, the demo finds issues with either" {
  expect printed("status:open,closed -label:bug").contains("""
    Results:
      Draft: dark mode for mail
      Add a dark mode
    Status:
      [x] open -> status:closed -label:bug
      [x] closed -> status:open -label:bug
    """)
}

test "a checkbox is still shown if the search is too deep to tick it" {
  expect printed("(".repeat(33) + "a").contains("  [ ] open -> (nested too deeply)\n")
}
