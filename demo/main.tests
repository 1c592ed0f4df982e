import system { FakeEnv, FakeLog, FakeStdout }

test "the demo repairs a search, runs it and offers links" {
  var stdout = FakeStdout.new()
  env = FakeEnv { arguments: ["status:open", "(crash", "OR", "size:>15"] }
  code = with Console = edit stdout, Log = FakeLog.new(), Env = env { main() }
  expect code == 0
  expect stdout.out.utf8_lossy() == """
    Colors:
      field    status:
      value    open
      bracket  (
      word     crash
      operator OR
      field    size:
      value    >15
    Repairs:
      at 12, closed a bracket that was left open: (
    Results:
      Draft: dark mode for mail
      Crash on an empty search
    Links:
      remove status:open -> (crash OR size:>15
      remove size:>15 -> status:open (crash
      add label:bug -> status:open (crash OR size:>15) label:bug

    """
}
