import system { FakeEnv, FakeLog, FakeStdout }

test "each argument is searched, and a matching alias is shown beside the name" {
  var stdout = FakeStdout.new()
  environment = FakeEnv { arguments: ["ejet", "αθην", "zzz"] }
  code = with Console = edit stdout, Env = environment, Log = FakeLog.new() { main() }
  expect code == 0
  expect stdout.out.utf8_lossy().lines() == [
    "> ejet",
    "  airline      [e]asy[Jet]",
    "> αθην",
    "  destination  Athens ([Αθήν]α)",
    "> zzz",
    "  nothing found",
  ]
}
