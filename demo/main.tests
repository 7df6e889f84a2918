import system { FakeEnv, FakeLog, FakeStdout }

test "each argument is searched, and a matching alias is shown beside the name" {
  var stdout = FakeStdout.new()
  environment = FakeEnv { arguments: ["ejet", "αθην", "zzz"] }
  code = with Console = edit stdout, Env = environment, Log = FakeLog.new() { main() }
  expect code == 0
  expect stdout.out.utf8_lossy().lines() == [
    "> ejet",
    "  airline      [e]asy[Jet]",
    "> αθην",
    "  destination  Athens ([Αθήν]α)",
    "> zzz",
    "  nothing found",
  ]
}

test "a slip is forgiven, and struck through" {
  var stdout = FakeStdout.new()
  environment = FakeEnv { arguments: ["frankfrut", "мюнзен"] }
  code = with Console = edit stdout, Env = environment, Log = FakeLog.new() { main() }
  expect code == 0
  expect stdout.out.utf8_lossy().lines() == [
    "> frankfrut",
    "  destination  [Frankf]u[rt] am Main, reading frankfr~u~t",
    "> мюнзен",
    "  destination  Munich ([Мюн]х[ен]), reading мюн~з~ен",
  ]
}
