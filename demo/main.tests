import system { FakeEnv, FakeLog, FakeStdout }

fn output(take arguments: List<Text>) -> Text {
  var stdout = FakeStdout.new()
  env = FakeEnv { arguments, trusts_arguments: true }
  code = with Console = edit stdout, Env = env, Log = FakeLog.new() { main() }
  expect code == 0
  stdout.out.utf8_lossy()
}

test "the demo finds the grid of cards and the avatar with its badge" {
  text = output([])
  expect text.contains("grid 367x250 (stretch, stretch) 3 columns, gaps 11 and 10")
  expect text.contains("rigid 34x36 (center, fixed)")
}

test "the picture has each frame and its boxes" {
  expect output(["svg"]).count("<rect ") == 4 * (sketch.size + 1)
}
