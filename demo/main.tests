import fake_net
import system { FakeStdout }

test "the courier hears every order, though each was asked for from an earlier address"
    with fake_net {
  var stdout = FakeStdout.new()
  with Console = edit stdout { _ = main() }
  heard = stdout.out.utf8_lossy().lines().filter(line => line.starts_with("courier: heard"))
  expect heard
    == [`courier: heard "order 1"`, `courier: heard "order 2"`, `courier: heard "order 3"`]
}
