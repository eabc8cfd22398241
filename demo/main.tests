import fake_net
import system { FakeStdout }

test "the courier hears every order, though each was asked for from an earlier address"
    with fake_net {
  var stdout = FakeStdout.new()
  with Console = edit stdout { _ = main() }
  heard = stdout.out.utf8_lossy().lines().filter(line => line.starts_with("courier: heard"))
  expect heard
    == [`courier: heard "order 1"`, `courier: heard "order 2"`, `courier: heard "order 3"`]
}

test "a courier who asks for orders and reads none doesn't stop the dispatcher" with fake_net {
  var stdout = FakeStdout.new(), server = Server(2, [7; 16])
  (idle, busy) = (server.open(Clock.monotonic()).key, server.open(Clock.monotonic()).key)
  socket = net.listen_udp(loopback, 0)
  dispatcher = address_of(socket)
  with Console = edit stdout {
    _ = tasks.all(
      () => dispatch(edit server, socket),
      () => {
        ask_without_reading(idle, dispatcher, 65)
        ride(busy, dispatcher)
        tasks.cancel_siblings()
      },
    )
  }

  heard = stdout.out.utf8_lossy().lines().filter(line => line.starts_with("courier: heard"))
  expect heard
    == [`courier: heard "order 65"`, `courier: heard "order 66"`, `courier: heard "order 67"`]
}

fn ask_without_reading(key: Key, dispatcher: Endpoint, times: Int) {
  socket = net.listen_udp(loopback, 0)
  var phone = Client(key, new_nonce(), address_of(socket))
  for _ in 0..times {
    phone.send("ready for an order")
    while not phone.status().is_all_read { run_phone(edit phone, socket, dispatcher) }
  }
}
