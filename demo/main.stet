// A courier and a dispatcher talk over real UDP, on the loopback address. The courier asks for an
// order and then changes socket, so that each answer is first sent to an address that's gone.
import addr { Endpoint }
import net { LocalPort, Socket, Udp }
import tasks

import roam { Client, Key, Nonce, Server, max_datagram_size, max_message_size }

const loopback = "127.0.0.1"

fn main() {
  var secret = [u8(0); 16]
  secret.copy_from(Random.bytes(16))
  var server = Server(capacity: 100, secret)

  // A real app would send the key to the phone when the courier signs in.
  key = server.open(Clock.monotonic()).key

  socket = net.listen_udp(loopback, 0)
  dispatcher = address_of(socket)
  _ = tasks.all(
    () => dispatch(edit server, socket),
    () => {
      ride(key, dispatcher)
      tasks.cancel_siblings()
    },
  )
}

// Only a broken socket ends the loop. Nothing that one session does may stop the others.
fn dispatch(edit server: Server, socket: Socket) fails NoAnswer {
  var out = [u8(0); max_datagram_size], message = [u8(0); max_message_size], orders = 0
  while not tasks.is_canceled() {
    while server.poll(Clock.monotonic(), edit out) is some(outgoing) {
      transmit(socket, outgoing.address, out[..outgoing.size])
    }

    (source, datagram) = wait_for_datagram(socket, server.deadline()) else continue

    // Anyone can send to this socket, so a rejected datagram mustn't end the loop.
    arrival = server.receive(source, datagram, Clock.monotonic()) catch _ { continue }
    if arrival.route == :validated { Console.print("dispatcher: validated a new path") }

    // A session that's closed partway through has nothing more to read.
    while (server.read(arrival.session, edit message) catch _ { none }) is some(size) {
      Console.print("dispatcher: heard \"{message[..size].utf8_lossy()}\"")
      server.send(arrival.session, "order {orders + 1}") catch e {
        Console.print("dispatcher: kept the order for another courier, since {e}")
        continue
      }

      orders += 1
    }
  }
}

fn ride(key: Key, dispatcher: Endpoint) {
  var socket = net.listen_udp(loopback, 0), message = [u8(0); max_message_size]
  var phone = Client(key, new_nonce(), address_of(socket))
  while phone.status().active is none { run_phone(edit phone, socket, dispatcher) }

  for network in ["cellular", "store wireless", "cellular"] {
    phone.send("ready for an order")
    flush(edit phone, socket, dispatcher)

    Console.print("courier: moving to {network}")
    socket = net.listen_udp(loopback, 0)
    phone.move_to(address_of(socket))
    loop {
      run_phone(edit phone, socket, dispatcher)
      size = phone.read(edit message) else continue
      Console.print("courier: heard \"{message[..size].utf8_lossy()}\"")
      break
    }
  }
}

// Never save one with the key. It's how the server tells a restarted app from the one before.
fn new_nonce() -> Nonce {
  var nonce = [u8(0); 8]
  nonce.copy_from(Random.bytes(8))
  nonce
}

// Sends what's due, and then waits for one datagram or for the phone's deadline.
fn run_phone(edit phone: Client, socket: Socket, dispatcher: Endpoint) {
  if tasks.is_canceled() { fail NoAnswer {} }
  flush(edit phone, socket, dispatcher)
  (_, datagram) = wait_for_datagram(socket, phone.deadline()) else return
  _ = phone.receive(address_of(socket), datagram, Clock.monotonic()) catch _ { return }
}

fn flush(edit phone: Client, socket: Socket, dispatcher: Endpoint) {
  var out = [u8(0); max_datagram_size]
  while phone.poll(Clock.monotonic(), edit out) is some(outgoing) {
    transmit(socket, dispatcher, out[..outgoing.size])
  }
}

// A datagram that can't be sent is just one more that's lost.
fn transmit(socket: Socket, to: Endpoint, datagram: [u8]) {
  _ = Udp.send(socket, net.any_host("{to.address}"), net.Port(Int(to.port)), datagram)
}

fn wait_for_datagram(socket: Socket, deadline: MonotonicTime?) -> (Endpoint, List<u8>)? {
  var datagram = List<u8>()
  wait = (deadline else MonotonicTime.distant_future()) - Clock.monotonic()
  match tasks.limit_waits(wait, () => Udp.receive(socket, edit datagram, max_datagram_size)) {
    :ok(_, sender) => (try sender.endpoint(), datagram)
    :timed_out | :canceled | :refused => none
    :closed | :malformed => fail NoAnswer {}
  }
}

fn address_of(socket: Socket) -> Endpoint {
  port = LocalPort.of_socket(socket) else panic("an open UDP socket has a port")
  Endpoint { address: :v4(0x7f00_0001), port: u16(port) }
}
