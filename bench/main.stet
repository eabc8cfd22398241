// Times the server alone. In each round, every phone sends it one position, in a random order.
import addr { Endpoint }
import random

import roam { Client, Server, max_datagram_size, max_message_size }

const sessions = 50_000
const rounds = 20

data Datagram { phone: Int, address: Endpoint, bytes: List<u8> }

// Returns how long the server took to receive the datagrams, read them and write its replies.
fn exchange(
  edit server: Server,
  edit phones: [Client],
  order: [Int],
  now: MonotonicTime,
) -> Duration {
  var out = [u8(0); max_datagram_size], message = [u8(0); max_message_size], up = List<Datagram>()
  for phone in order {
    while phones[phone].poll(now, edit out) is some(outgoing) {
      up.push(Datagram { phone, address: outgoing.address, bytes: copy out[..outgoing.size] })
    }
  }

  var down = List<(roam.Outgoing, Int)>(), replies = List<u8>()
  start = Clock.monotonic()
  for datagram in up {
    arrival = server.receive(datagram.address, datagram.bytes, now)
    while server.read(arrival.session, edit message) is not none {}
    while server.poll(now, edit out) is some(outgoing) {
      down.push((outgoing, replies.size))
      replies.extend(out[..outgoing.size])
    }
  }

  elapsed = Clock.monotonic() - start
  for (outgoing, at) in down {
    :v4(phone) = outgoing.address.address else panic("every phone has an IPv4 address")
    _ = phones[phone].receive(outgoing.address, replies[at..at + outgoing.size], now)
  }

  elapsed
}

fn address_of(phone: Int, port: Int) -> Endpoint {
  Endpoint { address: :v4(u32(phone)), port: u16(port) }
}

fn main() {
  var server = Server(sessions, [1; 16]), rng = random.new(1), now = Clock.monotonic()
  var phones =
    List.filled_by(sessions, phone => Client(server.open(now).key, [1; 8], address_of(phone, 0)))
  var order = List.filled_by(sessions, phone => phone), moving = 0s, steady = 0s
  for round in 1..=rounds {
    now = now + 1s
    rng.shuffle(edit order)
    for index, edit phone in phones { phone.move_to(address_of(index, round)) }
    for _ in 0..2 {
      moving = moving + exchange(edit server, edit phones, order, now)
    }

    for edit phone in phones { phone.send([u8(7); 40]) }
    steady = steady + exchange(edit server, edit phones, order, now)
  }

  Console.print("With {sessions.with_commas()} sessions, the server takes:")
  Console.print(
    "{steady.micros() * 1000 / (sessions * rounds)} ns to read and acknowledge a message"
  )
  Console.print(
    "{moving.micros() * 1000 / (sessions * rounds)} ns to challenge and validate a move"
  )
}
