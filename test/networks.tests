// Two networks may give a phone the same address, so it can't tell them apart by that.
import addr { Endpoint }

import roam { Path }

import ../transport/helpers { cellular, depot, store, unspecified }
import ./rig { Datagram, Rig, sent_to }

const wireless = Endpoint { address: :v4(0xc0a8_0105), port: 4000 }

fn round_trip_of(path: Path?) -> Duration? { path?.timing?.round_trip }

test "a fast network doesn't start from a slow one's estimate, though it gives the same address" {
  local = each(wireless, unspecified)
  var rig = Rig()
  var phone = rig.start_app(local)
  phone.public = depot
  rig.settle(edit phone, 600ms)
  phone.client.send("leaving the depot")
  _ = rig.carry_up(edit phone)
  reply = rig.from_server()

  // The server may or may not see a change of address.
  phone.move_to(local, each(store, depot))
  moved = phone.client.status()
  expect (try moved.candidate).timing is none and round_trip_of(moved.previous) == 600ms

  // The old network's reply turns up before the new path is validated, and again after.
  if each(false, true) {
    rig.elapsed += 600ms
    expect rig.to_phone(edit phone, reply) == [:unvalidated]
      and phone.client.status().candidate == moved.candidate
  }

  rig.settle(edit phone, 8ms)
  validated = phone.client.status()
  expect round_trip_of(validated.active) == 8ms and validated.previous == moved.previous
  rig.elapsed += 600ms
  expect rig.to_phone(edit phone, reply) == [:late] and phone.client.status() == validated
}

test "a straggler at the same address doesn't pass for an answer, and isn't timed" {
  var rig = Rig()
  var phone = rig.start_app(wireless)
  phone.public = depot
  rig.settle(edit phone, 8ms)

  // The server writes to both networks, and the old one is faster.
  phone.move_to(wireless, store)
  _ = rig.carry_up(edit phone)
  rig.send("order 7")
  straggler = sent_to(depot, rig.from_server())
  rig.elapsed += 304ms
  expect rig.to_phone(edit phone, straggler) == [:straggler]
  expect (try phone.client.status().candidate).timing is none

  phone.client.send("picked up 7")
  rig.elapsed += 500ms
  rig.settle(edit phone, 600ms)
  expect round_trip_of(phone.client.status().active) == 600ms
  expect rig.status().active?.address == store
  expect phone.read == ["order 7"] and rig.read == ["picked up 7"]
}

test "back in the store, only the server starts from the store's estimate" {
  var rig = Rig()
  var phone = rig.start_app(wireless)
  phone.public = store
  rig.settle(edit phone, 8ms)
  phone.move_to(cellular)
  rig.settle(edit phone, 90ms)
  expect round_trip_of(phone.client.status().active) == 90ms

  phone.move_to(wireless, store)
  expect (try phone.client.status().candidate).timing is none
  expect rig.carry_up(edit phone) == [:unvalidated]
  expect round_trip_of(rig.status().candidate) == 8ms
}

// A network's delay never varies, so any other value in an estimate has come from elsewhere.
table Network    | round_trip: Duration | local: Endpoint | public: Endpoint {
  store_wireless | 8ms                  | wireless        | store
  store_annex    | 200ms                | wireless        | store
  depot_wireless | 600ms                | wireless        | depot
  mobile         | 90ms                 | cellular        | cellular
}

// `hold` keeps what's due at one end, which can then arrive at any time after the next move.
type Step =
  | move(Network)
  | report
  | order
  | trip
  | hold_from_phone
  | hold_from_server
  | reach_server(which: u8)
  | reach_phone(which: u8)
  | wait(ms: u16)

test "each of the phone's estimates is its own network's" (steps: List<Step>) {
  var rig = Rig(), network = Network.depot_wireless, previous: Network? = none
  var phone = rig.start_app(network.local)
  phone.public = network.public
  var held_up = List<Datagram>(), held_down = List<Datagram>()
  var stragglers_up = List<Datagram>(), stragglers_down = List<Datagram>()
  for step in [Step.trip] + steps + [Step.wait(8000), Step.trip] {
    match step {
      :move(next) => {
        if phone.client.status().active is not none { previous = network }
        network = next
        phone.move_to(next.local, next.public)
        stragglers_up += replace(edit held_up, [])
        stragglers_down += replace(edit held_down, [])
      }
      :report => phone.client.send("fix") catch _ {}
      :order => rig.send("order") catch _ {}
      :trip => _ = rig.trip(edit phone, network.round_trip)
      :hold_from_phone => held_up += rig.from_phone(edit phone)
      :hold_from_server => for datagram in rig.from_server() {
        // The server goes on writing to a network that the phone has left.
        if datagram.address == network.public {
          held_down.push(datagram)
        } else {
          stragglers_down.push(datagram)
        }
      }
      :reach_server(which) => if not stragglers_up.is_empty() {
        _ = rig.to_server([stragglers_up[which % stragglers_up.size]])
      }
      :reach_phone(which) => if not stragglers_down.is_empty() {
        _ = rig.to_phone(edit phone, [stragglers_down[which % stragglers_down.size]])
      }
      :wait(ms) => rig.elapsed += Int(ms) * 1ms
    }

    status = phone.client.status()
    expect status.candidate?.timing is none
    expect round_trip_of(status.active) is none
      or round_trip_of(status.active) == network.round_trip
    expect round_trip_of(status.previous) is none
      or round_trip_of(status.previous) == previous?.round_trip
  }
}
