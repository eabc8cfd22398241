// Two networks may give a phone the same address, so it can't tell them apart by that.
import addr { Endpoint }

import roam { Path }

import ../transport/helpers { cellular, store }
import ./rig { Rig }

const wireless = Endpoint { address: :v4(0xc0a8_0105), port: 4000 }
const unspecified = Endpoint { address: :v4(0), port: 4000 }
const depot = Endpoint { address: :v4(0xcb00_7102), port: 40_003 }

fn round_trip_of(path: Path?) -> Duration? { path?.timing?.round_trip }

test "a fast network doesn't start from a slow one's estimate, though it gives the same address" {
  local = each(wireless, unspecified)
  var rig = Rig()
  var phone = rig.start_app(local)
  phone.public = depot
  rig.settle(edit phone, 600ms)
  phone.client.send("leaving the depot")
  _ = rig.to_server(rig.from_phone(edit phone))
  reply = rig.from_server()

  // The server may or may not see a change of address.
  phone.move_to(local, each(store, depot))
  moved = phone.client.status()
  expect (try moved.candidate).timing is none and round_trip_of(moved.previous) == 600ms

  // The old network's reply turns up before the new path is validated, and again after.
  if each(false, true) {
    rig.elapsed += 600ms
    expect rig.to_phone(edit phone, reply) == [:unvalidated]
      and phone.client.status().candidate == moved.candidate
  }

  rig.settle(edit phone, 8ms)
  validated = phone.client.status()
  expect round_trip_of(validated.active) == 8ms and validated.previous == moved.previous
  rig.elapsed += 600ms
  expect rig.to_phone(edit phone, reply) == [:late] and phone.client.status() == validated
}

test "back in the store, only the server starts from the store's estimate" {
  var rig = Rig()
  var phone = rig.start_app(wireless)
  phone.public = store
  rig.settle(edit phone, 8ms)
  phone.move_to(cellular, cellular)
  rig.settle(edit phone, 90ms)
  expect round_trip_of(phone.client.status().active) == 90ms

  phone.move_to(wireless, store)
  expect (try phone.client.status().candidate).timing is none
  expect rig.to_server(rig.from_phone(edit phone)) == [:unvalidated]
  expect round_trip_of(rig.status().candidate) == 8ms
}
