// An app that restarts may make a second Client with the key that it saved.
import roam { Client }

import ../transport/helpers { at, cellular, network, store }
import ./rig { Datagram, Phone, Rig, damaged_copies }

// Ravi's first Client has sent a message, which the server has read, and has then stopped.
fn rig_after_a_pickup() -> Rig {
  var rig = Rig()
  var first = rig.start_app(store)
  first.client.send("picked up 7")
  rig.settle(edit first)
  expect rig.read == ["picked up 7"] and first.client.status().is_all_read
  rig
}

// Runs a Client that isn't the session's own for one round trip, and returns how many datagrams it
// sent. It's given everything that the server has ever written.
fn run_outsider(edit rig: Rig, edit outsider: Phone) -> Int {
  before = (rig.status(), rig.server.deadline())
  up = rig.from_phone(edit outsider)
  rig.elapsed += 45ms
  expect rig.to_server(up).is_empty() and (rig.status(), rig.server.deadline()) == before

  rig.elapsed += 45ms
  expect rig.to_phone(edit outsider, rig.written).is_empty() and outsider.read.is_empty()
  status = outsider.client.status()
  expect status.active is none and status.last_heard is none and not status.is_all_read
  up.size
}

test "a restarted app is refused, and isn't told that its message was read" {
  var rig = rig_after_a_pickup(), sent = 0
  restart = rig.elapsed
  var second = rig.start_app(each(store, cellular))

  // The longer one's second cell looks like a whole message.
  second.client.send(each(copy "delivered 7".bytes, concat([
    "a".repeat(62),
    [u8(11), 0],
    "delivered 9",
  ])))
  while rig.elapsed < restart + 10m {
    sent += run_outsider(edit rig, edit second)
    expect rig.from_server().is_empty()
  }

  expect sent > 70 and rig.read == ["picked up 7"]
  expect rig.server.silent_since(at(restart)) == [rig.ticket.session]

  rig.ticket = rig.server.open(at(rig.elapsed))
  var third = rig.start_app(second.local)
  third.client.send("delivered 7")
  rig.settle(edit third)
  expect rig.read == ["picked up 7", "delivered 7"] and third.client.status().is_all_read
}

test "the first Client carries on while a second one keeps trying" {
  var rig = Rig(), sent = 0
  var first = rig.start_app(store), second = rig.start_app(store)
  rig.settle(edit first)
  second.client.send("delivered 7")
  rig.send("order 8")
  for trip in 0..40 {
    if trip == 5 {
      expect first.read == ["order 8"]
      first.move_to(cellular)
      first.client.send("delivered 8")
    }

    // A move makes it ping at once, so it has a datagram between each two of the first's.
    second.move_to(store)
    sent += run_outsider(edit rig, edit second)
    _ = rig.trip(edit first)
  }

  expect sent == 40 and first.read == ["order 8"] and rig.read == ["delivered 8"]
  expect first.client.status().active?.address == cellular
  expect rig.status().active?.address == cellular
}

test "a session belongs to the Client that's accepted first, whichever wrote first" {
  var rig = Rig()
  var a = rig.start_app(store), b = rig.start_app(store)
  held = rig.from_phone(edit a)
  if each(false, true) {
    for bytes in damaged_copies(held[0].bytes) {
      expect rig.to_server([Datagram { ..held[0], bytes }]).is_empty()
    }
  }

  b.client.send("picked up 7")
  expect rig.to_server(rig.from_phone(edit b)) == [:unvalidated]
  expect rig.to_server(held).is_empty()
  rig.settle(edit b)
  expect b.client.status().active?.address == store and rig.status().active?.address == store
  expect rig.read == ["picked up 7"]
}

test "a Client is told from one whose nonce differs in any bit" {
  var rig = Rig(), nonce = [u8(0); 8]
  var first = Phone { client: Client(rig.ticket.key, nonce, store), local: store, public: store }
  rig.settle(edit first)

  bit = each(0..64)
  nonce[bit / 8] ^= u8(1) << (bit % 8)
  var second = Phone { client: Client(rig.ticket.key, nonce, store), local: store, public: store }
  second.client.send("delivered 7")
  expect run_outsider(edit rig, edit second) == 1
}

// A number picks one of the Clients so far, or one of the datagrams, which can arrive many times.
type Step =
  | start_app(is_in_store: Bool)
  | report(who: u8, size: u8)
  | order(size: u8)
  | move(who: u8, is_to_store: Bool)
  | phone_writes(who: u8)
  | server_writes
  | reach_server(which: u8)
  | reach_phone(who: u8, which: u8)
  | trip(who: u8)
  | wait(seconds: u8)

unique type App { phone: Phone, sent: List<Text> = [] }

// Any number of Clients with one key. It knows only what their apps and the server's app can see.
unique type Crowd {
  rig: Rig,
  apps: List<App> = [],
  orders: List<Text> = [],
  up: List<(Int, Datagram)> = [],  // Every datagram that a Client has written, and who wrote it.
  owner: Int? = none,
}

fn Crowd.take_step(edit self, step: Step) {
  match step {
    :start_app(is_in_store) => @apps.push(App { phone: @rig.start_app(network(is_in_store)) })
    :report(who, size) => {
      edit app = @apps[who % @apps.size]
      message = "{who} reports {app.sent.size}".pad_end(size, '.')
      app.phone.client.send(message) catch roam.SendError.full { return }
      app.sent.push(message)
    }
    :order(size) => {
      message = "order {@orders.size}".pad_end(size, '.')
      @rig.send(message) catch roam.SendError.full { return }
      @orders.push(message)
    }
    :move(who, is_to_store) => @apps[who % @apps.size].phone.move_to(network(is_to_store))
    :phone_writes(who) => @write(who % @apps.size)
    :server_writes => _ = @rig.from_server()
    :reach_server(which) => if not @up.is_empty() { @reach_server(which % @up.size) }
    :reach_phone(who, which) => if not @rig.written.is_empty() {
      @reach_phone(who % @apps.size, [@rig.written[which % @rig.written.size]])
    }
    :trip(who) => @trip(who % @apps.size)
    :wait(seconds) => @rig.elapsed += Int(seconds) * 1s
  }
}

fn Crowd.write(edit self, who: Int) {
  for datagram in @rig.from_phone(edit @apps[who].phone) { @up.push((who, datagram)) }
}

fn Crowd.reach_server(edit self, which: Int) {
  (who, datagram) = @up[which]
  before = (@rig.status(), @rig.server.deadline())
  if @rig.to_server([datagram]).is_empty() {
    expect (@rig.status(), @rig.server.deadline()) == before
  } else if @owner is none {
    @owner = who
  } else {
    expect @owner == who
  }
}

fn Crowd.reach_phone(edit self, who: Int, datagrams: [Datagram]) {
  accepted = @rig.to_phone(edit @apps[who].phone, datagrams).size
  expect accepted == if @owner == who { datagrams.size } else { 0 }
}

// Every Client hears what the server sends back.
fn Crowd.trip(edit self, who: Int) {
  first = @up.size
  @write(who)
  for which in first..@up.size { @reach_server(which) }
  down = @rig.from_server()
  for listener in 0..@apps.size { @reach_phone(listener, down) }
}

// What has been read is what was sent, and nobody is told that more has been read than that.
fn Crowd.expect_truth(self) {
  for who, App { phone, sent } in @apps {
    (delivered, orders) = if @owner == who { (@rig.read, @orders) } else { ([], []) }
    expect delivered == sent.first_items(delivered.size)
    expect phone.read == orders.first_items(phone.read.size)
    expect delivered == sent or not phone.client.status().is_all_read
    expect phone.read == orders or not @rig.status().is_all_read
  }
}

test "a session's messages are one Client's, however many have its key" (steps: List<Step>) {
  var crowd = Crowd { rig: Rig() }
  for step in [Step.start_app(true), Step.start_app(true)] + steps {
    crowd.take_step(step)
    crowd.expect_truth()
  }

  // The network clears, and the others go on trying.
  for _ in 0..6 {
    crowd.rig.elapsed += 15s
    for who in 0..crowd.apps.size { crowd.trip(who) }
    crowd.expect_truth()
  }

  owner = crowd.apps[try crowd.owner]
  expect crowd.rig.read == owner.sent and owner.phone.read == crowd.orders
}
