// A simulated courier, and the networks that the phone joins.
import addr { Endpoint }

import roam

import ./audit { Conversation }

pub table Network | min_delay: Duration | jitter: Duration {
  store           | 5ms                 | 10ms
  cellular        | 60ms                | 80ms
}

// A stay at one address. The server sees the port that a NAT chose, and the phone doesn't.
pub data Visit {
  number: Int,
  network: Network,
  nat_port: u16 = 1,
  has_heard: Bool = false,  // Something from the server has reached the phone here.
}

pub unique data Courier {
  index: Int,
  session: roam.SessionId,
  phone: roam.Client,
  visit: Visit,
  lingering: Visit? = none,  // The phone can still receive on the network that it has left.
  dark_until: MonotonicTime = MonotonicTime.distant_past(),
  alarm: MonotonicTime? = none,
  latest_visit_heard: Int = 0,  // The latest visit that the server has accepted a datagram from.
  up: Conversation,
  down: Conversation,
}

pub fn Courier.new(index: Int, ticket: roam.Ticket, nonce: roam.Nonce) -> Courier {
  Courier {
    index,
    session: ticket.session,
    phone: roam.Client(ticket.key, nonce, local_address(index, :store)),
    visit: Visit { number: 0, network: :store },
    up: Conversation { seed: 2 * index, is_bulky: false },
    down: Conversation { seed: 2 * index + 1, is_bulky: true },
  }
}

// Rides out of the store, or back into it. Each network gives the same address as last time.
pub fn Courier.change_network(edit self, keeps_old_link: Bool) {
  @lingering = if keeps_old_link { @visit } else { none }
  network: Network = if @visit.network == :store { :cellular } else { :store }
  @visit = Visit { number: @visit.number + 1, network }
  @phone.move_to(local_address(@index, network))
}

pub fn Courier.change_nat_port(edit self, nat_port: u16) {
  @visit = Visit { number: @visit.number + 1, network: @visit.network, nat_port }
}

pub fn Courier.public_address(self, visit: Visit) -> Endpoint {
  match visit.network {
    :store => Endpoint { address: :v4(u32(@index)), port: visit.nat_port }
    :cellular => Endpoint { address: :v6(0x2001_0db8 << 32, u64(@index)), port: visit.nat_port }
  }
}

pub fn Courier.is_all_read(self) -> Bool { @up.read == @up.sent and @down.read == @down.sent }

// Returns a bystander's address, which an attacker puts on copies of this courier's datagrams.
pub fn Courier.victim_address(self) -> Endpoint { Endpoint { address: :v4(u32(@index)), port: 0 } }

// Every second phone has the same address on both networks.
pub fn local_address(courier: Int, network: Network) -> Endpoint {
  host = if courier % 2 == 0 { Int(network) } else { 0 }
  Endpoint { address: :v4(0x0a00_0001 + u32(host)), port: 5000 }
}

pub fn network_of(public: Endpoint) -> Network {
  if public.address is :v4(_) { :store } else { :cellular }
}
