// What a closed session owes. It only answers two addresses: the one that was validated last, and
// whichever other one the newest packet came from. They're kept apart so that someone who races
// copies of the phone's packets can't take the phone's answer.
//
// Each debt is paid with one datagram, and whatever credit is left over is lost.
import addr { Endpoint }

import ./migration { Paths, amplification_limit }
import ./path { Path }
import ./wire { Counter, DatagramSize, empty_packet_size, max_datagram_size }

pub data Debt {
  path: Path,
  earned: Int = 0,    // How many bytes the address has paid for.
  granted: Size = 0,  // The size of the close's own notice, which needn't be paid for.
}

pub fn Debt.covers(self, size: Size) -> Bool { @earned >= size - @granted }

pub type Debts { pub readonly to_validated: Debt? = none, pub readonly to_other: Debt? = none }
  claim is_payable(@to_validated) and is_payable(@to_other)

pub fn Debts.new() -> Debts { Debts {} }

// Owes the close's own notice to the validated address.
pub fn Debts.grant(edit self, path: Path, notice_size: Size) {
  proved require notice_size >= empty_packet_size

  @to_validated = Debt { path, granted: notice_size }
}

// Takes note of an authentic packet of this many bytes. At the address that was validated last it
// earns credit if it's the newest from there, and elsewhere only if it's the newest of all.
pub fn Debts.hear(
  edit self,
  source: Endpoint,
  size: DatagramSize,
  number: Counter,
  newest_from_validated: Int,
  edit paths: Paths,
) {
  proved require size >= empty_packet_size and paths.active is none and paths.candidate is none
  proved require -1 <= newest_from_validated <= paths.newest and @fit(paths, newest_from_validated)

  spec is_validated = source == (old paths).last_validated()
  spec earns = number > if is_validated { newest_from_validated } else { (old paths).newest }
  claim @fit(paths, if is_validated and earns { number } else { newest_from_validated })
  claim paths.newest == max((old paths).newest, number)
  claim paths.active is none and paths.candidate is none and paths.previous == (old paths).previous
  claim earns or identical(self, old self)
  claim if earns {
    @credit_of(source) == (old self).credit_of(source) + 3 * size
  }

  claim is_validated or @to_validated == old @to_validated
  claim if number <= (old paths).newest {
    @to_other == old @to_other
  } else {
    @to_other?.path.address == if is_validated { none } else { source }
  }

  is_newest = number > paths.newest
  paths.note_number(number)
  if paths.previous is some(path) and path.address == source {
    if number <= newest_from_validated { return }
    debt = @to_validated else Debt { path }
    @to_validated = debt.with_payment(size)
    if not is_newest { return }
    @to_other = none

    // After the close's own notice, coming back here uses up a visit's id, as it does anywhere.
    if debt.granted == 0 { _ = paths.begin_visit(source) }
  } else if is_newest {
    if @to_other is some(debt) and debt.path.address == source {
      @to_other = debt.with_payment(size)
    } else {
      @to_other = Debt { path: paths.begin_visit(source) }.with_payment(size)
    }
  }
}

inline fn Debt.with_payment(self, size: DatagramSize) -> Debt {
  Debt { ..self, earned: @earned + amplification_limit * size }
}

// Removes the next debt to pay, and returns it.
pub fn Debts.take_next(edit self) -> Debt? { @to_validated.take() else @to_other.take() }

pub fn Debts.is_empty(self) -> Bool { @to_validated is none and @to_other is none }

// Says that there has been no newest packet for too long. What the validated address has earned
// stays, since an overtaken packet may have paid for it since then.
pub fn Debts.lapse(edit self) {
  @to_other = none
  debt = @to_validated else return
  @to_validated = if debt.earned > 0 { Debt { ..debt, granted: 0 } } else { none }
}

pub fn Debts.give_up_validated(edit self) { @to_validated = none }

// How many more bytes may be sent to an address.
pub spec fn Debts.credit_of(self, address: Endpoint) -> Int {
  credit_in(@to_validated, address) + credit_in(@to_other, address)
}

// Whether each debt is to the right address, and has no more credit than the packets so far can
// have earned, so that it can't overflow.
pub spec fn Debts.fit(self, paths: Paths, newest_from_validated: Int) -> Bool {
  most_per_packet = amplification_limit * max_datagram_size
  (if @to_validated is some(Debt { path, earned, .. }) {
    path.address == paths.last_validated()
      and earned <= most_per_packet * (newest_from_validated + 1)
  })
    and if @to_other is some(Debt { path, earned, .. }) {
      path.address != paths.last_validated() and earned <= most_per_packet * (paths.newest + 1)
    }
}

// A debt always covers at least a request for padding.
spec fn is_payable(debt: Debt?) -> Bool {
  if debt is some(Debt { earned, granted, .. }) {
    earned >= empty_packet_size or (earned == 0 and granted >= empty_packet_size)
  }
}

spec fn credit_in(debt: Debt?, address: Endpoint) -> Int {
  if debt is some(Debt { path, earned, granted }) and path.address == address {
    earned + granted
  } else {
    0
  }
}
