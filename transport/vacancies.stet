// The slots that an open can take, first in and first out. So those that have never been used go
// first, and then the one whose session has been closed for longest.
import ./label_table { Slot }

// The ring has room for every slot, and never grows.
pub type Vacancies {
  ring: List<Slot>,
  start: Size = 0,
  size: Size,
  pub readonly slots: ProofOnly<List<Slot>>,  // The queue, from its front.
}
  claim @start < @ring.size, @size <= @ring.size, @slots.size == @size
  claim every i in 0..@size { @ring.get(wrapped(@start + i, @ring.size)) == @slots[i] }

pub spec fn Vacancies.capacity(self) -> Int { @ring.size }

pub fn Vacancies.new(capacity: Size) -> Vacancies {
  require 0 < capacity <= 1 << 28
  claim result.capacity() == capacity and result.slots.size == capacity
  claim every i, slot in result.slots { slot == i }

  ring: List<Slot> = List.filled_by(capacity, slot => u32(slot))
  Vacancies { size: capacity, slots: proof_only(ring), ring }
}

pub fn Vacancies.take_first(edit self) -> Slot? {
  claim @capacity() == (old self).capacity() and result == (old @slots).first()
  claim if result is none { identical(self, old self) } else { @slots == (old @slots)[1..] }

  if @size == 0 { return none }
  slot = @ring[@start]
  @start = wrapped(@start + 1, @ring.size)
  @size -= 1
  @slots = proof_only(@slots[1..])
  slot
}

pub fn Vacancies.add(edit self, slot: Slot) {
  proved require @slots.size < @capacity()
  claim @capacity() == (old self).capacity() and @slots == old @slots + [slot]

  @ring[wrapped(@start + @size, @ring.size)] = slot
  @size += 1
  @slots = proof_only(@slots + [slot])
}

fn wrapped(index: Int, size: Size) -> Int {
  if index < size { index } else { index - size }
}
