// A queue of a server's slots, first in and first out.
import ./label_table { Slot }

// The ring has room for every slot, and never grows.
pub type SlotQueue {
  ring: List<Slot>,
  start: Size = 0,
  size: Size,
  pub readonly slots: ProofOnly<List<Slot>>,  // The queue, from its front.
}
  claim @start < @ring.size, @size <= @ring.size, @slots.size == @size
  claim every i in 0..@size { @ring.get(wrapped(@start + i, @ring.size)) == @slots[i] }

pub spec fn SlotQueue.capacity(self) -> Int { @ring.size }

pub fn SlotQueue.empty(capacity: Size) -> SlotQueue {
  require 0 < capacity < 1 << 32
  claim result.capacity() == capacity and result.slots.is_empty()

  SlotQueue { ring: List.filled(capacity, 0), size: 0, slots: proof_only([]) }
}

// Returns a queue that has every slot, in order.
pub fn SlotQueue.full(capacity: Size) -> SlotQueue {
  require 0 < capacity < 1 << 32
  claim result.capacity() == capacity and result.slots.size == capacity
  claim every i, slot in result.slots { slot == i }

  ring: List<Slot> = List.filled_by(capacity, slot => u32(slot))
  SlotQueue { size: capacity, slots: proof_only(ring), ring }
}

pub fn SlotQueue.first(self) -> Slot? {
  claim result == @slots.first()

  if @size == 0 { none } else { @ring[@start] }
}

pub fn SlotQueue.take_first(edit self) -> Slot? {
  claim @capacity() == (old self).capacity() and result == (old @slots).first()
  claim if result is none { identical(self, old self) } else { @slots == (old @slots)[1..] }

  slot = try @first()
  @start = wrapped(@start + 1, @ring.size)
  @size -= 1
  @slots = proof_only(@slots[1..])
  slot
}

pub fn SlotQueue.add(edit self, slot: Slot) {
  proved require @slots.size < @capacity()
  claim @capacity() == (old self).capacity() and @slots == old @slots + [slot]

  @ring[wrapped(@start + @size, @ring.size)] = slot
  @size += 1
  @slots = proof_only(@slots + [slot])
}

fn wrapped(index: Int, size: Size) -> Int {
  if index < size { index } else { index - size }
}
