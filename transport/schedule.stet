// Says which sessions need attention, so that the server never has to look at all of them.
//
// A slot that's due waits in a queue, and one that will be due has an alarm in a binary heap. An
// alarm is never put off or canceled. It goes off early instead, and the server sets it again. That
// way most packets don't touch the heap.
import ./label_table { Slot }
import ./slot_queue { SlotQueue }

part proofs/schedule

type Alarm { time: MonotonicTime, slot: Slot }

// What the schedule holds for one slot.
type Booking { is_queued: Bool = false, heap_index: u32? = none }

// The bookings, the queue and the heap each have room for every slot, and never grow.
pub type Schedule {
  bookings: List<Booking>,
  queue: SlotQueue,
  heap: List<Alarm>,
  heap_size: Size = 0,
}
  claim @queue.capacity() == @bookings.size, @heap.size == @bookings.size, @bookings.size < 1 << 32
  // The queue has each slot that's marked, once.
  claim every slot in @waiting() { slot < @bookings.size }
  claim every slot, booking in @bookings { booking.is_queued == @waiting().has(u32.wrap(slot)) }
  claim every j in 0..@waiting().size {
    every i in 0..j { @waiting()[i] != @waiting()[j] }
  }
  claim is_linked(@heap, @heap_size, @bookings) and is_heap(@heap, @heap_size)

pub spec fn Schedule.slots(self) -> Int { @bookings.size }

pub spec fn Schedule.waiting(self) -> [Slot] { @queue.slots }

pub spec fn Schedule.is_queued(self, slot: Int) -> Bool { is_marked(@bookings, slot) }

pub spec fn Schedule.alarm(self, slot: Int) -> MonotonicTime? { alarm_in(@heap, @bookings, slot) }

// Whether first_due will find this slot at this time.
pub spec fn Schedule.is_due(self, slot: Int, now: MonotonicTime) -> Bool {
  @is_queued(slot) or (@alarm(slot) is some(time) and time <= now)
}

pub spec fn Schedule.is_ringing(self, now: MonotonicTime) -> Bool {
  any slot in 0..@slots() { @alarm(slot) is some(time) and time <= now }
}

pub fn Schedule.new(slots: Size) -> Schedule {
  require 0 < slots < 1 << 32
  claim result.slots() == slots

  Schedule {
    bookings: List.filled(slots, Booking {}),
    queue: SlotQueue.empty(slots),
    heap: List.filled(slots, Alarm { time: MonotonicTime.distant_past(), slot: 0 }),
  }
}

// Puts a slot at the back of the queue, unless it's already in it.
pub fn Schedule.wake(edit self, slot: Slot) {
  require slot < @bookings.size
  claim @slots() == (old self).slots() and @heap_size == old @heap_size
  claim every each in 0..@slots() {
    @is_queued(each) == (each == slot or (old self).is_queued(each))
      and @alarm(each) == (old self).alarm(each)
  }

  if @bookings[slot].is_queued { return }
  proof pigeonhole_in_range(@waiting() + [slot], each => Int(each), 0, @bookings.size)
  @bookings[slot].is_queued = true
  @queue.add(slot)
}

// Makes sure that a slot is woken at this time or before.
pub fn Schedule.wake_by(edit self, slot: Slot, time: MonotonicTime) {
  require slot < @bookings.size
  claim @slots() == (old self).slots() and @waiting() == (old self).waiting()
  claim @alarm(slot) == min(time, (old self).alarm(slot) else time)
  claim every each in 0..@slots() {
    @is_queued(each) == (old self).is_queued(each)
      and (each == slot or @alarm(each) == (old self).alarm(each))
  }

  alarm = Alarm { time, slot }
  if @bookings[slot].heap_index is some(index) {
    if time < @heap[index].time {
      sift_up(edit @heap, @heap_size, edit @bookings, index, alarm)
    }
  } else {
    proof pigeonhole_in_range(
      @heap[..@heap_size] + [alarm],
      each => Int(each.slot),
      0,
      @bookings.size,
    )
    @heap_size += 1
    sift_up(edit @heap, @heap_size, edit @bookings, @heap_size - 1, alarm)
  }
}

// Returns the slot that has been due for longest. It stays first until dismiss_first.
pub fn Schedule.first_due(edit self, now: MonotonicTime) -> Slot? {
  claim terminates
  claim @slots() == (old self).slots() and result == @waiting().first()
  claim if result is some(slot) { slot < @slots() }
  claim result is not none or every each in 0..@slots() { not @is_queued(each) }

  // Exactly the alarms that are due have gone off.
  claim every each in 0..@slots() { @is_queued(each) == (old self).is_due(each, now) }
  claim every each in 0..@slots() {
    @alarm(each) == if (old self).alarm(each) is some(time) and time > now { time } else { none }
  }

  claim (old self).is_ringing(now) or @waiting() == (old self).waiting()

  while @heap_size > 0 and @heap[0].time <= now {
    decreases @heap_size
    invariant every each in 0..@slots() { @is_due(each, now) == (old self).is_due(each, now) }
    invariant every each in 0..@slots() {
      @alarm(each) == (old self).alarm(each)
        or (@alarm(each) is none and (old self).alarm(each) is some(time) and time <= now)
    }

    @wake(@take_alarm())
  }

  proof root_is_earliest(@heap, @heap_size)
  @queue.first()
}

// Removes the earliest alarm, and returns its slot.
fn Schedule.take_alarm(edit self) -> Slot {
  require @heap_size > 0
  claim @slots() == (old self).slots() and @waiting() == (old self).waiting()
  claim @heap_size == old @heap_size - 1
  claim result < @slots() and (old self).alarm(result) == (old @heap)[0].time
  claim every each in 0..@slots() {
    @is_queued(each) == (old self).is_queued(each)
      and @alarm(each) == if each == result { none } else { (old self).alarm(each) }
  }

  slot = @heap[0].slot
  @bookings[slot].heap_index = none
  @heap_size -= 1
  if @heap_size > 0 {
    sift_down(edit @heap, @heap_size, edit @bookings, @heap[@heap_size])
  }

  slot
}

pub fn Schedule.dismiss_first(edit self) {
  proved require not @waiting().is_empty()
  claim @slots() == (old self).slots() and @waiting() == (old self).waiting()[1..]
  claim every each in 0..@slots() {
    @is_queued(each) == (each != (old self).waiting()[0] and (old self).is_queued(each))
      and @alarm(each) == (old self).alarm(each)
  }

  slot = @queue.take_first() else never
  @bookings[slot].is_queued = false
}

// Returns when a slot will next be due.
pub fn Schedule.deadline(self) -> MonotonicTime? {
  claim every slot in 0..@slots() {
    if @is_queued(slot) { result == MonotonicTime.distant_past() }
  }

  claim every slot in 0..@slots() {
    if @alarm(slot) is some(time) { result is some(deadline) and deadline <= time }
  }

  claim if result is some(time) { not @waiting().is_empty() or @is_ringing(time) }

  if @queue.first() is not none { return MonotonicTime.distant_past() }
  proof root_is_earliest(@heap, @heap_size)
  if @heap_size > 0 { @heap[0].time } else { none }
}

// Puts an alarm at this index, or as far above it as it belongs.
fn sift_up(edit heap: [Alarm], size: Size, edit bookings: [Booking], start: Size, alarm: Alarm) {
  proved require has_gap(heap, size, bookings, start, alarm.slot)
  proved require is_heap_around(heap, size, start)
    and is_before_children(heap, size, start, alarm.time)
  claim is_linked(heap, size, bookings) and is_heap(heap, size)
  claim alarm_in(heap, bookings, alarm.slot) == alarm.time
  claim keeps_others(heap, bookings, old heap, old bookings, alarm.slot)

  var index = start
  while index > 0 and alarm.time < heap[(index - 1) / 2].time {
    // The heap is in order but for a gap at index, where the alarm may go.
    invariant has_gap(heap, size, bookings, index, alarm.slot)
    invariant is_heap_around(heap, size, index)
      and is_before_children(heap, size, index, alarm.time)

    place(edit heap, edit bookings, index, heap[(index - 1) / 2])
    index = (index - 1) / 2
  }

  place(edit heap, edit bookings, index, alarm)
}

// Puts an alarm at the root, or as far below it as it belongs.
fn sift_down(edit heap: [Alarm], size: Size, edit bookings: [Booking], alarm: Alarm) {
  proved require has_gap(heap, size, bookings, 0, alarm.slot) and is_heap_around(heap, size, 0)
  claim is_linked(heap, size, bookings) and is_heap(heap, size)
  claim alarm_in(heap, bookings, alarm.slot) == alarm.time
  claim keeps_others(heap, bookings, old heap, old bookings, alarm.slot)

  var index = 0
  while 2 * index + 1 < size {
    // The heap is in order but for a gap at index, where the alarm may go.
    invariant has_gap(heap, size, bookings, index, alarm.slot)
    invariant is_heap_around(heap, size, index)
    invariant index == 0 or heap[(index - 1) / 2].time <= alarm.time

    var child = 2 * index + 1
    if child + 1 < size { child += Int(heap[child + 1].time < heap[child].time) }
    if alarm.time <= heap[child].time { break }
    place(edit heap, edit bookings, index, heap[child])
    index = child
  }

  place(edit heap, edit bookings, index, alarm)
}

inline fn place(edit heap: [Alarm], edit bookings: [Booking], index: Size, alarm: Alarm) {
  heap[index] = alarm
  bookings[alarm.slot].heap_index = u32(index)
}
