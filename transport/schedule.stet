// Says which sessions need attention, so that the server never has to look at all of them.
//
// A slot that's due waits in a queue, and one that will be due has an alarm in a binary heap. An
// alarm is never put off or canceled. It goes off early instead, and the server sets it again. That
// way most packets don't touch the heap.
import ./label_table { Slot }

type Alarm { time: MonotonicTime, slot: Slot }

// What the schedule holds for one slot.
type Booking { is_queued: Bool = false, heap_index: u32? = none }

// The three lists have one item for each slot, and never grow.
pub type Schedule {
  bookings: List<Booking>,
  queue: List<Slot>,
  queue_start: Size = 0,
  queue_size: Size = 0,
  heap: List<Alarm>,
  heap_size: Size = 0,
}

pub fn Schedule.new(slots: Size) -> Schedule {
  Schedule {
    bookings: List.filled(slots, Booking {}),
    queue: List.filled(slots, 0),
    heap: List.filled(slots, Alarm { time: MonotonicTime.distant_past(), slot: 0 }),
  }
}

// Puts a slot at the back of the queue, unless it's already in it.
pub fn Schedule.wake(edit self, slot: Slot) {
  if replace(edit @bookings[slot].is_queued, true) { return }
  @queue[@queue_index(@queue_size)] = slot
  @queue_size += 1
}

// Makes sure that a slot is woken at this time or before.
pub fn Schedule.wake_by(edit self, slot: Slot, time: MonotonicTime) {
  if @bookings[slot].heap_index is some(index) {
    if time < @heap[index].time { @sift_up(index, Alarm { time, slot }) }
  } else {
    @heap_size += 1
    @sift_up(@heap_size - 1, Alarm { time, slot })
  }
}

// Returns the slot that has been due for longest. It stays first until dismiss_first.
pub fn Schedule.first_due(edit self, now: MonotonicTime) -> Slot? {
  while @heap_size > 0 and @heap[0].time <= now {
    slot = @heap[0].slot
    @bookings[slot].heap_index = none
    @heap_size -= 1
    if @heap_size > 0 { @sift_down(@heap[@heap_size]) }
    @wake(slot)
  }

  if @queue_size > 0 { @queue[@queue_start] } else { none }
}

pub fn Schedule.dismiss_first(edit self) {
  require @queue_size > 0

  @bookings[@queue[@queue_start]].is_queued = false
  @queue_start = @queue_index(1)
  @queue_size -= 1
}

// Returns when a slot will next be due.
pub fn Schedule.deadline(self) -> MonotonicTime? {
  if @queue_size > 0 { return MonotonicTime.distant_past() }
  if @heap_size > 0 { @heap[0].time } else { none }
}

fn Schedule.queue_index(self, offset: Size) -> Int {
  index = @queue_start + offset
  if index < @queue.size { index } else { index - @queue.size }
}

// Puts an alarm at this index, or as far above it as it belongs.
fn Schedule.sift_up(edit self, start: Size, alarm: Alarm) {
  var index = start
  while index > 0 and alarm.time < @heap[(index - 1) / 2].time {
    @place(index, @heap[(index - 1) / 2])
    index = (index - 1) / 2
  }

  @place(index, alarm)
}

// Puts an alarm at the root, or as far below it as it belongs.
fn Schedule.sift_down(edit self, alarm: Alarm) {
  var index = 0
  while 2 * index + 1 < @heap_size {
    var child = 2 * index + 1
    if child + 1 < @heap_size { child += Int(@heap[child + 1].time < @heap[child].time) }
    if alarm.time <= @heap[child].time { break }
    @place(index, @heap[child])
    index = child
  }

  @place(index, alarm)
}

fn Schedule.place(edit self, index: Size, alarm: Alarm) {
  @heap[index] = alarm
  @bookings[alarm.slot].heap_index = u32(index)
}
