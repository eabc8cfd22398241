// What the schedule's proofs say about its heap and its bookings.
part of schedule

spec fn is_marked(bookings: [Booking], slot: Int) -> Bool {
  0 <= slot < bookings.size and bookings[slot].is_queued
}

spec fn alarm_in(heap: [Alarm], bookings: [Booking], slot: Int) -> MonotonicTime? {
  if 0 <= slot < bookings.size and bookings[slot].heap_index is some(index) and index < heap.size {
    heap[index].time
  } else {
    none
  }
}

// Each alarm and its slot's booking point at each other.
spec fn is_linked(heap: [Alarm], size: Int, bookings: [Booking]) -> Bool {
  is_linked_except(heap, size, bookings, -1, -1)
}

// The same, but one slot's alarm is being moved, and has left a gap.
spec fn has_gap(heap: [Alarm], size: Int, bookings: [Booking], gap: Int, slot: Int) -> Bool {
  0 <= gap < size
    and 0 <= slot < bookings.size
    and is_linked_except(heap, size, bookings, gap, slot)
}

spec fn is_linked_except(
  heap: [Alarm],
  size: Int,
  bookings: [Booking],
  gap: Int,
  moving: Int,
) -> Bool {
  0 <= size <= heap.size < 1 << 32
    and (every i in 0..size {
      i == gap
        or (heap[i].slot != moving
          and heap[i].slot < bookings.size
          and bookings[heap[i].slot].heap_index is some(index)
          and index == i)
    })
    and every slot in 0..bookings.size {
      if slot != moving and bookings[slot].heap_index is some(index) {
        index < size and index != gap and heap[index].slot == slot
      }
    }
}

spec fn keeps_others(
  heap: [Alarm],
  bookings: [Booking],
  old_heap: [Alarm],
  old_bookings: [Booking],
  moved: Int,
) -> Bool {
  bookings.size == old_bookings.size and every slot in 0..bookings.size {
    bookings[slot].is_queued == old_bookings[slot].is_queued
      and (slot == moved
        or alarm_in(heap, bookings, slot) == alarm_in(old_heap, old_bookings, slot))
  }
}

// No alarm is earlier than its parent.
spec fn is_heap(heap: [Alarm], size: Int) -> Bool {
  size <= heap.size and every i in 1..size { heap[(i - 1) / 2].time <= heap[i].time }
}

// The same, where the children of a gap count as its parent's.
spec fn is_heap_around(heap: [Alarm], size: Int, gap: Int) -> Bool {
  0 <= gap < size <= heap.size
    and (every i in 1..size {
      i == gap or (i - 1) / 2 == gap or heap[(i - 1) / 2].time <= heap[i].time
    })
    and (gap == 0 or is_before_children(heap, size, gap, heap[(gap - 1) / 2].time))
}

spec fn is_before_children(heap: [Alarm], size: Int, index: Int, time: MonotonicTime) -> Bool {
  0 <= index
    and size <= heap.size
    and (2 * index + 1 >= size or time <= heap[2 * index + 1].time)
    and (2 * index + 2 >= size or time <= heap[2 * index + 2].time)
}

proof fn root_is_earliest(heap: [Alarm], size: Int) {
  require is_heap(heap, size)
  claim every i in 0..size { heap[0].time <= heap[i].time }

  if size > 1 { root_is_earliest(heap, size - 1) }
}
