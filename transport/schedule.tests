import random

import ./helpers { at }

fn Schedule.take_due(edit self, now: MonotonicTime) -> List<Slot> {
  var slots = List<Slot>()
  while @first_due(now) is some(slot) {
    slots.push(slot)
    @dismiss_first()
  }

  slots
}

test "slots are served in the order that they became due, once each" {
  var schedule = Schedule(4)
  schedule.wake_by(0, at(2s))
  schedule.wake_by(1, at(1s))
  for slot in [u32(3), 2, 3] { schedule.wake(slot) }
  expect schedule.take_due(at(2s)) == [3, 2, 1, 0] and schedule.deadline() is none
}

test "it agrees with a plain list of times" (seed: u32) {
  var rng = random.new(seed), schedule = Schedule(20), now = at(0s)
  var alarms = Map<Slot, MonotonicTime>(), woken = Set<Slot>()
  for _ in 0..300 {
    slot = u32(rng.below(20))
    match rng.below(8) {
      0 => {
        schedule.wake(slot)
        woken.add(slot)
      }
      1 => {
        now = now + rng.below(20) * 1ms
        for each, time in alarms {
          if time <= now { woken.add(each) }
        }

        expect schedule.take_due(now).sorted() == woken.keys().sorted()
        alarms.retain((_, time) => time > now)
        woken = Set()
        expect schedule.deadline() == alarms.values().min()
      }
      else => {
        time = now + rng.below(100) * 1ms
        schedule.wake_by(slot, time)
        alarms[slot] = min(time, alarms.get(slot) else time)
      }
    }
  }
}
