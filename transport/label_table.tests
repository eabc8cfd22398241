import random

fn LabelTable.slots(self, label: u64) -> List<Slot> {
  var slots = List<Slot>(), passed: Size = 0
  while @find(label, passed) is some(found) {
    slots.push(found.slot)
    passed = found.passed
  }

  slots.sorted()
}

test "a search goes on past a slot that's turned down" {
  var labels = LabelTable(4)
  labels.insert(5, 1)
  labels.insert(5 + (1 << 32), 2)
  first = try labels.find(5, 0)
  expect first.slot == 1 and labels.find(5, first.passed)?.slot == 2
}

// There are few labels and little room, so entries collide, and runs wrap around the table's end.
test "it agrees with a plain list" (seed: u32) {
  var rng = random.new(seed), labels = LabelTable(8), model = List<(u64, Slot)>()
  for _ in 0..100 {
    if model.size < 8 and (model.is_empty() or rng.chance(0.6)) {
      (label, slot) = (u64(rng.below(4) * 16 + (13 + rng.below(5)) % 16), u32(rng.below(3)))
      labels.insert(label, slot)
      model.push((label, slot))
    } else {
      (label, slot) = model.swap_remove(rng.below(model.size))
      labels.remove(label, slot)
    }

    for label in 0..u64(64) {
      expect labels.slots(label)
        == model.filter(each => each.0 == label).map(each => each.1).sorted()
    }
  }
}
