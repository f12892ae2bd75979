type Slot = u32 where it < 12
type Step = append(Slot) | take_batch

test "a side log agrees with a plain list" (steps: List<Step>) {
  batch_size: BatchSize = each(1, 3)
  var log = SideLog<Int>.new(batch_size), model = List<u32>()
  for step in steps {
    match step {
      :append(slot) => if not model.has(slot) {
        log.append(Record { slot, stale: none })
        model.push(slot)
      }
      :take_batch => {
        oldest = copy model.first_items(batch_size)
        model.remove_range(0, oldest.size)
        expect log.take_batch().map(record => record.slot) == oldest
      }
    }

    expect log.size == model.size
    for slot in 0..12 { expect log.has(u32(slot)) == model.has(u32(slot)) }
  }
}

test "slots that are far apart don't affect each other" {
  slots = [0, 63, 64, 32_767, 32_768, 1_000_000].map(u32)
  var log = SideLog<Int>.new(1)
  for at, slot in slots {
    log.append(Record { slot, stale: none })
    expect slots.filter(other => log.has(other)) == slots[..at + 1]
  }

  expect not log.has(u32.max_value())
  for at in 0..slots.size {
    _ = log.take_batch()
    expect slots.filter(other => log.has(other)) == slots[at + 1..]
  }
}
