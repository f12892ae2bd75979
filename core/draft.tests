import random { Rng }
import sim
import tasks
import ./rows { Rows }

type Row = (Int, Text)

fn random_row(edit rng: Rng) -> Row {
  text =
    ["", "\0", "N1 7", "N1 7GU", "Flat 12, Victoria Terrace, Kingston upon Thames"][rng.below(5)]
  ([0, 0, -1, 255, 256, Int.min_value()][rng.below(6)], text + ["", "a", "b"][rng.below(3)])
}

fn draft_of(edit rows: Rows<Row>, take empty: Scanned<Row>) -> Draft<Row> {
  var scanned = empty
  scanned.add(rows.lend(0, rows.slot_count).0, row => row)
  Draft.of_scan(scanned, is_unique: true)
}

fn holder_of(draft: Draft<Row>, key: Row) -> u32? {
  draft.entries.holder_of_fresh(draft.entries.plan(Change { slot: 0, stale: none, fresh: key }))
}

test "a packed draft agrees with a plain one" (seed: u64) {
  var rng = random.new(seed), rows = Rows<Row>.new()
  var keys = List<Row?>.filled_by(rng.between(1, 20), _ => random_row(edit rng))
  for key in keys { rows.insert(key else panic("every slot starts with a row")) }
  packer = Packer<Row>.of_type() else panic("a tuple can be packed")
  sample = List.filled_by(rng.below(30), _ => packer.pack(random_row(edit rng)))
  var packed = draft_of(edit rows, :packed(packer, Sorter.new(sample)))
  var plain = draft_of(edit rows, Scanned<Row>.new_plain())
  for _ in 0..20 {
    live = keys.filter_map(key => key)
    expect packed.repeats == live.size - Set.of(live).size and plain.repeats == packed.repeats
    expect packed.duplicates() == plain.duplicates()
    expect packed.duplicates().sum(slots => slots.size - 1) == packed.repeats
    (low, high, slot) = (random_row(edit rng), random_row(edit rng), rng.below(keys.size))
    expect packed.entries.slots_in(none, 0, none, 99) == plain.entries.slots_in(none, 0, none, 99)
    expect packed.entries.slots_in(low, slot, high, 5) == plain.entries.slots_in(low, slot, high, 5)
    expect holder_of(packed, low) == holder_of(plain, low)

    fresh: Row? = if rng.chance(0.6) { random_row(edit rng) } else { none }
    change = Change { slot: u32(slot), stale: replace(edit keys[slot], fresh), fresh }
    packed.apply([change])
    plain.apply([change])
  }
}

test "a wrong count of repeats stops the builder, and isn't reported as duplicates" {
  var rows = Rows<Row>.new()
  rows.insert((1, ""))
  packer = Packer<Row>.of_type() else panic("a tuple can be packed")
  draft = Draft { ..draft_of(edit rows, :packed(packer, Sorter.new([]))), repeats: 1 }
  sim.allow_panics(1)
  expect tasks.isolated(() => draft.duplicates()) fails tasks.StopReport(_)
}
