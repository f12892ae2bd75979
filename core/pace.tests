// The writers spend all they may after some batches, and save up after the others.
test "slowed writers get half of what the builder takes, however it's batched" (
  batches: List<(u8, Bool)>,
) {
  var pace = Pace.new(), taken = 0, written = 0
  pace.note_batch(1000, 1)
  for (size, is_spent) in batches {
    pace.note_batch(1000, size)
    taken += size
    if not is_spent { continue }
    while not pace.is_used_up() {
      pace.spend()
      written += 1
    }

    expect written == taken / 2
  }
}
