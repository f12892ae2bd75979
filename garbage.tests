// What's set aside under the lock, and who frees it.

with Pairs = Table<Pair, Int>.new()

test "what a builder brings too late for a cancel isn't freed under the lock" {
  is_unique = each(false, true)
  for _ in 0..2 { insert(Pairs, pair(1)) }
  job = create_left_index(is_unique)
  var stage = run_until_switch(Pairs, job, begin_on(Pairs, job))
  if is_unique { stage = next_stage(Pairs, job, stage) }
  expect Pairs.cancel("left")

  _ = next_stage(Pairs, job, stage)
  expect Pairs.status("left") == :canceled
  expect if is_unique { Pairs.garbage is [:duplicates(_)] } else { Pairs.garbage is [:entries(_)] }
}

test "a name's old duplicates are freed by its next builder, even if that comes too late" {
  for _ in 0..2 { insert(Pairs, pair(1)) }
  build(Pairs, create_left_index(is_unique: true))
  job = create_left_index()
  expect Pairs.garbage is [:duplicates(_)]

  if each(false, true) { expect Pairs.cancel("left") }
  build(Pairs, job)
  expect Pairs.garbage.is_empty()
}

test "refused plans don't pile up without end, and the next build frees them" {
  job = create_left_index()
  for _ in 0..100 { expect create_left_index() fails NameInUse { .. } }
  expect Pairs.garbage.size == 32

  build(Pairs, job)
  expect Pairs.garbage.is_empty()
}

test "an index that's swapped out is freed by the builder, and not under the lock" {
  build(Pairs, create_left_index())
  build(Pairs, replace_left_index())
  expect Pairs.garbage.is_empty()

  job = replace_left_index()
  _ = next_stage(Pairs, job, run_until_switch(Pairs, job, begin_on(Pairs, job)))
  expect Pairs.garbage is [:index(_)]
}
