// The table's side of each of the builder's steps, in the order that builder.stet takes them.

part of liveindex

// Returns none if the job isn't waiting for a builder.
//
// Only this method asks that K is Packable, as every type is. That's checked where the table's port
// is declared, so callers that are generic in K needn't say it.
internal fn Table.begin<Row, K: Packable>(edit self, job: Job) -> Start<Row, K>? uses tasks {
  claim @builds.size == old @builds.size
  claim every n, pending in @builds {
    pending.job.id == (old @builds)[n].job.id
      and pending.build.holds_all_held_by((old @builds)[n].build)
      and (old @builds)[n].build.holds_all_held_by(pending.build)
  }

  at = try @position_of(job)
  edit pending = @builds[at]
  if not pending.build.begin() { return none }
  pending.builder = Builder {
    unit: tasks.current_unit(),
    last_wake: job.id.signal.wake_one_at_end(),
  }

  Start { key_of: pending.build.key_of, packer: Packer<K>.of_type(), slot_count: @rows.slot_count }
}

// Returns the keys of the rows that are in any of these slots.
internal fn Table.sample(self, job: Job, slots: [u32]) -> List<K> {
  build = @builds[@position_of(job) else return []].build
  for slot in slots { @rows.prefetch(slot) }
  slots.filter_map(slot => @rows.in_slot(slot).map(row => build.key_of.call(row)))
}

// This and the builder's other steps return none if the build has ended.
internal fn Table.scan(edit self, job: Job) -> Stretch<Row>? uses tasks {
  claim (result is none) == ((old self).position_of(job) is none)
  claim @has_other_builds_of(old self, job)
  claim if result is some(stretch) {
    @has_moved_on(old self, job, if stretch.is_last { :sorting } else { :scanning })
  }

  claim if result is some(stretch) {
    every slot: u32 {
      if stretch.rows.start <= slot < stretch.rows.end { (old self).key_given(job, slot) is none }
    }
  }

  claim if result is some(stretch) {
    every slot: u32 {
      @key_given(job, slot)
        == if stretch.rows.start <= slot < stretch.rows.end {
          @key_in(job, stretch.rows.row_at(slot))
        } else {
          (old self).key_given(job, slot)
        }
    }
  }

  at = try @position_of(job)
  @builds[at].wake_held_writers()
  @builds[at].build.scan(edit @rows)
}

internal fn Table.drain(edit self, job: Job) -> Batch<Change<K>>? uses tasks {
  claim (result is none) == ((old self).position_of(job) is none)
  claim @has_other_builds_of(old self, job)
  claim if result is some(batch) {
    @has_moved_on(old self, job, if batch.is_last { :switching } else { :catching_up })
      and has_distinct_changes(batch.items)
  }

  claim if result is some(batch) {
    (every change in batch.items {
      change.stale == (old self).key_given(job, change.slot)
        and change.fresh == @key_given(job, change.slot)
    })
      and every slot: u32 {
        (any change in batch.items { change.slot == slot })
          or @key_given(job, slot) == (old self).key_given(job, slot)
      }
  }

  // The lock is held for one batch of changes, and for taking back as many and at most a page more.
  // A page's 4,096 slots are written out, so that a change to `page_size` can't change the rule.
  claim if result is some(batch) and (old self).position_of(job) is some(at) {
    batch.items.size <= (old @builds)[at].build.batch_size()
      and (old @rows).waiting() - @rows.waiting() < (old @builds)[at].build.batch_size() + 4096
  }

  // With its last batch, the builder has been given every live row's key, and no other.
  claim if result is some(batch) and batch.is_last {
    every slot: u32 { @key_given(job, slot) == @key_in(job, @rows.row_at(slot)) }
  }

  at = try @position_of(job)
  @builds[at].wake_held_writers()
  _ = @builds[at].build.return_rows(edit @rows)
  @builds[at].build.drain(@rows)
}

internal fn Table.publish(edit self, job: Job, take entries: Entries<K>) uses tasks {
  // If plain entries are the keys that the builder was given, there's exactly one for each live
  // row.
  claim if (old self).position_of(job) is some(at) {
    @index_for(job.name) is some(index)
      and @has_other_indexes_of(old self, job.name)
      and index.id == job.index_id()
      and index.is_unique == job.is_unique
      and identical(index.entries, entries)
      and identical(index.key_of, (old @builds)[at].build.key_of)
      and (index.is_exact(@rows)
        or not ((old @builds)[at].build.phase == :switching and (old self).has_given(job, entries)))
  } else {
    identical(@indexes, old @indexes)
  }

  at = @position_of(job) else {
    @garbage.push(:entries(Frozen.of(entries)))
    return
  }

  if entries.packed_size() is some(size) and size != @rows.size {
    panic("the index has lost or gained an entry")
  }

  key_of = @builds[at].build.key_of
  index = Index { name: job.name, id: job.index_id(), key_of, is_unique: job.is_unique, entries }
  if @index_named(job.name) is some(place) {
    @garbage.push(:index(Frozen.of(replace(edit @indexes[place], index))))
  } else {
    @indexes.push(index)
  }

  @end_build(at)
}

internal fn Table.call_off_switch(edit self, job: Job) -> Snapshot<Row, K>? uses tasks {
  claim @has_other_builds_of(old self, job)
  claim (result is none) == ((old self).position_of(job) is none)
  claim if result is not none { @has_moved_on(old self, job, :listing_duplicates) }
  claim if result is some(snapshot) {
    @position_of(job) is some(at) and identical(snapshot.key_of, @builds[at].build.key_of)
  }

  claim if result is some(snapshot) {
    snapshot.rows.start == 0
      and snapshot.rows.end == @rows.slot_count
      and snapshot.rows.is_from(@rows)
  }

  at = try @position_of(job)
  wake(job.id)
  edit build = @builds[at].build
  Snapshot { rows: build.call_off_switch(edit @rows), key_of: build.key_of }
}

internal fn Table.end_without_index(edit self, job: Job, take failure: Failure<K>) uses tasks {
  claim if (old self).position_of(job) is not none {
    @histories.get(job.name) is some(history) and identical(history.failed, some((job.id, failure)))
  }

  // It ends no other build.
  claim every pending in @builds {
    any earlier in old @builds { identical(pending, earlier) }
  }

  claim every earlier in old @builds {
    earlier.job.name == job.name or any pending in @builds { identical(pending, earlier) }
  }

  at = @position_of(job) else return @discard(failure)
  @end_build(at)
  history_in(edit @histories, job.name).failed = (job.id, failure)
}

// A builder calls this after its build has ended, until it gets the build to drop.
internal fn Table.leave(edit self, job: Job) -> Build<Row, K>? uses tasks {
  // Each call takes back a batch of changes and at most a page more. As in `drain`, a page's 4,096
  // slots are written out.
  claim any pending in old @leaving {
    pending.job.id == job.id
      and (old @rows).waiting() - @rows.waiting() < pending.build.batch_size() + 4096
  }

  at = @leaving.find_where(pending => pending.job.id == job.id) else panic("a builder leaves once")
  if not @leaving[at].build.return_rows(edit @rows) { return none }
  take @leaving.swap_remove(at).build
}

// Each batch may let them go on. They can't look until the lock is free, so they see its effect.
// A range removal may be held even while there's room for a single write.
fn Pending.wake_held_writers(self) {
  if @build.is_slowing_writers() { wake(@job.id) }
}
