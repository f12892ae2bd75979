// Clearing up after builders that were stopped, as by a panic or a limit. Such a builder can't tell
// the table, so its build stays until another call notices. A job that's left in the queue has no
// builder, and so is never stopped. builds.stet says when one of those gives way.
//
// There are two ways to clear up.
// - `cancel_stopped_builds` only ends the builds. Writes, range removals and the tests that waiting
//   tasks repeat use it, since they have to be quick, and a refused write mustn't touch the rows.
// - `clear_stopped_builds` also takes back the rows that the builders had borrowed, and stores all
//   the writes that were made to them meanwhile. That can take a while, so it's left to the calls
//   that queue a build or report on one.

part of liveindex

// If the builder's unit of work is stopped, `last_wake` wakes one waiting task, which cancels the
// build and so wakes the rest.
type Builder { unit: tasks.UnitId, last_wake: tasks.EndWake }

fn Table.cancel_stopped_builds(edit self) {
  claim every pending in @builds {
    any earlier in old @builds { identical(pending, earlier) }
  }

  claim every earlier in old @builds {
    has_stopped(earlier.builder) returned true
      or any pending in @builds { identical(pending, earlier) }
  }

  while @builds.first_where(pending => pending.is_stopped()) is some(stopped) {
    @end_without_index(stopped.job, :canceled)
  }
}

// Also does what each of those builders would have done as it left.
fn Table.clear_stopped_builds(edit self) {
  @cancel_stopped_builds()
  while @leaving.find_where(pending => pending.is_stopped()) is some(at) {
    if @leaving[at].build.return_rows(edit @rows) {
      @discard_key_of(@leaving.swap_remove(at).build.key_of)
    }
  }
}

fn Pending.is_stopped(self) -> Bool { has_stopped(@builder) }

// Claims can name this call, as they can't name std's.
fn has_stopped(builder: Builder?) -> Bool { builder is some(worker) and worker.unit.has_ended() }
