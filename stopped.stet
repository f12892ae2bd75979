// Clearing up after builders that were stopped.

part of liveindex

// A panic or a limit can stop a builder's unit of work. `last_wake` then wakes one waiting task,
// which cancels the build and so wakes the rest.
type Builder { unit: tasks.UnitId, last_wake: tasks.EndWake }

// Also does what a builder that was stopped would have done as it left.
fn Table.clear_abandoned_builds(edit self) {
  @cancel_abandoned_builds()
  while @leaving.find_where(pending => pending.is_abandoned()) is some(at) {
    if @leaving[at].build.return_rows(edit @rows) {
      @discard_key_of(@leaving.swap_remove(at).build.key_of)
    }
  }
}

fn Table.cancel_abandoned_builds(edit self) {
  claim every pending in @builds {
    any earlier in old @builds { identical(pending, earlier) }
  }

  claim every earlier in old @builds {
    has_stopped(earlier.builder) returned true
      or any pending in @builds { identical(pending, earlier) }
  }

  while @builds.first_where(pending => pending.is_abandoned()) is some(abandoned) {
    @end_without_index(abandoned.job(), :canceled)
  }
}

fn Pending.is_abandoned(self) -> Bool { has_stopped(@builder) }

fn has_stopped(builder: Builder?) -> Bool { builder is some(worker) and worker.unit.has_ended() }
