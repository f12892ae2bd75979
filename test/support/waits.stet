// Times calls.

// How many calls of some kind were made, how long they took in all, and how long the slowest took.
pub port type Waits { pub readonly count: Int = 0, total: Duration = 0s, longest: Duration = 0s }

pub fn Waits.new() -> Waits { Waits {} }

// Notes a call that began at `start`, and has just ended.
pub fn Waits.note_call(edit self, start: MonotonicTime) {
  time = Clock.monotonic() - start
  @count += 1
  @total += time
  @longest = max(@longest, time)
}

pub fn Waits.longest_call(self) -> Duration { @longest }

pub Waits is Shown {
  fn text(self) -> Text {
    "{@count.with_commas()} in {@total.micros()} us, longest {@longest.micros()} us"
  }
}
