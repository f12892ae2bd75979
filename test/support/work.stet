// Tells a program's other threads how far its main work has come, so that they know when to stop.

// Work that has several rounds counts them from 0.
pub port type Rounds { current: Int = 0, is_over: Bool = false }

pub fn Rounds.new() -> Rounds { Rounds {} }
pub fn Rounds.next_round(edit self) { @current += 1 }
pub fn Rounds.end(edit self) { @is_over = true }
pub fn Rounds.has_ended(self) -> Bool { @is_over }

// Returns none once the work has ended.
pub fn Rounds.round(self) -> Int? {
  if @is_over { none } else { @current }
}

pub locked port Work = Rounds
