// Decides when writers are slowed, so that a builder always catches up with them.
//
// Writers run freely while the backlog shrinks from one batch to the next. Once it doesn't, they
// may add only one item to it for every two that the builder takes.

pub type Pace {
  last_backlog: Size? = none,

  // How many items writers may still add. It's none until they're slowed.
  pub readonly allowance: Size? = none,
}

pub fn Pace.new() -> Pace { Pace {} }

// The builder found `backlog` items waiting, and took `taken` of them.
pub fn Pace.note_batch(edit self, backlog: Size, taken: Size) {
  claim (@allowance is not none)
    == (old @allowance is not none or (old @last_backlog is some(last) and backlog >= last))
  claim if @allowance is some(granted) { 2 * (granted - (old @allowance else 0)) <= taken }

  // Slowed writers stay slowed, or they could win back the builder's gains for ever.
  if @allowance is some(unspent) {
    @allowance = unspent + taken / 2
  } else if @last_backlog is some(last) and backlog >= last {
    @allowance = taken / 2
  }

  @last_backlog = backlog
}

pub fn Pace.is_used_up(self) -> Bool { @allowance == 0 }

// A writer has added one item to the backlog.
pub fn Pace.spend(edit self) {
  require not @is_used_up()

  if @allowance is some(unspent) { @allowance = unspent - 1 }
}
