// Decides when writers are slowed, so that a builder always catches up with them.
//
// Writers run freely while the backlog shrinks from one batch to the next. Once it doesn't, they
// may add only one item to it for every two that the builder takes.

const cost_of_write = 2

pub type Pace {
  last_backlog: Size? = none,

  // Writers earn one for each item that the builder takes. It's none until they're slowed.
  pub readonly credit: Size? = none,
}

pub fn Pace.new() -> Pace { Pace {} }

// The builder found `backlog` items waiting, and took `taken` of them.
pub fn Pace.note_batch(edit self, backlog: Size, taken: Size) {
  claim (@credit is not none)
    == (old @credit is not none or (old @last_backlog is some(last) and backlog >= last))
  claim if @credit is some(earned) { earned == (old @credit else 0) + taken }

  // Slowed writers stay slowed, or they could win back the builder's gains for ever.
  if @credit is some(unspent) {
    @credit = unspent + taken
  } else if @last_backlog is some(last) and backlog >= last {
    @credit = taken
  }

  @last_backlog = backlog
}

// Whether writers have too little credit to add `count` items to the backlog.
pub fn Pace.is_used_up(self, count: Size = 1) -> Bool {
  @credit is some(unspent) and unspent < count * cost_of_write
}

// A writer has added one item to the backlog.
pub fn Pace.spend(edit self) {
  require not @is_used_up()

  if @credit is some(unspent) { @credit = unspent - cost_of_write }
}
