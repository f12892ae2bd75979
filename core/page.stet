// A run of the table's slots, which a builder can borrow and read without the table's lock.

pub const page_size = 4096

// Both cases begin with the slot's generation. An empty slot also names the one that was emptied
// before it, so that the table needs no list of them.
pub type Slot<Row: Owned> = live(u32, Row) | vacant(u32, u32?)

pub fn Slot.generation(self) -> u32 {
  match self {
    :live(generation, _) | :vacant(generation, _) => generation
  }
}

pub fn Slot.into_row(take self) -> Row? {
  :live(_, row) = take self else return none
  row
}

pub type Page<Row: Owned + Copy> = kept(List<Slot<Row>>) | lent(Box<Lent<Row>>)

// A borrower shares `slots`, so a write to them would have to copy the whole page. Until every loan
// is back, writes go in `changes` instead.
type Lent<Row: Owned + Copy> {
  slots: Frozen<List<Slot<Row>>>,
  changes: Map<Int, Slot<Row>> = Map(),
  loans: Size = 0,

  // How many slots the page has, with those that are only in `changes`.
  count: Size,
}
  claim @count >= @slots.size
  claim every at: Int {
    if @changes.has(at) { 0 <= at < @count }
  }
  claim every at in @slots.size..@count { @changes.has(at) }

pub spec fn Page.size(self) -> Int {
  match self {
    :kept(slots) => slots.size
    :lent(lent) => lent.count
  }
}

// What a reader finds, whether or not the page is lent.
pub spec fn Page.slot(self, at: Int) -> Slot<Row>? {
  match self {
    :kept(slots) => slots.get(at)
    :lent(lent) => lent.changes.get(at) else lent.slots.get(at)
  }
}

// How many changes are waiting for the page to be taken back.
pub spec fn Page.waiting(self) -> Int {
  if self is :lent(lent) { lent.changes.size } else { 0 }
}

pub spec fn Page.reads_as(self, other: Page<Row>) -> Bool {
  @size() == other.size() and every at in 0..@size() { identical(@slot(at), other.slot(at)) }
}

// The first page grows as it fills, so that a small table is small.
pub fn Page.new(is_first: Bool) -> Page<Row> {
  claim result.size() == 0

  var slots = List<Slot<Row>>()
  if not is_first { slots.reserve_exact(page_size) }
  :kept(slots)
}

pub inline fn Page.at(self, at: Int) -> read Slot<Row> {
  claim identical(@slot(at), some(result))

  match self {
    :kept(slots) => slots[at]
    :lent(lent) => {
      if not lent.changes.is_empty() and lent.changes.get(at) is some(changed) { return changed }
      lent.slots[at]
    }
  }
}

pub inline fn Page.prefetch(self, at: Int) {
  match self {
    :kept(slots) => slots.prefetch(at)
    :lent(lent) => lent.slots.prefetch(at)
  }
}

pub inline fn Page.push(edit self, take slot: Slot<Row>) {
  spec at = (old self).size()
  claim @size() == at + 1 and identical(@slot(at), some(slot))
  claim every other in 0..at { identical(@slot(other), (old self).slot(other)) }

  match edit self {
    :kept(slots) => slots.push(slot)
    :lent(lent) => {
      lent.changes[lent.count] = slot
      lent.count += 1
    }
  }
}

// Returns what was there.
pub inline fn Page.replace(edit self, at: Int, take slot: Slot<Row>) -> Slot<Row> {
  claim identical((old self).slot(at), some(result)) and identical(@slot(at), some(slot))
  claim @size() == (old self).size()
  claim every other in 0..@size() {
    other == at or identical(@slot(other), (old self).slot(other))
  }

  match edit self {
    :kept(slots) => replace(edit slots[at], slot)
    :lent(lent) => lent.replace(at, slot)
  }
}

// Returns the page as it is now. Later writes don't change what it returns.
pub fn Page.lend(edit self) -> Page<Row> {
  claim @reads_as(old self) and result.reads_as(old self)

  if edit self is :kept(slots) {
    self = :lent(Box.of(Lent { count: slots.size, slots: Frozen.of(slots.take()) }))
  }

  if edit self is :lent(lent) { lent.loans += 1 }
  copy self
}

// Call this once a loan has been dropped. Returns how many waiting changes that let it store.
pub fn Page.take_back(edit self) -> Size {
  // No write that was made during a loan is lost.
  claim @reads_as(old self)
  claim result == (old self).waiting() - @waiting() and result <= @size()

  :lent(lent) = edit self else panic("the page is lent")
  lent.loans -= 1
  if lent.loans > 0 { return 0 }
  spec was = lent.value
  proof pigeonhole_in_range(was.changes.keys(), at => at, 0, was.count)
  var slots = replace(edit lent.slots, Frozen.of([])).into_owned()

  // A Map keeps its order, so slots are added in turn.
  for at, edit slot in lent.changes {
    invariant was.slots.size <= slots.size <= was.count
    invariant slots.size == was.count or _rest.has(was.count - 1)
    invariant every n: Int {
      if _rest.has(n) { identical(_rest.get(n), was.changes.get(n)) }
    }

    invariant every n: Int {
      if was.changes.has(n) and not _rest.has(n) { n < slots.size }
    }

    invariant every n in 0..slots.size {
      identical(
        slots.get(n),
        if was.changes.has(n) and not _rest.has(n) { was.changes.get(n) } else { was.slots.get(n) },
      )
    }

    if at == slots.size { slots.push(:vacant(0, none)) }
    swap(edit slots[at], edit slot)
  }

  prove (old self).size() == was.count
  prove every n: Int {
    if was.changes.has(n) { n < slots.size }
  }

  prove slots.size == was.count
  count = lent.changes.size
  self = :kept(slots)
  count
}

fn Lent.replace(edit self, at: Int, take slot: Slot<Row>) -> Slot<Row> {
  replace(edit @changes.get_or_insert_by(at, () => copy @slots[at]), slot)
}
