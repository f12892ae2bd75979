// The table's rows. Each lives in a numbered slot and never moves, so a single number can say how
// far a scan has come.

// A slot's generation goes up when its row is removed, so an old id never finds a newer row.
pub data RowId { slot: u32, generation: u32 }

RowId is Ordered

RowId is Shown {
  fn text(self) -> Text { "{@slot}.{@generation}" }
}

type Slot<Row: Owned> { generation: u32, row: Row? }

pub type Rows<Row: Owned> {
  slots: List<Slot<Row>> = [],
  vacant: List<u32> = [],
  pub readonly size: Size = 0,
}

pub fn Rows.new() -> Rows<Row> { Rows {} }

// Counts the empty slots too.
pub fn Rows.slot_count(self) -> Size { @slots.size }

pub fn Rows.get(self, id: RowId) -> read Row? {
  slot = try @slots.get(id.slot)
  if slot.generation == id.generation { try slot.row } else { none }
}

// Returns the id of the row that's in this slot, or of the next one to go there.
pub fn Rows.id_at(self, slot: u32) -> RowId {
  require slot < @slots.size

  RowId { slot, generation: @slots[slot].generation }
}

// Returns the id that `insert` would give a row, or none if all 2^32 slots are used up.
pub fn Rows.next_id(self) -> RowId? {
  if @vacant.last() is some(slot) { return @id_at(slot) }
  RowId { slot: try u32.of(@slots.size), generation: 0 }
}

pub fn Rows.insert(edit self, take row: Row) {
  if @vacant.pop() is some(slot) {
    @slots[slot].row = row
  } else {
    @slots.push(Slot { generation: 0, row })
  }

  @size += 1
}

// Returns the row that was there.
pub fn Rows.update(edit self, id: RowId, take row: Row) -> Row? {
  require @get(id) is not none

  replace(edit @slots[id.slot].row, row)
}

pub fn Rows.remove(edit self, id: RowId) -> Row? {
  require @get(id) is not none

  edit slot = @slots[id.slot]

  // A slot that has run out of generations stays empty, since starting over would revive old ids.
  if slot.generation < u32.max_value() {
    slot.generation += 1
    @vacant.push(id.slot)
  }

  @size -= 1
  slot.row.take()
}
