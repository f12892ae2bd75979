type Step = insert(Int) | update(u8, Int) | remove(u8)

test "rows agree with a Map, and no id is given out twice" (steps: List<Step>) {
  var rows = Rows<Int>.new(), model = Map<RowId, Int>(), issued = List<RowId>()
  for step in steps {
    match step {
      :insert(row) => {
        id = rows.next_id() else panic("the table is small")
        expect not issued.has(id)
        rows.insert(row)
        issued.push(id)
        model[id] = row
      }
      :update(pick, row) => if not model.is_empty() {
        id = model.keys()[pick % model.size]
        expect rows.update(id, row) == model.get(id)
        model[id] = row
      }
      :remove(pick) => if not model.is_empty() {
        id = model.keys()[pick % model.size]
        expect rows.remove(id) == model.swap_remove(id)
      }
    }

    expect rows.size == model.size
    for id in issued { expect rows.get(id) == model.get(id) }
  }
}

test "a removed row's slot is used again" {
  var rows = Rows<Int>.new()
  rows.insert(7)
  _ = rows.remove(RowId { slot: 0, generation: 0 })
  expect rows.next_id() == RowId { slot: 0, generation: 1 }
}

test "a slot that has run out of generations is retired" {
  last = RowId { slot: 0, generation: u32.max_value() }
  var rows = Rows<Int>.new()
  rows.insert(7)
  _ = rows.replace(0, :live(last.generation, 7))
  expect rows.remove(last) == 7
  expect rows.get(last) is none
  expect rows.next_id() == RowId { slot: 1, generation: 0 }
}

test "rows on several pages are found, and the last slot to be emptied is the first to be used" {
  var rows = Rows<Int>.new()
  for row in 0..2 * page_size + 1 { rows.insert(row) }
  slots = [0, page_size - 1, page_size, 2 * page_size]
  for slot in slots { expect rows.remove(rows.id_at(u32(slot))) == slot }
  for slot in reverse slots {
    expect rows.next_id() == RowId { slot: u32(slot), generation: 1 }
    rows.insert(-1)
  }

  expect rows.next_id() == RowId { slot: 2 * page_size + 1, generation: 0 }
  expect rows.get(RowId { slot: 2 * page_size + 1, generation: 0 }) is none
}

type LoanStep = insert(Int) | update(u8, Int) | remove(u8) | lend(u8, u8) | take_back(u8)

fn Loan.rows(self) -> List<(RowId, Row)> {
  var rows = List<(RowId, Row)>()
  @each_slot(@start, @end, (slot, contents) => if contents is some(row) {
    rows.push((@row_in(u32(slot)).0, row))
  })

  rows
}

test "a loan keeps the rows as they were, and writes go on meanwhile" (steps: List<LoanStep>) {
  var rows = Rows<Int>.new(), model = Map<RowId, Int>()
  var loans = List<(Loan<Int>, Receipt, List<(RowId, Int)>)>()
  for step in steps {
    match step {
      :insert(row) => {
        model[rows.next_id() else panic("the table is small")] = row
        rows.insert(row)
      }
      :update(pick, row) => if not model.is_empty() {
        id = model.keys()[pick % model.size]
        expect rows.update(id, row) == model.get(id)
        model[id] = row
      }
      :remove(pick) => if not model.is_empty() {
        id = model.keys()[pick % model.size]
        expect rows.remove(id) == model.swap_remove(id)
      }
      :lend(one, other) => {
        ends = [one, other].map(n => n % (rows.slot_count + 1)).sorted()
        (loan, receipt) = rows.lend(ends[0], ends[1])
        lent = model.map((id, row) => (id, row)).filter(((id, _)) => ends[0] <= id.slot < ends[1])
        loans.push((loan, receipt, lent.sorted()))
      }
      :take_back(pick) => if not loans.is_empty() {
        var receipt = loans.remove(pick % loans.size).1
        expect rows.take_back(edit receipt)
      }
    }

    for id, row in model { expect rows.get(id) == row }
    for (loan, _, lent) in loans { expect loan.rows() == lent }
  }
}

test "a loan of several pages is taken back a few changes at a time" {
  var rows = Rows<Int>.new()
  for row in 0..2 * page_size + 1 { rows.insert(row) }
  var (loan, receipt) = rows.lend(page_size - 1, 2 * page_size + 1)
  ids = [page_size - 1, page_size, 2 * page_size].map(slot => rows.id_at(u32(slot)))
  for id in ids { _ = rows.update(id, -1) }
  expect loan.rows().map(((_, row)) => row) == List.filled_by(page_size + 2, n => page_size - 1 + n)

  expect [0, 1, 2].map(_ => rows.take_back(edit receipt, enough: 1)) == [false, false, true]
  expect ids.all(id => rows.get(id) == -1)
}
