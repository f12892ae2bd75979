// Checks a published index by paging through it.

import liveindex { IndexPlan, Range, Table }

pub data WrongIndex { problem: Text }

// If the entries strictly ascend and each has a live row's key, no row is there twice. The count
// then shows that none is missing. Nobody may write meanwhile.
pub fn check_index<Row: Owned + Copy, K: Key + Ordered + Copy + Owned>(
  table: port Table<Row, K>,
  plan: IndexPlan<Row, K>,
  page_size: Size,
) {
  var range = Range<K> { limit: page_size }, count = 0
  loop {
    found = check_page(table, plan, edit range)
    if found == 0 { break }
    count += found
  }

  if count != table.size() {
    fail WrongIndex { problem: "{count} entries for {table.size()} rows" }
  }
}

// Checks that a page has its rows' keys, and goes on in order from the page before. Moves the range
// on to the next page, and returns how many entries this one had.
pub fn check_page<Row: Owned + Copy, K: Key + Ordered + Copy + Owned>(
  table: port Table<Row, K>,
  plan: IndexPlan<Row, K>,
  edit range: Range<K>,
) -> Size {
  page = table.range(plan.name, range)
  for found in page {
    if found.key != plan.key_of(found.row) {
      fail WrongIndex { problem: "row {found.id} is stale" }
    }

    if range.after is some(previous) and (found.key, found.id) <= previous {
      fail WrongIndex { problem: "row {found.id} is out of order" }
    }

    range.after = (found.key, found.id)
  }

  page.size
}
