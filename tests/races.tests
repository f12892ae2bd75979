// Writers, a reader and a builder on cores of their own, in many orders.

import cores
import liveindex { IndexPlan, Job, Range, RowId, Table }
import ./helpers { Home, Homes, add_homes, price_plan }

with Homes = Table<Home, Int>.new()

type Role = builder | writer(Int) | reader | canceler

// Each writer has four rows of its own. Returns the price and id of each row that it leaves.
fn write(writer: Int, ids: [RowId]) -> List<(Int, RowId)> {
  var left = List<(Int, RowId)>()
  for n, id in ids[writer * 4..writer * 4 + 4] {
    price = 100 * (writer + 1) + n
    if n == 1 {
      liveindex.remove(Homes, id)
    } else {
      liveindex.update(Homes, id, Home { price })
      left.push((price, id))
    }

    left.push((price + 50, liveindex.insert(Homes, Home { price: price + 50 })))
  }

  left
}

// The last row is never written to, so any answer has to include it.
fn query(ids: [RowId]) {
  for _ in 0..4 {
    found = Homes.range("price", Range {}) catch _ { continue }
    expect found.any(home => home.id == ids.last())
    expect found.all(home => home.key == home.row.price)
    expect Set.of(found.map(home => home.id)).size == found.size
  }
}

// Returns what the table should hold afterward, in order of price.
fn race(job: Job, roles: [Role]) -> List<(Int, RowId)> {
  ids = add_homes([1, 2, 3, 4, 5, 6, 7, 8, 9])
  written = simulate(only: [], () => cores.map(roles, role => {
    match role {
      :builder => liveindex.build(Homes, job)
      :writer(number) => return write(number, ids)
      :reader => query(ids)
      :canceler => _ = Homes.cancel("price")
    }

    List<(Int, RowId)>()
  }))

  (written.flatten() + [(9, ids[8])]).sorted()
}

fn indexed() -> List<(Int, RowId)> {
  Homes.range("price", Range {}).map(found => (found.key, found.id))
}

test "an index that's built among writers has one entry for each row" {
  job = Homes.create_index(IndexPlan { ..price_plan(), is_unique: each(false, true) })
  expected = race(job, [:builder, :writer(0), :writer(1), :reader])
  expect indexed() == expected and Homes.size() == expected.size
}

test "two builders that get one job publish it once" {
  expected = race(Homes.create_index(price_plan()), [:builder, :writer(0), :builder, :writer(1)])
  expect indexed() == expected
}

test "a cancel at any moment loses no write, and leaves no writer waiting" {
  job = Homes.create_index(price_plan())
  expected = race(job, [:builder, :writer(0), :writer(1), :canceler])
  if Homes.status("price") != :published {
    expect Homes.status("price") == :canceled
    liveindex.build(Homes, Homes.create_index(price_plan()))
  }

  expect indexed() == expected and Homes.size() == expected.size
}
