// Writers, a reader and builders on cores of their own, in many orders.

import cores
import liveindex { IndexPlan, Job, Range, RowId, Table }
import ./listings { Listing, Listings, price_plan }

// A record can't be packed, so its index is a plain one.
data Tag { price: Int }

Tag is Ordered

fn tag(listing: Listing) -> Tag { Tag { price: listing.price } }

locked port Tagged = Table<Listing, Tag>

with Listings = Table<Listing, Int>.new(), Tagged = Table<Listing, Tag>.new()

fn tag_plan() -> IndexPlan<Listing, Tag> { IndexPlan { name: "price", key_of: tag, batch_size: 2 } }

type Role = builder(Job) | writer(Int) | reader | canceler | dropper | reader_of_both

// Each writer has four rows of its own. Returns the price and id of each row that it leaves.
fn write<K: Key + Ordered + Copy + Owned>(
  table: port Table<Listing, K>,
  writer: Int,
  ids: [RowId],
) -> List<(Int, RowId)> {
  var left = List<(Int, RowId)>()
  for n, id in ids[writer * 4..writer * 4 + 4] {
    price = 100 * (writer + 1) + n
    if n == 1 {
      liveindex.remove(table, id)
    } else {
      liveindex.update(table, id, Listing { price })
      left.push((price, id))
    }

    left.push((price + 50, liveindex.insert(table, Listing { price: price + 50 })))
  }

  left
}

// The last row is never written to, so any answer has to include it.
fn query<K: Key + Ordered + Copy + Owned>(
  table: port Table<Listing, K>,
  plan: IndexPlan<Listing, K>,
  ids: [RowId],
) {
  for _ in 0..4 {
    found = table.range("price", Range { limit: 50 }) catch _ { continue }
    expect found.any(entry => entry.id == ids.last())
    expect found.all(entry => entry.key == plan.key_of(entry.row))
    expect Set.of(found.map(entry => entry.id)).size == found.size
  }
}

// While another index replaces the plan's, every query succeeds, and is wholly from one of the two.
// They have different keys for every row, and the plan's never comes back.
fn query_both<K: Key + Ordered + Copy + Owned>(
  table: port Table<Listing, K>,
  plan: IndexPlan<Listing, K>,
  ids: [RowId],
) {
  var is_switched = false
  for _ in 0..4 {
    found = table.range("price", Range {})
    if found[0].key != plan.key_of(found[0].row) { is_switched = true }
    expect found.all(
      entry => entry.key == plan.key_of(if is_switched { negated(entry.row) } else { entry.row })
    )
    expect found.any(entry => entry.id == ids.last())
    expect Set.of(found.map(entry => entry.id)).size == found.size
  }
}

fn negated(listing: Listing) -> Listing { Listing { price: -listing.price } }

// Returns what the table should hold afterward, in order of price. `gap` dear listings, which
// nobody changes, come before each of the nine that the race is about.
fn race<K: Key + Ordered + Copy + Owned>(
  table: port Table<Listing, K>,
  plan: IndexPlan<Listing, K>,
  roles: [Role],
  gap: Int = 0,
) -> List<(Int, RowId)> {
  var ids = List<RowId>(), dear = List<(Int, RowId)>()
  for price in 1..=9 {
    for _ in 0..gap {
      dear.push((1000 + dear.size, liveindex.insert(table, Listing { price: 1000 + dear.size })))
    }

    ids.push(liveindex.insert(table, Listing { price }))
  }

  written = simulate(only: [], () => cores.map(roles, role => {
    match role {
      :builder(job) => liveindex.build(table, job)
      :writer(number) => return write(table, number, ids)
      :reader => query(table, plan, ids)
      :reader_of_both => query_both(table, plan, ids)
      :canceler => _ = table.cancel("price")
      :dropper => expect liveindex.drop_index(table, "price")
    }

    List<(Int, RowId)>()
  }))

  (written.flatten() + [(9, ids[8])]).sorted() + dear
}

fn expect_index<K: Key + Ordered + Copy + Owned>(
  table: port Table<Listing, K>,
  plan: IndexPlan<Listing, K>,
  expected: [(Int, RowId)],
) {
  expect table.range(plan.name, Range {}).map(found => (found.key, found.id))
    == expected.map(((price, id)) => (plan.key_of(Listing { price }), id))
  expect table.size() == expected.size
}

fn build_among_writers<K: Key + Ordered + Copy + Owned>(
  table: port Table<Listing, K>,
  plan: IndexPlan<Listing, K>,
) {
  job = table.create_index(IndexPlan { ..plan, is_unique: each(false, true) })
  expect_index(table, plan, race(table, plan, [:builder(job), :writer(0), :writer(1), :reader]))
}

test "a packed index that's built among writers has one entry for each row" {
  build_among_writers(Listings, price_plan())
}

test "a plain index that's built among writers has one entry for each row" {
  build_among_writers(Tagged, tag_plan())
}

test "two builders that get one job publish it once" {
  job = Listings.create_index(price_plan())
  expected = race(Listings, price_plan(), [:builder(job), :writer(0), :builder(job), :writer(1)])
  expect_index(Listings, price_plan(), expected)
}

// Builds the index again if the cancel came in time.
fn expect_index_after_cancel<K: Key + Ordered + Copy + Owned>(
  table: port Table<Listing, K>,
  plan: IndexPlan<Listing, K>,
  expected: [(Int, RowId)],
) {
  if table.status("price") != :published {
    expect table.status("price") == :canceled
    liveindex.build(table, table.create_index(plan))
  }

  expect_index(table, plan, expected)
}

fn cancel_among_writers<K: Key + Ordered + Copy + Owned>(
  table: port Table<Listing, K>,
  plan: IndexPlan<Listing, K>,
) {
  expected =
    race(table, plan, [:builder(table.create_index(plan)), :writer(0), :writer(1), :canceler])
  expect_index_after_cancel(table, plan, expected)
}

test "a cancel at any moment of a packed index's build loses no write, and leaves none waiting" {
  cancel_among_writers(Listings, price_plan())
}

test "a cancel at any moment of a plain index's build loses no write, and leaves none waiting" {
  cancel_among_writers(Tagged, tag_plan())
}

// A page has 4,096 slots, so each builder's first loan has both pages, and the writers change both.
fn share_pages<K: Key + Ordered + Copy + Owned>(
  table: port Table<Listing, K>,
  take first: IndexPlan<Listing, K>,
) {
  plans = ["price", "second", "third"].map(name => IndexPlan {
    ..first,
    name,
    batch_size: 4_200,
    is_unique: name == "third",
  })

  builders = plans.map(plan => Role.builder(table.create_index(plan)))
  expected = race(table, plans[0], builders + [:writer(0), :writer(1), :canceler], gap: 550)
  expect_index_after_cancel(table, plans[0], expected)
  for plan in plans[1..] { expect_index(table, plan, expected) }
}

test "three builds that borrow the same pages miss no write, though one is canceled" {
  set_time_limit(120s)
  if each(false, true) {
    share_pages(Listings, price_plan())
  } else {
    share_pages(Tagged, tag_plan())
  }
}

// Publishes the plan's index, and queues a replacement that has the opposite order.
fn queue_replacement<K: Key + Ordered + Copy + Owned>(
  table: port Table<Listing, K>,
  plan: IndexPlan<Listing, K>,
  take opposite: fn(Listing) -> K,
) -> Job {
  liveindex.build(table, table.create_index(plan))
  table.replace_index(IndexPlan { ..plan, key_of: opposite, is_unique: true })
}

fn replace_among_writers<K: Key + Ordered + Copy + Owned>(
  table: port Table<Listing, K>,
  plan: IndexPlan<Listing, K>,
  take opposite: fn(Listing) -> K,
) {
  job = queue_replacement(table, plan, opposite)
  last: Role = if each(false, true) { :canceler } else { :reader_of_both }
  expected = race(table, plan, [:builder(job), :writer(0), :writer(1), :reader_of_both, last])
  if last is :canceler and liveindex.wait(table, job) == :canceled {
    expect_index(table, plan, expected)
  } else {
    expect liveindex.wait(table, job) == :published
    expect_index(table, IndexPlan { ..plan, key_of: opposite }, expected.reversed())
  }
}

fn negated_price(listing: Listing) -> Int { -listing.price }
fn negated_tag(listing: Listing) -> Tag { tag(negated(listing)) }

test "a name answers every query while its packed index is replaced, whether or not that's canceled" {
  replace_among_writers(Listings, price_plan(), negated_price)
}

test "a name answers every query while its plain index is replaced, whether or not that's canceled" {
  replace_among_writers(Tagged, tag_plan(), negated_tag)
}

test "a drop at any moment of a replacement loses no write, and leaves no writer waiting" {
  other = IndexPlan { ..price_plan(), name: "other" }
  job = queue_replacement(Listings, price_plan(), negated_price)
  liveindex.build(Listings, Listings.create_index(other))
  expected = race(Listings, price_plan(), [:builder(job), :writer(0), :writer(1), :dropper])

  expect liveindex.wait(Listings, job) is :canceled | :dropped
  expect Listings.status("price") == :dropped
  expect Listings.list_indexes().map(info => info.name) == ["other"]
  expect_index(Listings, other, expected)
}
