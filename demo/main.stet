// A property site indexes its listings while an agent keeps changing prices.

import cores
import liveindex { IndexPlan, Job, Progress, Range, RowId }
import random

const listing_count = 2_000_000

data Listing { parcel: Int, price: Int }

locked port Listings = liveindex.Table<Listing, Int>
locked port Builders = cores.Crew<Job>

fn price(listing: Listing) -> Int { listing.price }
fn parcel(listing: Listing) -> Int { listing.parcel }

fn main() {
  // Each job that's given to Builders is built on a thread of its own.
  with Listings = liveindex.Table<Listing, Int>.new(), Builders = cores.Crew<Job>.new() {
    cores.with_threads(Builders, run_site, job => liveindex.build(Listings, job))
  }
}

fn run_site() {
  var rng = random.new(1)
  ids = List.filled_by(listing_count, number => {
    liveindex.insert(Listings, Listing { parcel: number, price: rng.between(90_000, 900_000) })
  })

  index_prices(ids, edit rng)
  index_parcels()
  cancel_an_index()
}

fn start(take plan: IndexPlan<Listing, Int>) -> Job {
  job = Listings.create_index(plan)
  if not Builders.start(job) { liveindex.build(Listings, job) }
  job
}

fn index_prices(ids: [RowId], edit rng: random.Rng) {
  Console.print("Indexing {ids.size.with_commas()} listings by price, while prices change.")
  _ = start(IndexPlan { name: "price", key_of: price })
  var updates = 0, last_report = ""
  while Listings.status("price") is some(:building(progress)) {
    if describe(progress) != last_report {
      last_report = describe(progress)
      Console.print("  {last_report}")
    }

    for _ in 0..100 {
      number = rng.below(ids.size)
      changed = Listing { parcel: number, price: rng.between(90_000, 900_000) }
      liveindex.update(Listings, ids[number], changed)
      updates += 1
    }
  }

  Console.print("Published, after {updates.with_commas()} updates. The cheapest from $500,000:")
  for found in Listings.range("price", Range { at_least: 500_000, limit: 3 }) {
    Console.print("  parcel {found.row.parcel} at ${found.row.price.with_commas()}")
  }
}

fn describe(progress: Progress) -> Text {
  step = match progress.phase {
    :queued => "waiting for a thread"
    :scanning => "scanning, {progress.slots_scanned * 4 / max(progress.slots_to_scan, 1) * 25}%"
    :sorting => "sorting"
    :catching_up => {
      bound = (progress.changes_waiting + 1).round_up(200_000)
      "catching up, with under {bound.with_commas()} changes to go"
    }
    :switching => "switching"
    :listing_duplicates => "listing duplicates"
  }

  if progress.is_slowing_writers { "{step} (writers are slowed)" } else { step }
}

fn index_parcels() {
  Console.print("\nSomeone lists parcel 42 again. Indexing by parcel, which must be unique.")
  liveindex.insert(Listings, Listing { parcel: 42, price: 100_000 })
  plan = IndexPlan { name: "parcel", key_of: parcel, is_unique: true }
  while liveindex.wait(Listings, start(plan)) is :duplicates(duplicates) {
    for duplicate in duplicates.value {
      Console.print("  Rows {duplicate.rows} are all parcel {duplicate.key}. Keeping the first.")
      for id in duplicate.rows[1..] { liveindex.remove(Listings, id) }
    }
  }

  Console.print("Published.")
  _ = liveindex.insert(Listings, Listing { parcel: 42, price: 100_000 }) catch e {
    Console.print("  Listing it again is now refused: {e}.")
  }
}

fn cancel_an_index() {
  Console.print("\nStarting a third index, and canceling it.")
  job = start(IndexPlan { name: "spare", key_of: price })
  if liveindex.wait(Listings, job, 5ms) is :building(_) and Listings.cancel("spare") {
    Console.print("Canceled. The table still has {Listings.size().with_commas()} listings.")
  }
}
