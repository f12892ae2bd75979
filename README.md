# liveindex
An in-memory table that builds a new index on a background thread while writers carry on.

The builder scans the table in batches and sorts what it finds. Meanwhile, a write goes in a side log only if it changes the key of a row that the scan has passed, or adds or removes one there. The builder then drains that log, slows writers if it's losing ground, and publishes the index in one short pause. A unique build fails only for duplicates that are still there at that pause, and names their rows.

## Using it
Add the package with `stet add PATH/TO/THIS/FOLDER acme/liveindex`, and give its entry in package.stet the line `may use tasks`. The package starts no threads, so you supply the builder's.

```stet
import acme/liveindex { IndexPlan, Job }
import cores

data Listing { address: Text, price: Int }

locked port Listings = liveindex.Table<Listing, Int>
locked port Builders = cores.Crew<Job>

fn price(listing: Listing) -> Int { listing.price }

fn main() {
  with Listings = liveindex.Table<Listing, Int>.new(), Builders = cores.Crew<Job>.new() {
    cores.with_threads(Builders, run_site, job => liveindex.build(Listings, job))
  }
}

fn run_site() {
  id = liveindex.insert(Listings, Listing { address: "4 Elm Row", price: 450_000 })

  job = Listings.create_index(IndexPlan { name: "price", key_of: price })
  if not Builders.start(job) { liveindex.build(Listings, job) }  // No thread was free.

  // Writes go on during the build, from this thread or any other.
  liveindex.update(Listings, id, Listing { address: "4 Elm Row", price: 425_000 })

  if liveindex.wait(Listings, job) is :published {
    for found in Listings.find("price", 425_000) { Console.print(found.row.address) }
  }
}
```

demo/main.stet also shows progress, a unique build that fails and is mended, and a cancel. To run it: `stet build demo/main.stet -o tmp/demo && tmp/demo`.

| Call | What it does |
|-|-|
| `liveindex.insert(table, row)`, `update(table, id, row)`, `remove(table, id)` | Write, and wait first if a build is slowing writers. |
| `table.try_write(write)` | Writes without waiting, or hands the write back. |
| `table.get(id)`, `size()` | Read without an index. |
| `table.find(name, key)`, `range(name, Range { … })` | Query a published index. They fail with `:still_building` for an unfinished one. |
| `table.create_index(IndexPlan { name, key_of, is_unique })` | Queues a build, and returns its job. |
| `liveindex.build(table, job)` | Runs the builder on the calling thread. |
| `table.status(name)`, `liveindex.wait(table, job, timeout)` | Give `:building(progress)`, `:published`, `:duplicates(list)` or `:canceled`. |
| `table.cancel(name)` | Ends a build, and releases the writers that it holds. |

- A table's indexes share one key type. To index both numbers and text, use a tuple such as `(Int, Text)`.
- `key_of` runs under the table's lock. Keep it quick, and note that a panic in it ends the program.
- Call `build` on a plain thread, as above. Inside a server's request, a pool task or `tasks.isolated`, the runtime copies the finished index into the table, so the pause grows with the table.

## Speed
test/load.stet times a build among writers that never rest: `stet build test/load.stet -o tmp/load && tmp/load 10000000 3`. With ten million rows and Int keys, on four cores:

| Writers | Build | Longest single write | Peak memory |
|-|-|-|-|
| none | 1 s | | 750 MB |
| one, or three | 3 to 6 s | 1 to 6 ms | 860 MB |

## What's proved
These are proved of each call under the table's lock, for the demo's and the load test's rows, with Int keys.
- A query succeeds exactly when a published index has that name.
- A write that's refused or held back leaves the rows and the published indexes as they were. So does a cancel.
- When a build is told of a write, it logs nothing if the row is ahead of the scan, or the switch has begun. A row that's behind the scan ends up in the log, unless the write keeps its key. That the table tells every build of every write is only tested.
- Once writers are slowed while the log is drained, every batch brings the switch closer, and no write puts it off.
- The switch begins with the batch that empties the log, and that batch has at most `batch_size` changes.

## What's only tested
- That a published index has exactly one entry for each live row, and that a unique build reports exactly the duplicates at the switch. The table is compared with a plain Map while writes, builders' steps and cancels interleave at random, and the tree with a sorted list. Races are simulated, and test/load.stet checks a million rows on real threads.
- That a cancel, a publish, a batch or a stopped builder wakes the writers that wait for it.
- When writers begin to be slowed, and that the scan ends against writers that keep inserting.
- Progress, ranges, and finding a row by its id or in the log, which the proofs rely on.

Indexes into lists, and sums, that aren't proved safe are checked at run time. So is that an entry is in its index before it's removed.
