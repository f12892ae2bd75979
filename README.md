# liveindex
An in-memory table that builds a new index on a background thread while writers carry on.

The builder borrows the table's rows a stretch at a time, scans them without the table's lock, and sorts what it finds. Meanwhile, a write goes in a side log only if it changes the key of a row that the scan has passed, or adds or removes one there. The builder then drains that log, slows writers if it's losing ground, and publishes the index in one short pause. A unique build fails only for duplicates that are still there at that pause, and names their rows.

## Using it
Add the package with `stet add PATH/TO/THIS/FOLDER acme/liveindex`, and give its entry in package.stet the line `may use tasks`. The package starts no threads, so you supply the builder's.

```stet
import acme/liveindex { IndexPlan, Job }
import cores

data Listing { address: Text, price: Int }

locked port Listings = liveindex.Table<Listing, Int>
locked port Builders = cores.Crew<Job>

fn price(listing: Listing) -> Int { listing.price }

fn main() {
  with Listings = liveindex.Table<Listing, Int>.new(), Builders = cores.Crew<Job>.new() {
    cores.with_threads(Builders, run_site, job => liveindex.build(Listings, job))
  }
}

fn run_site() {
  id = liveindex.insert(Listings, Listing { address: "4 Elm Row", price: 450_000 })

  job = Listings.create_index(IndexPlan { name: "price", key_of: price })
  if not Builders.start(job) { liveindex.build(Listings, job) }  // No thread was free.

  // Writes go on during the build, from this thread or any other.
  liveindex.update(Listings, id, Listing { address: "4 Elm Row", price: 425_000 })

  if liveindex.wait(Listings, job) is :published {
    for found in Listings.find("price", 425_000) { Console.print(found.row.address) }
  }
}
```

demo/main.stet also shows progress, a unique build that fails and is mended, and a cancel. To run it: `stet build demo/main.stet -o tmp/demo && tmp/demo`.

| Call | What it does |
|-|-|
| `liveindex.insert(table, row)`, `update(table, id, row)`, `remove(table, id)` | Write, and wait first if a build is slowing writers. |
| `table.try_write(write)` | Writes without waiting, or hands the write back. |
| `table.get(id)`, `size()` | Read without an index. |
| `table.find(name, key)`, `range(name, Range { … })` | Query a published index. They fail with `:still_building` for an unfinished one. |
| `table.create_index(IndexPlan { name, key_of, is_unique })` | Queues a build, and returns its job. |
| `liveindex.build(table, job)` | Runs the builder on the calling thread. |
| `table.status(name)`, `liveindex.wait(table, job, timeout)` | Give `:building(progress)`, `:published`, `:duplicates(list)` or `:canceled`. |
| `table.cancel(name)` | Ends a build, and releases the writers that it holds. |

- A table's indexes share one key type. To index both numbers and text, use a tuple such as `(Int, Text)`.
- Indexes are quickest and smallest if their keys can be packed into bytes. Integers of up to 64 bits, Decimals, Moments, Durations, Bool, Char and Text can, and so can tuples, lists and arrays of those. Any other key, such as a record or a refined or distinct type, gives the same answers from a plain tree. So do keys that average over 128 bytes when a large table's build begins.
- `key_of` runs under the table's lock for each write, and for each row that `range` returns. Keep it quick, and note that a panic there ends the program.
- Call `build` on a plain thread, as above. Inside a server's request, a pool task or `tasks.isolated`, the runtime copies the finished index into the table, so the pause grows with the table.

## Speed
test/site.stet fills a table, and builds three indexes in turn among two writers and a reader: `stet build test/site.stet -o tmp/site && tmp/site listings 3000000`. A listing has a reference, a postcode and an address as text, and a price. These are medians on four cores:

| Table | Each writer | By price | By postcode | By reference | Longest write | Longest query | Cancel | Peak memory |
|-|-|-|-|-|-|-|-|-|
| 3M listings | never rests | 85 ms | 180 ms | 180 ms | 1.1 ms | 1.1 ms | 0.06 ms | 775 MB |
| 3M listings | 5,000 a second | 55 ms | 125 ms | 115 ms | 0.6 ms | 0.1 ms | 0.05 ms | 770 MB |
| 10M rows of numbers | never rests | 340 ms | 185 ms | 210 ms | 2 ms | 1.8 ms | 0.06 ms | 840 MB |
| 10M rows of numbers | 5,000 a second | 175 ms | 180 ms | 200 ms | 1.2 ms | 0.2 ms | 0.05 ms | 840 MB |

The longest waits are mostly the machine's, which stalled a bare loop for up to 2 ms too. The memory includes the test's own lists of ids, which are 70 MB for the listings and 240 MB for the numbers. A builder also uses cores that have no thread, and with the machine to itself it's about twice as fast.

## What's proved
These are proved of each call under the table's lock, for the rows and keys of the demo and the programs in test/.
- A query succeeds exactly when a published index has that name.
- A write that's refused or held back leaves the rows and the published indexes as they were. So does a cancel.
- When a build is told of a write, it logs nothing if the row is ahead of the scan, or the switch has begun. A row that's behind the scan ends up in the log, unless the write keeps its key. That the table tells every build of every write is only tested.
- Once writers are slowed while the log is drained, every batch brings the switch closer, and no write puts it off.
- Every batch has at most `batch_size` changes, and the switch begins with the one that empties the log.

## What's only tested
- That a published index has exactly one entry for each live row, and that a unique build reports exactly the duplicates at the switch. The table is compared with a plain Map while writes, builders' steps and cancels interleave at random, and the plain tree with a sorted list. Races are simulated, and the programs in test/ check up to a million rows on real threads.
- That packed keys keep their order, and that their sort and their tree agree with the plain ones.
- That borrowed rows stay as they were lent, and that no write to them is lost.
- That a cancel, a publish, a batch or a stopped builder wakes the writers that wait for it.
- When writers begin to be slowed, and that the scan ends against writers that keep inserting.
- Progress, ranges, and finding a row by its id or in the log, which the proofs rely on.

Indexes into lists, and sums, that aren't proved safe are checked at run time. So is that an entry is in its index before it's removed.
