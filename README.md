# liveindex
liveindex is a Stet package with an in-memory table that can build a new index on a background thread while writers carry on. A property site could use it to index its listings by a new field without stopping updates. A published index can also be replaced under its own name, or dropped, while the table is in use.

You queue a *job* for the index, and give it to a *builder* on a thread of your own, since the package starts none. The builder scans and sorts the rows without the table's lock. Meanwhile, a write goes in a side log only if it changes the key of a row that the scan has passed, or adds or removes one there. The builder then catches up with that log, slows writers if it's losing ground, and publishes the index in one short pause, which is called the *switch*. A unique build fails only for duplicates that are still there at the switch, and names their rows.

## Building an index
From this folder, make a new program beside it, add the package, and let the package use tasks:

```sh
package=$PWD
stet new ../homes tool empty
cd ../homes
stet add "$package" acme/liveindex
echo '  may use tasks' >> package.stet
```

Replace its src/main.stet with this:

```stet
import acme/liveindex { IndexPlan, Job }
import cores

data Listing { address: Text, price: Int }

locked port Listings = liveindex.Table<Listing, Int>
locked port Builders = cores.Crew<Job>

fn price(listing: Listing) -> Int { listing.price }

fn main() {
  with Listings = liveindex.Table<Listing, Int>.new(), Builders = cores.Crew<Job>.new() {
    cores.with_threads(Builders, run_site, job => liveindex.build(Listings, job))
  }
}

fn run_site() {
  id = liveindex.insert(Listings, Listing { address: "4 Elm Row", price: 450_000 })

  job = Listings.create_index(IndexPlan { name: "price", key_of: price })
  if not Builders.start(job) { liveindex.build(Listings, job) }  // No thread was free.

  // Writes go on during the build, from this thread or any other.
  liveindex.update(Listings, id, Listing { address: "4 Elm Row", price: 425_000 })

  if liveindex.wait(Listings, job) is :published {
    for found in Listings.find("price", 425_000) { Console.print(found.row.address) }
  }
}
```

Then run `stet run`. It finds the listing by the price that it was given after the build was started, and prints:

```text
4 Elm Row
```

demo/main.stet is a longer example, with two million listings. It shows progress, a unique build that fails and is mended, and a cancel. To see it, run `stet build demo/main.stet -o tmp/demo && tmp/demo` in the package's folder.

## The calls
| Call | What it does |
|-|-|
| `liveindex.insert(table, row)`, `update(table, id, row)`, `remove(table, id)` | Change one row, and wait first if a build is slowing writers. |
| `liveindex.remove_range(table, name, Range { … })` | Removes the rows that `range` would give, all at once, and returns them. It waits first if a build is slowing writers. |
| `table.try_write(write)` | Writes without waiting, or hands the write back. |
| `table.get(id)`, `size()` | Read a row, or count the rows, without an index. |
| `table.find(name, key)`, `range(name, Range { … })` | Query a published index. They fail with `:still_building` for an unfinished one. |
| `table.create_index(IndexPlan { name, key_of, is_unique })` | Queues a build, and returns its job. |
| `table.replace_index(plan)` | Does the same for a name that has a published index. It fails with `:not_published` or `:already_being_replaced`. |
| `liveindex.build(table, job)` | Runs the builder on the calling thread. It does nothing if the job has been taken, has ended or is another table's. |
| `table.status(name)` | Gives `:building(progress)`, `:published`, `:duplicates(list)` or `:canceled`, for the latest build of that name, even while an older index serves. After a drop it gives `:dropped`, until the name is used again. |
| `liveindex.wait(table, job, timeout)` | Waits for that job. It gives `:published` while the job's own index serves, `:dropped` if that was dropped, or how the job failed. It gives `:replaced` once that index is swapped out, or if the job has no index and its name has been used again. It fails at once with `JobOfAnotherTable` if another table queued the job. |
| `table.cancel(name)` | Ends a first build or a replacement, and releases the writers that it holds. |
| `liveindex.drop_index(table, name)` | Removes a published index, cancels any replacement of it, and says whether there was one. A first build goes on. |
| `table.list_indexes()` | Gives an `IndexInfo { name, is_serving, is_unique, progress }` for each name with a published index or an unfinished build, in order of name. |

### Warnings and costs
- **An id means something only in its own table.** In another it may name an unrelated row, which `get`, `update` or `remove` would then act on without a word.
- A table's indexes share one key type. To index both numbers and text, use a tuple such as `(Int, Text)`.
- An index is quickest and smallest if it's *packed*, which means that its keys are stored as bytes. Integers of up to 64 bits, Decimals, Moments, Durations, Bool, Char and Text can be packed, and so can tuples, lists and arrays of those. Any other key, such as a record or a refined or distinct type, gets a *plain* index, which gives the same answers. So do keys that average over 128 bytes when a large table's build begins.
- `key_of` runs under the table's lock for each write, for each row that `range` or `remove_range` returns, and for the rows that a builder samples or takes from the log. Keep it quick. **A panic there ends the program,** even inside a request. The scan runs it without the lock, perhaps on several cores. If the builder is inside a request or `tasks.isolated`, a panic in the scan only cancels the build.
- `key_of` may carry a large argument, as `district(_, postcodes)` does. The table shares it with its builders, so on plain threads its size holds nobody up. If its plan is refused, its job ends in the queue or its builder is stopped, it stays in memory until the next `build` or `drop_index`. The table keeps at most 32 such functions, and frees any more under its lock. With 1.7M postcodes in each key function, forty refused plans in a row took 3.6 GB, against 0.2 GB for one.
- A name that has been used is remembered for good, at about 120 bytes, even after a drop. That matters only to a program that keeps making up names.
- Call `build` on a plain thread, as above. Inside a server's request, a pool task or `tasks.isolated`, the runtime copies the finished index into the table, so the pause grows with the table. At 3M rows it was 45 ms with packed keys, and 210 ms without. There it also copies a plan's key function, as you create or replace an index.
- `build` and `drop_index` free an old index on the calling thread, without the table's lock. With 3M record keys that can take a third of a second. A failed build's duplicates are freed by the first of those calls after its name is used again. The runtime may keep freed memory for later use, so the process needn't shrink.

### Replacing an index
```stet
job = Listings.replace_index(IndexPlan { name: "price", key_of: price_with_fees })
if not Builders.start(job) { liveindex.build(Listings, job) }
```
The key and uniqueness may both change. Until the switch, the old index answers queries, follows writes and refuses duplicates, and the new one refuses nothing. The new one then takes over in one step. If the replacement finds duplicates or is canceled, or its builder is stopped, the old index goes on serving and can be replaced again. Meanwhile the table needs memory for both.

**Paging across a switch may skip or repeat rows.** A page that's asked for after the switch goes on from the given key and id in the new index, where the rows may be in another order. If that matters, start again from the first page when a wait for the old index's job gives `:replaced`.

### A job that nobody takes
A builder that's stopped before it has taken its job leaves that job queued, and so does a request that never hands it to one. Such a job gives way once the request or thread that queued it has ended, however it ended. Creating or replacing under its name then works as if the job weren't there. If that succeeds, a wait for the old job gives `:replaced`, and building it does nothing. Until then it stays queued, and can be built or canceled. A build that has begun never gives way.

A request here is a server's request, a pool task or a `tasks.isolated` call. The threads of a `cores.Crew` last until `with_threads` returns, and main's until the program ends. So a job that one of those has queued and won't build needs a `cancel`.

### Removing a range
```stet
removed = liveindex.remove_range(Listings, "price", Range { at_least: 200, at_most: 300 })
```
It removes just the rows that the query would give at that moment, and returns them as the query would. No caller sees some gone and others still there. `Range {}` empties the table, and keeps its indexes. The call fails with the query's `:no_such_index` or `:still_building`, with a write's `:interrupted`, or with `IndexReplaced`, and has then removed nothing.

The bounds mean the index that serves when it's called, which is when it first gets the table's lock. If it then has to wait, and another index has taken that name by the time it would go on, it fails with `IndexReplaced`. That's so even if the key is the same.

**Other callers wait while it works,** readers too. Removing a million of 4M rows with two indexes took 0.9 s. So clear a large range in pieces, by the limit:
```stet
piece = Range<Int> { at_most: 300, limit: 1_000 }
while not liveindex.remove_range(Listings, "price", piece).is_empty() {
  if tasks.sleep(100us) is not :woke { break }  // Others get a turn at the lock.
}
```
The same million rows then took 1.4 s, at about 1 ms a piece, and the longest query was 7 to 11 ms on a noisy machine. Each piece goes whole, but callers can see the range partly cleared between pieces. You can measure it with `stet build test/sweep.stet -o tmp/sweep && tmp/sweep 4000000`.

**Each piece is a new call, so a switch between pieces isn't noticed.** The later pieces then use their bounds on the new index's key. So don't replace an index while a range is being cleared by it.

- A build that's slowing writers counts each row as a write. The removal waits, without the lock, until there's room for all of its rows, and then runs its query afresh. Smaller writes can pass it, so among busy writers it may wait until the build ends.
- A limit on a request or `tasks.isolated` can't stop a removal partway. If it stops the caller just afterward, the rows are all gone and their list is lost.

## Speed
test/site.stet fills a table, and builds three indexes in turn among two writers and a reader. Run it with `stet build test/site.stet -o tmp/site && tmp/site listings 3000000`. A listing has a reference, a postcode and an address as text, and a price. These are medians on four cores:

| Table | Each writer | By price | By postcode | By reference | Longest write | Longest query | Cancel | Peak memory |
|-|-|-|-|-|-|-|-|-|
| 3M listings | never rests | 85 ms | 180 ms | 180 ms | 1.1 ms | 1.1 ms | 0.06 ms | 775 MB |
| 3M listings | 5,000 a second | 55 ms | 125 ms | 115 ms | 0.6 ms | 0.1 ms | 0.05 ms | 770 MB |
| 10M rows of numbers | never rests | 340 ms | 185 ms | 210 ms | 2 ms | 1.8 ms | 0.06 ms | 840 MB |
| 10M rows of numbers | 5,000 a second | 175 ms | 180 ms | 200 ms | 1.2 ms | 0.2 ms | 0.05 ms | 840 MB |

The longest waits are mostly the machine's, which stalled a bare loop for up to 2 ms too. The memory includes the test's own lists of ids, which are 70 MB for the listings and 240 MB for the numbers. A builder also uses cores that have no thread, and with the machine to itself it's about twice as fast.

test/replace.stet builds an index of 3M record keys, replaces it three times and drops it, among two writers and a reader that rest for 0.1 ms between calls. The longest write or query was 1 to 5 ms, in the first build and in a replacement alike, and under 1 ms in the drop. Peak memory was 780 MB with no replacement, 1,145 MB with one, and 1,160 MB with three or with eight. With such keys, threads that never rest keep each other from the lock for up to about 130 ms, in a first build too.

## What's proved and what's only tested
There are two main rules:
- A published index has exactly one entry for each row, under that row's key. A unique index never has a duplicate.
- A unique build that reaches the switch fails exactly if two rows share a key then, and it names just those rows.

**For packed keys, these two rules are only tested, and most keys are packed,** numbers and text among them. They're proved only for a plain index.

These rules are proved for both kinds of index:
- A query succeeds exactly when a published index has that name, so it never uses an unfinished one.
- Building, canceling and dropping change no row. A replacement that doesn't publish leaves the old index alone, and a name loses its index only by a drop.
- A write changes its own row and no other. A range removal removes and returns just the rows that the query would give. If either fails or is held back, no row or index has changed.
- A builder has been given every row's current key by the switch, however many builds are running.
- Only a build that's slowing writers holds one back, and it wakes them when it ends or has room.
- After the scan, writers that are being slowed can't put the switch off for ever. The builder takes at most `batch_size` changes at a time.
- A build that has begun never gives way to another.
- `list_indexes` gives just the names that have an index or a build, in order.

The proofs are made for sample rows, keys and key functions. Yours run the same code, and your program has nothing to prove. The proofs cover each step of a builder and each attempt at a write. They say nothing about a call that panics, or about how long a call takes.

The rest is only tested. That includes:
- which rows a query returns, and in what order, and that a unique index refuses only real duplicates
- that a builder takes its steps in turn and finishes, and that a held writer goes on once it's woken
- that no other thread sees part of a range removal, and that one which waited goes by the index that it was called on
- what `status`, `wait` and progress report, and that a table doesn't answer for another's job
- that a stopped builder is noticed, and that a job holds its name while its request runs
- when writers are slowed, that an id is never given twice, and that large values are freed without the lock

The times and the memory on this page were measured by hand. As the program runs, the table also checks that a packed index has as many entries as there are rows before it's published, and panics if it hasn't.

## Running the checks
`stet prove --thorough` proves the claims, which takes several minutes. `stet test --thorough --scripts` runs all of the tests.
- tests/ holds tests that use the package as a caller would, with simulated time and threads. They share the sample site in tests/listings.tests.
- test/ holds programs that run on real threads with up to three million rows, to check whole indexes and time the pauses. Their helpers are in test/support/. Its two shell scripts import the package into a new program, and one of them runs the example above.
- The .tests files beside the source test the package from inside. interleaving.tests takes writes and builders' steps in random orders, and compares the table with the simple model in model.tests.
