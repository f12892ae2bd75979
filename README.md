# liveindex
An in-memory table that builds a new index on a background thread while writers carry on.

The builder borrows the table's rows a stretch at a time, scans them without the table's lock, and sorts what it finds. Meanwhile, a write goes in a side log only if it changes the key of a row that the scan has passed, or adds or removes one there. The builder then drains that log, slows writers if it's losing ground, and publishes the index in one short pause. A unique build fails only for duplicates that are still there at that pause, and names their rows.

A published index can be replaced under its own name, or dropped, while the table is in use.

## Using it
Add the package with `stet add PATH/TO/THIS/FOLDER acme/liveindex`, and give its entry in package.stet the line `may use tasks`. The package starts no threads, so you supply the builder's.

```stet
import acme/liveindex { IndexPlan, Job }
import cores

data Listing { address: Text, price: Int }

locked port Listings = liveindex.Table<Listing, Int>
locked port Builders = cores.Crew<Job>

fn price(listing: Listing) -> Int { listing.price }

fn main() {
  with Listings = liveindex.Table<Listing, Int>.new(), Builders = cores.Crew<Job>.new() {
    cores.with_threads(Builders, run_site, job => liveindex.build(Listings, job))
  }
}

fn run_site() {
  id = liveindex.insert(Listings, Listing { address: "4 Elm Row", price: 450_000 })

  job = Listings.create_index(IndexPlan { name: "price", key_of: price })
  if not Builders.start(job) { liveindex.build(Listings, job) }  // No thread was free.

  // Writes go on during the build, from this thread or any other.
  liveindex.update(Listings, id, Listing { address: "4 Elm Row", price: 425_000 })

  if liveindex.wait(Listings, job) is :published {
    for found in Listings.find("price", 425_000) { Console.print(found.row.address) }
  }
}
```

demo/main.stet also shows progress, a unique build that fails and is mended, and a cancel. To run it: `stet build demo/main.stet -o tmp/demo && tmp/demo`.

| Call | What it does |
|-|-|
| `liveindex.insert(table, row)`, `update(table, id, row)`, `remove(table, id)` | Write, and wait first if a build is slowing writers. |
| `liveindex.remove_range(table, name, Range { … })` | Removes the rows that `range` would give, all at once, and returns them. It waits first if a build is slowing writers. |
| `table.try_write(write)` | Writes without waiting, or hands the write back. |
| `table.get(id)`, `size()` | Read without an index. |
| `table.find(name, key)`, `range(name, Range { … })` | Query a published index. They fail with `:still_building` for an unfinished one. |
| `table.create_index(IndexPlan { name, key_of, is_unique })` | Queues a build, and returns its job. |
| `table.replace_index(plan)` | Does the same for a name that has a published index. It fails with `:not_published` or `:already_being_replaced`. |
| `liveindex.build(table, job)` | Runs the builder on the calling thread. It does nothing if the job has been taken, has ended or is another table's. |
| `table.status(name)` | Gives `:building(progress)`, `:published`, `:duplicates(list)` or `:canceled`, for the latest build of that name, even while an older index serves. After a drop it gives `:dropped`, until the name is used again. |
| `liveindex.wait(table, job, timeout)` | Waits for that job. It gives `:published` while the job's own index serves, `:dropped` if that was dropped, or how the job failed. It gives `:replaced` once that index is swapped out, or if the job has no index and its name has been used again. It fails at once with `JobOfAnotherTable` if another table queued the job. |
| `table.cancel(name)` | Ends a first build or a replacement, and releases the writers that it holds. |
| `liveindex.drop_index(table, name)` | Removes a published index, cancels any replacement of it, and says whether there was one. A first build goes on. |
| `table.list_indexes()` | Gives an `IndexInfo { name, is_serving, is_unique, progress }` for each name with a published index or an unfinished build, in order of name. |

- **An id means something only in its own table.** In another it may name an unrelated row, which `get`, `update` or `remove` would then act on without a word.
- A table's indexes share one key type. To index both numbers and text, use a tuple such as `(Int, Text)`.
- Indexes are quickest and smallest if their keys can be packed into bytes. Integers of up to 64 bits, Decimals, Moments, Durations, Bool, Char and Text can, and so can tuples, lists and arrays of those. Any other key, such as a record or a refined or distinct type, gives the same answers from a plain tree. So do keys that average over 128 bytes when a large table's build begins.
- `key_of` runs under the table's lock for each write, for each row that `range` or `remove_range` returns, and for the rows that a builder samples or takes from the log. Keep it quick, and note that a panic there can end the program.
- `key_of` may carry a large argument, as `district(_, postcodes)` does. The table shares it with its builders, so on plain threads its size holds nobody up. If its plan is refused, its job ends in the queue or its builder is stopped, it stays in memory until the next `build` or `drop_index`. The table keeps at most 32 such functions, and frees any more under its lock.
- Call `build` on a plain thread, as above. Inside a server's request, a pool task or `tasks.isolated`, the runtime copies the finished index into the table, so the pause grows with the table. At 3M rows it was 45 ms with packed keys, and 210 ms without. There it also copies a plan's key function, as you create or replace an index.
- `build` and `drop_index` free an old index on the calling thread, without the table's lock. With 3M record keys that can take a third of a second. A failed build's duplicates are freed by the first of those calls after its name is used again. The runtime may keep freed memory for later use, so the process needn't shrink.

### Replacing an index
```stet
job = Listings.replace_index(IndexPlan { name: "price", key_of: price_with_fees })
if not Builders.start(job) { liveindex.build(Listings, job) }
```
The key and uniqueness may both change. Until the switch, the old index answers queries, follows writes and refuses duplicates, and the new one refuses nothing. The new one then takes over in one step. If the replacement finds duplicates or is canceled, or its builder is stopped, the old index goes on serving and can be replaced again. Meanwhile the table needs memory for both.

**Paging across a switch may skip or repeat rows.** A page that's asked for after the switch goes on from the given key and id in the new index, where the rows may be in another order. If that matters, start again from the first page when a wait for the old index's job gives `:replaced`.

### A job that nobody takes
A builder that's stopped before it has taken its job leaves that job queued, and so does a request that never hands it to one. Such a job gives way once the request or thread that queued it has ended, however it ended. Creating or replacing under its name then works as if the job weren't there. If that succeeds, a wait for the old job gives `:replaced`, and building it does nothing. Until then it stays queued, and can be built or canceled. A build that has begun never gives way.

A request here is a server's request, a pool task or a `tasks.isolated` call. The threads of a `cores.Crew` last until `with_threads` returns, and main's until the program ends. So a job that one of those has queued and won't build needs a `cancel`.

### Removing a range
```stet
removed = liveindex.remove_range(Listings, "price", Range { at_least: 200, at_most: 300 })
```
It removes just the rows that the query would give at that moment, and returns them as the query would. No caller sees some gone and others still there. `Range {}` empties the table, and keeps its indexes. The call fails with the query's `:no_such_index` or `:still_building`, with a write's `:interrupted`, or with `IndexReplaced`, and has then removed nothing.

The bounds mean the index that serves when it's called, which is when it first gets the table's lock. If it then has to wait, and another index has taken that name by the time it would go on, it fails with `IndexReplaced`. That's so even if the key is the same.

**Other callers wait while it works,** readers too. Removing a million of 4M rows with two indexes took 0.9 s. So clear a large range in pieces, by the limit:
```stet
piece = Range<Int> { at_most: 300, limit: 1_000 }
while not liveindex.remove_range(Listings, "price", piece).is_empty() {
  if tasks.sleep(100us) is not :woke { break }  // Others get a turn at the lock.
}
```
The same million rows then took 1.4 s, at about 1 ms a piece, and the longest query was 7 to 11 ms on a noisy machine. Each piece goes whole, but callers can see the range partly cleared between pieces. To measure it: `stet build test/sweep.stet -o tmp/sweep && tmp/sweep 4000000`.

**Each piece is a new call, so a switch between pieces isn't noticed.** The later pieces then use their bounds on the new index's key. So don't replace an index while a range is being cleared by it.

- A build that's slowing writers counts each row as a write. The removal waits, without the lock, until there's room for all of its rows, and then runs its query afresh. Smaller writes can pass it, so among busy writers it may wait until the build ends.
- A limit on a request or `tasks.isolated` can't stop a removal partway. If it stops the caller just afterward, the rows are all gone and their list is lost.

## Speed
test/site.stet fills a table, and builds three indexes in turn among two writers and a reader: `stet build test/site.stet -o tmp/site && tmp/site listings 3000000`. A listing has a reference, a postcode and an address as text, and a price. These are medians on four cores:

| Table | Each writer | By price | By postcode | By reference | Longest write | Longest query | Cancel | Peak memory |
|-|-|-|-|-|-|-|-|-|
| 3M listings | never rests | 85 ms | 180 ms | 180 ms | 1.1 ms | 1.1 ms | 0.06 ms | 775 MB |
| 3M listings | 5,000 a second | 55 ms | 125 ms | 115 ms | 0.6 ms | 0.1 ms | 0.05 ms | 770 MB |
| 10M rows of numbers | never rests | 340 ms | 185 ms | 210 ms | 2 ms | 1.8 ms | 0.06 ms | 840 MB |
| 10M rows of numbers | 5,000 a second | 175 ms | 180 ms | 200 ms | 1.2 ms | 0.2 ms | 0.05 ms | 840 MB |

The longest waits are mostly the machine's, which stalled a bare loop for up to 2 ms too. The memory includes the test's own lists of ids, which are 70 MB for the listings and 240 MB for the numbers. A builder also uses cores that have no thread, and with the machine to itself it's about twice as fast.

test/replace.stet builds an index of 3M record keys, replaces it three times and drops it, among two writers and a reader that rest for 0.1 ms between calls. The longest write or query was 1 to 5 ms, in the first build and in a replacement alike, and under 1 ms in the drop. Peak memory was 780 MB with no replacement, 1,145 MB with one, and 1,160 MB with three or with eight. With such keys, threads that never rest keep each other from the lock for up to about 130 ms, in a first build too.

## What's proved
**The two main rules are proved only for keys that aren't packed.** Most keys are packed, numbers and text among them, and for those the rules are only tested. The rules are:
- A published index has exactly one entry for each live row, under that row's key. That holds after a first build or a replacement, and after every write and range removal. A unique index never has a duplicate.
- A unique build that reaches the switch fails exactly if two rows share a key then. It names every such key, each with just the rows that had it.

All of the proofs have these limits:
- They're made for sample rows, keys and key functions, and not for yours, which run the same generic code. The samples are those of the demo, the programs in test/ and laws.stet. That file proves the builder's part in the two main rules, for Int rows with a record as the key. A program that imports the package doesn't have to prove anything.
- They cover each of the builder's steps, with any other calls in between. The loop in `build` that takes the steps is only tested.
- They cover one try at a write or a range removal. Waiting and trying again is only tested, and a wait can also fail with `:interrupted`.
- They say nothing about a call that panics, or about how long a call takes.

The rest of the rules are proved for every index, packed or not.

**Queries and names**
- A query succeeds exactly when a published index has that name. Which rows it returns is only tested.
- No two published indexes have one name, and a name loses its index only by a drop.
- A build gets the name, key function, uniqueness and batch size of its plan.
- Creating fails if the name has a published index. Replacing fails with `:not_published` exactly if it has none. Otherwise either one fails only if the name has a build that has begun, or a job whose request or thread was found to be still running.
- A build that has begun never gives way to another. That a job keeps its name while its request runs is only tested.
- Only a write, a range removal, a build's publishing and a drop change a published index. So a replacement that doesn't publish leaves the old index alone. One that does takes over in one step, and changes no other index.
- A drop says whether the name had an index, and changes nothing if it hadn't. Otherwise it removes that index and ends any replacement, and changes no row, other index or other build.
- `list_indexes` gives just the names that have an index or a build, once each and in order. It's right about which are serving, which of those are unique, and which have a build.

**Writes and range removals**
- Nothing else changes the rows, so a build or a cancel leaves them intact.
- A write that succeeds changes its own row, and no other.
- A range removal that succeeds returns the rows, keys and ids that `range` would have, in the same order. Those rows are gone, and no other has changed.
- If either one fails or is held back, the rows and the published indexes are as they were.
- If the table has no unique index, a write is refused only because its row isn't there or the table is full. That a unique index refuses only real duplicates is only tested.
- A range removal's first try is refused exactly when the query would be. A later try is also refused exactly if the index that serves isn't the one that the first try found.
- A write is held back only by a build that's slowing writers. A range removal is held back only by a build that has no room for its rows, and never partway.
- Neither one ends a build, unless it finds that the builder was stopped.

**Building among writers**
- A build misses no write or range removal, however many builds there are. By the switch, its builder has been handed the current key of every live row, and no other, and no change twice.
- A write goes in the side log only if the scan has passed its row, and never once the switch has begun.
- The scan sees the rows as they were when it borrowed them, and no write that's made meanwhile is lost.
- Held writers are woken whenever their build ends or has room for them. After a cancel or a drop, they find that the build is gone. That they then go on is only tested.
- Writers that are slowed while the log is drained can't put the switch off for ever. The log, counted with all that they may still add to it, shrinks with every batch, and no write makes that total grow.
- The builder takes at most `batch_size` changes from the log at a time, and the switch begins with the batch that empties it.
- The scan borrows at most 131,072 slots at a time, or `batch_size` if that's more.
- Writes to borrowed rows are stored under the lock when the rows come back. While a builder drains the log or clears up, it stores fewer than `batch_size` + 4,096 at a time. They're stored all at once during the scan, before duplicates are listed, and after a builder was stopped.

**Packed keys**
- A lesser Int or Text packs to lesser bytes.
- Adding or removing an entry changes the number in a packed tree by exactly one. That it's the right entry, in the right place, is only tested.

## What's checked at run time
- A packed index isn't published unless it has as many entries as the table has rows.
- A failed build's list accounts for all of the repeats that it counted.
- An entry is in its index before it's removed. A plain tree also checks that it's loaded in order, and that no entry is added twice.
- Each entry that a range removal finds has a live row.
- Indexes into lists, and sums, that aren't proved safe.

## What's only tested
- The two main rules for a packed index. The table is compared with a plain Map while writes, range removals, cancels, drops and the steps of up to four builds or replacements interleave at random. That's done with numbers, text and records as keys, on small tables and on ones of several pages and many leaves. Races are simulated with both kinds of index, and the programs in test/ check whole indexes of up to a million rows on real threads.
- That other types of key, such as tuples and lists, keep their order when they're packed, and that the packed sort and tree agree with the plain ones.
- Which rows `find` and `range` return, and in what order, for either kind of index. That includes each answer being wholly from the old index or the new during a replacement.
- That a unique index refuses only real duplicates, and names the row that's in the way.
- That `insert`, `update`, `remove` and `remove_range` wait and try again, and that a woken writer goes on. That includes `remove_range` telling each try which index the first one found.
- That no other thread sees part of a range removal. It rests on the table's lock, which is held for the whole of it.
- That a builder that was stopped is noticed, that a live one is never taken for stopped, and that calls other than writes and range removals end no other build as they clear it away.
- That the table notes which request or thread queued a job.
- What `status` and `wait` report, and that a table neither builds another's job nor answers for it.
- That old indexes and duplicates are set aside under the lock, and freed after it. The pauses and the memory were measured by hand.
- That what a key function carries holds nobody up. test/lookups.stet times that with 1.7M postcodes.
- When writers begin to be slowed, that they get their share, and that the scan ends against writers that keep inserting.
- Progress, the table's size, and that an id is never given twice.
