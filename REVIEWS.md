# Reviews
Each review describes the package as it was then. Since the second, both of its bugs have been fixed, and the owner has decided its points 1 and 3, and the first review's points 1 and 4.

## 2027-01-09, at 5ca74d0
**No bug found.**

What I tried, from built programs that aren't committed:
- **Keys.** 23 key types, packed and plain, against a sorted list, on tables that began with 0 to 300,000 rows. The keys included the extreme integers, text with NULs, 70 KB texts with a long shared start, arrays of mostly zeros, nested lists and one key for every row. That checked `find`, `range` and `remove_range` with random bounds, lists of duplicates, and unique refusals. Optional rows, `()` as a key and an empty name work too.
- **Threads.** 2,400 builds and replacements among three writers, one of which also removed ranges. Builders were canceled, dropped, given deadlines and stopped by CPU and memory limits. No writer hung, and each published index agreed with one that had served throughout. A panic in `key_of` during an isolated builder's sample or scan only canceled the build.
- **Times.** Ten shapes of text key at 500,000 rows (ties, sorted, reversed, long shared starts), batch sizes from 1 to a million, and a million-row removal during a build beside a reader of large pages. Nothing took minutes. The slowest build was 8.5 s, for 5M rows among 64 writers that never rest on four cores, against 0.1 s among two.
- README.md's examples, in a program that imports the package, and the demo.

I didn't run a builder inside a real server's request, only inside `tasks.isolated`.

### For the owner to decide
Each of these is deliberate or a caller's mistake, but could hurt a user. The worst is first.

1. **A range removal that waits for a replacement uses its bounds on the new key.** Take 2M rows indexed by price, and replace that index with one by price / 1,000, among two busy writers. While the build was slowing writers, `range` with `at_most: 99_999` gave 100,000 rows. `remove_range` with the same range, called straight afterward, waited for the switch and removed 1.9M, in six runs of six. The ticket allows that, and a test expects it. But the package's own wait makes it likely, and README.md warns only of paging across a switch. Should the removal fail if its index was replaced while it waited?
2. **A removal's caller can be stopped with the rows gone and their list lost.** Inside `tasks.isolated`, with 50 ms of CPU, removing 1M of 2M rows gave the caller a `StopReport`, and the rows were gone. A 16 MB memory limit did the same. README.md says so, but to that caller it's a call that failed and removed rows.
3. **One bad row can end the program, though the builder is isolated.** With `key_of` as `1_000_000_000 / price`, insert a row priced 0 just after the scan. The insert succeeds, and the program then exits with 101 when the builder takes that row from the log. A bad row that's there before the scan only cancels the build. README.md says that such a panic can end the program.
4. **A job doesn't know its table.** With two tables, `build` on the wrong one returns without a word, and the job stays queued. `wait` on the wrong one ended the program, even inside `tasks.isolated`. It's an easy slip if two tables share one `Crew<Job>`, and no page mentions it.
5. **Small writes can hold a range removal back for most of a build,** even in pieces of 1,000 as README.md advises. Among 16 busy writers, one piece took 0.65 s of a 1 s build.
6. **A failed build's duplicates are lost once its name is used again.** If someone creates the name before the first caller's `wait`, that gives `:replaced`, and the caller never learns which rows were in the way.

## 2027-01-09, second review, at 36fc6d6
**Two bugs found.** Neither gives a wrong row or loses one.

Both were seen with a key function that has a lookup table stored with it, which is Stet's usual stand-in for a closure. `districts` has 1.7M postcodes, from `"PC0"` up, each mapped to its number `% 3000`:
```stet
fn district(listing: Listing, districts: Map<Text, Int>) -> Int { districts.get(listing.postcode) else -1 }

plan = IndexPlan<Listing, Int> { name: "district", key_of: district(_, districts) }
```

### Bugs
1. **Clearing a range in pieces takes minutes if the key function has a large argument.**
   - Input: insert 4M listings that cycle through those postcodes, and build `plan`. Call `remove_range(table, "district", Range { limit: 1_000 })` until it returns no rows, as README.md advises.
   - Right answer: a second or two, at about 1 ms a piece as in README.md. The same job took 1.4 s by `range` and then `remove` for each row, 1.9 s in one call, and 1.3 s in pieces with the Map in a `Frozen`. No page says that an argument has to be frozen.
   - What it did: **127 s**. Every call takes about 30 ms, even one that removes nothing, and other callers wait while a removal works. With 100,000 postcodes it took 7.7 s.
   - Building that index on 1M rows also held up another thread's `status` twice: for 17 to 67 ms as the build began, and for 13 to 15 ms at the switch. With a `Frozen` Map, the longest wait was under 0.1 ms.
2. **A builder that's stopped at the very start of `build` leaves its job queued for good.**
   - Input: publish an index named "district" on 4M rows. Then, inside `tasks.isolated` with `cpu: :total(50ms)`, call `replace_index` with a plan like the one above, and `build` with its job.
   - Right answer: `:canceled`, and the name can be replaced again. NOTES.md says that a build is canceled if its builder is stopped, and so does the comment on `build`.
   - What it did: in 6 runs of 10, the stop's report showed that it was inside `build`, and a second later the status was still `:building`, in the phase `:queued`. Another `replace_index` failed with `:already_being_replaced`. With 10 or 20 ms of CPU, that was 10 runs of 10. A first build does the same, and `create_index` then fails with `NameInUse`. No builder is left to end the job, so it takes a `cancel` to free the name. The lookup table only makes the moment easy to hit.

### What else I tried
All from built programs that import the package, and aren't committed. None of this showed a bug.
- **A real HTTP server** on four cores, with a million rows. About 900 builds and replacements ran inside requests, among six writing clients, cancels, drops, clients that hung up, and the server's CPU and memory limits. No write failed or hung, and each index that I checked between rounds was in order, with one entry for each row.
- **20M rows,** which is past 2^24 slots. Three indexes grew from an empty table, and three more were built at once among two writers. All six were paged through as ranges emptied the table, and after it was refilled. A unique build named the two pairs that I'd planted, one of them on either side of slot 2^24.
- **Long keys in an index that began empty,** and so is packed. Eight shapes, from 2 KB ties to a few keys of 20 MB, gave the plain tree's order after 200,000 writes, and took at most three times as long.
- **Waiters that die with their builder.** A waiter outside the stopped unit was still woken, on the same core or another.
- **Writers at steady rates** from 100,000 to 5M a second, to draw a build out as NOTES.md allows. The worst was 0.16 s, against 0.06 s with no writer.
- A counter kept by `atomic` and `try_write` through 20 builds, which lost none of a million additions. Timeouts of zero and below, the greatest id as `after`, and 2^55 as a limit and a batch size.

### For the owner to decide
These add to the six above, and the worst is first.

1. **An id doesn't know its table.** With two tables, `remove` on one with an id from the other removed an unrelated row, without a word. Both tables' first rows have the id 0.0, and their ids have one type. No page mentions it.
2. **One request's bad row ends the program once the index is published.** With `key_of` as `1_000_000_000 / price`, inserting a 0 inside `tasks.isolated` exited with 101, and the table is only in memory. NOTES.md says so. It's the everyday form of the first review's third point.
3. **A caller that's stopped between queuing a job and calling `build` leaves the name taken,** as in bug 2, and a `wait` for that job only ends at its timeout. Should a job that nobody has taken outlive the request that made it?
4. **A dropped name is never forgotten.** Creating, building and dropping a million different names on an empty table took 120 MB more than ten did. `status` has to go on saying `:dropped`, so it only matters to a program that makes up names.
