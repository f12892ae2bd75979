# Reviews

## 2027-01-09, at 5ca74d0
**No bug found.**

What I tried, from built programs that aren't committed:
- **Keys.** 23 key types, packed and plain, against a sorted list, on tables that began with 0 to 300,000 rows. The keys included the extreme integers, text with NULs, 70 KB texts with a long shared start, arrays of mostly zeros, nested lists and one key for every row. That checked `find`, `range` and `remove_range` with random bounds, lists of duplicates, and unique refusals. Optional rows, `()` as a key and an empty name work too.
- **Threads.** 2,400 builds and replacements among three writers, one of which also removed ranges. Builders were canceled, dropped, given deadlines and stopped by CPU and memory limits. No writer hung, and each published index agreed with one that had served throughout. A panic in `key_of` during an isolated builder's sample or scan only canceled the build.
- **Times.** Ten shapes of text key at 500,000 rows (ties, sorted, reversed, long shared starts), batch sizes from 1 to a million, and a million-row removal during a build beside a reader of large pages. Nothing took minutes. The slowest build was 8.5 s, for 5M rows among 64 writers that never rest on four cores, against 0.1 s among two.
- README.md's examples, in a program that imports the package, and the demo.

I didn't run a builder inside a real server's request, only inside `tasks.isolated`.

### For the owner to decide
Each of these is deliberate or a caller's mistake, but could hurt a user. The worst is first.

1. **A range removal that waits for a replacement uses its bounds on the new key.** Take 2M rows indexed by price, and replace that index with one by price / 1,000, among two busy writers. While the build was slowing writers, `range` with `at_most: 99_999` gave 100,000 rows. `remove_range` with the same range, called straight afterward, waited for the switch and removed 1.9M, in six runs of six. The ticket allows that, and a test expects it. But the package's own wait makes it likely, and README.md warns only of paging across a switch. Should the removal fail if its index was replaced while it waited?
2. **A removal's caller can be stopped with the rows gone and their list lost.** Inside `tasks.isolated`, with 50 ms of CPU, removing 1M of 2M rows gave the caller a `StopReport`, and the rows were gone. A 16 MB memory limit did the same. README.md says so, but to that caller it's a call that failed and removed rows.
3. **One bad row can end the program, though the builder is isolated.** With `key_of` as `1_000_000_000 / price`, insert a row priced 0 just after the scan. The insert succeeds, and the program then exits with 101 when the builder takes that row from the log. A bad row that's there before the scan only cancels the build. README.md says that such a panic can end the program.
4. **A job doesn't know its table.** With two tables, `build` on the wrong one returns without a word, and the job stays queued. `wait` on the wrong one ended the program, even inside `tasks.isolated`. It's an easy slip if two tables share one `Crew<Job>`, and no page mentions it.
5. **Small writes can hold a range removal back for most of a build,** even in pieces of 1,000 as README.md advises. Among 16 busy writers, one piece took 0.65 s of a 1 s build.
6. **A failed build's duplicates are lost once its name is used again.** If someone creates the name before the first caller's `wait`, that gives `:replaced`, and the caller never learns which rows were in the way.
