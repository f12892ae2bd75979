# Notes

## Open questions
- Should `create_index` and `replace_index` become functions that take the table, as `drop_index` is? They're methods, so they can't free a refused plan's key function without the lock, and they leave it for the next `build` or `drop_index`. A program might never call one, so the table keeps at most 32 and frees any more under the lock, which breaks rule 17 to keep memory bounded. Functions would need no such exception, but every caller would have to change.

## Rules that must always hold
1. A published index holds exactly one entry for each live row, under that row's current key.
2. A query never uses an unfinished index.
3. A unique build fails only for duplicates that are still there at the switch, and names exactly those rows. A published unique index never has a duplicate.
4. Canceling leaves the table intact, and releases every slowed writer.
5. A write goes in the side log only if it changes a row that the scan has already passed.
6. A build ends however fast the writers are, and its switch has at most one batch of changes to apply.
7. A write that's refused or held back changes nothing.
8. Whether an index's keys are packed changes no answer, and callers need no trait for it.
9. From its publishing until it's dropped, a name answers every query, wholly from the old index or wholly from the new, with exactly one entry for each live row.
10. A replacement that doesn't publish leaves the old index as if it had never been tried.
11. A drop changes no row and no other index, and releases every writer that its replacement slowed.
12. A write ends no build, apart from clearing away those whose builders were stopped.
13. An old index, the index of a build that's canceled in its switch, and a list of duplicates that's no longer needed are all freed. On plain threads that holds up no writer and no query, whatever the type of key.
14. A range removal removes exactly the rows that it returns, and they're just those that the query would give as they're removed.
15. A range removal removes all of its rows or none. No caller sees some gone and others still there, and one that fails removes nothing.
16. A range removal takes rows only by the index that served when it was called.
17. On plain threads, the size of what a key function carries lengthens no write, removal or query, and no pause for other callers. The open question has the one exception.
18. A job that nobody has taken never holds its name after the request or thread that queued it has ended. A build that has begun never gives way.
19. A table never answers for another table's job.

## Other rules
- The package supplies the builder, and the program calls it on a thread of its own. A package may start threads only if its users trust it with all of their program's rights.
- A builder is losing ground when it comes back for a batch and finds no less work waiting than the time before. So writers that stay just under its pace aren't slowed, and can draw a build out.
- A builder may run inside a request or `tasks.isolated`, but its switch needn't be brief there.
- A panic in `key_of` during a write ends the program, since it's under the table's lock.
- Slowed writers may add one item to the backlog for every two that the builder takes. They stay slowed until the scan ends, or if it has, until the build does. Nobody is slowed during the sort.
- The backlog is the slots left to scan, and after the scan it's the side log. Only writes that would add to it ever wait, even during the switch. Queries don't wait for a build.
- A range removal counts as one write for each row that it would add to a backlog. If slowed writers may not add that many yet, it waits whole until they may or the build stops slowing them. Smaller writes can pass it meanwhile.
- A range removal that has waited runs its query again, so it keeps a row that has left the range. It fails with `IndexReplaced` if another index serves under the name by then, even with the same key. If none serves, it fails as the query would, so with `:still_building` if the name was dropped and is being built again. Like any write, it fails with `:interrupted` if its task is canceled or passes its deadline while it waits.
- Held writers go on in no particular order.
- The builder takes at most `batch_size` changes from the log at a time. It may scan more than that: a large table is scanned in about 32 stretches of at most 131,072 slots. Progress moves in those steps.
- The scan calls `key_of` without the table's lock, perhaps on several cores. If it panics there inside a request or `tasks.isolated`, the build is canceled.
- The side log has each row at most once, so it never outgrows the table.
- Duplicates are allowed until a unique index is published. After that, a write that would make one fails and names the row that has the key.
- A failed build lists its duplicates as they were at the switch. Writers are released before the list is made, so some may have been mended since.
- A failed build's duplicates are kept until a later build takes its name, even if the name's index is dropped meanwhile. So if two callers share a name, one may never see its list.
- `build` and `drop_index` free what the table has finished with, on their callers' threads. So if a name with duplicates is used again and that job is never given to `build`, the list stays in memory until the next of those calls. So does the key function of a refused plan, of a job that ended in the queue, or of a builder that was stopped.
- A write that would break several unique indexes is refused by the one whose name was published first. A replacement keeps its name's place.
- Several builds can run at once, but only one for each name. A name is free when it has neither a published index nor an unfinished build, apart from a job that gives way.
- A job that would give way is an unfinished build in every other respect, until a later one is queued under its name. So it's listed, a query says `:still_building`, and a wait for it goes on.
- A replacement is built like any other index, and may differ in its key and uniqueness. It's refused if the name has no published index, or is already being replaced by a build that doesn't give way.
- Until a replacement's switch, the old index answers queries, follows writes and refuses duplicates, and the new one refuses nothing. The new one then takes over in one step, and no later write runs the old `key_of`.
- A drop removes a published index at once, and cancels any replacement of it. Without a published index it changes nothing, so a first build goes on.
- The list has each name with a published index or an unfinished build, as of one moment, in order of the names' bytes. A name that isn't serving is listed as not unique, whatever its build's plan says.
- A name's status is that of its latest build, even while an older index serves. After a drop it's `:dropped`, until the name is used again.
- A wait gives `:published` while that job's own index serves, and `:replaced` once it's swapped out. If it's dropped, the wait gives `:dropped`, and then `:replaced` once the name is used again. Any other job keeps its own ending until a later build takes the name.
- A `Table` that's copied before it's given to a port isn't another table for the names that it had already used.
- A build that has begun is canceled if its builder's task is canceled, passes its deadline or is stopped. No later write runs its `key_of`. A cancel releases writers at once, but a builder that's sorting returns only after the sort.
- `update` replaces a whole row, and the last one wins. A row's id is never given to another row.
- A table has at most 2^32 slots.
