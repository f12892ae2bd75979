# Notes

## Rules that must always hold
1. From its publishing until it's dropped, a name answers every query. Each answer is wholly from one finished index, which has exactly one entry for each live row, under that row's current key.
2. A unique build fails only for duplicates that are still there at the switch, and names exactly those rows. A published unique index never has a duplicate.
3. A build that doesn't publish changes no row and no index, not even the one that it was to replace. A drop changes no row and no other index. A cancel or a drop releases every writer that the build slowed.
4. A write goes in the side log only if it changes a row that the scan has already passed.
5. A build ends however fast the writers are, and its switch has at most one batch of changes to apply.
6. A write or a range removal is made whole or not at all. No caller sees part of one, and one that fails or is held back changes nothing.
7. A range removal removes exactly the rows that it returns. They're just those that the query would give as they're removed, by the index that served when it was called.
8. A write ends no build, apart from clearing away those whose builders were stopped.
9. Whether an index's keys are packed changes no answer, and callers need no trait for it.
10. An old index, the index of a build that's canceled in its switch, and a list of duplicates that's no longer needed are all freed. On plain threads that holds up no writer and no query, whatever the type of key.
11. On plain threads, the size of what a key function carries lengthens no write, removal or query, and no pause for other callers. There's one exception, which keeps memory bounded: at most 32 unused key functions wait for the next `build` or `drop_index`, and any more are freed under the lock.
12. A job that nobody has taken never holds its name after the request or thread that queued it has ended. A build that has begun never gives way.
13. A table never answers for another table's job.

## Other rules
**Slowing writers**
- A build's backlog is the slots left to scan, and after the scan it's the side log, which has each row at most once. Only writes and removed rows that would add to the backlog ever wait for it, even during the switch. Queries don't wait for a build.
- A builder is losing ground when it comes back for a batch and finds no less work waiting than the time before. So writers that stay just under its pace aren't slowed, and can draw a build out.
- Slowed writers may add one item to the backlog for every two that the builder takes. They stay slowed until the scan ends, or if it has, until the build does. Nobody is slowed during the sort.
- Held writers go on in no particular order. One whose task is canceled or passes its deadline fails with `:interrupted`.
- A range removal that has waited, and finds that no index serves under the name, fails as the query would. So it gives `:still_building` if the name was dropped and is being built again.

**Builds**
- Several builds can run at once, but only one for each name.
- The builder takes at most `batch_size` changes from the log at a time. It may scan more than that: a large table is scanned in about 32 stretches of at most 131,072 slots. Progress moves in those steps.
- A build that has begun is canceled if its builder's task is canceled, passes its deadline or is stopped. A builder that's sorting returns only after the sort.
- No write runs the `key_of` of a build that has ended without an index, or of an index that has been replaced or dropped.

**Duplicates**
- Duplicates are allowed until a unique index is published. After that, a write that would make one fails and names the row that has the key. If it would break several indexes, it's refused by the one whose name was published first. A replacement keeps its name's place.
- A failed build lists its duplicates as they were at the switch. Writers are released before the list is made, so some may have been mended since.
- The list is kept until a later build takes the name, even if the name's index is dropped meanwhile. So if two callers share a name, one may never see its list.

**Rows, names and tables**
- `update` replaces a whole row, and the last one wins. A row's id is never given to another row, and a table has at most 2^32 slots.
- `list_indexes` is as of one moment, and in order of the names' bytes. A name that isn't serving is listed as not unique, whatever its build's plan says.
- A `Table` that's copied before it's given to a port isn't another table for the names that it had already used.
