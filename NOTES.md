# Notes

## Open questions
- **Who starts the builder's thread?** SPEC.md asks for a background thread, but a package may start threads only if its users trust it with all of their program's rights. So the package supplies the builder, and the program calls it on a thread of its own.
- **What is "losing ground"?** Here it means that the builder comes back for a batch and finds no less work waiting than the time before. So writers that stay just under its pace aren't slowed, and can draw a build out.
- **Does the switch have to be brief for a builder inside a request or `tasks.isolated`?** Here it isn't: README.md has the times. Yet only there does the program survive a panic in the scan's `key_of`. The alternative is to refuse to build there.
- **Should a panic in `key_of` during a write end the program?** It does, since it's under the table's lock, so one bad row loses the table. The alternative is to work out keys before a write takes the lock, which costs a second turn at it.
- **Must every pause be short, or just the switch?** A cancel during the switch, and the retry of a build with many duplicates, free memory under the lock (see README.md). The alternative is to hand that memory back to the caller to free.
- **How long are a failed build's duplicates kept?** Until its name is used again, after which `wait` gives `:replaced`. So if two callers share a name, one may never see its list. The alternative is to keep every list for as long as the table lasts.

## Rules that must always hold
1. A published index holds exactly one entry for each live row, under that row's current key.
2. A query never uses an unfinished index.
3. A unique build fails only for duplicates that are still there at the switch, and names exactly those rows. A published unique index never has a duplicate.
4. Canceling leaves the table intact, and releases every slowed writer.
5. A write goes in the side log only if it changes a row that the scan has already passed.
6. A build ends however fast the writers are, and its switch has at most one batch of changes to apply.
7. A write that's refused or held back changes nothing.
8. Whether an index's keys are packed changes no answer, and callers need no trait for it.

## Other rules
- Slowed writers may add one item to the backlog for every two that the builder takes. They stay slowed until the scan ends, or if it has, until the build does. Nobody is slowed during the sort.
- The backlog is the slots left to scan, and after the scan it's the side log. Only writes that would add to it ever wait, even during the switch. Queries don't wait for a build.
- Held writers go on in no particular order.
- The builder takes at most `batch_size` changes from the log at a time. It may scan more than that: a large table is scanned in about 32 stretches of at most 131,072 slots. Progress moves in those steps.
- The scan calls `key_of` without the table's lock, perhaps on several cores. If it panics there inside a request or `tasks.isolated`, the build is canceled.
- The side log has each row at most once, so it never outgrows the table.
- Duplicates are allowed until a unique index is published. After that, a write that would make one fails and names the row that has the key.
- A failed build lists its duplicates as they were at the switch. Writers are released before the list is made, so some may have been mended since.
- Several builds can run at once. A name is free again once its build has failed or been canceled.
- A build is canceled if its builder's task is canceled, passes its deadline or is stopped. No later write runs its `key_of`. A cancel releases writers at once, but a builder that's sorting returns only after the sort.
- `update` replaces a whole row, and the last one wins. A row's id is never given to another row.
- A table has at most 2^32 slots.
