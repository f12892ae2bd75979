# Notes

## Open questions
- **Who starts the builder's thread?** SPEC.md asks for a background thread, but a package may start threads only if its users trust it with all of their program's rights. So the package supplies the builder, and the program calls it on a thread of its own.
- **What is "losing ground"?** Here it means that the builder comes back for a batch and finds no less work waiting than the time before.

## Rules that must always hold
1. A published index holds exactly one entry for each live row, under that row's current key.
2. A query never uses an unfinished index.
3. A unique build fails only for duplicates that are still there at the switch, and names exactly those rows. A published unique index never has a duplicate.
4. Canceling leaves the table intact, and releases every slowed writer.
5. A write goes in the side log only if it changes a row that the scan has already passed.
6. A build ends however fast the writers are, and its switch has at most one batch of changes to apply.
7. A write that's refused or held back changes nothing.
