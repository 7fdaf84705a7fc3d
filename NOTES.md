# Notes

## Open questions about the spec
- **What does "the size limit" limit?** It's taken to be the bytes between a field's quotes, as written, and the caller sets it. Nothing limits an unquoted field or a row, so a row is held whole however long it is.
- **What if a stray quote happens to be closed?** In `1,"bolt⏎2,pipe 5"⏎` the second quote closes the first just before a line break. That's a properly quoted field, which may never be split, so the two lines are one record. Quotes are read from left to right, so this holds even where the closing quote was meant to open a field that begins with a separator.
- **Which kinds of quoting are there?** Double or single quotes, escaped by doubling or by a backslash, or no quoting at all. "Properly quoted" means under the chosen dialect.

## Rules that must always hold
1. **No byte is lost or repeated.** Every byte that I push comes back, in order, in exactly one record or rejected stretch.
2. **A quoted field stays whole.** A separator or line break inside a properly quoted field within the size limit never splits it.
3. **How I cut the file into chunks doesn't matter.** I get the same dialect, and the same records and rejected stretches.
4. **A stray quote costs me only the damaged stretch.** The good rows that it swallowed still arrive, and a row with a broken quote is never passed off as a record.
5. **No file crashes or stalls my job,** and a long file takes no more memory than a short one with rows of the same size.
