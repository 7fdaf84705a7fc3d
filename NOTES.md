# Notes

## Open questions about the spec
- **What does "the size limit" limit?** It's taken to be the bytes between a field's quotes, as written, and the caller sets it. Nothing limits an unquoted field or a row, so a row is held whole however long it is.
- **What if a stray quote happens to be closed?** In `1,"bolt⏎2,pipe 5"⏎` the second quote closes the first just before a line break. That's a properly quoted field, which may never be split, so the two lines are one record. Quotes are read from left to right, so this holds even where the closing quote was meant to open a field that begins with a separator. One inch mark can so turn 50,000 rows into one record, with nothing rejected, which is an exception to rule 4. A lower `max_field_size` limits the harm. The alternative is to reject such a record when it spans lines that look like rows, which would bend rule 2.
- **What becomes of a real field that's over the limit?** It can't be told from a stray quote, so it's rejected in the same way. The first line inside it that looks like a plausible row ends the stretch, and the field's later lines are then delivered as records, plausible or not. The alternative is to ask for several plausible rows together, which would cost good rows near damage.
- **Should a space be allowed around a quoted field?** It isn't. In `a, "b, c"` the quotes are ordinary bytes, so that's three fields, and `"a" ,b` is rejected.
- **Which kinds of quoting are there?** Double or single quotes, escaped by doubling or by a backslash, or no quoting at all. "Properly quoted" means under the chosen dialect. So single quotes, or a `\"` before a separator, that first appear after the sample split their field with nothing rejected.
- **Should the sample wait for a very long row?** It doesn't, so that memory is bounded. If an early row has two 900 KB fields that each hold a comma table, a semicolon file is read as commas, and those fields are split. A larger `sample_size` avoids that. The alternative is to leave a row that's cut short out of the scores.
- **Can a file have a title?** The first row is trusted as a header. `Sales, May` above a semicolon table with one decimal comma in each row makes it commas, and a title block that's longer than its table makes one column. Trusting it less would misread files that have a column such as `a;b;c`.
- **Can a file have just one column?** Only if most rows lack the separator. `price⏎1,50⏎2,75` is read as a title and two columns. The alternative is to prefer one column when its values are all tidy.
- **Should a ragged row after a stray be a record?** It's set aside with the stray, since it can't be told from more of the broken field.
- **Should UTF-16 be refused?** It isn't. Excel's "Unicode text" comes out as records with zero bytes in them, and nothing is rejected.

## Rules that must always hold
1. **No byte is lost or repeated.** Every byte that I push comes back, in order, in exactly one record or rejected stretch.
2. **A quoted field stays whole.** A separator or line break inside a properly quoted field within the size limit never splits it.
3. **How I cut the file into chunks doesn't matter.** I get the same dialect, and the same records and rejected stretches.
4. **A stray quote costs me only the damaged stretch.** The good rows that it swallowed still arrive, and a row with a broken quote is never passed off as a record.
5. **No file crashes or stalls my job,** and a long file takes no more memory than a short one with rows of the same size.

## Other rules that a user would notice
- A dialect earns up to 60 points for the share of the sample's rows that have one width, 25 if the first row has it, and 15 for the share that also have no stray quote and no unquoted value that begins or ends with a double quote or holds another separator. A value's only comma doesn't count as one if it's between digits, and nor do its commas if each has a space after it. Blank lines aren't scored.
- Several columns beat one. A separator gives one column only if the first row and most of the rows lack it. Otherwise `columns` is the width above one that earns the most, and of two that tie, the one that comes first in the file.
- Ties go to doubled double quotes, then more rows with quoted fields, then tabs if they give several columns, then more columns, and then commas before semicolons. An empty file is commas and double quotes, with one column and no items.
- Backslashes are escapes if that leaves fewer damaged rows in the sample and scores no worse. They also are if some row is damaged or ragged without them, and they earn more points, damage no more rows and don't swallow rows. They then escape a quote or a backslash inside a quoted field, and are kept everywhere else.
- Single quotes are chosen only if they wrap fields in more undamaged rows than double quotes do and than they damage, score no worse, and make the rows more consistent, leave fewer damaged or are in at least half of them. Double quotes that are inside single-quoted fields don't count. Unless they're in several rows and at least half, they also mustn't swallow rows.
- A kind of quoting *swallows rows* if the table loses more rows to it than the ragged rows that it removes and the rows that have its quoted fields, added together. One that gives several rows and a different `columns` is let off.
- Quoting is turned off only if no field in the sample is properly quoted, and at least three rows, and over a quarter of them, have a field such as `"Hi" she said`.
- A row of the sample that's still going after 2 × `sample_size` + `max_field_size` + 1 bytes of the file is scored as if the file ended there.
- A reader keeps the most memory that it has needed. That depends on where chunks and the pieces of a stretch happen to be cut, so a long file may meet its worst case late, but it's the same worst case that a short file can meet.
- A chunk that's pushed after `finish` is refused, and changes nothing. A second `finish` does nothing.
