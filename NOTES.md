# Notes

## Rules that must always hold
1. **No byte is lost or repeated.** Every byte that I push comes back, in order, in exactly one record or rejected stretch.
2. **A quoted field stays whole.** A separator or line break inside a properly quoted field within the size limit never splits it. Without names, a separator that finds no quoted field is never chosen if most of the sample's rows have it inside another's double-quoted fields.
3. **How I cut the file into chunks doesn't matter.** I get the same dialect, and the same records and rejected stretches, with the same marks, reasons and pieces. With names, I also get the same header and the same missing names.
4. **A stray quote costs me only the damaged stretch.** The good rows that it swallowed still arrive, and a row with a broken quote is never passed off as a record. The exception is a stray that a later quote closes by chance, as in `1,"bolt⏎2,pipe 5"⏎`. That's a properly quoted field, so by rule 2 its lines are one record, which rule 6 may mark. With names, a row may also be set aside because it's above the header, has another width, is blank, or is in a file with no header.
5. **No file crashes or stalls my job,** and a long file takes no more memory than a short one with rows of the same size.
6. **I'm told when a record looks like swallowed rows.** It's marked doubtful exactly when it has two or more lines that aren't empty, and over half of those look like rows, as README.md defines it. The mark changes none of its bytes or values, and a rejected stretch never has it. Opening comments and blank lines that leave the dialect alone never change whether a record is doubtful.
7. **UTF-16 is never passed off as records.** A file that begins with its mark gives none, and every byte of it comes back, in bounded memory. Such a file has no fields or good rows for rules 2 and 4 to keep.
8. **A value is never under the wrong name.** With names, every record has the header's width, and its value for a name is its field under that name in the header.
9. **The table begins at its header, and keeps its rows.** No record comes before the header. Below it, a row of its width is set aside only for a stray quote, its own or an earlier row's. A header that already has a row is never made a preamble by a later one under another separator.
10. **A comment is never a record, and swallows no rows.** With `comments` on, a line that begins with `#`, outside a properly quoted field, ends at its own line break whatever quotes it has, and has no width whatever separators it has. It's a `comment` stretch of its own, unless it's in a stray's stretch, a preamble, a file with no header or UTF-16.

## Other rules that a user would notice
README.md explains the words, and has the rules that aren't here.

### Choosing the dialect
- A dialect earns up to 60 points for the share of the sample's rows that have one width, 25 if the first row has it, and 15 for the share that also have no stray quote and no unquoted value that begins or ends with a double quote or holds another separator. A value's only comma doesn't count as one if it's between digits, and nor do its commas if each has a space after it. Blank lines and comments aren't scored, so the first row is the first that's neither. With names, a dialect's points are those that its header's width earns, and that width is its `columns` in every rule below.
- Several columns beat one. A separator gives one column only if the first row and most of the rows lack it. Otherwise `columns` is the width above one that earns the most, and of two that tie, the one that comes first in the file. So a title block that's longer than its table makes one column.
- Each separator's quoting is chosen first, and the separators are then compared with those. Where a rule compares two kinds of quoting and only one of them can be chosen, that one wins.
- Backslashes are escapes if that leaves fewer damaged rows in the sample and scores no worse. They also are if some row is damaged or ragged without them, and they earn more points, damage no more rows and don't swallow rows. Whatever the points, they are if they leave no row damaged or ragged, and doubling leaves one damaged. They then escape a quote or a backslash inside a quoted field, and are kept everywhere else.
- Single quotes are chosen only if they wrap fields in more undamaged rows than double quotes do and than they damage, score no worse, and make the rows more consistent, leave fewer damaged or are in at least half of them. If they're in under half, one of those undamaged rows' quoted fields also has to hold the separator or a line break. Double quotes that are inside single-quoted fields don't count. Unless single quotes are in several rows and at least half, they also mustn't swallow rows.
- A kind of quoting *swallows rows* if the table loses more rows to it than the ragged rows that it removes and the rows that have its quoted fields, added together. One that gives several rows and a different `columns` is let off.
- Quoting is turned off only if no field in the sample is properly quoted, and at least three rows, and over a quarter of them, have a field such as `"Hi" she said`.
- With names, where doubled double quotes find no header, another quoting of that separator needs a quoted field in its own. A file may wait longer for its dialect than it would without names, though never past the same limit, if a quote is still open under a kind of quoting that's only searched for a header.
- A header *already has a row*, against a later one under another separator, if a row of its width begins below it and no later than the other header. A damaged row counts, and a blank one doesn't.
- A separator that gives no undamaged row with a properly quoted field can't be chosen if it *would split* another's: under that other, over half of the sample's rows are undamaged and have it inside a double-quoted field, with either escape. With names, both have to have a header that can be chosen, and the rows are counted from the other's header on.
- Ties go to doubled double quotes, then more rows with quoted fields, then tabs if they give several columns, then more columns, and then commas before semicolons.
- A row of the sample is *cut short* if the file has at least 2 × `sample_size` + `max_field_size` + 1 bytes, and those don't reach its line break or don't settle one of its quotes. It isn't waited for. It's left out of the scores, unless no row before it was scored, and then it's scored as if the file ended there. It's never the header or a header's row, and it only has a name in a field that ends before the cut.

### Rows and fields
- Quotes are read from left to right, so a quote that was meant to open a field that begins with a separator can close an earlier stray. Only the fields of that reading count as properly quoted, and a record's lines aren't read afresh to judge whether it's doubtful.
- The size limit is for each quoted field, and counts the bytes between its quotes as they're written. Nothing limits an unquoted field or a row.
- A blank line has no bytes but its line break, and any byte order mark that begins the file. So with names, in a table of several columns, a line of spaces or `""` is `wrong_width`.
- Without names, a damaged first row uses up the doubtful mark's allowance for wider lines.
- Only the space character is ignored around a name, and not a tab. A name is blank if it has nothing else. It isn't missing if a damaged row has it.
- A comment is treated as one row. It's held whole and waited for, however far it's over `max_field_size`. In a stray's stretch or a file with no header, it counts toward a piece's size and can begin a `continued` one, and a quote in it isn't taken for the broken field's closing one. Comments above the header are a `preamble` even if nothing else is.
- A `#` line isn't known to be a comment until an open quote above it has been judged. So a quote on that line can make a stray's reason `text_after_quote`, and inside a record the line counts toward the doubtful mark like any other.
- A UTF-16 file has no rows, so all of its names are missing. It isn't decoded, so a later piece's line number counts the bytes that are CR or LF, and needn't be the text's own. An odd `max_field_size` can cut a character between two pieces.

### The reader
- A reader keeps the most memory that it has needed. That depends on where chunks and the pieces of a stretch happen to be cut, so a long file may meet its worst case late, but it's the same worst case that a short file can meet.
- A chunk that's pushed after `finish` is refused, and changes nothing. A second `finish` does nothing.
