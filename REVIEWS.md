# Reviews
Each review describes the commit that it names. Since then, bugs 1 and 2 of each have been mended, and so have `misread_table` and the merge that an opening comment hid. The table inside a field is still split. A quoted table below `Sales, May` is now read rightly if most of its rows have a comma in quotes. The other findings stand.

## 2027-01-06, at 7cf0b5a
⏎ is LF. Each case went through the import job, with no names or comments unless it says so.

**Tried:** 12,000 tables built from known rows, with awkward values, strays, comments, names and each line break. All were read back but 152 that were taken for single quotes: 100 are bug 1, and 52 had no stray but values such as `'N/A'`. A C++ caller read 100,000 random files on four threads, whole, a byte at a time and under tiny memory limits, with options at their bounds, and nothing was lost, differed or crashed. Hostile files of 4 MB, pushed a byte at a time, each took under 2 s. By hand: empty, cut and joined files, a table inside a field, titles, very wide tables, and the gaps below.

### Bugs, worst first
Bugs 1 and 2 follow the scoring rules in NOTES.md, but defeat the rules there that must always hold.

**1. One value in apostrophes makes a stray quote pass as a record, and later quoted fields split.**
- Input: `id,title,qty⏎1,'Heroes',2⏎2,"Low,3⏎3,Lodger,4⏎4,Tonight,5⏎`.
- Right: line 3 is set aside and the job exits with 1, as it does without the apostrophes. By rule 4, a stray costs only its stretch, and its row is never a record.
- Seen: `single quotes, columns: 3, records: 5, rejected: 0`, and exit 0. `"Low` is imported as a title, and `'Heroes'` loses its apostrophes.
- One such value in thousands of rows is enough. Take the first three lines, `3,Lodger,4⏎` 7,000 times, and `4,"Hours, live",5⏎`. The last row comes out as four fields, with `"Hours` and ` live"`, and exit 0. Delete the stray quote on line 3, and the whole file is read rightly.

**2. A table with every field quoted is split inside its quotes, if its rows end with a separator and its header doesn't.**
- Input: `"item";"price, EUR"⏎`, and then `"bolt";"1,50";⏎` 3 times, or 1,000.
- Right: semicolons and double quotes, with the values `bolt` and `1,50`, as without the rows' last `;`. The file has a header, no title and no damage, and every comma is inside a properly quoted field, which SPEC.md says is never split.
- Seen: `commas, no quotes, columns: 2`, nothing rejected, and exit 0. Each row's values are `"bolt";"1` and `50";`.
- A table inside a field is split too. `id,doc⏎1,"`, then `a;b;c⏎` 9 times, then `1;2;3",⏎2,x,⏎` has three rows. It gives 12 records under semicolons, and exit 0.

**3. Very many names take minutes.** Few callers will have so many, though a table with a column for each gene does.
- Input: a header of 50,000 columns, from `ENSG00000000000` up, and three rows of `1`s, which is 1.1 MB. Every column is given as a name.
- Right: seconds at most. Names have no limit, and rule 5 says that nothing stalls the job.
- Seen: 202 s. With 16,000 columns it's 21 s, and with 2,000 it's 0.3 s.

### For the owner to decide
These follow README.md or NOTES.md, but could hurt. **Each of these exits with 0:**
- **Any row with the names is the header.** With the name `price`, `Price⏎id,item,price⏎1,bolt,5⏎2,nut,6⏎` is one column under semicolons, and `1,bolt,5` is a price. With `item` and `price`, `Sorted by,price,item⏎id,item,price⏎1,bolt,5⏎` swaps the two. With `total`, `item,sum⏎bolt,5⏎nut,6⏎Total,11⏎` is all preamble but its footer.
- **A quote on a `#` line can close a stray.** With comments, `id,item⏎1,"bolt⏎2,nut⏎# page 2⏎# sizes up to 5"⏎3,x⏎` has row 2 and both notes inside row 1, with no doubtful mark. The ticket says that a comment never reaches you as a record.
- **An opening comment can hide a merge.** `"id,item⏎1,bolt⏎2,pipe 5"⏎` is one doubtful record. Below the comment `# x⏎` it's unmarked. So is the ragged merge in `id,item,size⏎1,"bolt⏎2,nut⏎3,pipe,5"⏎4,x,5⏎`.
- **Joined exports keep their second byte order mark.** With comments and both names, two copies of EF BB BF `# page 1, of 2⏎id,name⏎1,a⏎` give the second note as a record. A quoted field just after that mark is split.
- **Comments can fill the sample.** With comments, `# note⏎` 9,400 times above a semicolon table makes it commas.
- **Data can look like a comment.** With comments, a spreadsheet's row `#N/A,3,b` is dropped without a word, as the header `#,id,name` is.
- **Enough broken fields turn quoting off.** Three rows such as `1,"5" pipe, steel",2` in a file of five rows are split, and imported.
- **The first row can mislead.** `Sales, May` above a semicolon table with decimal commas makes it commas, even if every field of the table is quoted. So does a first field of 1.2 MB. `price⏎1,50⏎2,75⏎` is two columns.
- **Some quoting is missed, and its fields are split:** `2,"a\", b"` after the sample, and `1, "Smith, J"` with its space.
- **UTF-16 with no mark** is imported, zero bytes and all.

**These exit with 1:**
- **A broken field's later lines become records.** The cut file `id,note⏎1,"Dear Bo⏎thanks, Ann⏎PS, hi` gives its last two lines as records. An honest field of 1.1 MB, `hello, you⏎` repeated, gives 99,999 of them.
- **A stray can cost good rows.** One in the first row of a second, wider table sets all of that table aside. With comments, `id,addr,size⏎1,"The "Oaks⏎#4",2⏎2,x,5"⏎3,y,6"⏎` sets row 2 aside.
- **`misread_table`,** of the first open question in NOTES.md, is misread as that says.

## 2027-01-07, at 9419211
⏎ is LF and ⇥ is a tab. A case with an exit code went through the import job. The findings above weren't tried again, and the code hasn't changed since.

**Tried:**
- 450,000 tables from known rows, with values such as JSON, HTML, paths and lists. They had each separator and each kind of quote and escape, and some had no header, short rows, row names, footers, strays or a cut end. About 3% weren't read as they were written, though many of those can fairly be read two ways. I read an example of most kinds, and what's new in them is below.
- 100,000 random files. With comments off, each was read just as 3fc9be6 reads it, from before that option. A byte order mark, another line break, a final line break, an opening comment or another order of names changed no dialect or value.
- C++ hosts: a shared library, two source files, a global reader, a fiber, the smallest thread stack, floating-point traps, one reader passed among 2,000 threads, 100,000 live readers, and a million that were made and dropped. Also a field of 4.4 GB, and over 2^32 lines. Nothing crashed, leaked or was wrong.
- By hand: names that recur under another separator, a folder, a full disk, and the job fed its own output.

### Bugs, worst first
Both follow the scoring rules in NOTES.md, and bug 1 also follows the ticket for names. So mending them bears on the first open question there.

**1. With names, a later row beats the real header on line 1, if it has the names under another separator.** The job gives wrong values, or drops the table, and exits with 0. Unlike "Any row with the names is the header" above, the real header comes first and has every name.
- Input: the name `email`, and `id,email,contact⏎1,a@x.org,post;email⏎2,post;sms⏎`, and then `3,c@x.org,post;phone⏎` once, or 100,000 times.
- Right: commas, with the emails `a@x.org` and `c@x.org`, the short line 3 set aside, and exit 1. Rule 8 says that a value is never under the wrong name, and rule 9 that the table begins at its header and keeps its rows. The file is read as commas without names, or with line 3 mended to `2,,post;sms`.
- Seen: `semicolons`, `rejected: 0`, and exit 0. The real header is reported as a preamble, and the emails are `sms`, `phone`, `phone` and so on to the end of the file.
- A footer is enough. With `name` and `price`, take `id;name;price⏎`, then `1;bolt;5⏎` twice or 7,000 times, and then `Sorted by id, name, price⏎`. Every row is preamble, and the job writes only `name,price⏎` and exits with 0. With 8,000 rows the footer is past the sample, so every row arrives and the footer is set aside, which is right.
- So is a joined export. With `id` and `name`, take `id,name⏎`, then `1,a⏎` 5,000 times, and then `id;name⏎4;d⏎`. Only `4,d` is imported, with exit 0.

**2. A flawless table with no header is split inside its quoted fields, if it escapes with backslashes.** It also takes an unquoted value with several commas, and the same number of commas in each row, so few files will meet it.
- Input: `Leeds⇥3,995,746⇥"a 5\" pipe, long"⏎`, 1,000 times.
- Right: tabs and backslashes, with the values `Leeds`, `3,995,746` and `a 5" pipe, long`. That quoting is supported, no row is ragged or damaged under it, and SPEC.md says that a properly quoted field is never split. With `""` in place of `\"`, that's what comes out.
- Seen: `commas, double quotes, columns: 4`, nothing rejected, and exit 0. The values are `Leeds⇥3`, `995`, `746⇥"a 5\" pipe` and ` long"`.

### For the owner to decide
These follow README.md or NOTES.md, but could hurt. **Each of these exits with 0:**
- **A stray in the header drops the first page.** With `id` and `name`, `id,"name⏎1,a⏎2,b⏎id,name⏎3,c⏎` imports only `3,c`. As in bug 1, a preamble full of good rows doesn't change the exit code.
- **A column in apostrophes turns double quotes off, with no stray.** Take `acct,name⏎`, then `'001',Ann⏎` 7,000 times, and then `'002',"Lee, Bo"⏎`. That's ordinary CSV, but its last field is split and each account loses its apostrophes.
- **One `\"` changes other rows' values.** In `"id","item"⏎"1","a\"b"⏎"2","\\srv\x"⏎`, the path becomes `\srv\x`. The other way round, a file that escapes with backslashes keeps both of each `\\` if its sample has no `\"`.
- **A lost opening quote isn't damage.** Without names, `id,name,qty⏎1,Smith, J",5⏎` gives a record of four fields, though rule 4 says that a row with a broken quote is never a record.
- **With no header, a list can outvote the separator.** `red;255,0,0⏎blue;0,0,255⏎` is commas, with three columns.

**These use up memory or disk:**
- **A large field costs far more in the sample than after it.** With the name `id`, take `id;v⏎`, a row whose quoted field is `0,` 500,000 times, and 20,000 short rows. The field is within the limit, but under a `memory_limit` of 16 MiB the reader throws `std::bad_alloc`. It needs 27 MiB, or 14 without names. With that row last, 2 MiB is enough.
- **One apostrophe can make a reader hold the whole file,** if `max_field_size` is raised. With it at 1 GiB, `id,era⏎1,'90s⏎` and 20 MB of plain rows throw under a limit of 16 MiB. Without the apostrophe, 1 MiB is enough.
- **`import_table FILE >> FILE` keeps reading its own output.** A file of 30,000 rows grew until my cap of 51 MB stopped it.
