# Reviews

## 2027-01-06, at 7cf0b5a
⏎ is LF. Each case went through the import job, with no names or comments unless it says so.

**Tried:** 12,000 tables built from known rows, with awkward values, strays, comments, names and each line break. All were read back but 152 that were taken for single quotes: 100 are bug 1, and 52 had no stray but values such as `'N/A'`. A C++ caller read 100,000 random files on four threads, whole, a byte at a time and under tiny memory limits, with options at their bounds, and nothing was lost, differed or crashed. Hostile files of 4 MB, pushed a byte at a time, each took under 2 s. By hand: empty, cut and joined files, a table inside a field, titles, very wide tables, and the gaps below.

### Bugs, worst first
Bugs 1 and 2 follow the scoring rules in NOTES.md, but defeat the rules there that must always hold.

**1. One value in apostrophes makes a stray quote pass as a record, and later quoted fields split.**
- Input: `id,title,qty⏎1,'Heroes',2⏎2,"Low,3⏎3,Lodger,4⏎4,Tonight,5⏎`.
- Right: line 3 is set aside and the job exits with 1, as it does without the apostrophes. By rule 4, a stray costs only its stretch, and its row is never a record.
- Seen: `single quotes, columns: 3, records: 5, rejected: 0`, and exit 0. `"Low` is imported as a title, and `'Heroes'` loses its apostrophes.
- One such value in thousands of rows is enough. Take the first three lines, `3,Lodger,4⏎` 7,000 times, and `4,"Hours, live",5⏎`. The last row comes out as four fields, with `"Hours` and ` live"`, and exit 0. Delete the stray quote on line 3, and the whole file is read rightly.

**2. A table with every field quoted is split inside its quotes, if its rows end with a separator and its header doesn't.**
- Input: `"item";"price, EUR"⏎`, and then `"bolt";"1,50";⏎` 3 times, or 1,000.
- Right: semicolons and double quotes, with the values `bolt` and `1,50`, as without the rows' last `;`. The file has a header, no title and no damage, and every comma is inside a properly quoted field, which SPEC.md says is never split.
- Seen: `commas, no quotes, columns: 2`, nothing rejected, and exit 0. Each row's values are `"bolt";"1` and `50";`.
- A table inside a field is split too. `id,doc⏎1,"`, then `a;b;c⏎` 9 times, then `1;2;3",⏎2,x,⏎` has three rows. It gives 12 records under semicolons, and exit 0.

**3. Very many names take minutes.** Few callers will have so many, though a table with a column for each gene does.
- Input: a header of 50,000 columns, from `ENSG00000000000` up, and three rows of `1`s, which is 1.1 MB. Every column is given as a name.
- Right: seconds at most. Names have no limit, and rule 5 says that nothing stalls the job.
- Seen: 202 s. With 16,000 columns it's 21 s, and with 2,000 it's 0.3 s.

### For the owner to decide
These follow README.md or NOTES.md, but could hurt. **Each of these exits with 0:**
- **Any row with the names is the header.** With the name `price`, `Price⏎id,item,price⏎1,bolt,5⏎2,nut,6⏎` is one column under semicolons, and `1,bolt,5` is a price. With `item` and `price`, `Sorted by,price,item⏎id,item,price⏎1,bolt,5⏎` swaps the two. With `total`, `item,sum⏎bolt,5⏎nut,6⏎Total,11⏎` is all preamble but its footer.
- **A quote on a `#` line can close a stray.** With comments, `id,item⏎1,"bolt⏎2,nut⏎# page 2⏎# sizes up to 5"⏎3,x⏎` has row 2 and both notes inside row 1, with no doubtful mark. The ticket says that a comment never reaches you as a record.
- **An opening comment can hide a merge.** `"id,item⏎1,bolt⏎2,pipe 5"⏎` is one doubtful record. Below the comment `# x⏎` it's unmarked. So is the ragged merge in `id,item,size⏎1,"bolt⏎2,nut⏎3,pipe,5"⏎4,x,5⏎`.
- **Joined exports keep their second byte order mark.** With comments and both names, two copies of EF BB BF `# page 1, of 2⏎id,name⏎1,a⏎` give the second note as a record. A quoted field just after that mark is split.
- **Comments can fill the sample.** With comments, `# note⏎` 9,400 times above a semicolon table makes it commas.
- **Data can look like a comment.** With comments, a spreadsheet's row `#N/A,3,b` is dropped without a word, as the header `#,id,name` is.
- **Enough broken fields turn quoting off.** Three rows such as `1,"5" pipe, steel",2` in a file of five rows are split, and imported.
- **The first row can mislead.** `Sales, May` above a semicolon table with decimal commas makes it commas, even if every field of the table is quoted. So does a first field of 1.2 MB. `price⏎1,50⏎2,75⏎` is two columns.
- **Some quoting is missed, and its fields are split:** `2,"a\", b"` after the sample, and `1, "Smith, J"` with its space.
- **UTF-16 with no mark** is imported, zero bytes and all.

**These exit with 1:**
- **A broken field's later lines become records.** The cut file `id,note⏎1,"Dear Bo⏎thanks, Ann⏎PS, hi` gives its last two lines as records. An honest field of 1.1 MB, `hello, you⏎` repeated, gives 99,999 of them.
- **A stray can cost good rows.** One in the first row of a second, wider table sets all of that table aside. With comments, `id,addr,size⏎1,"The "Oaks⏎#4",2⏎2,x,5"⏎3,y,6"⏎` sets row 2 aside.
- **`misread_table`,** of the first open question in NOTES.md, is misread as that says.
