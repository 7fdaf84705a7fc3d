# tablesniff
This is a library for C++ that reads a table separated by commas, semicolons or tabs, without being told which. It's for import jobs whose customers send files in any of those forms, and sometimes with a quote that never closes. You push a file in chunks of any size, and the library works out how it's written and gives you its rows. It sets damaged rows aside and carries on below them, so every byte comes back to you just once.

How a file is written is a guess, so read [how an import can go wrong with exit 0](#how-an-import-can-go-wrong-with-exit-0) before you rely on it.

## Words that this page uses
- A file's **dialect** is its separator, its kind of quoting and its number of `columns`.
- The **sample** is the rows that begin in the file's first 64 KiB, unless you set another size. The dialect is chosen from those rows alone.
- A **properly quoted field** begins with a quote, and has its closing quote just before a separator, a line break or the end of the file. It may hold up to 1 MiB, unless you set another limit.
- A **stray** is any other quote that begins a field, and a row that has one is **damaged**. Further into an unquoted field, a quote is an ordinary byte.
- A **row** ends at the first LF, CR LF or CR that's outside a properly quoted field. Its **width** is how many fields it has, and it's **ragged** if that isn't `columns`.
- A **record** is a row that you're given as values. A **stretch** is a run of bytes that's rejected, or set aside, with a reason. Each **item** that you're given is one or the other.
- A record is marked **doubtful** if it looks like several rows that two quotes joined by chance.
- The **header** is the row that has the names of the columns that you ask for, if you ask for any. All that's above it is the **preamble**.

In the examples, ⏎ stands for LF.

## Import a file
These commands build the library and a small import job, and run the job on [orders.txt](hosts/cpp/orders.txt).

    stet release tablesniff.stet --lib c -o dist/c
    cc -O2 -c dist/c/tablesniff_try.c -o dist/tablesniff_try.o
    c++ -std=c++17 -O2 -Idist/c -Ihosts/cpp hosts/cpp/import_table.cpp \
      dist/tablesniff_try.o dist/c/libtablesniff.a -pthread -o dist/import_table
    dist/import_table hosts/cpp/orders.txt

The job writes the records to standard output as ordinary CSV, and its reports to standard error. The file's third line is `2;"Nut;0,20`, which has a stray, so the job prints this and exits with 1.

    line 3: set aside 12 bytes at offset 34: a quote isn't closed at the end of a field
    id,item,price
    1,"Bolt; zinc","1,50"
    3,Washer,"0,05"
    4,"Pipe, 5"" long","12,00"
    semicolons, double quotes, columns: 3, records: 4, rejected: 1

To get only some columns, give their names after the file. [prices.txt](hosts/cpp/prices.txt) has a title and a blank line above `ID;Price ;Item`, and `dist/import_table hosts/cpp/prices.txt item price` prints this and exits with 0.

    line 1: set aside 12 bytes at offset 0: it's above the header
    item,price
    Bolt,"1,50"
    "Nut; zinc","0,20"
    semicolons, double quotes, columns: 3, records: 3, rejected: 0

Given one name, the job writes an empty value as `""`, so that no row is a blank line. To skip the lines that begin with `#`, make `--comments` the first argument, as in `dist/import_table --comments FILE [NAME...]`. After the file, that word is a name.

- **The job exits with 0** if nothing counts as rejected, no record is doubtful, and any names found a header. It reports a preamble but doesn't count it, and says nothing of the blank lines and comments that are set aside.
- **It exits with 1** if it rejected any other stretch, found a doubtful record, or found no header for the names. It counts each piece of a long stretch. It writes a doubtful record like any other, but reports its line, size and offset, and ends the summary with `, doubtful: N`. With no header, it writes no records and lists any missing names.
- **It exits with 2** if its arguments or names are refused, or if it can't read the file or write the records.

## Call it from C++
Build your program in place of import_table.cpp. [tablesniff.hpp](hosts/cpp/tablesniff.hpp) has the whole interface.
```cpp
#include <iostream>
#include "tablesniff.hpp"

int main() {
  tablesniff::Reader reader;
  auto drain = [&] {
    while (auto item = reader.next()) {  // An item is valid until the next push, finish or next.
      if (item->rejection()) {
        std::cout << "damaged, from line " << item->line() << ": " << item->raw();
      } else if (item->is_doubtful()) {
        std::cout << "line " << item->line() << " may have swallowed other rows\n";
      } else if (item->size() != reader.dialect()->columns) {
        std::cout << "line " << item->line() << " has " << item->size() << " fields\n";
      } else {
        std::cout << "first field: " << (*item)[0] << "\n";
      }
    }
  };

  for (const char *chunk : {"id;name\n1;\"An", "n\n2;Bo\n"}) {
    reader.push(chunk);
    drain();
  }
  reader.finish();
  drain();
}
```
That prints:

    first field: id
    damaged, from line 2: 1;"Ann
    first field: 2

| Option | Default | What it sets |
|-|-|-|
| `sample_size` | 64 KiB | The rows that begin in this many bytes are the sample. Nothing is delivered until twice that has arrived, or the file has ended. A long row or an open quote can make it wait for `max_field_size` more. |
| `max_field_size` | 1 MiB | This is the most bytes that may be between a field's quotes. A quote that's open for longer is a stray. |
| `memory_limit` | none | This is the most that a reader may hold. A call that needs more throws `std::bad_alloc`. A row is held whole, so set this if you don't trust the files. |
| `names` | none | These are the columns that you need, as "Read by names" says. |
| `comments` | off | With this on, a line that begins with `#` is a comment, as "Skip comments" says. |

## How a file is read
- **The dialect is the one that makes the sample's rows most consistent.** Its quoting is double or single quotes, escaped by doubling or by a backslash, or none. Doubled double quotes are assumed unless the sample speaks against them. [NOTES.md](NOTES.md) has the scoring rules.
- **Without names, a row can be a record whatever its width,** so compare `size()` with the dialect's `columns`. A blank line has one empty field.
- **A damaged row is rejected, and starts a recovery.** The rows after it are rejected too, up to the next plausible one. That's a row with as many fields as `columns`, or as the latest record that had several. While the broken field's closing quote is still to come, it mustn't have an unquoted field that ends with a quote. The first such quote after the stray is taken to be the closing one.
- **Each damaged row begins a new stretch.** One that outgrows `max_field_size` is delivered in pieces of whole rows, and the later ones have the reason `continued`.
- **A record is doubtful** if it has two or more lines that aren't empty, and over half of those look like rows. A line looks like a row if it has `columns` fields, and at least two. More fields will do too in the first row that's neither blank nor a comment, or with names in the header, since a stray there may have skewed `columns`. A line is split at every separator that isn't in a properly quoted field lying wholly on that line.
- **Bytes aren't decoded,** so UTF-8 and Latin-1 both work. A UTF-8 byte order mark is in the first item's `raw()`, and not in its first value.
- **UTF-16 is set aside whole,** with the reason `utf16`, if the file's first two bytes are FF FE or FE FF. Convert it to UTF-8 first. It has no records, and its dialect is an empty file's, which is commas, double quotes and one column. A long one comes in pieces of `max_field_size` bytes, or 2 if that's more, and the later ones are `continued`.

## Read by names
Given the names of the columns that you need, the reader finds their header and gives you each record's values by name.
```cpp
#include <iostream>
#include "tablesniff.hpp"

int main() {
  tablesniff::Options options;
  options.names = {"item", "price"};
  tablesniff::Reader reader(options);
  reader.push("Sales, May\n\nID;Price ;Item\n1;1,50;Bolt\n");
  reader.finish();

  if (!reader.has_header()) {  // Ask once dialect() is known.
    for (const std::string &name : reader.missing()) std::cout << "missing: " << name << "\n";
  }
  while (auto item = reader.next()) {
    if (item->rejection() || item->is_header()) continue;
    std::cout << item->value("item") << " costs " << item->value("price") << "\n";
  }
}
```
That prints:

    Bolt costs 1,50

- **A value matches a name** if they're equal, ignoring ASCII case and spaces at either end. A blank name, or two that match each other, makes the `Reader` throw `std::invalid_argument`.
- **The header is the first row of the sample** that's undamaged and has exactly one match for each name. It may have other columns too. Raise `sample_size` if a title may fill the sample.
- **Only a dialect that finds a header can be chosen.** The rows are scored from the header on, and `columns` is its width.
- **The preamble is one stretch,** with the reason `preamble`, even if it has strays. The header is a record that says `is_header()`, and a repeat of it is an ordinary one.
- **Below the header, only its width is plausible** after a stray. Outside a recovery, an undamaged row of another width is a stretch of its own, `wrong_width` or `blank`, and starts none. In a table of one column, a blank line is a record.
- **A record still has all of its fields** by position. `value(name)` searches the names each time, so with many of them, keep the positions that `column(name)` gives.
- **A file with no header has no records,** and has the dialect that it would have without names. It's set aside whole as `no_header`, and a long one comes in pieces of whole rows, of which the later ones are `continued`. UTF-16 keeps its own reason. `missing()` lists the names that no row of the sample has under any dialect, so it can be empty, as when a name is there twice.

## Skip comments
Set `options.comments = true` to have comments set aside.
- **A comment is a line whose first byte is `#`.** The file's UTF-8 byte order mark may come first, and goes with it. A `#` further into a line, even after a space, is an ordinary byte. So is one that begins a line inside a properly quoted field, which stays whole.
- **A comment runs through its line break,** or to the end of the file, and its quotes and separators mean nothing. Elsewhere on this page, it counts as a row with no fields.
- **Each comment is a stretch of its own,** with the reason `comment`, and starts no recovery. But during a recovery it goes with the stray's stretch, and doesn't end it. A preamble, a file with no header and UTF-16 are set aside comments and all.
- **Comments aren't scored,** but they use up the sample's bytes. A sample of nothing but comments gives an empty file's dialect.
- **A comment is never the header,** and a name that's only in comments is missing.

## How an import can go wrong with exit 0
In each of these, values are wrong or rows are lost, with no damage reported and no record marked doubtful.
1. **The separator can be guessed wrongly,** most often in a file with a title, no header or one column. `Sales, May` above a semicolon table with unquoted decimal commas is commas. So are `price⏎1,50⏎2,75⏎` and `red;255,0,0⏎blue;0,0,255⏎`.
2. **A wrong separator can split quoted fields.** A title in quotes can let it, so `"Sales"⏎a,b⏎` above three rows of `x;"1,50"⏎` is commas. It can also happen if a field holds a longer table of its own, or if the first row is over about 1 MiB.
3. **The quoting can be guessed wrongly,** which can pass a damaged row as a record, and a stray in the sample can itself cause that. A column in apostrophes, as in `'001',Ann`, turns double quotes off, and each value loses its apostrophes. Three rows such as `1,"5" pipe, steel",2` can turn all quoting off. One `\"` in the sample can make each quoted `\\` a single backslash, and with none, both are kept.
4. **Only the sample has a say.** Single quotes or a `\"` that first appear after it, or only in a very long early row, can split their field. Opening comments that fill it make any table commas. A larger `sample_size` avoids these.
5. **Some broken quoting isn't a stray.** Without names, `1,Smith, J",5` and `1, "Smith, J"` are records that are split at each comma.
6. **A later quote can close a stray by chance,** as an inch mark does, even on a `#` line. The lines between them are then one record, which may not be marked if half of them are ragged or the table has one column.
7. **The wrong row can be the header,** such as a title or a footer that has the names. A stray in the real header can make a repeat of it the header, so with `id` and `name`, `id,"name⏎1,a⏎2,b⏎id,name⏎3,c⏎` imports only `3,c`. The rows above are only reported as a preamble.
8. **Data can look like a comment.** With comments on, a header such as `#,id,name` or a row such as `#N/A,3,b` is skipped. Written as `"#N/A",3,b`, it's a record.
9. **Only a byte order mark at the file's start is noticed.** UTF-16 without one comes out as records full of zero bytes. Where two exports are joined, the second one's mark is part of a value, and hides a quote or a `#` just after it.

## Other limits
- **A broken field's later lines can be records,** from the first that's plausible. That includes an honest field that's over `max_field_size`, or that's cut off by the end of the file.
- **A stray can cost good rows,** if they aren't plausible. One in the first row of a second, wider table sets all of that table aside.
- **Single quotes that leave no flaw don't always beat double quotes that leave damage.** `column 0,column 1⏎x,x⏎'\',⏎"',x⏎` is read with double quotes, and its last line is set aside.
- **A title that has your names can beat the real header,** if another line has its width. With the name `date`, the lines `Date, May` and `Branch, Leeds` make a semicolon table below them `wrong_width`.
- **An honest record can be marked doubtful,** as when a field holds a table of the file's own width.
- **A large field needs far more memory in the sample than after it,** since other dialects split it. One of 1 MB with 500,000 commas needs a `memory_limit` of 15 MiB there, or 27 MiB with names, and 2 MiB after it.
- **One apostrophe in the sample can make a reader hold `max_field_size` bytes.** If you raise that a long way, a value such as `'90s` can make it hold the whole file.
- **The time to find a header grows with the square of the number of names,** so tens of thousands take minutes.
- **The import job reads its own output** if you append that to the file that it's reading, and may never stop.

## What's proved
These rules hold for every file, cut into any chunks, with or without names or comments. The four marked † don't apply to a file with a UTF-16 mark, which isn't read as rows. None of them says that the right dialect or header was chosen, so "row", "properly quoted" and "stray" all mean under the dialect that was.
- **No byte is lost or repeated.** Each item has the bytes that follow the last one's, and after `finish` items keep coming until none are left.
- **A properly quoted field within the limit is never split,** reading from left to right. A record is exactly one row, with that row's values. A rejected stretch is a whole number of rows. †
- **A row with a stray quote is never a record.** Without names, a file with no strays has nothing rejected but its comments. †
- **A record is marked doubtful exactly when "How a file is read" says,** and a rejected stretch never is. Marked or not, a record has its row's bytes and values.
- **Reading resumes after a stray.** Each stretch ends just where "How a file is read" says, and has the right reason. A row is never rejected if it has no stray, has `columns` fields, and has no unquoted field that ends with a quote, unless it's in a preamble or a file with no header. †
- **A comment is never a record, and a quote in it swallows no rows.** With `comments` on, no record's `raw()` begins with `#`, and a comment ends at its first line break. It's a stretch of its own, unless it's in a stray's stretch, a preamble or a file with no header, and it starts no recovery. With the option off, nothing has the reason `comment`. A line inside a properly quoted field isn't a comment. †
- **With names, each value comes from under its name in the chosen header.** That header is an undamaged row with just one match for each name, and every record has its width.
- **No record comes before the header, or from a file with none.** What's above it is one `preamble`. Below it, a stretch is one comment or row of another width, begins with a damaged row, or continues a stretch that did.
- **A file with a UTF-16 mark never gives a record.** It has the dialect, pieces and reasons that "How a file is read" says, and no other file has the reason `utf16`.
- **Chunk sizes change nothing that's delivered.** Two readers with the same options and file get the same dialect, header and missing names, which never change once they're chosen. Their nth items have the same offset, line, bytes, reason, mark and values. But a chunk is copied whole, so a large one can exceed `memory_limit`.
- **Line numbers are right.** They count each LF, CR LF or CR, including those inside quotes.
- **Items don't wait for `finish`.** The dialect is chosen by the time that over 2 × `sample_size` + `max_field_size` bytes are in. From then on, the next item is ready:
  - with its line break, or the byte after a lone CR, if it's a record or a `preamble`, `wrong_width`, `blank` or `comment` stretch
  - with the byte after it, if it's a piece of a UTF-16 file
  - at most `max_field_size` + 2 bytes past the row that follows it, if it's any other stretch.
- **The bytes that a reader stores don't grow with the file's length.** Once the dialect is chosen and `next` has returned nothing, at most 2 × (the longest row + `max_field_size`) + 1 bytes are waiting, and of a UTF-16 file at most one piece. After the following `push`, it stores at most twice what was waiting, and that chunk.
- **The last step of choosing a separator leaves a winner,** if any separator can be chosen. Each is given with its counts, and the winner is one of them. The code's two rules for passing a separator over, `drops_rows_of` and, without names, `splits_fields_of`, don't rule it out.
- **No call panics or loops forever,** given valid options, enough memory and a file of under 2^56 bytes. Options are checked when a reader is made.

The claims are on the calls in [tablesniff.stet](tablesniff.stet). [grammar.stet](grammar.stet) says what a row and a properly quoted field are, [segments.stet](segments.stet) says which items a whole file has, [marks.stet](marks.stet) says which records are doubtful, and [faithful.stet](faithful.stet) says what an item's values have to be. The claims on the last step are on `winner_of`, in [dialects.stet](dialects.stet).

## What's only tested
- **Which dialect is chosen is only tested.** The proof shows that it depends on the file and the options alone, but takes the scoring from the code. The scoring rules in [NOTES.md](NOTES.md), such as that comments aren't scored, are tested on examples, and on generated files against a plain version in guesser.tests.
- **So are `drops_rows_of` and `splits_fields_of`,** and the counts that they're given, since the claim on `winner_of` shares those two with the code. The first keeps a later header from beating one that already has a row, and the second keeps a separator from splitting another's quoted fields.
- **That the guess is right is tested** on examples, on files from Python's csv module, and on generated tables with awkward values, loose apostrophes, strays, lists in quotes or a very long early row. About 1 in 200,000 of the awkward tables gets the wrong dialect, and comes out ragged or damaged.
- **Finding the header is tested** on examples, and against guesser.tests. That covers whether one is found, that it's the first such row, and which names are missing. The refusal of names is tested on examples alone.
- **That the doubtful mark catches swallowed rows is tested** on generated tables whose rows all have the same width. That opening comments and blank lines change no mark is tested on generated tables too.
- **The table of each dialect's bytes is tested** against the plain versions, which have their own. It's in syntax.stet, and the claims share it with the code.
- **The dialect and the stretches usually come sooner** than the proved limits, and tests check that they come at the same byte for any chunks.
- **Total memory is tested.** It adds a row's list of fields, its unescaped values, the sample's scores and spare room to the stored bytes. For 281 mixes of options, rows and chunks, a file fits in the least `memory_limit` that one a 25th of its length needs. A gigabyte of plain rows, 100 MB of UTF-16, 100 MB with no header, 100 MB of comments and a set of hostile files each stay within 16 MiB.
- **The tests of time only fail if the work grows far faster than the file.** The plain rows stream at about 350 to 500 MB/s on one core. Only a record of several lines takes any time to judge for the mark.
- **The C++ wrapper and the import job are tested,** with each enum's names, each option and this page's examples.

`stet prove --thorough` checks the proofs, and `stet test --thorough --scripts` runs every test. `sh test/hosts.sh` runs only the C++ side's, which need cc, c++ and python3.
