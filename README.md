# tablesniff
A library for C++ that reads a table separated by commas, semicolons or tabs, without being told which. You push chunks of any size. It holds an opening sample, picks the dialect whose rows are most consistent, and then streams records. When a quote never closes, it sets the damaged stretch aside and resumes at the next plausible row. When a later quote happens to close it, and the record looks like swallowed rows, it marks that record as doubtful. Given the names of the columns that you need, it finds their header and gives you each record's values by name.

## Build it and try it
    stet release tablesniff.stet --lib c -o dist/c
    cc -O2 -c dist/c/tablesniff_try.c -o dist/tablesniff_try.o
    c++ -std=c++17 -O2 -Idist/c -Ihosts/cpp hosts/cpp/import_table.cpp \
      dist/tablesniff_try.o dist/c/libtablesniff.a -pthread -o dist/import_table
    dist/import_table hosts/cpp/orders.txt

That small import job writes the records as ordinary CSV. The sample file's third line is `2;"Nut;0,20`, so it also reports that, on standard error, and exits with 1.

    line 3: set aside 12 bytes at offset 34: a quote isn't closed at the end of a field
    id,item,price
    1,"Bolt; zinc","1,50"
    3,Washer,"0,05"
    4,"Pipe, 5"" long","12,00"
    semicolons, double quotes, columns: 3, records: 4, rejected: 1

It writes a doubtful record like any other, but reports its line, size and offset, ends the summary with `, doubtful: N`, and exits with 1.

## Call it
Build your program in place of import_table.cpp. [tablesniff.hpp](hosts/cpp/tablesniff.hpp) has the whole interface.
```cpp
#include <iostream>
#include "tablesniff.hpp"

int main() {
  tablesniff::Reader reader;
  auto drain = [&] {
    while (auto item = reader.next()) {  // An item is valid until the next push, finish or next.
      if (item->rejection()) {
        std::cout << "damaged, from line " << item->line() << ": " << item->raw();
      } else if (item->is_doubtful()) {
        std::cout << "line " << item->line() << " may have swallowed other rows\n";
      } else if (item->size() != reader.dialect()->columns) {
        std::cout << "line " << item->line() << " has " << item->size() << " fields\n";
      } else {
        std::cout << "first field: " << (*item)[0] << "\n";
      }
    }
  };

  for (const char *chunk : {"id;name\n1;\"An", "n\n2;Bo\n"}) {
    reader.push(chunk);
    drain();
  }
  reader.finish();
  drain();
}
```
That prints:

    first field: id
    damaged, from line 2: 1;"Ann
    first field: 2

| Option | Default | What it sets |
|-|-|-|
| `sample_size` | 64 KiB | The rows that begin in this many bytes decide the dialect. Nothing is delivered until twice that has arrived, or the file has ended. A long row or an open quote can make it wait for `max_field_size` more. |
| `max_field_size` | 1 MiB | The most bytes between a field's quotes. A quote that's open for longer is a stray. |
| `memory_limit` | none | The most that a reader may hold. A row is held whole, so set this if you don't trust the files. |
| `names` | none | The columns that you need. With any, the file is read as the next section says. |
| `comments` | off | Whether a line that begins with `#` is a comment, as "Skip comments" says. **With it on, a header such as `#,id,name` is a comment.** |

## Read by names
Give the import job the names after the file. [prices.txt](hosts/cpp/prices.txt) has a title and a blank line above `ID;Price ;Item`, and `dist/import_table hosts/cpp/prices.txt item price` prints this and exits with 0.

    line 1: set aside 12 bytes at offset 0: it's above the header
    item,price
    Bolt,"1,50"
    "Nut; zinc","0,20"
    semicolons, double quotes, columns: 3, records: 3, rejected: 0

It says nothing of blank lines, and neither they nor a preamble count as rejected. Given one name, it writes an empty value as `""`, so that no row is a blank line. With no header it writes no records, lists any missing names and exits with 1. It exits with 2 if the names are refused. From C++:
```cpp
tablesniff::Options options;
options.names = {"item", "price"};
tablesniff::Reader reader(options);
reader.push("Sales, May\n\nID;Price ;Item\n1;1,50;Bolt\n");
reader.finish();

if (!reader.has_header()) {  // Ask once dialect() is known.
  for (const std::string &name : reader.missing()) std::cout << "missing: " << name << "\n";
}
while (auto item = reader.next()) {
  if (item->rejection() || item->is_header()) continue;
  std::cout << item->value("item") << " costs " << item->value("price") << "\n";  // Bolt costs 1,50
}
```
- **A value matches a name** if they're equal, ignoring ASCII case and spaces at either end. A blank name, or two that match each other, makes the `Reader` throw `std::invalid_argument`.
- **The header** is the first row that begins in the sample, has no stray quote, isn't cut short as a very long early row is, and has exactly one match for each name. It may have other columns too. **A header beyond the sample isn't found,** so raise `sample_size` if a title may be that long.
- **Only a dialect that finds a header can be chosen.** Where doubled double quotes find none, another quoting of that separator needs a quoted field in its header. The rows are scored from the header on, and `columns` is its width.
- **A header that already has a row isn't beaten by a later one** under another separator. That's a row of its width, not blank, which begins below it and no later than the other header. **So a title that has your names, and another line of its width, can win.** With the name `date`, the lines `Date, May` and `Branch, Leeds` make a semicolon table below them `wrong_width`.
- **All that's above the header** is one `preamble` stretch, even if it has strays. The header is a record that says `is_header()`, and a repeat of it is an ordinary one.
- **Below the header,** strays and doubtful records are as the next section says, but only the header's width is plausible. Any other row of another width is a stretch of its own, `wrong_width` or `blank`, and starts no recovery. In a table of one column, a blank line is a record.
- **The time to find a header grows with the square of the number of names,** so tens of thousands take minutes.
- **A record still has all of its fields** by position. `value(name)` searches the names each time, so with many of them, keep the positions that `column(name)` gives.
- **A file with no header** has no records, and the dialect that it would have without names. It's set aside whole as `no_header`, and a long one comes in pieces of whole rows, of which the later ones are `continued`. UTF-16 keeps its own reason. `missing()` lists the names that no row of the sample has under any dialect, so it can be empty, as when a name is there twice.

## Skip comments
Set `options.comments = true`, or put `--comments` before the file, as in `dist/import_table --comments FILE [NAME...]`. The import job says nothing of `comment` stretches, and they don't count as rejected or make it exit with 1.
- **A comment is a line whose first byte is `#`.** The file's UTF-8 byte order mark may come first, and goes with it. A `#` further into a line, even after a space, is an ordinary byte. So is one that begins a line inside a properly quoted field, which stays whole.
- **Beware of a table whose first column has a `#`.** A header such as `#,id,name` is a comment, and so is a row such as `#4,green`. Written as `"#4",green`, it's a record.
- **A comment runs through its line break,** or to the end of the file, and its quotes and separators mean nothing. Elsewhere on this page, it counts as a row with no fields.
- **Each is a stretch of its own,** with the reason `comment`, and starts no recovery. But during a recovery it goes with the stray's stretch, and doesn't end it. A preamble, a file with no header and UTF-16 are set aside comments and all.
- **Comments aren't scored, but they use up the sample's bytes,** so raise `sample_size` if the opening ones may fill it. A file of nothing but comments has an empty file's dialect.
- **A comment is never the header,** and a name that's only in comments is missing.

## How a file is read
- **Quoting** is double or single quotes, escaped by doubling or by a backslash, or none. Doubled double quotes are assumed unless the sample speaks against them.
- **A separator that's inside most rows' double-quoted fields** isn't chosen, unless it finds a quoted field of its own. With names, that's judged among the separators whose header can be chosen.
- **A title in quotes can still let a separator split another's quoted fields,** since it's a quoted field under every separator. `"Sales"⏎a,b⏎` above three rows of `x;"1,50"⏎` is commas, with nothing rejected. ⏎ is LF.
- **Single quotes that leave no flaw don't always beat double quotes that leave damage.** `column 0,column 1⏎x,x⏎'\',⏎"',x⏎` is double quotes, with its last line set aside.
- **A very long early row** isn't waited for. One that's still going after 2 × `sample_size` + `max_field_size` + 1 bytes of the file has no say in the dialect, so a kind of quoting that only it uses is missed. But the first row that isn't blank is scored as far as it goes, and so can still pick the wrong separator, which splits its quoted fields. A larger `sample_size` avoids both.
- **A properly quoted field** begins with a quote, and has its closing quote just before a separator, a line break or the end of the file. Any other quote that begins a field is a *stray*. Further into an unquoted field, a quote is an ordinary byte.
- **A row** ends at LF, CR LF or CR outside such a field. Without names, one that isn't a comment is a record however many fields it has, so compare `size()` with the dialect's `columns`. A blank line has one empty field.
- **A row with a stray is rejected,** and so are the rows after it, up to the next plausible one. That's a row with as many fields as `columns`, or as the latest record that had several. While the broken field's closing quote is still to come, it mustn't have an unquoted field that ends with a quote. The first such quote after the stray is taken to be the closing one.
- **Each damaged row begins a new stretch.** One that outgrows `max_field_size` is delivered in pieces of whole rows, and the later ones are marked `continued`.
- **A record is doubtful** if it has two or more lines that aren't empty, and over half of those look like rows. A line looks like a row if it has `columns` fields, and at least two. More fields will do too in the first row that's neither blank nor a comment, or with names in the header, since a stray there may have skewed `columns`. A line is split at every separator that isn't in a properly quoted field lying wholly on that line.
- **The mark is only a warning.** An honest field can be marked, such as one that holds a table of the file's own width. A merge can be missed, as it is if half of its rows are ragged, or if the table has one column.
- **Bytes aren't decoded.** UTF-8 and Latin-1 work. A UTF-8 byte order mark is in the first item's `raw()`, and not in its first value.
- **UTF-16 is set aside whole,** with the reason `utf16`, if the file's first two bytes are FF FE or FE FF. Convert it to UTF-8 first. It has no records, and its dialect is an empty file's. A long one comes in pieces of `max_field_size` bytes, or 2 if that's more, and the later ones are `continued`. UTF-16 without that mark isn't detected, and comes out as records full of zero bytes.

## What's proved
These hold for every file, cut into any chunks, with or without names or comments. The four marked † don't apply to a file with a UTF-16 mark, which isn't read as rows. The rules share two gaps:
- **The choice of dialect and header isn't proved right.** "Row", "properly quoted" and "stray" all mean under the dialect that was chosen. A wrong guess can split a quoted field, or deliver a broken row as a record, with nothing rejected. A stray in the sample can itself cause a wrong guess. [REVIEWS.md](REVIEWS.md) has examples.
- **A quote that a later one happens to close isn't a stray.** An inch mark can do that, even on a `#` line. All the lines between them are then one record, which may not be marked doubtful.

The rules are:
- **No byte is lost or repeated.** Each item has the bytes that follow the last one's, and after `finish` items keep coming until none are left.
- **A properly quoted field within the limit is never split,** reading from left to right. A record is exactly one row, with that row's values. A rejected stretch is a whole number of rows. †
- **A row with a stray quote is never a record.** But a broken field's later lines can be, from the first that looks like a row. That includes a field that's over the limit, or cut off by the end of the file. Without names, a file with no strays has nothing rejected but its comments. †
- **A record is marked doubtful exactly when "How a file is read" says,** and a rejected stretch never is. Marked or not, a record has its row's bytes and values.
- **Reading resumes after a stray.** Each stretch ends just where "How a file is read" says, and has the right reason. A row is never rejected if it has no stray, has `columns` fields, and has no unquoted field that ends with a quote, unless it's in a preamble or a file with no header. †
- **A comment is never a record, and a quote in it swallows no rows.** With `comments` on, no record's `raw()` begins with `#`, and a comment ends at its first line break. It's a stretch of its own, unless it's in a stray's stretch, a preamble or a file with no header, and it starts no recovery. With the option off, nothing has the reason `comment`. A line inside a properly quoted field isn't a comment. †
- **With names, each value comes from under its name in the chosen header.** That header is an undamaged row with just one match for each name, and every record has its width. It may not be the table's real header: a title or a footer that has the names can be taken for it.
- **No record comes before the header, or from a file with none.** What's above it is one `preamble`. Below it, a stretch is one comment or row of another width, begins with a damaged row, or continues a stretch that did.
- **A file with a UTF-16 mark never gives a record.** It has the dialect, pieces and reasons that "How a file is read" says, and no other file has the reason `utf16`.
- **Chunk sizes change nothing that's delivered.** Two readers with the same options and file get the same dialect, header and missing names, which never change once they're chosen. Their nth items have the same offset, line, bytes, reason, mark and values. But a chunk is copied whole, so a large one can exceed `memory_limit`.
- **Line numbers are right.** They count each LF, CR LF or CR, including those inside quotes.
- **Items don't wait for `finish`.** The dialect is chosen by the time that over 2 × `sample_size` + `max_field_size` bytes are in. From then on, the next item is ready:
  - with its line break, or the byte after a lone CR, if it's a record or a `preamble`, `wrong_width`, `blank` or `comment` stretch
  - with the byte after it, if it's a piece of a UTF-16 file
  - at most `max_field_size` + 2 bytes past the row that follows it, if it's any other stretch.
- **The bytes that a reader stores don't grow with the file's length.** Once the dialect is chosen and `next` has returned nothing, at most 2 × (the longest row + `max_field_size`) + 1 bytes are waiting, and of a UTF-16 file at most one piece. After the following `push`, it stores at most twice what was waiting, and that chunk.
- **No call panics or loops forever,** given valid options, enough memory and a file of under 2^56 bytes. Options are checked when a reader is made.

The claims are on the calls in [tablesniff.stet](tablesniff.stet). [grammar.stet](grammar.stet) says what a row and a properly quoted field are, [segments.stet](segments.stet) says which items a whole file has, and [marks.stet](marks.stet) says which records are doubtful.

## What's only tested
- **Which dialect is chosen.** The proof shows that it depends on the file and the options alone, but takes the scoring from the code. The scoring rules in [NOTES.md](NOTES.md), such as that comments aren't scored, are tested on examples, and on generated files against a plain version in guesser.tests. The last step is proved: given each separator's counts, there's always a winner, its header doesn't come after another's first row, and without names it wouldn't split another's quoted fields. Making those counts is only tested.
- **That a header is found if there is one, and is the first such row,** and which names are missing. They're tested on examples, and against guesser.tests. So is the refusal of names, on examples alone.
- **That it's the right dialect.** It's a guess, tested on examples, on files from Python's csv module, and on generated tables with awkward values, loose apostrophes, strays, lists in quotes or a very long early row. A file with no header, a title or just one column is the likeliest to fool it. About 1 in 200,000 of the awkward tables gets the wrong dialect, and comes out ragged or damaged. A wrong guess can split fields with nothing rejected.
- **That the mark catches swallowed rows.** It's tested on generated tables whose rows all have the same width. That opening comments and blank lines change no mark is tested on generated tables too.
- **The table of each dialect's bytes,** in syntax.stet, which the claims share with the code. The plain versions have their own.
- **That the dialect and stretches usually come sooner** than the proved limits, and at the same byte for any chunks.
- **Total memory,** which adds a row's list of fields, its unescaped values, the sample's scores and spare room to the stored bytes. For 281 mixes of options, rows and chunks, a file fits in the least `memory_limit` that one a 25th of its length needs. A gigabyte of plain rows, 100 MB of UTF-16, 100 MB with no header, 100 MB of comments and a set of hostile files each stay within 16 MiB.
- **Time.** The plain rows stream at about 500 MB/s on one core. Only a record of several lines takes any time to judge for the mark. The tests only fail if the work grows far faster than the file.
- **The C++ wrapper and the import job,** including each enum's names and each option.

`sh test/hosts.sh` runs the C++ side's tests. It needs cc, c++ and python3.
