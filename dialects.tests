import ./helpers { bytes_of }

// Describes the dialect of a whole file, given as its lines.
fn guess(lines: [Str], names: [Str] = []) -> Text {
  file = lines.join("\n")
  options = Options { sample_size: max(file.size, 1), max_field_size: 1000, names: bytes_of(names) }
  Layout { dialect, heading, .. } = choose(file, :end_of_file, options) else panic("it's all there")
  "{dialect.separator.name} {dialect.quoting.name} {dialect.columns}" + match heading {
    :unnamed => ""
    :at(offset) => " at {offset}"
    :absent => " with no header"
  }
}

test "each separator is found" {
  expect guess(["a,b,c", "1,2,3"]) == "comma double 3"
  expect guess(["a;b", "1;2"]) == "semicolon double 2"
  expect guess(["a\tb", "1\t"]) == "tab double 2"
  expect guess([]) == "comma double 1"
}

test "commas in values don't outvote the real separator" {
  expect guess(["1,5;2,5", "3,5;4,5"]) == "semicolon double 2"
  expect guess(["Doe, Jo\t5", "Roe, Al\t6"]) == "tab double 2"
  expect guess(["id;price", `1;"1,50`, `2;"2,50`, "3;3,50", "4;4,50"]) == "semicolon double 2"
}

test "semicolons in values don't outvote commas" {
  expect guess(["id,tags", "1,2;3;4", "5,6;7;8", "9,1;2;3"]) == "comma double 2"
  expect guess(["1,x,a;b", "2,y,c;d"]) == "comma double 3"
}

test "separators and rows inside quotes aren't counted" {
  expect guess([`x,"a;b;c"`, `y,"d;e;f"`]) == "comma double 2"
  expect guess([`"a,b";1`, `"c,d";2`, `"e,f";3`]) == "semicolon double 2"
  expect guess([`1;"a,b,c`, "d,e,f", "g,h,i", `j,k,l"`]) == "semicolon double 2"
  expect guess([`"a,b"`, `"c,d"`, `"e,f"`]) == "comma double 1"
}

test "a separator is out if over half of another's rows are undamaged and have it in quotes" {
  inside = List<Str>.filled(2, `x;"1,50"`)
  expect guess(["a,b"] + inside) == "semicolon double 2"
  expect guess(["a,b", "c,d"] + inside) == "comma double 2"
  expect guess(["a,b", `x;"1,50";"y"z`] + inside) == "comma double 2"
}

test "a separator isn't out if it finds a quoted field too, or is only in single quotes" {
  expect guess([`a,"b"`] + List.filled(2, `x;"1,50"`)) == "comma double 2"
  expect guess([`"Sales"`, "a,b"] + List.filled(3, `x;"1,50"`)) == "comma double 2"
  expect guess(["a,b"] + List.filled(2, "x;'1,50'")) == "comma double 2"
}

test "a title above the table doesn't hide it" {
  expect guess(["Sales", "", "a;b", "1;2", "3;4"]) == "semicolon double 2"
  expect guess(["Sales, May", "a;b", "1;2", "3;4"]) == "semicolon double 2"
}

test "a list with one column gets a separator that leaves its values alone" {
  expect guess(["name", "Ann", "Doe, Jo", "Bo"]) == "semicolon double 1"
}

test "backslashes are escapes only where that mends rows" {
  expect guess(["a,b", `1,"say \"hi\""`]) == "comma double_backslash 2"
  expect guess(["a,b", `1,'it\'s, ok'`]) == "comma single_backslash 2"
  expect guess(["a,b", `1,"C:\dir\"`, `2,"x`]) == "comma double 2"
}

test "single quotes are chosen if they mend rows or are in most" {
  expect guess(["a,b", "1,'x,y'", "2,z", "3,z", "4,z"]) == "comma single 2"
  expect guess(["'a';'b'", "'it''s';'x'"]) == "semicolon single 2"
  expect guess(["'a,b'", "'c,d'"]) == "comma single 1"
}

test "single quotes in under half of the rows have to hold the separator or a line break" {
  rest = [`2,"z`, "3,z", "4,z"]
  expect guess(["a,b", "1,'x" + each(",", "\n", "\r") + "y'"] + rest) == "comma single 2"
  expect guess(["a,b", "1,'x" + each("", ";", "\t") + "y'"] + rest) == "comma double 2"
  expect guess(["a,b", "1,'x'", "1,'x'", "1,'x'"] + rest[..2]) == "comma single 2"
  expect guess(["a,b", "1,'x'", "1,'x'", "1,'x'"] + rest) == "comma double 2"
}

test "apostrophes aren't mistaken for quotes" {
  expect guess(["a,b", "1,'tis", "2,it's", "3,dogs'", "4,x", "5,y"]) == "comma double 2"
  expect guess(["a,b", "1,'x'", "2,y", "3,z"]) == "comma double 2"
  expect guess([`1,"['a','b','c']"`, `2,"['d','e','f']"`]) == "comma double 2"
}

test "quotes are text only if many fields open with a quotation and none is quoted" {
  loose = ["\"Hi\" she said\t1", "\"No\" he said\t2", "\"Oh\" I said\t3"]
  expect guess(loose) == "tab unquoted 2"
  expect guess(loose[..2]) == "tab double 2"
  expect guess(loose + ["\"a\tb\"\t4"]) == "tab double 2"
  expect guess(loose + List.filled(9, "x\t4")) == "tab double 2"
}

test "a tie goes to the usual quoting" {
  // With commas and backslashes, this is a tidy first row of three fields too.
  bytes = "\"a\\\"\",,\"\"\nb\";\"c\"\n".bytes
  expect choose(bytes, :end_of_file, Options { sample_size: 1, max_field_size: 1000 })?.dialect
    == Dialect { separator: :semicolon, quoting: :double, columns: 2 }
}

test "heavy damage doesn't turn quoting off" {
  expect guess(["a,b", `1,"x`, `2,"y`, `3,"z`]) == "comma double 2"
  expect guess([`"a,b","5" nail`, `"c,d","6" nail`, `"e,f","7" nail`]) == "comma double 2"

  too_long = `1,"` + "x".repeat(1001) + `"`
  expect guess([too_long, too_long, too_long]) == "comma double 2"
}

test "with no header, a tie goes to the separator that explains the quotes, and then to tabs" {
  expect guess([`[a,b,c];"x;y"`, `[d,e,f];"z;w"`]) == "semicolon double 2"
  expect guess(["[a,b,c]\t1", "[d,e,f]\t2"]) == "tab double 2"
}

test "rounding doesn't break a tie" {
  // Commas earn 60 × 5/9 points, and tabs 25 + 75 × 1/9, which is the same.
  expect guess(["a\tb"] + List.filled(5, "x,y;z") + List.filled(3, "x")) == "tab double 2"
}

test "backslashes aren't escapes if mending a row makes the table worse" {
  // They would join the last two lines into one row of three fields.
  expect guess(["a,b", `1,"x\"y`, `2",3`]) == "comma double 2"
}

test "single quotes have to wrap fields in more rows than double quotes do" {
  expect guess(["a,b", `'c,d',1`, `'e,f',2`, `"g",3`]) == "comma single 2"
  expect guess(["a,b", `'c,d',1`, `'e,f',2`, `"g",3`, `"h",4`]) == "comma double 2"
}

test "single quotes have to wrap fields in more rows than they damage" {
  expect guess(["a,b", "1,'x,y'", "2,'tis"]) == "comma double 2"
  expect guess(["a,b", "1,'x,y'", "2,'x,y'", "3,'tis"]) == "comma single 2"
}

test "quotations have to be in over a quarter of the rows" {
  loose = List<Str>.filled(3, "\"Hi\" she said\t1")
  expect guess(loose + List.filled(8, "x\t4")) == "tab unquoted 2"
  expect guess(loose + List.filled(9, "x\t4")) == "tab double 2"
}

test "of two widths that tie, the earlier one is the table's" {
  expect guess(["title", "a,b", "1,2,3"]) == "comma double 2"
  expect guess(["title", "1,2,3", "a,b"]) == "comma double 3"
}

test "two distant apostrophes don't swallow the rows between them" {
  good = List<Str>.filled(20, "2,Bo")
  pair = ["1,'t Hart"] + good + ["3"] + good + ["4,Niccolo'"]
  expect guess(["id,name"] + good + pair + good) == "comma double 2"
  expect guess(["id,name", "1,'t Hart"] + good + ["4,Niccolo'"]) == "comma double 2"
  expect guess(["1,'t Hart"] + good + ["Niccolo',4"]) == "comma double 2"
}

test "single quotes may swallow only as many rows as they mend or wrap fields in" {
  expect guess(["a,b", "1,'x", "y", "2,y", "3,z'"]) == "comma single 2"
  expect guess(["a,b", "1,'x", "y", "2,y", "2,y", "3,z'"]) == "comma double 2"
}

test "single quotes may hold a table of another width" {
  inner = ["3,'a,b,c"] + List.filled(9, "d,e,f") + ["g,h,i'"]
  expect guess(["id,table", "1,x", "2,y"] + inner) == "comma single 2"
}

test "single quotes that are a file's habit may hold tables of its own width" {
  inner = ["'1','a,b"] + List.filled(9, "c,d") + ["e,f'"]
  expect guess(["'id','table'"] + inner) == "comma single 2"
}

test "an escaped quote just before a separator doesn't split its field" {
  expect guess(["id,item,count", `1,"Monitor 24\", black",3`, `2,"Mouse",4`])
    == "comma double_backslash 3"
}

test "backslashes are escapes in rows that are untidy either way" {
  expect guess(["id,tags,note", `1,a;b,"say \"hi\""`]) == "comma double_backslash 3"
}

test "a path that ends with a backslash doesn't swallow the rows up to an inch mark" {
  good = List<Str>.filled(20, "2,x")
  expect guess(["a,b", `1,"C:\dir\"`] + good + ["3", `4,5"`]) == "comma double 2"
}

test "double quotes inside single-quoted fields don't count against them" {
  expect guess(["id,args", `1,'f(1,"a",2)'`, `2,'["b","c",3]'`]) == "comma single 2"
  expect guess(["a,b", `'x,"y`, `z',1`, "2,3", "4,5"]) == "comma single 2"
}

test "only a dialect that finds a header can be chosen" {
  lines = ["Sales, May", "id;price", "1;1,50", "2;0,20"]
  expect guess(lines) == "comma double 2"
  expect guess(lines, ["price", "id"]) == "semicolon double 2 at 11"
  expect guess(lines, ["price", "size"]) == "comma double 2 with no header"
}

test "only the header's width earns points, and nothing above the header is scored" {
  expect guess(["price", "0,50", "1,50"], ["price"]) == "semicolon double 1 at 0"
  expect guess(["a,b", "1,2,3", "4,5,6", "7,8,9"], ["a"]) == "comma double 2 at 0"
  expect guess(["'x,y',1", "'x,y',2", "a,b", "1,2"], ["a"]) == "comma double 2 at 16"
}

test "a header is passed over if an earlier one has a row by then" {
  below = ["a;b", "1;2", "3;4"]
  expect guess(["a,b", each("1,2", `1,"2`)] + below, ["a"]) == "comma double 2 at 0"
  expect guess(["a,b", "1,2;a"] + below[1..], ["a"]) == "comma double 2 at 0"
  expect guess(["a,b", "1,2,3"] + below, ["a"]) == "semicolon double 2 at 10"
  expect guess(["a,b", "a;b", "1,5;2", "3;4"], ["a"]) == "semicolon double 2 at 4"
}

test "with names, only a separator whose header can be chosen has fields to split" {
  inside = List<Str>.filled(4, `x;"1,50"`)
  expect guess(["a,b", "a;b"] + inside, ["a"]) == "semicolon double 2 at 4"
  expect guess(["a,b;a"] + inside, ["a"]) == "semicolon double 2 at 0"
  expect guess(["a,b", "1,2", "a;b"] + inside, ["a"]) == "comma double 2 at 0"
  expect guess(["a,b"] + inside, ["a"]) == "comma double 2 at 0"
}

test "a blank line isn't a header's row, even in a table of one column" {
  below = ["\"a,b\",x;y\tz", "1,2"]
  expect guess(["a,b", ""] + below, ["a,b"]) == "comma double 2 at 5"
  expect guess(["a,b", " "] + below, ["a,b"]) == "semicolon double 1 at 0"
}

test "where double quotes find no header, another quoting needs a quoted field in its own" {
  expect guess([`id,"item,price`, "1,x,2"], ["id", "price"]) == "comma double 3 with no header"
  expect guess([`'id',"item,price`, "1,x,2"], ["id", "price"]) == "comma single 3 at 0"
  expect guess([`id,"5\" nail"`, "1,2"], ["id"]) == "comma double_backslash 2 at 0"
  expect guess([`id;'it\'s'`, "1;2"], ["it's"]) == "semicolon single_backslash 2 at 0"
}

test "where double quotes find a header, the rows below it choose the quoting" {
  expect guess(["a,b", "1,'x,y'"], ["b"]) == "comma single 2 at 0"
  expect guess(["a,b", `1,"say \"hi\""`], ["b"]) == "comma double_backslash 2 at 0"
  expect guess(["a\tb"] + List.filled(3, "\"Hi\" she said\t1"), ["b"]) == "tab unquoted 2 at 0"
}

test "a quoting that loses the header isn't chosen, however well it suits the rows" {
  expect guess([`"a",b`, "1,'x,y'", "2,'x,y'"], ["a"]) == "comma double 2 at 0"
}
