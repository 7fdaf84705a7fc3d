"""Runs import_table on files that Python's csv module wrote, and reads its output with the same."""
import csv
import io
import itertools
import pathlib
import random
import subprocess
import sys
import tempfile

csv.field_size_limit(2**21)

PROGRAM = sys.argv[1]
QUOTINGS = [
    dict(quotechar='"'),
    dict(quotechar="'"),
    dict(quotechar='"', doublequote=False, escapechar="\\", quoting=csv.QUOTE_ALL),
    dict(quotechar='"', quoting=csv.QUOTE_ALL),
]
VALUES = ["", "Ann", "12", "1,50", "Doe, Jo", "a;b", "x\ty", "two\r\nlines", "it's", '5" nail', "Zoë"]


def run(*arguments):
    done = subprocess.run([PROGRAM, *arguments], capture_output=True)
    return done.returncode, done.stdout.decode(), done.stderr.decode()


def run_on(text, *names, encoding="utf-8", flags=()):
    with tempfile.NamedTemporaryFile() as file:
        file.write(text.encode(encoding))
        file.flush()
        return run(*flags, file.name, *names)


def imported(text, encoding="utf-8"):
    code, out, log = run_on(text, encoding=encoding)
    return code, list(csv.reader(io.StringIO(out, newline=""))), log


def written(rows, **dialect):
    text = io.StringIO()
    csv.writer(text, **dialect).writerows(rows)
    return text.getvalue()


def test_the_readme_example():
    assert run(pathlib.Path(__file__).with_name("orders.txt")) == (
        1,
        'id,item,price\n1,"Bolt; zinc","1,50"\n3,Washer,"0,05"\n4,"Pipe, 5"" long","12,00"\n',
        "line 3: set aside 12 bytes at offset 34: a quote isn't closed at the end of a field\n"
        "semicolons, double quotes, columns: 3, records: 4, rejected: 1\n",
    )


def test_the_readme_example_with_names():
    code, out, _ = run(pathlib.Path(__file__).with_name("prices.txt"), "item", "price")
    assert (code, out) == (0, 'item,price\nBolt,"1,50"\n"Nut; zinc","0,20"\n')


def test_a_file_that_cant_be_read():
    assert run("no-such-file") == (2, "", "no-such-file: can't open the file\n")
    assert run(".") == (2, "", ".: can't read the file\n")


def test_records_that_cant_be_written():
    path = pathlib.Path(__file__).with_name("prices.txt")
    with open("/dev/full", "wb") as full_disk:
        done = subprocess.run([PROGRAM, path], stdout=full_disk, stderr=subprocess.PIPE)
    assert (done.returncode, done.stderr.decode()) == (2, f"{path}: can't write the records\n")


def test_the_report_names_each_dialect_and_reason():
    for text, report in [
        ('a,b\n1,"x\\"y"\n', "commas, double quotes with backslashes, columns: 2"),
        ("a\tb\n1\t'x\ty'\n", "tabs, single quotes, columns: 2"),
        ("a;b\n1;'it\\'s; ok'\n", "semicolons, single quotes with backslashes, columns: 2"),
        ('"a" x,1\n"b" y,2\n"c" z,3\n', "commas, no quotes, columns: 2"),
    ]:
        assert imported(text)[2].startswith(report), text

    assert imported('a,b\n1,"' + "x" * 2**20 + 'x\nrest\n2,y\n3,"z')[2].splitlines() == [
        "line 2: set aside 1048581 bytes at offset 4: a quote is open for longer than max_field_size",
        "line 3: set aside 5 bytes at offset 1048585: the damage continues",
        "line 5: set aside 4 bytes at offset 1048594: a quote never closes",
        "commas, double quotes, columns: 2, records: 2, rejected: 3",
    ]


def test_a_doubtful_record_is_written_and_reported():
    for count in [1, 50000]:
        merged = "bolt,2\n" + "2,nut,3\n" * count + "3,pipe,5"
        assert imported(f'id,item,size\n1,"{merged}"\n4,x,5\n') == (
            1,
            [["id", "item", "size"], ["1", merged], ["4", "x", "5"]],
            f"line 2: doubtful record of {len(merged) + 5} bytes at offset 13: "
            "a stray quote may have joined several rows\n"
            "commas, double quotes, columns: 3, records: 3, rejected: 0, doubtful: 1\n",
        )

    assert imported('id,address,zip\n1,"Flat 2\nHigh St, Leeds",LS1\n2,x,y\n') == (
        0,
        [["id", "address", "zip"], ["1", "Flat 2\nHigh St, Leeds", "LS1"], ["2", "x", "y"]],
        "commas, double quotes, columns: 3, records: 3, rejected: 0\n",
    )


def test_a_long_early_row_stays_whole():
    big = "a,b,c\n" * 150000
    assert imported(f'id;x;y;z\n1;"{big}";"{big}";end\n2;p;q;r\n') == (
        0,
        [["id", "x", "y", "z"], ["1", big, big, "end"], ["2", "p", "q", "r"]],
        "semicolons, double quotes, columns: 4, records: 3, rejected: 0\n",
    )


def test_utf16_is_set_aside_with_advice():
    for encoding in ["utf-16-le", "utf-16-be"]:
        assert imported("\ufeffid\tname\r\n1\tAnn\r\n", encoding) == (
            1,
            [],
            "line 1: set aside 34 bytes at offset 0: the file is UTF-16, so convert it to UTF-8\n"
            "commas, double quotes, columns: 1, records: 0, rejected: 1\n",
        )


def test_tables_come_back_as_they_were_written():
    rng = random.Random(1)
    shapes = [(2, 40), (5, 20), (30, 10), (8, 5000)]
    for delimiter, quoting, (width, height), has_header in itertools.product(
        ",;\t", QUOTINGS, shapes, [True, False]
    ):
        rows = [[f"column {i}" for i in range(width)]] * has_header
        rows += [rng.choices(VALUES, k=width) for _ in range(height)]
        code, found, log = imported(written(rows, delimiter=delimiter, **quoting))
        assert (code, found) == (0, rows), (delimiter, quoting, width, log)


def test_only_the_rows_with_stray_quotes_are_lost():
    rng = random.Random(2)
    for delimiter, height in itertools.product(",;\t", [20, 300, 20000]):
        rows = [["id", "name", "note"]]
        rows += [[str(i), rng.choice(VALUES), rng.choice(VALUES)] for i in range(height)]
        damaged = set(rng.sample(range(len(rows)), height // 10))
        stray = delimiter.join(["0", '"stray', "x\n"])
        lines = [stray if i in damaged else written([row], delimiter=delimiter) for i, row in enumerate(rows)]
        code, found, log = imported("".join(lines))
        assert (code, found) == (1, [row for i, row in enumerate(rows) if i not in damaged]), log
        assert log.count("set aside") == len(damaged)


def test_a_value_in_apostrophes_doesnt_hide_a_stray():
    above, below = "id,title,qty\n1,'Heroes',2\n", "3,Lodger,4\n4,Tonight,5\n"
    assert run_on(above + '2,"Low,3\n' + below)[:2] == (1, above + below)


def test_only_the_named_columns_are_written():
    table = 'ID;Price ;Item\n1;1,50;Bolt\n2;0,20;"Nut; zinc"\n'
    for title, report in [
        ("Sales, May\n\n", "line 1: set aside 12 bytes at offset 0: it's above the header\n"),
        ("sep=;\n", "line 1: set aside 6 bytes at offset 0: it's above the header\n"),
        ("\ufeff", ""),
    ]:
        assert run_on(title + table, "item", "price") == (
            0,
            'item,price\nBolt,"1,50"\n"Nut; zinc","0,20"\n',
            report + "semicolons, double quotes, columns: 3, records: 3, rejected: 0\n",
        )


def test_the_names_are_written_as_they_were_given():
    code, out, _ = run_on('a,b;"c\nd";5";e\n1;2;3;4\n\n', " E", '5"', "C\nD", "a,b")
    assert (code, out) == (0, ' E,"5""","C\nD","a,b"\n4,3,2,1\n')


def test_an_empty_value_of_one_name_isnt_a_blank_line():
    text = "id,email\n1,a@x\n2,\n3,c@x\n"
    assert run_on(text, "email")[:2] == (0, 'email\na@x\n""\nc@x\n')
    assert run_on(text, "email", "id")[:2] == (0, "email,id\na@x,1\n,2\nc@x,3\n")
    assert run_on("a\n\nb\n", "a")[:2] == (0, 'a\n""\nb\n')
    assert run_on("a\n\nb\n")[:2] == (0, "a\n\nb\n")


def test_rows_of_another_width_are_reported_and_blank_ones_arent():
    assert run_on("id,name,city\n1,Doe, Jo,Leeds\n2,Bo\n\n3,Cy,York\n\n", "id", "name") == (
        1,
        "id,name\n3,Cy\n",
        "line 2: set aside 16 bytes at offset 13: the row isn't as wide as the header\n"
        "line 3: set aside 5 bytes at offset 29: the row isn't as wide as the header\n"
        "commas, double quotes, columns: 3, records: 2, rejected: 2\n",
    )


def test_strays_and_doubtful_records_are_reported_with_names_too():
    code, out, log = run_on('"Stock list\nid,item,size\n1,"bolt,2\n2,x\n3,nut,4\n4,y\n', "size", "id")
    assert (code, out) == (1, "size,id\n4,3\n") and log.endswith("records: 2, rejected: 2\n")
    code, out, log = run_on('id,item,size\n1,"bolt,2\n2,pipe 5",3\n', "size")
    assert (code, out) == (1, "size\n3\n") and log.endswith("rejected: 0, doubtful: 1\n")


def test_a_list_that_has_the_name_isnt_the_header():
    for count in [1, 7000]:
        text = "id,email,contact\n1,a@x.org,post;email\n2,post;sms\n" + "3,c@x.org,post;phone\n" * count
        code, out, log = run_on(text, "email")
        assert (code, out) == (1, "email\na@x.org\n" + "c@x.org\n" * count), log
        assert log.endswith(f"records: {count + 2}, rejected: 1\n")


def test_a_file_with_no_header_gives_nothing():
    assert run_on("id;item\n1;x\n", "id", "price") == (
        1,
        "",
        "line 1: set aside 12 bytes at offset 0: the file has no header\n"
        "no header was found, missing: price\n"
        "semicolons, double quotes, columns: 2, records: 0, rejected: 1\n",
    )
    assert run_on("", "id", "price") == (
        1,
        "",
        "no header was found, missing: id, price\n"
        "commas, double quotes, columns: 1, records: 0, rejected: 0\n",
    )
    assert "\nno header was found\n" in run_on("id,price,Price\n1,2,3\n", "id", "price")[2]

    text = "\ufeffid,price\n"
    assert run_on(text, "id", "price", encoding="utf-16-le") == run_on(text, encoding="utf-16-le")


def test_a_long_file_with_no_header_is_rejected_piece_by_piece():
    assert run_on("id;item\n" + "1;x\n" * 300000, "price") == (
        1,
        "",
        "line 1: set aside 1048580 bytes at offset 0: the file has no header\n"
        "line 262145: set aside 151428 bytes at offset 1048580: the damage continues\n"
        "no header was found, missing: price\n"
        "semicolons, double quotes, columns: 2, records: 0, rejected: 2\n",
    )


def test_rows_above_a_repeat_of_a_damaged_header_dont_count_as_rejected():
    assert run_on('id,"name\n1,a\n2,b\nid,name\n3,c\n', "id", "name") == (
        0,
        "id,name\n3,c\n",
        "line 1: set aside 17 bytes at offset 0: it's above the header\n"
        "commas, double quotes, columns: 2, records: 2, rejected: 0\n",
    )


def test_unusable_names_are_refused():
    for names in [["id", " ID"], ["  "], [""]]:
        code, out, log = run_on("id\n1\n", *names)
        assert (code, out) == (2, "") and "a name is blank, or matches another" in log, log


def test_named_columns_come_back_from_under_a_title():
    rng = random.Random(3)
    for delimiter, quoting, width in itertools.product(",;\t", QUOTINGS, [2, 5, 30]):
        rows = [[f"column {i}" for i in range(width)]]
        rows += [rng.choices(VALUES, k=width) for _ in range(40)]
        picked = rng.sample(range(width), rng.randint(2, width))
        text = "Sales, May\n\n" + written(rows, delimiter=delimiter, **quoting)
        code, out, log = run_on(text, *[rows[0][i] for i in picked])
        found = list(csv.reader(io.StringIO(out, newline="")))
        assert (code, found) == (0, [[row[i] for i in picked] for row in rows]), log


def test_the_next_program_gets_every_row_whatever_names_are_given():
    rng = random.Random(4)
    for delimiter, quoting, width in itertools.product(",;\t", QUOTINGS, [2, 3]):
        rows = [[f"column {i}" for i in range(width)]]
        rows += [rng.choices(VALUES + ["", " "] * 5, k=width) for _ in range(40)]
        text = written(rows, delimiter=delimiter, **quoting)
        for count in range(1, width + 1):
            names = rng.sample(rows[0], count)
            code, out, log = run_on(text, *names)
            found = list(csv.DictReader(io.StringIO(out, newline="")))  # This skips blank lines.
            expected = [{name: row[rows[0].index(name)] for name in names} for row in rows[1:]]
            assert (code, found) == (0, expected), (names, len(found), log)


def run_with_comments(text, *names):
    return run_on(text, *names, flags=["--comments"])


def test_comments_are_skipped_in_silence():
    text = "# by x, v1\n# a, b\n# c, d\nt;v\n1;2\n# end"
    assert run_with_comments(text) == (
        0,
        "t,v\n1,2\n",
        "semicolons, double quotes, columns: 2, records: 2, rejected: 0\n",
    )
    assert run_on(text) == (0, text + "\n", "commas, double quotes, columns: 2, records: 6, rejected: 0\n")


def test_comments_are_skipped_with_names_too():
    assert run_with_comments("#,id,name\nStock\nid;name\n#1;a\n2;b\n", "id", "name") == (
        0,
        "id,name\n2,b\n",
        "line 1: set aside 16 bytes at offset 0: it's above the header\n"
        "semicolons, double quotes, columns: 2, records: 2, rejected: 0\n",
    )
    code, out, log = run_with_comments("#,id,name\n1,2,a\n", "id", "name")
    assert (code, out) == (1, "") and "\nno header was found, missing: id, name\n" in log


def test_comments_above_the_header_are_reported():
    assert run_with_comments("# x\nid,name\n1,a\n", "id") == (
        0,
        "id\n1\n",
        "line 1: set aside 4 bytes at offset 0: it's above the header\n"
        "commas, double quotes, columns: 2, records: 2, rejected: 0\n",
    )


def test_a_strays_stretch_is_reported_with_its_comments():
    assert run_with_comments('id,item,size\n1,"bolt,2\n#2,x,3\n3,nut,4\n# end\n') == (
        1,
        "id,item,size\n3,nut,4\n",
        "line 2: set aside 17 bytes at offset 13: a quote never closes\n"
        "commas, double quotes, columns: 3, records: 2, rejected: 1\n",
    )


def test_an_opening_comment_doesnt_hide_a_doubtful_record():
    code, _, log = run_with_comments('# x\nid,"item,size\n1,bolt,2\n2,pipe,5"\n')
    assert code == 1 and log.endswith("records: 1, rejected: 0, doubtful: 1\n"), log


def test_the_comments_flag_comes_before_the_file():
    assert run_on("#,--comments\n#1,2\n", "--comments")[:2] == (0, "--comments\n2\n")
    assert run("--comments", "no-such-file") == (2, "", "no-such-file: can't open the file\n")
    assert run("--comments") == run() == (2, "", "usage: import_table [--comments] FILE [NAME...]\n")


tests = [test for name, test in globals().items() if name.startswith("test_")]
for test in tests:
    test()
print(f"{len(tests)} tests of the import job passed")
