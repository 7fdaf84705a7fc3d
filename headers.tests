import ./helpers { bytes_of }
import ./samples { Ending }

const commas = Syntax {
  separator: :comma,
  quoting: :double,
  max_field_size: 100,
  has_comments: false,
}

fn header_of(bytes: [u8], size: Size = 100, ending: Ending = :end_of_file) -> Header? {
  find(Sample { bytes, size, ending }, commas, bytes_of(["id", "price"]))
}

test "the header is the first row that has every name" {
  expect header_of("id,x\n\nPrice ,x,\"ID\"\nid,price\n")
    == Header { offset: 6, width: 3, positions: [2, 0], has_quoted_field: true }
  expect header_of("\u{FEFF}id,price")
    == Header { offset: 0, width: 2, positions: [0, 1], has_quoted_field: false }
}

test "a row with a stray, or with a name twice, is passed over" {
  expect header_of(each("id,price,\"abcd\n", "id,price,Price\n") + "id,price,x,x\n")?.offset == 15
}

test "a line inside a quoted field isn't a header" {
  expect header_of("\"x\nid,price\ny\"\n") is none
}

test "a name is compared with a field's value, and not with its escapes" {
  sample = Sample { bytes: `x,"5"" nail"`.bytes, size: 100, ending: :end_of_file }
  expect find(sample, commas, bytes_of([`5" nail`]))?.positions == [1]
}

test "the header has to begin in the sample" {
  expect header_of("abc\nid,price\n", size: 5)?.offset == 4
  expect header_of("abc\nid,price\n", size: 4) is none
}

test "a row is waited for, and isn't the header if it's cut short" {
  opening = each("id,price", "id,price,", "id,price,\"x\n")
  expect header_of(opening, ending: :open) fails Unsettled {}
  expect header_of(opening, ending: :cut_off) is none
  expect header_of("id,price" + each("\n", "\r"), ending: :cut_off) is not none
}

fn missing_from(bytes: [u8], size: Size = 100, ending: Ending = :end_of_file) -> List<Text> {
  options = Options { max_field_size: 100, names: bytes_of([" Price", "id", "a,b"]) }
  missing(Sample { bytes, size, ending }, options).map(name => name.utf8_lossy())
}

test "the missing names come as they were given, and in their order" {
  expect missing_from("") == [" Price", "id", "a,b"]
  expect missing_from("x;ID \n") == [" Price", "a,b"]
}

test "a name isn't missing if any row has it under any syntax" {
  expect missing_from("x\t'price'\n\"y;id\na,b\n") == []
  expect missing_from("\"x\nid,price\ny\"\n") == ["a,b"]
}

test "a name is missing if it's past the sample, or may go on past the cut" {
  expect missing_from("x,id\nprice\n", size: 5) == [" Price", "a,b"]
  expect missing_from("id,price", ending: :cut_off) == [" Price", "a,b"]
  expect missing_from("id,price", ending: :open) fails Unsettled {}
}
