import ./helpers { bytes_of }

expect matches(each("price", "PRICE", "  Price "), each("price", " pRice"))
expect not matches(each("prices", "pri ce", "price\t", `"price"`, ""), "price")
expect not matches("É", "é")

test "names are refused if one is blank, or two match" {
  expect Names.of(bytes_of(["id", each("", "  ", "id", " ID")])) is none
  expect Names.of(bytes_of(["id", "price", "Id "])) is none
  expect Names.of(bytes_of(["id", each("i d", "ids", "\t")])) is not none
  expect Names.of([]) is not none
}
