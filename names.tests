import ./helpers { bytes_of }

expect matches(each("price", "PRICE", "  Price "), each("price", " pRice"))
expect not matches(each("prices", "pri ce", "price\t", `"price"`, ""), "price")
expect not matches("É", "é")

test "names are refused if one is blank, or two match" {
  expect Names.of(bytes_of(["id", each("", "  ", "id", " ID")])) is none
  expect Names.of(bytes_of(["id", "price", "Id "])) is none
  expect Names.of(bytes_of(["id", each("i d", "ids", "\t")])) is not none
  expect Names.of([]) is not none
}

test "texts have the same key just if they match" {
  (a, b) = (each("", " ", "a", " A", "a b", "a\t", "É"), each("", "a ", "A B", "a  b", "é"))
  expect (key_of(a) == key_of(b)) == matches(a, b)
}
