test "a cell of several lines is a ditto mark if it begins with the separator or a line break" {
  cell = each(",a\nb", "\n", "\r\na", ",a\rb", "  ,\n", "\t\u{a0}\n", ",\"\"\n")
  expect first_mark("\"a\",\"{cell}{each("\",b\n", "")}", ',') == 4
}

test "no other cell is" {
  cell = each("", " ", ",a", "a,\nb", ";a\nb", " é\n", "\"\"\n", "a\"\",\n")
  expect first_mark("a,\"{cell}\",\n\"b\"\n", ',') is none
}

test "a tab that separates cells isn't passed over as a space" {
  expect first_mark("\"\ta\nb\"", '\t') == 0
  expect first_mark("\"\ta\nb\"", ',') is none
}
