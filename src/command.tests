test "blank lines and comments are skipped" {
  expect parse(each("", "  ", "# y = x", "  #open 1 1")) is none
}

test "a sheet is from 1 to 500 cells on a side" {
  expect parse(" open  1 500 ") == Command.open(1, 500)
  expect parse(
    each("open 0 5", "open 5 501", "open 5", "open 5 5 5", "open 2.5 5")
  ) fails :bad_arguments
}

expect parse("fetch a b") fails :bad_arguments
expect parse("erase") fails :unknown_command
