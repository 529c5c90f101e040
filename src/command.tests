import ./helpers { exact, point }

test "blank lines and comments are skipped" {
  expect parse(each("", "  ", "# y = x", "  #open 1 1")) is none
}

test "a sheet is from 1 to 500 cells on a side" {
  expect parse(" open  1 500 ") == Command.open(1, 500)
  expect parse(
    each("open 0 5", "open 5 501", "open 5", "open 5 5 5", "open 2.5 5")
  ) fails :bad_arguments
}

test "a window has four whole numbers, in order" {
  expect parse("window 1 2 3 4") == Command.window(Window { left: 1, bottom: 2, right: 3, top: 4 })
  expect parse(
    "window {each("3 2 1 4", "1 4 3 2", "1 2 3", "1 2 3 4 x", "1 2 3 4.5")}"
  ) fails :bad_arguments
}

expect parse(each("scale 0 0 0 1", "scale 0 0 1")) fails :bad_arguments

test "an arc has a radius that isn't negative, and angles of at most a full turn" {
  expect parse("arc 1 2 3 -360 45.5")
    == Command.draw(:arc(point(1.0, 2.0), exact("3"), -360.0, 45.5))
  expect parse("arc 0 0 {each("-1 0 90", "1 361 90", "1 0 -361", "1 0")}") fails :bad_arguments
}

test "a radius that's too small to count is 0, whatever its sign" {
  expect parse("arc 0 0 {each("-0", "1e-999", "-1e-999")} 0 90") == parse("arc 0 0 0 0 90")
}

test "a label's text is the rest of the line" {
  expect parse(" label  1\t2 3  y =  x² # 1 ")
    == Command.draw(:label(point(1.0, 2.0), 3, "y =  x² # 1"))
  expect parse("label 0 0 {each("1", "0 a", "51 a", "a")}") fails :bad_arguments
}

test "a graph has a formula, and may have a range whose ends are in order" {
  expect parse("graph y = x") == Command.draw(:graph(:x, none))
  expect parse(" graph\tx  from -1.5 to 2e1 ")
    == Command.draw(:graph(:x, Span { from: exact("-1.5"), to: exact("2e1") }))

  range =
    each("", "3", "3 to", "3 to 1", "1 to 1.0", "1 2", "1 till 2", "1 to 2 3", "0 to pi", "−1 to 1")
  expect parse("graph x from {range}") fails :bad_arguments
}

test "a mistake in a formula is counted from the start of its line" {
  (line, at) = each(
    ("  graph  x2", 11),
    ("graph π+  from 1 to 2", 9),
    ("graph x2 from 2 to 1", 8),
    ("graph x to 2", 9),
    ("graph xfrom 1 to 2", 8),
    ("graph ", 6),
  )
  _ = parse(line) catch formula.Mistake(mistake) {
    expect mistake.at == at
    return
  }

  panic("that isn't a formula")
}

test "no line makes the parser panic" (words: List<Text>, space: Char) {
  verb = each(
    "open",
    "window",
    "scale",
    "pen",
    "style",
    "line",
    "arc",
    "label",
    "label 1 2 3",
    "status",
    "graph",
    "graph x from",
  )
  _ = parse("{space}{verb} {words.join("{space}")}") catch _ { none }
}

test "a line has four finite numbers" {
  expect parse("line -1 .5 2e3 +4") == Command.draw(:line(point(-1.0, 0.5), point(2000.0, 4.0)))
  expect parse("line 0 0 1 {each("", "1 1", "nan", "inf", "1e999", "x")}") fails :bad_arguments
}

expect parse(each("fetch a b", "status a b", "finish now", "pen", "pen plaid")) fails :bad_arguments
expect parse("erase") fails :unknown_command
