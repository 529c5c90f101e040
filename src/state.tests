test "one address can hold only half of the sheets, until its old ones are discarded" {
  var state = State { speed: 1 }
  now = Clock.monotonic()
  for i in 0..1000 { state.open("a{i}", 1, 1, 1, now) }
  expect state.open("one more", 1, 1, 1, now) fails :too_many_sheets

  for i in 0..1000 { state.open("b{i}", 1, 1, 2, now) }
  expect state.open("one more", 1, 1, 3, now) fails :too_many_sheets

  state.end("a0", now)
  state.discard_old_sheets(now + 1h)
  expect state.sheets.size() == 1999
  state.open("one more", 1, 1, 1, now + 1h)
}

test "an ended sheet takes no more strokes" {
  var state = State { speed: 1 }
  now = Clock.monotonic()
  stroke = Stroke.new(:red, [], paper.bounds(1, 1))
  state.open("a", 1, 1, 1, now)
  expect state.draw("a", stroke, now) is :done

  state.end("a", now)
  expect state.draw("a", stroke, now) fails :no_sheet
  expect state.status("a", now).progress.accepted == 1
}
