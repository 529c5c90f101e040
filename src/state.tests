test "one address can hold only half of the sheets, until its old ones are discarded" {
  var state = State { speed: 1 }
  now = Clock.monotonic()
  for i in 0..1000 { state.open("a{i}", 1, 1, 1, now) }
  expect state.open("one more", 1, 1, 1, now) fails :too_many_sheets

  for i in 0..1000 { state.open("b{i}", 1, 1, 2, now) }
  expect state.open("one more", 1, 1, 3, now) fails :too_many_sheets

  state.end("a0", now)
  state.discard_old_sheets(now + 1h)
  expect state.sheets.size() == 1999
  state.open("one more", 1, 1, 1, now + 1h)
}

test "an ended sheet takes no more strokes" {
  var state = State { speed: 1 }
  now = Clock.monotonic()
  stroke = Stroke.new(:red, Set())
  state.open("a", 1, 1, 1, now)
  expect state.draw("a", stroke, now) is :done

  state.end("a", now)
  expect state.draw("a", stroke, now) fails :no_sheet
  expect state.status("a", now).progress.accepted == 1
}

// The strokes take 1 s for the pen, and then 14 ms each.
test "a client is told to wait for just as long as it has to, at any speed" {
  speed = each(1, 7, 1000)
  var state = State { speed }
  now = Clock.monotonic()
  dot = Stroke.new(:red, Set.of([Cell { x: 0, y: 0 }]))
  state.open("a", 1, 1, 1, now)
  for _ in 0..17 { expect state.draw("a", dot, now) is :done }

  has_room = 1014ms / speed + 1us
  expect state.draw("a", dot, now) == :wait(has_room)
  expect state.draw("a", dot, now + has_room) is :done

  state.end("a", now + has_room)
  is_dry = now + (1s + 14ms * 18 + 3s) / speed
  :wait(rest) = state.check_finished("a", is_dry - 1ms) else panic("the ink is still wet")
  expect 1ms <= rest <= 1ms + 1us
  expect state.check_finished("a", is_dry - 1ms + rest) is :done
}

test "a new sheet needs room for the open ones to fill, and its address has to leave room for others" {
  var state = State { speed: 1 }
  now = Clock.monotonic()
  expect state.room_to_open(1) == 13 << 20

  state.open("a", 500, 500, 1, now)
  expect state.room_to_open(2) == 26 << 20

  // What a stroke takes comes out of the room that was set aside, and the paper doesn't.
  row = Set.of(List.filled_by(500, x => Cell { x, y: 0 }))
  expect state.draw("a", Stroke.new(:red, row), now) is :done
  stroke_size = 20_100
  paper_size = 516_000
  expect state.room_to_open(2) == (26 << 20) - stroke_size
  expect state.room_to_open(1) == state.room_to_open(2) + (13 << 20) + ((13 << 20) + paper_size) / 2

  state.end("a", now)
  expect state.room_to_open(2) == 13 << 20
  expect state.room_to_open(1) == (26 << 20) + (stroke_size + paper_size) / 2
}
