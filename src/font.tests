import ./helpers { picture, window_of }

fn written(text: Str, anchor: Cell, size: LetterSize, width: Int, height: Int) -> List<Text> {
  window = window_of(width, height)
  picture(geometry.clip(outline(text, anchor, size), window), window)
}

test "a label sits on its baseline" {
  expect written("y= 1", Cell { x: 0, y: 2 }, 1, 23, 9) == [
    "....................#..",
    "...................##..",
    "#...#.#####.........#..",
    "#...#...............#..",
    "#...#.#####.........#..",
    "#...#...............#..",
    ".####..............###.",
    "....#..................",
    ".###...................",
  ]
}

test "a larger label is still drawn with a thin pen, and can be cut off mid-letter" {
  expect written("LL", Cell { x: -2, y: 0 }, 2, 13, 3)
    == ["..........#..", "..........#..", "#######...###"]
}

const letters = "°±²×÷πθ−√≠≤≥".char_list() + List.filled_by(94, i => Char(u8(33 + i)))

test "each letter stays in its own box, and looks like no other" {
  box = window_of(5, 9)
  var seen = Map<List<Text>, Char>()
  for letter in letters {
    segments = outline("{letter}", Cell { x: 0, y: 2 }, 1)
    expect segments.all(segment => box.has(segment.from) and box.has(segment.to))
    looks = picture(geometry.clip(segments, box), box)
    expect seen.get_or_insert(looks, letter) == if letter == '-' { '−' } else { letter }
  }
}

expect outline(each("a\tb", "é"), Cell { x: 0, y: 0 }, 1) fails :unknown_letter
expect outline("A", Cell { x: geometry.reach, y: 0 }, 1) fails :too_far
