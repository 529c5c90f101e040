// Parses one line of the protocol.
import ./arc { Angle }
import ./curve { Span }
import ./dash { Style }
import ./font { LetterSize }
import ./formula
import ./geometry { Coordinate, Window }
import ./number { Number }
import ./paper { Color, SideLength }
import ./refusal { Refusal }
import ./view { Point, Scale, Shape }

// Where an id is left out, the command is about the connection's own sheet.
pub type Command =
  | open(width: SideLength, height: SideLength)
  | window(Window)
  | scale(Scale)
  | pen(Color)
  | style(Style)
  | draw(Shape)
  | finish
  | status(id: Text?)
  | fetch(id: Text?)

// Returns none for a blank line or a comment.
pub fn parse(line: Str) -> Command? {
  words = line.words().list()
  verb = try words.first()
  if verb.starts_with("#") { return none }

  arguments = words[1..]
  command: Command? = match verb {
    "open" => parse_open(arguments)
    "window" => parse_window(arguments)
    "scale" => parse_scale(arguments)
    "pen" => parse_pen(arguments)
    "style" => parse_style(arguments)
    "line" => parse_line(arguments)
    "arc" => parse_arc(arguments)
    "label" => parse_label(line, arguments)
    "graph" => parse_graph(line, arguments)
    "finish" => if arguments.is_empty() { :finish } else { none }
    "status" => if arguments.size <= 1 { :status(arguments.first()) } else { none }
    "fetch" => if arguments.size <= 1 { :fetch(arguments.first()) } else { none }
    else => fail Refusal.unknown_command
  }

  if command is none { fail Refusal.bad_arguments }
  command
}

fn parse_open(arguments: [Str]) -> Command? {
  [width, height] = arguments else return none
  :open(try SideLength.of(try width.to_int()), try SideLength.of(try height.to_int()))
}

fn parse_window(arguments: [Str]) -> Command? {
  var edges = List<Coordinate>()
  for word in arguments { edges.push(try Coordinate.of(try word.to_int())) }

  [left, bottom, right, top] = edges else return none
  if left > right or bottom > top { return none }
  :window(Window { left, bottom, right, top })
}

fn parse_scale(arguments: [Str]) -> Command? {
  [x0, y0, x1, y1] = arguments else return none
  :scale(try Scale.between(try parse_point(x0, y0), try parse_point(x1, y1)))
}

fn parse_pen(arguments: [Str]) -> Command? {
  [name] = arguments else return none
  :pen(try Color.from_name(name))
}

fn parse_style(arguments: [Str]) -> Command? {
  [name] = arguments else return none
  :style(try Style.from_name(name))
}

fn parse_line(arguments: [Str]) -> Command? {
  [x0, y0, x1, y1] = arguments else return none
  :draw(:line(try parse_point(x0, y0), try parse_point(x1, y1)))
}

fn parse_arc(arguments: [Str]) -> Command? {
  [x, y, radius_word, start, sweep] = arguments else return none
  radius = try Number.read(radius_word)
  if radius.is_negative() { return none }
  :draw(:arc(try parse_point(x, y), radius, try parse_angle(start), try parse_angle(sweep)))
}

fn parse_angle(word: Str) -> Angle? { Angle.of(try word.to_float()) }

// The text is the rest of the line, with the spaces inside it kept.
fn parse_label(line: Str, arguments: [Str]) -> Command? {
  [x, y, size, _, ..] = arguments else return none
  var text = line.trim()
  for word in ["label", x, y, size] { text = text[word.size..].trim_start() }

  :draw(:label(try parse_point(x, y), try LetterSize.of(try size.to_int()), text))
}

// The formula is all that's between the verb and the word `from`, or the end of the line.
fn parse_graph(line: Str, arguments: [Str]) -> Command? {
  formula_words = arguments.find_where(word => word == "from") else arguments.size
  text = line.trim_start()["graph".size..]
  var rest = text
  for word in arguments[..formula_words] { rest = rest.trim_start()[word.size..] }

  // Only spaces and the verb come before it, so those bytes are characters.
  parsed = formula.parse(text[..text.size - rest.size], line.size - text.size + 1)
  if formula_words == arguments.size { return :draw(:graph(parsed, none)) }

  [_, a, "to", b] = arguments[formula_words..] else return none
  span = Span { from: try Number.read(a), to: try Number.read(b) }
  if span.from.is_less(span.to) { :draw(:graph(parsed, span)) } else { none }
}

fn parse_point(x: Str, y: Str) -> Point? { Point { x: try Number.read(x), y: try Number.read(y) } }
