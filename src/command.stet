// Parses one line of the protocol.
import ./paper { Side }
import ./refusal { Refusal }

// Where an id is left out, the command is about the connection's own sheet.
pub type Command = open(width: Side, height: Side) | fetch(id: Text?)

// Returns none for a blank line or a comment.
pub fn parse(line: Str) -> Command? {
  words = line.words().list()
  verb = try words.first()
  if verb.starts_with("#") { return none }

  arguments = words[1..]
  command: Command? = match verb {
    "open" => parse_open(arguments)
    "fetch" => if arguments.size <= 1 { :fetch(arguments.first()) } else { none }
    else => fail Refusal.unknown_command
  }

  if command is none { fail Refusal.bad_arguments }
  command
}

fn parse_open(arguments: [Str]) -> Command? {
  [width, height] = arguments else return none
  :open(try Side.of(try width.to_int()), try Side.of(try height.to_int()))
}
