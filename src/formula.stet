// Reads a formula such as `y = 2x² - 4`.
import ./number { Number }

pub type Formula =
  | number(Number)
  | x
  | pi
  | e
  | negative(Formula)
  | call(Function, Formula)
  | operation(Operator, Formula, Formula)

pub type Function = sqrt | cbrt | abs | sin | cos | tan | ln | log
pub type Operator = plus | minus | times | over | power

// What could have come where a formula went wrong.
pub table Expected | advice: Str {
  equals           | "y has to be followed by ="
  value            | "a number, x, pi, e, a function or ( has to come here"
  operator         | "an operator or the end of the formula has to come here"
  opening          | "a function needs ( after its name"
  closing          | "an operator or ) has to come here"
}

// `at` counts characters from 1.
pub data Mistake { at: Int, expected: Expected }

pub fn Mistake.reply(self) -> Text {
  claim result.starts_with("error ")

  "error bad_formula at {@at} {@expected.advice}\n"
}

// `first` is the position of the text's first character in its line.
pub fn parse(text: Str, first: Int) -> Formula fails Mistake {
  var parser = Parser { tokens: tokenize(text, first) }
  if parser.eat(:y) and not parser.eat(:equals) { fail parser.mistake(:equals) }

  formula = parser.sum()
  if parser.peek() is not :end { fail parser.mistake(:operator) }
  formula
}

type Token =
  | number(Number)
  | name(Formula)
  | function(Function)
  | operator(Operator)
  | opening
  | closing
  | y
  | equals
  | unknown
  | end

// No word is the start of another, so names needn't have spaces between them.
fn vocabulary() -> List<(Str, Token)> {
  symbols: List<(Str, Token)> = [
    ("x", :name(:x)),
    ("pi", :name(:pi)),
    ("π", :name(:pi)),
    ("e", :name(:e)),
    ("+", :operator(:plus)),
    ("-", :operator(:minus)),
    ("−", :operator(:minus)),
    ("*", :operator(:times)),
    ("×", :operator(:times)),
    ("/", :operator(:over)),
    ("÷", :operator(:over)),
    ("^", :operator(:power)),
    ("²", :operator(:power)),
    ("(", :opening),
    (")", :closing),
    ("y", :y),
    ("=", :equals),
  ]
  symbols + Function.all.map(function => (function.name, Token.function(function)))
}

const digits = ascii_set("0123456789")

// Returns each token with its position. The last is :end, or else the first that's :unknown.
fn tokenize(text: Str, first: Int) -> List<(Token, Int)> {
  known = vocabulary()
  var tokens = List<(Token, Int)>(), rest = text.trim_end()
  loop {
    rest = rest.trim_start()
    at = first + text.trim_end().char_count() - rest.char_count()
    whole_end = rest.skip(0, digits)
    number_end = if rest.get(whole_end) == '.' {
      rest.skip(whole_end + 1, digits)
    } else {
      whole_end
    }

    if Number.read_plain(rest[..number_end]) is some(number) {
      tokens.push((:number(number), at))
      rest = rest[number_end..]
    } else if known.first_where(((word, _)) => rest.starts_with(word)) is some((word, token)) {
      tokens.push((token, at))
      if word == "²" { tokens.push((:number(Number.whole(2)), at)) }
      rest = rest[word.size..]
    } else {
      tokens.push((if rest.is_empty() { :end } else { :unknown }, at))
      return tokens
    }
  }
}

type Parser { tokens: List<(Token, Int)>, next: Size = 0 }

fn Parser.peek(self) -> read Token { @tokens[@next].0 }

fn Parser.eat(edit self, token: Token) -> Bool {
  if @peek() != token { return false }
  @next += 1
  true
}

fn Parser.mistake(self, expected: Expected) -> Mistake {
  Mistake { at: @tokens[@next].1, expected }
}

fn Parser.sum(edit self) -> Formula {
  // allow(may-not-terminate): Each level takes a token, and a line has only 1024 bytes.
  var formula = @product()
  while @peek() is :operator(operator) and operator is :plus | :minus {
    @next += 1
    formula = :operation(operator, formula, @product())
  }

  formula
}

fn Parser.product(edit self) -> Formula {
  var formula = @factor()
  loop {
    if @eat(:operator(:over)) {
      formula = :operation(:over, formula, @factor())
    } else if @eat(:operator(:times)) or @peek() is :name(_) | :function(_) | :opening {
      formula = :operation(:times, formula, @factor())
    } else {
      return formula
    }
  }
}

fn Parser.factor(edit self) -> Formula {
  if @eat(:operator(:minus)) { return :negative(@factor()) }

  base = @value()
  if @eat(:operator(:power)) { :operation(:power, base, @factor()) } else { base }
}

fn Parser.value(edit self) -> Formula {
  formula: Formula = match @peek() {
    :number(number) => :number(number)
    :name(name) => name
    :function(function) => {
      @next += 1
      return :call(function, @parenthesized())
    }
    :opening => return @parenthesized()
    :operator(_) | :closing | :y | :equals | :unknown | :end => fail @mistake(:value)
  }

  @next += 1
  formula
}

fn Parser.parenthesized(edit self) -> Formula {
  if not @eat(:opening) { fail @mistake(:opening) }
  formula = @sum()
  if not @eat(:closing) { fail @mistake(:closing) }
  formula
}
