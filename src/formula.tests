import ./helpers { exact }

fn read_text(text: Str) -> Formula { parse(text, 1) }

test "a formula is read as a tree" {
  expect read_text("2 - sin(x)/-pi")
    == :operation(:minus, :number(exact("2")), :operation(:over, :call(:sin, :x), :negative(:pi)))
}

test "each of these means what its parentheses say" {
  (text, meaning) = each(
    ("y = x", "x"),
    (" y=x\t", "x"),
    ("1-2-3+4", "((1-2)-3)+4"),
    ("1+2*3/4/5", "1+(((2*3)/4)/5)"),
    ("2^3^x", "2^(3^x)"),
    ("-2^x*3", "(-(2^x))*3"),
    ("2^-x^2*3", "(2^(-(x^2)))*3"),
    ("1--x*--2", "1-((-x)*(-(-2)))"),
    ("1/2x", "(1/2)*x"),
    ("2e-1", "(2*e)-1"),
    ("e^2x", "(e^2)*x"),
    ("6÷2(1+2)−5×π", "((6/2)*(1+2))-(5*pi)"),
    ("-x²x", "(-(x^2))*x"),
    ("2^x²^3", "2^(x^(2^3))"),
    ("2pixsin (x)^2(x)", "(((2*pi)*x)*((sin(x))^2))*x"),
    (".5 + 2.", "0.5+2"),
  )
  expect read_text(text) == read_text(meaning)
}

test "a mistake is at the first thing that can't come there, counted in characters" {
  (text, at, expected) = each(
    ("2x+*3", 4, Expected.value),
    ("+x", 1, :value),
    ("π×t", 3, :value),
    ("Sin(x)", 1, :value),
    ("()", 2, :value),
    ("x+.", 3, :value),
    ("²", 1, :value),
    ("y = y", 5, :value),
    ("x2", 2, :operator),
    ("2 3", 3, :operator),
    ("1.2.3", 4, :operator),
    ("1e3", 3, :operator),
    ("x²3", 3, :operator),
    ("exp(x)", 3, :operator),
    ("x) + $", 2, :operator),
    ("x = 1", 3, :operator),
    ("sin x", 5, :opening),
    ("sin²(x)", 4, :opening),
    ("log(2, x)", 6, :closing),
    ("y x", 3, :equals),
  )
  expect read_text(text) fails Mistake { at, expected }
}

test "a formula that stops too soon is wrong just past its last character" {
  text = each("", "y", "y =", "(x+1", "π ×", "2^-", "sqrt", "abs(")
  mistake = {
    _ = parse("{text}  ", 7)
    panic("that isn't a formula")
  } catch wrong {
    wrong
  }

  expect mistake.at == 7 + text.char_count()
}

// Writes the formula with all of its parentheses. Every number is written as 7.
fn spelled(formula: Formula) -> Text {
  match formula {
    :number(_) => "7"
    :x => "x"
    :pi => "pi"
    :e => "e"
    :negative(inner) => "(-{spelled(inner)})"
    :call(function, inner) => "{function.name}({spelled(inner)})"
    :operation(operator, left, right) =>
      "({spelled(left)} {["+", "-", "*", "/", "^"][Int(operator)]} {spelled(right)})"
  }
}

test "any formula can be read back" (formula: Formula) {
  expect spelled(read_text(spelled(formula))) == spelled(formula)
}

test "nothing before a mistake is wrong, though it may stop too soon" (picks: List<u8>) {
  parts = ["x", "2", ".", "π", "²", "-", "^", "÷", "(", ")", "sin", " ", "y", "=", "é"]
  text = picks.map(pick => parts[pick % parts.size]).join("")
  _ = read_text(text) catch mistake {
    before = text.char_list()[..mistake.at - 1].map(letter => "{letter}").join("")
    _ = read_text(before) catch earlier {
      expect earlier.at == before.trim_end().char_count() + 1
      return
    }

    return
  }
}
