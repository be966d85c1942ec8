fn body_of(definition: Str) -> Body { parse("top x {definition}").definitions[0].body }

fn gate_of(definition: Str) -> Text {
  :gate(needed, inputs) = body_of(definition) else return "not a gate"
  "{needed}: {inputs.map(input => input.text).join(" ")}"
}

// Returns the rest of the text from where the mistake is, and its message.
fn rest_and_mistake(text: Str) -> Text {
  _ = parse(text) catch e { return "{text[e.offset..]}: {e.message}" }
  "no mistake"
}

test "gates" {
  expect gate_of("gate x = any of a, b, c") == "1: a b c"
  expect gate_of("gate x=all of a,b,c") == "3: a b c"
  expect gate_of("gate x = 2 of P-101.a,  # the duty pump\r\n  b, part") == "2: P-101.a b part"
}

test "parts" {
  expect body_of("part x = chance 1e-3") == :part(:demanded(0.001, 1))
  expect body_of("part x = chance 0.0E-999, 1 demand") == :part(:demanded(0.0, 1))
  expect body_of("part x = chance 0.25, 300 demands") == :part(:demanded(0.25, 300))
  expect body_of("part x = rate 12 / d, tested every 2 w")
    == :part(:tested(wide.of(0.5), wide.of(336.0)))
}

test "each unit of time" {
  (interval, hours) =
    each(("3h", 3.0), ("2d", 48.0), ("1w", 168.0), ("6mo", 4380.0), ("1y", 8760.0))
  expect body_of("part x = rate 2e-5/h, tested every {interval}")
    == :part(:tested(wide.of(2e-5), wide.of(hours)))
}

test "an upgrade keeps its definitions apart" {
  document =
    parse(`upgrade "No. #2" { gate a = all of b part b = chance 1 } part a = chance 0 top a`)
  expect document.top.text == "a" and document.definitions.size == 1
  expect document.proposals.map(it => (it.title.text, it.definitions.size)) == [("No. #2", 2)]
}

test "an upgrade may give a cost" {
  (words, amount) = each(
    ("", none),
    ("costs 0", 0),
    ("costs  # in euros\n 0012000 ", 12_000),
    ("costs 1000000000000", 1_000_000_000_000),
  )

  expect parse("top a upgrade \"x\" {words}\{ part a = chance 0 }").proposals[0].cost == amount
}

test "a cost is plain digits, up to a trillion" {
  text = each("", "-1", "+1", "1.0", "1e3", "1_000", "12k", "$5", "1000000000001", "9".repeat(30))
  expect rest_and_mistake("upgrade \"x\" costs {text}\{")
    == "{text}\{: expected a cost in plain digits, from 0 to 1000000000000"
  expect rest_and_mistake(`upgrade "x" costs 12,000 {`) == ",000 \{: expected `\{`"
}

test "mistakes in statements" {
  expect rest_and_mistake("") == ": no `top` names the event that stops pumping"
  expect rest_and_mistake("top a top b") == "top b: there can be only one top event"
  expect rest_and_mistake("top a b") == "b: expected `top`, `gate`, `part` or `upgrade`"
  expect rest_and_mistake("top é") == "é: expected a name"
  expect rest_and_mistake("gate a any") == "any: expected `=`"
  expect rest_and_mistake("upgrade a") == "a: expected a title in double quotes"
  expect rest_and_mistake("upgrade \"a\nb\"") == "\"a\nb\": expected a title in double quotes"
  expect rest_and_mistake(`upgrade "a" {}`) == "}: expected `gate` or `part`"
  expect rest_and_mistake(`upgrade "a" { part a = chance 0`) == ": expected `gate`, `part` or `}`"
}

test "mistakes in gates" {
  expect rest_and_mistake("gate x = two of a") == "two of a: expected `any`, `all` or a number"
  expect rest_and_mistake("gate x = 0 of a, b") == "0 of a, b: expected a number from 1 to 2"
  expect rest_and_mistake("gate x = 3 of a, b") == "3 of a, b: expected a number from 1 to 2"
  expect rest_and_mistake("gate x = 2 of a, b, a") == "a: this gate lists a twice"
  expect rest_and_mistake("gate x = any of a,") == ": expected a name"
}

test "mistakes in parts" {
  expect rest_and_mistake("part x = 0.1") == "0.1: expected `rate` or `chance`"
  expect rest_and_mistake("part x = chance 1.1") == "1.1: expected a chance from 0 to 1"
  expect rest_and_mistake("part x = chance -0.1") == "-0.1: expected a number that isn't negative"
  expect rest_and_mistake("part x = chance nan") == "nan: expected a number, up to 1e308"
  expect rest_and_mistake("part x = rate 1e999") == "1e999: expected a number, up to 1e308"
  expect rest_and_mistake("part x = chance 1, 0")
    == "0: expected a whole number of demands, from 1 up"
  expect rest_and_mistake("part x = rate 1/s") == "s: expected a unit of time: h, d, w, mo or y"
  expect rest_and_mistake("part x = rate 1/h, tested every 0h")
    == "0h: expected an interval above 0"
}

test "a number that would be read as 0 is refused" {
  number = each("1e-400", "1E-310", "0.{"0".repeat(400)}1")
  expect rest_and_mistake("part x = chance {number}")
    == "{number}: {number} is too small to read accurately: use 1e-307 or more"
}
