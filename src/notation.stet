// Reads the notation that README.md describes. It checks each statement alone, and leaves how they
// fit together to mistakes.stet.
import scan { Scanner }
import ./cost { Cost }
import ./failure_model { Chance, Demands, FailureModel }
import ./wide { Wide }

// `offset` is the position in the text, in bytes.
pub data Mistake { offset: Size, message: Text }

pub data Name { text: Text, offset: Size }
pub type Body = part(FailureModel) | gate(needed: Size, inputs: List<Name>)
pub data Definition { name: Name, body: Body }
pub data Proposal { title: Name, cost: Cost?, definitions: List<Definition> }
pub data Document { top: Name, definitions: List<Definition>, proposals: List<Proposal> }

pub fn Definition.inputs(self) -> [Name] {
  match @body {
    :part(_) => []
    :gate(_, inputs) => inputs
  }
}

pub spec fn define_names_once(proposals: [Proposal]) -> Bool {
  every proposal in proposals { proposal.definitions.all_distinct(it => it.name.text) }
}

pub spec fn have_costs(proposals: [Proposal]) -> Bool {
  every proposal in proposals { proposal.cost is not none }
}

table Unit | symbol: Str | hours: F64 {
  hour     | "h"         | 1.0
  day      | "d"         | 24.0
  week     | "w"         | 168.0
  month    | "mo"        | 730.0
  year     | "y"         | 8760.0
}

const name_bytes = ascii_set_where(c => c is 'a'..='z' | 'A'..='Z' | '0'..='9' | '_' | '-' | '.')
const number_bytes = ascii_set("0123456789.eE+-")
const title_ends = ascii_set("\"\n")

pub fn parse(text: Str) -> Document {
  var input = scan.new(text, scan.Comments { line: "#" })
  var top: Name? = none, definitions = List<Definition>(), proposals = List<Proposal>()
  while input.skip_to_token() is not none {
    offset = input.offset()
    if input.eat_keyword("top", name_bytes) {
      if top is not none {
        fail Mistake { offset, message: "there can be only one top event" }
      }

      top = parse_name(edit input)
    } else if input.eat_keyword("upgrade", name_bytes) {
      proposals.push(parse_proposal(edit input))
    } else {
      definitions.push(parse_definition(edit input, "`top`, `gate`, `part` or `upgrade`"))
    }
  }

  name = top else fail Mistake { offset: 0, message: "no `top` names the event that stops pumping" }
  Document { top: name, definitions, proposals }
}

fn next_offset(edit input: Scanner) -> Size {
  _ = input.skip_to_token()
  input.offset()
}

fn expected(offset: Size, what: Str) -> Mistake { Mistake { offset, message: "expected {what}" } }

fn expect_symbol(edit input: Scanner, symbol: Str) {
  if not input.eat_token(symbol) { fail expected(next_offset(edit input), "`{symbol}`") }
}

fn expect_keyword(edit input: Scanner, keyword: Str) {
  if not input.eat_keyword(keyword, name_bytes) {
    fail expected(next_offset(edit input), "`{keyword}`")
  }
}

fn parse_name(edit input: Scanner) -> Name {
  offset = next_offset(edit input)
  text = input.eat_word(name_bytes)
  if text.is_empty() { fail expected(offset, "a name") }
  Name { text, offset }
}

fn parse_proposal(edit input: Scanner) -> Proposal {
  offset = next_offset(edit input)
  if not input.eat("\"") { fail expected(offset, "a title in double quotes") }
  title = Name { text: input.eat_until_one_of(title_ends).trim(), offset }
  if title.text.is_empty() or not input.eat("\"") {
    fail expected(offset, "a title in double quotes")
  }

  price = parse_cost(edit input)
  expect_symbol(edit input, "\{")
  var definitions: List<Definition> = [parse_definition(edit input, "`gate` or `part`")]
  while not input.eat_token("}") {
    definitions.push(parse_definition(edit input, "`gate`, `part` or `}`"))
  }

  Proposal { title, cost: price, definitions }
}

// Reads, for example, "costs 12000". Returns none if the upgrade gives no cost.
fn parse_cost(edit input: Scanner) -> Cost? {
  if not input.eat_keyword("costs", name_bytes) { return none }
  offset = next_offset(edit input)
  cost.parse(input.eat_word(name_bytes)) else fail expected(offset, "a cost in {cost.form}")
}

// `choices` is everything that could have come next, for the message if it's no definition.
fn parse_definition(edit input: Scanner, choices: Str) -> Definition {
  is_gate = input.eat_keyword("gate", name_bytes)
  if not is_gate and not input.eat_keyword("part", name_bytes) {
    fail expected(next_offset(edit input), choices)
  }

  name = parse_name(edit input)
  expect_symbol(edit input, "=")
  Definition {
    name,
    body: if is_gate { parse_gate(edit input) } else { :part(parse_model(edit input)) },
  }
}

fn parse_gate(edit input: Scanner) -> Body {
  // Otherwise one fault would count twice toward the gate.
  claim if succeeds {
    result is :gate(_, inputs) and inputs.all_distinct(name => name.text)
  }

  offset = next_offset(edit input)
  quantity = input.eat_word(name_bytes)
  if quantity != "any" and quantity != "all" and quantity.to_int() is none {
    fail expected(offset, "`any`, `all` or a number")
  }

  expect_keyword(edit input, "of")
  var inputs = List<Name>(), seen = Set<Text>()
  while inputs.is_empty() or input.eat_token(",") {
    invariant inputs.all_distinct(it => it.text) and every it in inputs { seen.has(it.text) }

    name = parse_name(edit input)
    if not seen.add(name.text) {
      fail Mistake { offset: name.offset, message: "this gate lists {name.text} twice" }
    }

    inputs.push(name)
  }

  needed = quantity.to_int() else (if quantity == "any" { 1 } else { inputs.size })
  if not 1 <= needed <= inputs.size { fail expected(offset, "a number from 1 to {inputs.size}") }
  :gate(needed, inputs)
}

fn parse_model(edit input: Scanner) -> FailureModel {
  // Changing units never turns a rare failure into an impossible one.
  claim if succeeds and every parse_number(_) returned number { number != 0.0 } {
    result.can_fail()
  }

  if input.eat_keyword("rate", name_bytes) { return parse_tested(edit input) }
  if input.eat_keyword("chance", name_bytes) { return parse_demanded(edit input) }
  fail expected(next_offset(edit input), "`rate` or `chance`")
}

// Reads, for example, "2e-5/h, tested every 30d".
fn parse_tested(edit input: Scanner) -> FailureModel {
  failures = wide.of(parse_number(edit input))
  expect_symbol(edit input, "/")
  rate = failures.over(parse_unit(edit input))
  expect_symbol(edit input, ",")
  expect_keyword(edit input, "tested")
  expect_keyword(edit input, "every")
  offset = next_offset(edit input)
  length = wide.of(parse_number(edit input))
  if length.is_zero() { fail expected(offset, "an interval above 0") }
  :tested(rate, length.times(parse_unit(edit input)))
}

// Reads, for example, "1e-5" or "1e-5, 300 demands".
fn parse_demanded(edit input: Scanner) -> FailureModel {
  offset = next_offset(edit input)
  chance = Chance.of(parse_number(edit input)) else fail expected(offset, "a chance from 0 to 1")
  if not input.eat_token(",") { return :demanded(chance, 1) }

  count = Name { offset: next_offset(edit input), text: input.eat_word(number_bytes) }
  if count.text.to_int() is some(number) and Demands.of(number) is some(demands) {
    if not input.eat_keyword("demand", name_bytes) { expect_keyword(edit input, "demands") }
    return :demanded(chance, demands)
  }

  fail expected(count.offset, "a whole number of demands, from 1 up")
}

// Returns the unit's length in hours.
fn parse_unit(edit input: Scanner) -> Wide {
  offset = next_offset(edit input)
  symbol = input.eat_word(name_bytes)
  unit = Unit.all.first_where(unit => unit.symbol == symbol)
    else fail expected(offset, "a unit of time: h, d, w, mo or y")
  wide.of(unit.hours)
}

fn parse_number(edit input: Scanner) -> F64 {
  offset = next_offset(edit input)
  number_of(input.eat_word(number_bytes), offset)
}

fn number_of(text: Str, offset: Size) -> F64 {
  // A number is only read as 0 if any digits from 1 to 9 are in its exponent.
  claim if succeeds and result == 0.0 {
    every at, byte in text.bytes {
      if byte is '1'..='9' {
        any before in text.bytes[..at] { before is 'e' | 'E' }
      }
    }
  }

  value = text.to_float() else fail expected(offset, "a number, up to 1e308")
  if text.starts_with("-") { fail expected(offset, "a number that isn't negative") }

  // An F64 holds such a number roughly or as 0, which would make a rare failure impossible.
  if value < F64.smallest_normal() and not is_written_as_zero(text) {
    fail Mistake { offset, message: "{text} is too small to read accurately: use 1e-307 or more" }
  }

  value
}

fn is_written_as_zero(number: Str) -> Bool {
  not number.lower_ascii().cut('e').0.bytes.any(digit => digit is '1'..='9')
}
