// Amounts of money, which an upgrade's cost and the budget write in the same way.

pub type Cost = Int where 0 <= it <= 1_000_000_000_000

pub const form = "plain digits, from 0 to 1000000000000"

pub fn parse(text: Str) -> Cost? { Cost.of(try text.parse_digits(10)) }
