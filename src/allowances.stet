// Every allowance that the program makes for rounding. Each is a share of the number in question,
// unless it says otherwise. They build on one another, and allowances.tests fails if a change
// leaves one too small for those that it has to cover.

// The most that one operation on an F64 moves its result.
pub const one_rounding = 1.2e-16

// A part's hazard, the number of failures that it expects, is rounded this many times on its way
// from the file. Its probability takes three more.
pub const roundings_in_hazard = 5.0
pub const roundings_in_probability = 8.0

// The most that rounding moves a part's probability, or one step of a comparison. It has to cover
// `roundings_in_probability`.
pub const one_step = 1e-15

// How closely a plain chance has to match the probability that it restates. The claim
// `FailureModel.is_honored_by` has its own copy, which has to change with it, and so does
// README.md.
pub const twelve_digits = 1e-12

// `Wide.rounded` keeps this many bits, so it moves a number by at most 5.8e-11.
pub const kept_bits = 34

// What README.md and NOTES.md mean by "about ten digits". It decides three things:
// - A gain and a loss cancel out if they differ by no more than this share of their sum. So it has
//   to be more than `one_step` for each of the most parts allowed.
// - An upgrade's span reaches this far to each side of its score, for ties in the ranking.
// - A gain's share of the risk has to be this far beyond 0.1% or 99.9% to be shown as a bound.
// The last two look at rounded changes, so it has to be more than `kept_bits` can move one.
pub const ten_digits = 1e-10

// Two probabilities this far apart can't cancel out, so they need no full comparison. A gain and a
// loss add up to at most twice the higher one, so this leaves ample room for rounding.
pub const clear_gap = 10.0 * ten_digits

// A printed number counts as halfway between two last digits if it's within this share of one such
// digit. Four digits go up to 10,000, so it has to be more than `kept_bits` can move that.
pub const near_halfway = 1e-6
