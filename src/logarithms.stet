// Adds up numbers that are too small for an F64, by their natural logarithms.

// The logarithm of 0, which is where a sum starts.
pub const of_nothing = -F64.infinity()

// The logarithm of the sum of two numbers, given theirs. Only one may be `of_nothing`.
pub fn of_sum(a: F64, b: F64) -> F64 { max(a, b) + (1.0 + (-(a - b).abs()).exp()).ln() }

expect of_sum(of_nothing, -5000.0) == -5000.0
expect of_sum(-5000.0, F64(3).ln() - 5000.0).is_near(F64(4).ln() - 5000.0, 1.0e-9)
