// Whether chains agree about a number, by Gelman and Rubin's split R-hat.
//
// R-hat is how widely all the chains' values spread, divided by how widely they do within one
// chain. Each half of a chain counts separately, so chains that are all still drifting don't pass
// as agreeing.

// The largest R-hat at which the chains count as agreeing.
const max_r_hat = 1.05

// One half of each of some chains, whose seeds count up. `sum_of_squares` is for all of them
// together.
pub data Halves { first_seed: u64, length: Int, sums: [Int], sum_of_squares: i128 }

// The seeds are those of the chains that ran lowest and highest.
pub data Disagreement { r_hat: F64, lowest_seed: u64, highest_seed: u64 }

// Totals over halves of one length. They're exact, so the order of merging makes no difference.
pub type Convergence {
  halves: Int,
  count: Int,
  sum: i128,
  sum_of_squares: i128,
  sum_of_squared_sums: i128,
  lowest: (Int, u64),  // A half's sum, and its seed.
  highest: (Int, u64),
}

pub fn Convergence.new() -> Convergence {
  Convergence {
    halves: 0,
    count: 0,
    sum: 0,
    sum_of_squares: 0,
    sum_of_squared_sums: 0,
    lowest: (Int.max_value(), 0),
    highest: (Int.min_value(), 0),
  }
}

pub fn Convergence.add(edit self, halves: Halves) {
  @sum_of_squares += halves.sum_of_squares
  for at, sum in halves.sums {
    half = (sum, halves.first_seed + u64(at))
    @merge(Convergence {
      halves: 1,
      count: halves.length,
      sum,
      sum_of_squares: 0,
      sum_of_squared_sums: i128(sum) * sum,
      lowest: half,
      highest: half,
    })
  }
}

pub fn Convergence.merge(edit self, other: Convergence) {
  @halves += other.halves
  @count += other.count
  @sum += other.sum
  @sum_of_squares += other.sum_of_squares
  @sum_of_squared_sums += other.sum_of_squared_sums
  if other.lowest < @lowest { @lowest = other.lowest }
  if other.highest > @highest { @highest = other.highest }
}

// It's infinite if no half ever moved, unless they all sit on the same value.
fn Convergence.r_hat(self) -> F64 {
  require @halves >= 2 and @count >= 2 * @halves

  length = @count / @halves
  within = F64(length * @sum_of_squares - @sum_of_squared_sums) / (F64(@count) * F64(length - 1))
  between = F64(@halves * @sum_of_squared_sums - @sum * @sum) / (F64(@count) * F64(@count - length))
  if within == 0.0 and between == 0.0 { return 1.0 }
  (F64(length - 1) / F64(length) + between / within).sqrt()
}

pub fn Convergence.disagreement(self) -> Disagreement? {
  claim (result is none) == (@r_hat() <= 1.05)

  r_hat = @r_hat()
  if r_hat <= max_r_hat { return none }
  Disagreement { r_hat, lowest_seed: @lowest.1, highest_seed: @highest.1 }
}
