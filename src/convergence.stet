// Whether chains agree about a number, by Gelman and Rubin's split R-hat.
//
// R-hat is how widely all the chains' values spread, divided by how widely they do within one
// chain. Each half of a chain counts separately, so chains that are all still drifting don't pass
// as agreeing.
//
// That only compares the chains' means, and two chains with one mean can have very different
// ranges. So it's also worked out for the values' squared distances from the mean of them all.
import big { Integer }
import ./histogram { Histogram }

// The largest R-hat at which the chains count as agreeing.
const max_r_hat = 1.05

// One half of each of up to 32 chains, whose seeds count up. Each half has the sum of its values,
// and the sum of their squares.
pub data Halves { first_seed: u64, length: Int, sums: [Int], squares: [Int] }

pub type Aspect = mean | spread

// The seeds are those of the halves whose mean, or whose spread, was the lowest and the highest.
// Those may be the two halves of one chain.
pub data Disagreement { aspect: Aspect, r_hat: F64, lowest_seed: u64, highest_seed: u64 }

// The halves that are lowest and highest by some measure. Each has that, and its seed.
type Extremes {
  lowest: (i128, u64) = (i128.max_value(), 0),
  highest: (i128, u64) = (i128.min_value(), 0),
}

fn Extremes.merge(edit self, other: Extremes) {
  if other.lowest < @lowest { @lowest = other.lowest }
  if other.highest > @highest { @highest = other.highest }
}

fn Extremes.add(edit self, measure: i128, seed: u64) {
  @merge(Extremes { lowest: (measure, seed), highest: (measure, seed) })
}

fn Extremes.disagreement(self, aspect: Aspect, r_hat: F64) -> Disagreement? {
  claim (result is none) == (r_hat <= 1.05)

  if r_hat <= max_r_hat { return none }
  Disagreement { aspect, r_hat, lowest_seed: @lowest.1, highest_seed: @highest.1 }
}

// Totals over halves of one length. They're exact, so the order of merging makes no difference.
pub type Convergence {
  halves: Int = 0,
  count: Int = 0,
  sum: i128 = 0,
  squares: i128 = 0,
  // These add up products of each half's own `sum` and `squares`.
  sum_by_sum: i128 = 0,
  sum_by_squares: i128 = 0,
  squares_by_squares: Integer,
  means: Extremes = Extremes {},
  spreads: Extremes = Extremes {},
}

pub fn Convergence.new() -> Convergence { Convergence { squares_by_squares: Integer.from_int(0) } }

pub fn Convergence.add(edit self, halves: Halves) {
  // This fits for 32 halves, but not for millions.
  var squares_by_squares: i128 = 0
  for at in 0..halves.sums.size {
    (sum, squares) = (i128(halves.sums[at]), i128(halves.squares[at]))
    @halves += 1
    @count += halves.length
    @sum += sum
    @squares += squares
    @sum_by_sum += sum * sum
    @sum_by_squares += sum * squares
    squares_by_squares += squares * squares

    seed = halves.first_seed + u64(at)
    @means.add(sum, seed)
    @spreads.add(halves.length * squares - sum * sum, seed)
  }

  @squares_by_squares = @squares_by_squares.add(Integer.from_i128(squares_by_squares))
}

pub fn Convergence.merge(edit self, other: Convergence) {
  @halves += other.halves
  @count += other.count
  @sum += other.sum
  @squares += other.squares
  @sum_by_sum += other.sum_by_sum
  @sum_by_squares += other.sum_by_squares
  @squares_by_squares = @squares_by_squares.add(other.squares_by_squares)
  @means.merge(other.means)
  @spreads.merge(other.spreads)
}

// Takes the variance within a half, and that of the halves' means. It's infinite if no half ever
// moved, unless they all sit on the same value.
fn r_hat_of(length: Int, within: F64, between: F64) -> F64 {
  if within == 0.0 and between == 0.0 { return 1.0 }
  (F64(length - 1) / F64(length) + between / within).sqrt()
}

fn Convergence.r_hat(self) -> F64 {
  require @halves >= 2 and @count >= 2 * @halves

  length = @count / @halves
  within = F64(length * @squares - @sum_by_sum) / (F64(@count) * F64(length - 1))
  between = F64(@halves * @sum_by_sum - @sum * @sum) / (F64(@count) * F64(@count - length))
  r_hat_of(length, within, between)
}

// The variance, over the halves, of their mean squared distance from `center`.
fn Convergence.variance_of_spreads(self, center: Int) -> F64 {
  // Apart from a constant, a half's squared distances add up to its `squares + step * sum`.
  step = -2 * center
  total = Integer.from_i128(@squares + step * @sum)
  total_of_squared = @squares_by_squares
    .add(Integer.from_i128(@sum_by_squares).mul_int(2 * step))
    .add(Integer.from_i128(@sum_by_sum).mul_int(step * step))
  scatter = total_of_squared.mul_int(@halves).sub(total.mul(total))
  (scatter.to_float() else panic("it has under 200 bits")) / F64(@count).powi(2)
}

// R-hat for the squared distances from the mean, rounded down. `values` has all of the halves'.
fn Convergence.spread_r_hat(self, values: Histogram) -> F64 {
  require @halves >= 2 and @count >= 2 * @halves

  (length, center) = (@count / @halves, Int(@sum.floor_div(@count)))
  spread = values.mean_of(value => F64(value - center).powi(2))
  overall = values.mean_of(value => (F64(value - center).powi(2) - spread).powi(2))
  among_halves = @variance_of_spreads(center)

  // Rounding can take the difference just under 0.
  within = max(overall - among_halves, 0.0) * F64(length) / F64(length - 1)
  r_hat_of(length, within, among_halves * F64(@halves) / F64(@halves - 1))
}

// `values` has those of all the halves.
pub fn Convergence.disagreement(self, values: Histogram) -> Disagreement? {
  claim (result is none) == (@r_hat() <= 1.05 and @spread_r_hat(values) <= 1.05)

  @means.disagreement(:mean, @r_hat()) else @spreads.disagreement(:spread, @spread_r_hat(values))
}
