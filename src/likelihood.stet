// What radiocarbon alone says about a sample's date: a weighted sum of bell curves.
import math { tau }
import ./calendar { Interval, Year }
import ./logarithms

// Radiocarbon reaches back some 55,000 years.
pub type Center = Int where -59_999 <= it <= 5000
pub type Deviation = Int where 1 <= it <= 10_000
pub type Weight = F64 where 1.0e-100 <= it <= 1.0e100

pub data Bell { center: Center, deviation: Deviation, weight: Weight = 1.0 }

pub data Likelihood { bells: List<Bell> } where bells.size > 0

fn Likelihood.total_weight(self) -> F64 { @bells.sum(bell => F64(bell.weight)) }

// Each bell's share of the probability.
pub fn Likelihood.shares(self) -> List<F64> {
  total = @total_weight()
  @bells.map(bell => bell.weight / total)
}

fn Likelihood.weighted_mean(self, value: fn(Bell) -> F64) -> F64 {
  @bells.sum(bell => bell.weight * value(bell)) / @total_weight()
}

fn log_normal_density(distance: Int, variance: Int) -> F64 {
  -0.5 * (F64(distance).powi(2) / F64(variance) + (tau * F64(variance)).ln())
}

// The density itself would underflow at 38 standard deviations.
pub fn Likelihood.log_density(self, year: Year) -> F64 {
  var total = logarithms.of_nothing
  for bell in @bells {
    height = log_normal_density(year - bell.center, bell.deviation.pow(2))
    total = logarithms.of_sum(total, bell.weight.ln() + height)
  }

  total - @total_weight().ln()
}

// The mean density over dates that are drawn from these curves, with nothing to narrow them.
pub fn Likelihood.typical_density(self) -> F64 {
  @weighted_mean(a => @weighted_mean(b => {
    log_normal_density(a.center - b.center, a.deviation.pow(2) + b.deviation.pow(2)).exp()
  }))
}

// The chance that the date, rounded to a whole year, is `year` or earlier.
pub fn Likelihood.chance_by(self, year: Int) -> F64 {
  @weighted_mean(bell => {
    0.5 * ((F64(bell.center - year) - 0.5) / (F64(bell.deviation) * F64(2).sqrt())).erfc()
  })
}

// The first and last years that are within three standard deviations of any bell's center.
pub fn Likelihood.extent(self) -> (Year, Year) {
  var first: Year = calendar.last_year, last: Year = calendar.first_year
  for bell in @bells {
    first = min(first, i32(bell.center - 3 * bell.deviation))
    last = max(last, i32(bell.center + 3 * bell.deviation))
  }

  (first, last)
}

fn Likelihood.quantile(self, share: F64) -> Int {
  var low = calendar.first_year, high = calendar.last_year
  while low < high {
    middle = (low + high).floor_div(2)
    if @chance_by(middle) < share { low = middle + 1 } else { high = middle }
  }

  low
}

pub fn Likelihood.range(self) -> Interval {
  Interval { low: @quantile(calendar.tail_share), high: @quantile(1.0 - calendar.tail_share) }
}
