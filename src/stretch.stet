// A Metropolis-Hastings move of a whole bounded phase: its start or its end or both take a step,
// and its samples keep their places between them. Like metropolis.stet, it also runs in vector
// lanes.
//
// Moving one date at a time can't do that job. With n samples in a phase of Y years, the weights
// let its end move only about Y / n years past them, and they can't follow until it has. So a phase
// that's squeezed into a few years would stay so, and stay where it is.
import ./calendar { Year, first_year, last_year }
import ./likelihood { Likelihood }
import ./metropolis { Reach }
import ./strata { Strata }

// A phase walks about as far as its samples' curves let them all move together, and hops from one
// hump of a curve to another.
pub data Reaches { walk: Reach, hop: Reach }

fn reach_of(years: F64) -> Reach { i32(years.ceil().to_int_clamped(1, metropolis.max_reach)) }

pub fn Reaches.of(curves: [Likelihood]) -> Reaches {
  widths = curves.map(each => F64(each.extent().1 - each.extent().0))
  together = 1.0 / widths.sum(width => 1.0 / (width * width)).sqrt()
  Reaches { walk: reach_of(together / 3.0), hop: reach_of(together * F64(widths.size).sqrt()) }
}

fn Reaches.at(self, stride: Stride) -> Reach {
  match stride {
    :creep => 3
    :walk => @walk
    :hop => @hop
  }
}

type Sign = i32 where -1 <= it <= 1
type Stride = creep | walk | hop

// Which way the start and the end take a step, and how long that may be. A phase that has no room
// to spare beside the next, or that's squeezed into a year or two, can only creep.
table Way    | start: Sign | end: Sign | stride: Stride {
  shift      | 1           | 1         | :walk
  move_start | 1           | 0         | :walk
  move_end   | 0           | 1         | :walk
  widen      | -1          | 1         | :walk
  inch       | 1           | 1         | :creep
  open       | 0           | 1         | :creep
  leap       | 1           | 1         | :hop
}

// What every chain tries at the end of a sweep.
pub data Turn { phase: Size, start: Sign, end: Sign, reach: Reach }

pub spec fn turn_after(strata: Strata, sweep: Int) -> Turn {
  opaque

  require sweep >= 0, strata.bounded.size > 0
  claim result.phase < strata.bounded.size

  phase = sweep % strata.bounded.size
  way = Way.all[sweep / strata.bounded.size % Way.all.size]
  Turn {
    phase,
    start: way.start,
    end: way.end,
    reach: strata.bounded[phase].reaches.at(way.stride),
  }
}

// A try goes through the whole site, so the phases take turns.
pub fn Turn.after(strata: Strata, sweep: Size) -> Turn {
  require strata.bounded.size > 0
  claim result == turn_after(strata, sweep)

  phase = sweep % strata.bounded.size
  way = Way.all[sweep / strata.bounded.size % Way.all.size]
  Turn {
    phase,
    start: way.start,
    end: way.end,
    reach: strata.bounded[phase].reaches.at(way.stride),
  }
}

// One chain's try. `scale` is how many of the new years each old one becomes, and `key` stands for
// a random number for each sample.
pub data Stretch { start: Year, new_start: Year, new_end: Year, scale: F32, key: u32 }

// If the step would put the end before the start, it's left out, and the try changes nothing.
pub inline fn Turn.propose(self, start: Year, end: Year, step_bits: u32, key: u32) -> Stretch {
  step = metropolis.propose(0, first_year, last_year, @reach, step_bits)
  (early, late) = (start + @start * step, end + @end * step)
  is_possible = (first_year <= early) & (early <= late) & (late <= last_year)
  new_start: Year = if is_possible { early } else { start }
  new_end: Year = if is_possible { late } else { end }
  scale = F32(new_end - new_start + 1) / F32(end - start + 1)
  Stretch { start, new_start, new_end, scale, key }
}

// From 0 to just under 1, by MurmurHash3's finalizer.
inline fn Stretch.share_for(self, sample: u32) -> F32 {
  var bits = @key +% sample *% 0x9e37_79b9
  bits = (bits ^ (bits >> 16)) *% 0x85eb_ca6b
  bits = (bits ^ (bits >> 13)) *% 0xc2b2_ae35
  F32(i32(bits >> 8)) * (1.0 / F32(1 << 24))
}

inline fn if_positive(number: F32) -> F32 {
  if number > 0.0 { number } else { 0.0 }
}

// A date's year covers a *stretch* of the new years, `scale` long. This is how much of that is
// before its new floor. It's none, unless a date beneath it is of about the same year.
inline fn Stretch.cut(self, year: Year, new_floor: Year) -> F32 {
  if_positive(F32(new_floor - @new_start) - F32(year - @start) * @scale)
}

// A date's new year is drawn evenly from the rest, so dates that were tied stay in order.
pub inline fn Stretch.carry(self, year: Year, new_floor: Year, sample: u32) -> Year {
  cut = @cut(year, new_floor)
  place = F32(year - @start) * @scale + cut + @share_for(sample) * if_positive(@scale - cut)
  min(@new_start + i32(place.to_int_clamped(0, last_year - first_year)), @new_end)
}

// What carrying a date adds to the cost, apart from its curves. It's Hastings' correction: the
// chance of each way is the overlap of the two years, divided by what that way had to draw from.
pub inline fn Stretch.toll(self, year: Year, floor: Year, new_year: Year, new_floor: Year) -> F32 {
  there = if_positive(@scale - @cut(year, new_floor))
  back = 1.0 - if_positive(F32(floor - @start) * @scale - F32(new_year - @new_start))
  (back / there).log2()
}

// A try that leaves a date nothing to draw from has no finite rise.
pub inline fn accepts(rise: F32, bits: u32) -> Bool {
  rise.is_finite() & metropolis.accepts(0.0, rise, bits)
}
