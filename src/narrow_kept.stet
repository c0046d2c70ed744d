// The sets of dates that `date` tallies, and what's true of each.
part of narrow

// A set of dates from each lane. Its samples are numbered from the bottom layer up.
type LaneDates = narrow(origin: Origin, walkers: [Walker]) | wide(rows: [Row])

// A set that the chains have kept. They're numbered from 0.
pub type Kept {
  dates: LaneDates,
  number: Size,
  models: ProofOnly<Models>,
  schedule: ProofOnly<Schedule>,
}
  // Whichever lanes it comes from, it can't break an ordering.
  claim @dates.obeys(@models.strata)
  // Each lane has what its seed gives alone.
  claim if estimates_hold_for(@models.strata) {
    @dates.are_given(@models, sweeps_before(@schedule, @number))
  }

pub inline fn Kept.row(self, sample: Size) -> Row { @dates.row(sample) }

pub spec fn Kept.size(self) -> Int { @dates.size() }

pub spec fn Kept.obeys(self, strata: Strata) -> Bool { @dates.obeys(strata) }

inline fn LaneDates.row(self, sample: Size) -> Row {
  match self {
    :narrow(origin, walkers) => {
      var row: Row = [0; lanes]
      for k in 0..lanes { row[k] = origin + i32(walkers[sample].marks[k]) }
      row
    }
    :wide(rows) => rows[sample]
  }
}

spec fn LaneDates.size(self) -> Int {
  match self {
    :narrow(_, walkers) => walkers.size
    :wide(rows) => rows.size
  }
}

// Whether, in every lane, no sample is older than one in a layer beneath it.
spec fn LaneDates.obeys(self, strata: Strata) -> Bool {
  every upper in 0..strata.layers.size {
    every lower in 0..upper {
      if strata.lies_over(upper, lower) {
        every later in strata.first_sample(upper)..strata.first_sample(upper + 1) {
          every earlier in strata.first_sample(lower)..strata.first_sample(lower + 1) {
            later < @size() and earlier < @size() and batch.is_no_later(@row(earlier), @row(later))
          }
        }
      }
    }
  }
}

// Whether each lane has the dates that its seed gives after so many sweeps.
spec fn LaneDates.are_given(self, models: Models, sweeps: Int) -> Bool {
  every at, layer in models.strata.layers {
    every i in 0..layer.samples.size {
      sample = models.strata.first_sample(at) + i
      sample < @size() and batch.is_given(models, sweeps, at, i, @row(sample))
    }
  }
}
