// One chain's kept sets of dates, as a table with tabs between its columns.
import ./calendar
import ./chain { Schedule }
import ./strata { Strata }

// Writes a line of the samples' names, and then a line of years for each set.
pub fn write<E>(strata: Strata, schedule: Schedule, seed: u64, add: fn([u8]) fails E) {
  add(line_of(strata.layers.flat_map(layer => layer.samples.map(sample => sample.name))))
  chain.run(strata, schedule, seed, dates => {
    add(line_of(dates.flat_map(years => years.map(year => "{calendar.signed_year(year)}"))))
  })
}

fn line_of(cells: [Text]) -> Text { cells.join("\t") + "\n" }
