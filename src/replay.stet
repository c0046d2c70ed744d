// One chain's kept sets of dates, as a table with tabs between its columns.
import ./calendar
import ./chain { Schedule }
import ./frame { Frame }

// Writes a line of names, and then a line of years for each set. The samples come first, and then
// each bounded phase's start and end.
pub fn write<E>(frame: Frame, schedule: Schedule, seed: u64, add: fn([u8]) fails E) {
  layers = frame.strata.layers
  add(line_of(frame.places.flat_map(at => layers[at].samples.map(sample => sample.name))))
  chain.run(frame.strata, schedule, seed, dates => {
    add(line_of(frame.places.flat_map(at => dates[at].map(year => "{calendar.signed_year(year)}"))))
  })
}

fn line_of(cells: [Text]) -> Text { cells.join("\t") + "\n" }
