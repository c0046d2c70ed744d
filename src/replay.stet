// One chain's kept sets of dates, as a table with tabs between its columns.
import ./calendar
import ./chain { Schedule }
import ./frame { end_of, start_of }
import ./site { Site }

// Writes a line of names, and then a line of years for each set. The samples come first, and then
// each bounded phase's start and end, as they're listed.
pub fn write<E>(site: Site, schedule: Schedule, seed: u64, add: fn([u8]) fails E) {
  (strata, places) = (site.frame.strata, column_places(site))
  add(line_of(places.flat_map(at => strata.layers[at].samples.map(sample => sample.name))))
  chain.run(strata, schedule, seed, dates => {
    add(line_of(places.flat_map(at => dates[at].map(year => "{calendar.signed_year(year)}"))))
  })
}

// The positions of the frame's layers, in the order of their columns.
fn column_places(site: Site) -> List<Size> {
  places = site.frame.places
  var columns = copy places[..site.strata.layers.size]
  for phase in site.phases {
    :bounded(number) = phase.kind else continue
    columns.extend([places[start_of(site.strata, number)], places[end_of(site.strata, number)]])
  }

  columns
}

fn line_of(cells: [Text]) -> Text { cells.join("\t") + "\n" }
