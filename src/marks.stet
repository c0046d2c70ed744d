// A row of dates in 16 bits each, as the years since some origin.
import masks
import ./batch { lanes }
import ./calendar { first_year, last_year }

pub type Marks = [u16; lanes]

// The year that mark 0 stands for.
pub type Origin = i32 where first_year <= it <= last_year - 65_535

// Dates keep to the middle half of the marks, and no step is longer than a quarter of them. So a
// proposal never wraps around, and a floor of 0 or a ceiling of 65,535 is as good as none.
pub const max_reach = 16_384
pub const first_mark = 16_384
pub const last_mark = 49_151

// The marks from `first` to `first + span`.
pub data Window { first: u16, span: u16 }

pub const allowed = Window { first: first_mark, span: last_mark - first_mark }

pub spec fn Window.is_allowed(self) -> Bool {
  first_mark <= @first and Int(@first) + @span <= last_mark
}

pub inline fn Window.has(self, mark: u16) -> Bool { mark -% @first <= @span }

pub inline fn Window.has_all(self, marks: Marks) -> Bool {
  claim result == every k in 0..lanes { @has(marks[k]) }

  masks.bitmask_x32(k => not @has(marks[k])) == 0
}

// A number that's stored twice over, so that a plain load can fill a row with it.
pub type Twice = u32

pub spec fn is_twice(number: Twice) -> Bool { number >> 16 == u16.wrap(number) }

pub fn twice(number: u16) -> Twice {
  claim is_twice(result) and u16.wrap(result) == number

  u32(number) << 16 | u32(number)
}

pub inline fn row_of(number: Twice) -> [u16; lanes] {
  claim if is_twice(number) {
    every k in 0..lanes { result[k] == u16.wrap(number) }
  }

  var row = [u16(0); lanes]
  for k in 0..lanes / 2 {
    (row[2 * k], row[2 * k + 1]) = (u16.wrap(number), u16(number >> 16))
  }

  row
}

pub inline fn years_of(marks: Marks, origin: Origin) -> [i32; lanes] {
  claim every k in 0..lanes { result[k] == origin + marks[k] }

  var years = [i32(0); lanes]
  for k in 0..lanes { years[k] = origin + i32(marks[k]) }
  years
}

pub spec fn is_no_later(a: Marks, b: Marks) -> Bool {
  every k in 0..lanes { a[k] <= b[k] }
}

pub spec fn is_between(row: Marks, low: Marks, high: Marks) -> Bool {
  is_no_later(low, row) and is_no_later(row, high)
}

pub inline fn earlier_of(a: Marks, b: Marks) -> Marks {
  claim every k in 0..lanes { result[k] == min(a[k], b[k]) }

  var marks = a
  for k in 0..lanes { marks[k] = min(a[k], b[k]) }
  marks
}

pub inline fn later_of(a: Marks, b: Marks) -> Marks {
  claim every k in 0..lanes { result[k] == max(a[k], b[k]) }

  var marks = a
  for k in 0..lanes { marks[k] = max(a[k], b[k]) }
  marks
}

pub inline fn has_lane(mask: u32, k: masks.Lane32) -> Bool { ((mask >> k) & 1) != 0 }
