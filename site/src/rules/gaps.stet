// Nobody can know how a bird's habit changed in a long gap between its springs, so its windows and
// usual dates count such a gap as a short one.
import time { Year }

pub const longest_gap = 3

// The year that a spring counts as, for a bird that has been seen in these years.
pub fn counted_year(year: Year, seen: [Year]) -> Year {
  claim never panics

  counted_years(seen.filter(it => it < year).sorted() + [year]).last() else panic("it has `year`")
}

fn counted_years(years: [Year]) -> List<Year> {
  proved require every at in 1..years.size { years[at - 1] <= years[at] }
  claim never panics
  claim result.size == years.size and result.first() == years.first()
  claim every at in 1..years.size {
    result[at] - result[at - 1] == min(years[at] - years[at - 1], 3)
  }

  var counted = List<Year>(), skipped = 0
  for at, year in years {
    if at > 0 { skipped += max(year - years[at - 1] - longest_gap, 0) }
    counted.push(year - skipped)
  }

  counted
}

expect counted_year(2027, [1995, 1996, 1999, 2002]) == 2005
expect counted_year(2024, [2026, 1990, 2024, 2000]) == 1996
expect counted_year(1990, [2026, 1990]) == 1990
expect counted_year(2027, []) == 2027
