// A straight line through the years, which passes through `day` in `year`. Its slope is in days
// per year.
pub data Line { year: F64, day: F64, slope: F64 }

pub fn Line.day_in(self, year: Int) -> F64 { @day + @slope * (F64(year) - @year) }

// The least-squares line through pairs of a year and a day. It takes two different years.
pub fn through(points: [(Int, Int)]) -> Line? {
  if points.all(point => point.0 == points[0].0) { return none }
  year = F64(points.sum(point => point.0)) / F64(points.size)
  day = F64(points.sum(point => point.1)) / F64(points.size)
  rise = points.sum(point => (F64(point.0) - year) * (F64(point.1) - day))
  run = points.sum(point => (F64(point.0) - year).powi(2))
  Line { year, day, slope: rise / run }
}

expect through([(2020, 110), (2021, 104), (2022, 104)])
  == Line { year: 2021.0, day: 106.0, slope: -3.0 }

expect through([(2020, 110)]) is none
expect through([]) is none
