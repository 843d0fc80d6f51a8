import ./helpers { date, northern }

test "a northern spring runs from January to June" {
  expect northern(2025).day_of(date("2025-01-01")) == 0
  expect northern(2025).day_of(date("2025-06-30")) == 180
  expect northern(2024).day_of(date("2024-06-30")) == 181
  expect northern(2025).day_of(date("2025-07-01")) is none
  expect northern(2025).day_of(date("2024-04-01")) is none
}

test "a southern spring runs from July to December" {
  southern = Spring { year: 2025, hemisphere: :south }
  expect southern.day_of(date("2025-06-30")) is none
  expect southern.day_of(date("2025-07-01")) == 0
  expect southern.day_of(date("2025-12-31")) == 183
}

test "between springs, the latest is the one that has just ended" {
  expect latest(date("2025-10-01"), :north).year == 2025
  expect latest(date("2026-01-01"), :north).year == 2026
  expect latest(date("2026-06-30"), :south).year == 2025
  expect latest(date("2026-07-01"), :south).year == 2026
}

test "each day of a spring has its own date" {
  season = Spring { year: each(1900, 2024, 2025), hemisphere: each(Hemisphere.north, :south) }
  for day in 0..=season.last_day() { expect season.day_of(season.date_on(day)) == day }
}
