// These try the whole method on diaries whose true arrivals are known.
import ./report { Report }

// Calls `check` with each report on a dozen different samples.
fn for_each_report(check: fn(Sample, Report)) {
  for seed in 100..112 {
    sample = make(seed)
    for report in sample.diary.reports(today) { check(sample, report) }
  }
}

test "at least four windows in five hold the true day, and they beat the first sighting" {
  set_time_limit(120s)
  var springs = 0, held = 0, estimate_error = 0, sighting_error = 0
  for_each_report((sample, report) => {
    for arrival in report.arrivals {
      truth = sample.arrivals.get((report.bird, arrival.spring.year)) else panic("it has no truth")
      window = arrival.estimate?.window else panic("it has no window")
      springs += 1
      if window.first <= truth <= window.last { held += 1 }
      estimate_error += (window.middle - truth).abs()
      sighting_error += arrival.first_seen - truth
    }
  })

  expect springs > 1200 and 80 <= held * 100 / springs <= 95
  expect estimate_error * 2 < sighting_error
}

test "going out more often seldom passes for a shift, and a strong shift is mostly found" {
  set_time_limit(120s)
  var steady = 0, false_shifts = 0, strong = 0, strong_found = 0, notebook_slopes = 0.0
  for_each_report((_, report) => {
    bird = Migrant.all.first_where(it => it.label == report.bird) else panic("it isn't a migrant")
    direction = report.shift?.direction else :unclear
    if bird.slope == 0.0 {
      steady += 1
      if direction != :unclear { false_shifts += 1 }
      notebook_slopes += report.notebook_line()?.slope else 0.0
    } else if bird.slope <= -1.5 {
      strong += 1
      if direction == :earlier { strong_found += 1 }
    }
  })

  expect notebook_slopes / F64(steady) < -0.5
  expect false_shifts * 10 <= steady and strong_found * 4 >= strong * 3
}
