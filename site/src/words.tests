import ./rules/helpers { date, northern }

expect long_date(date("2026-05-04")) == "Monday 4 May 2026"
expect [length(45), length(60), length(135)] == ["45 min", "1 h", "2 h 15 min"]
expect [percent(0.004), percent(0.456), percent(0.996)] == ["under 1%", "46%", "over 99%"]
expect [list([]), list(["a"]), list(["a", "b", "c"])] == ["", "a", "a, b and c"]
expect [slope(-1.26), slope(-0.04), slope(0.5)] == ["1.3 earlier", "0", "0.5 later"]

test "a window names its month once if it can" {
  expect window(northern(2025), Window { first: 90, middle: 90, last: 90 }) == "1 Apr"
  expect window(northern(2025), Window { first: 90, middle: 92, last: 95 }) == "1–6 Apr"
  expect window(northern(2024), Window { first: 90, middle: 92, last: 95 }) == "31 Mar – 5 Apr"
}
