import ./helpers { complete, date, incomplete }
import ./walk { Minutes, Walk }

fn learned_from(walks: [Walk], passes_through: Bool = false) -> Detection {
  known = evidence.gather(walks, "Cuckoo")
  learn(known, known.springs_seen(:north), passes_through)
}

// After a first sighting each April, forty daily walks find the bird on one in every `period`.
fn steady_diary(minutes: Minutes, period: Int) -> List<Walk> {
  var walks = List<Walk>()
  for year in 2020..2025 {
    walks.push(incomplete("{year}-04-01", 10, ["Cuckoo"]))
    for days in 1..=40 {
      day = date("{year}-04-01").plus_days(days) else panic("that's a date")
      walks.push(complete("{day}", minutes, if days % period == 0 { ["Cuckoo"] } else { [] }))
    }
  }

  walks
}

test "a bird that's found on one hour's walk in four is given that chance" {
  detection = learned_from(steady_diary(60, 4))
  expect (detection.finds, detection.searches) == (50, 200)
  expect detection.chance_of_finding(60).is_near(0.25, 0.01)

  // Eight hours miss it with a chance of 0.75 to the power of 8, which is a shade over a tenth.
  expect 480 <= detection.minutes_needed() <= 500
}

test "longer walks count for more" {
  // Two half hours, each an even chance, find it three times in four.
  expect learned_from(steady_diary(30, 2)).chance_of_finding(60).is_near(0.75, 0.01)
}

test "only complete lists in the six weeks after the first sighting teach anything" {
  detection = learned_from([
    complete("2025-03-31", 60),
    complete("2025-04-01", 60, ["Cuckoo"]),
    complete("2025-04-02", 60, ["Cuckoo"]),
    incomplete("2025-04-03", 60, ["Cuckoo"]),
    incomplete("2025-04-04", 60),
    complete("2025-05-13", 60),
    complete("2025-05-14", 60),
    complete("2024-04-10", 60),
  ])

  expect (detection.finds, detection.searches) == (1, 2)
}

test "for a bird that passes through, only the seven days after it do" {
  walks = [
    complete("2025-04-01", 60, ["Cuckoo"]),
    complete("2025-04-02", 60, ["Cuckoo"]),
    complete("2025-04-08", 60),
    complete("2025-04-09", 60, ["Cuckoo"]),
  ]

  detection = learned_from(walks, passes_through: true)
  expect (detection.finds, detection.searches) == (1, 2)
}

test "a bird that she knows nothing about takes longer to rule out than a proven easy one" {
  expect learned_from([]).minutes_needed() > 6 * 60
  expect learned_from(steady_diary(60, 1)).minutes_needed() <= 30
}

test "more searching never makes a miss likelier, so the time still needed is always above zero" {
  detection = learned_from(steady_diary(each(5, 60, 1440), each(1, 3, 99)))
  needed = detection.minutes_needed()
  for minutes in 0..needed + 60 {
    expect detection.chance_of_missing(minutes + 1) <= detection.chance_of_missing(minutes)
    if not detection.is_enough(minutes) { expect needed > minutes }
  }
}

test "even a bird that was never found again has a time that's enough" {
  detection = learned_from(steady_diary(1440, 99))
  needed = detection.minutes_needed()
  expect detection.is_enough(needed) and not detection.is_enough(needed - 5)
}
