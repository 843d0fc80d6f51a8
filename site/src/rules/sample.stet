// A made-up diary to show the page with. Its birds arrive on known days, so the estimates can be
// checked against the truth.
//
// Its keeper went out on fine weekends until she retired in 2022, and on most days after that. So
// all her first sightings get earlier, though only some of her birds do.
import random { Rng }
import time { Date }
import ./diary { Diary }
import ./spring { Day, Spring }
import ./walk { Minutes, Walk }

pub const today = Date { year: 2026, month: 5, day: 4 }

// This seed leaves a bird in each stage on the last day, so that the page has them all to show.
pub const usual_seed = 36

const first_year = 2017
const retired_in = 2022

// `day` is its usual arrival in 2022, `slope` is in days per year, and `rate` is encounters per
// hour.
table Migrant         | label: Str            | day: F64 | slope: F64 | rate: F64 {
  chiffchaff          | "Chiffchaff"          | 73.0     | -1.5       | 2.4
  sand_martin         | "Sand Martin"         | 82.0     | 0.0        | 0.8
  wheatear            | "Wheatear"            | 86.0     | 0.0        | 0.3
  blackcap            | "Blackcap"            | 91.0     | -1.8       | 1.6
  willow_warbler      | "Willow Warbler"      | 95.0     | 1.3        | 1.5
  swallow             | "Swallow"             | 99.0     | 0.0        | 1.1
  grasshopper_warbler | "Grasshopper Warbler" | 106.0    | 0.0        | 0.13
  cuckoo              | "Cuckoo"              | 107.0    | 0.0        | 0.8
  sedge_warbler       | "Sedge Warbler"       | 109.0    | -0.8       | 1.0
  whitethroat         | "Whitethroat"         | 112.0    | 0.0        | 1.2
  swift               | "Swift"               | 125.0    | 0.0        | 2.0
  spotted_flycatcher  | "Spotted Flycatcher"  | 136.0    | 0.0        | 0.35
}

const lengths: List<Minutes> = [30, 45, 45, 60, 60, 75, 90, 90, 120, 150]

const notes: List<Text> = [
  "River path to the weir", "Round the gravel pits", "Top field and the copse",
  "Reedbed at first light", "Old railway line", "Cold wind from the east", "Warm and still",
]

// `arrivals` has the day on which each bird really came, by its name and the year.
pub data Sample { diary: Diary, arrivals: Map<(Text, Int), Day> }

pub fn make(seed: Int) -> Sample {
  var rng = random.new(seed), sample = Sample { diary: Diary {}, arrivals: Map() }
  for year in first_year..=today.year {
    season = Spring { year, hemisphere: :north }
    days = Migrant.all.map(bird => arrival_of(bird, year, edit rng))
    for at, bird in Migrant.all { sample.arrivals[(bird.label, year)] = days[at] }
    for day in 50..170 {
      date = season.date_on(day)
      if date >= today or not rng.chance(chance_of_going_out(date)) { continue }
      sample.diary.walks["{date}"] = walk_on(date, days.map(it => it <= day), edit rng)
    }
  }

  sample
}

// A renamed bird takes its true arrivals with it, and a second swap puts them back.
pub fn Sample.swap_arrivals(edit self, one: Text, other: Text) {
  var swapped = Map<(Text, Int), Day>()
  for (bird, year), day in @arrivals {
    name = if bird == one { other } else if bird == other { one } else { bird }
    swapped[(name, year)] = day
  }

  @arrivals = swapped
}

fn arrival_of(bird: Migrant, year: Int, edit rng: Rng) -> Day {
  // The latest spring's cuckoo is held up, so that there's an overdue bird to show.
  delay = if bird == :cuckoo and year == today.year { 25.0 } else { 0.0 }
  day = bird.day + bird.slope * F64(year - retired_in) + 2.5 * rng.normal() + delay
  day.round().to_int_clamped(0, 169)
}

fn chance_of_going_out(date: Date) -> F64 {
  if date.year >= retired_in { return 0.55 }
  if date.weekday() >= 6 { 0.55 } else { 0.03 }
}

// `is_here` says which of the migrants have come.
fn walk_on(date: Date, is_here: [Bool], edit rng: Rng) -> Walk {
  var walk = Walk { date, minutes: lengths[rng.below(lengths.size)], is_complete: rng.chance(0.85) }
  for at, bird in Migrant.all {
    chance = 1.0 - (-bird.rate * F64(walk.minutes) / 60.0).exp()
    is_noted = is_here[at] and rng.chance(chance) and (walk.is_complete or rng.chance(0.3))
    if not is_noted { continue }
    if rng.chance(0.03) { walk.unsure.push(bird.label) } else { walk.accepted.push(bird.label) }
  }

  if rng.chance(0.4) { walk.note = notes[rng.below(notes.size)] }
  walk
}
