// The parts of a timeline, each of whose rows is a track with the same axis.
import ../rules/arrival { Arrival }
import ../rules/forecast { Forecast }
import ../rules/odds { Odds, Window }
import ../rules/walk { Walk }
import ../words
import ./axis { Axis }

pub fn place(percent: F64) -> Text { "{percent.to_fixed(2)}%" }

pub view Ruler(axis: Axis) {
  <svg class="ruler" aria-hidden="true">
    for tick in axis.ticks() {
      <text x={place(axis.middle(tick.day))} y="14">{tick.label}</text>
    }
  </svg>
}

// The days after `today` are shaded, since they haven't happened yet.
pub view Track(axis: Axis, today: Int? = none, children: view()) {
  <svg class="track" aria-hidden="true">
    if today is some(day) and day <= axis.last {
      start = max(axis.start(day + 1), 0.0)
      <rect class="future" x={place(start)} width={place(100.0 - start)} height="100%"/>
    }
    for tick in axis.ticks() {
      x = place(axis.middle(tick.day))
      <line class="grid" x1={x} x2={x} y2="100%"/>
    }
    children()
  </svg>
}

// The odds for each day.
view Hill(axis: Axis, odds: Odds) {
  <svg y="6" height="28" viewBox="0 0 {axis.size()} 100" preserveAspectRatio="none">
    <polygon class="hill" points={axis.hill(odds.chances)}/>
  </svg>
}

view Bar(axis: Axis, window: Window) {
  bar = axis.bar(window)

  <rect class="window" x={place(bar.start)} width={place(bar.width)} y="32" height="6" rx="3"/>
}

pub view Awaited(axis: Axis, ahead: Forecast) {
  if ahead.basis is :learned(odds, _) { <Hill axis={axis} odds={odds}/> }
  <Bar axis={axis} window={ahead.window}/>
}

pub view Arrived(axis: Axis, came: Arrival) {
  seen_at = place(axis.middle(came.first_seen))

  if came.estimate is some(it) {
    <Hill axis={axis} odds={it.odds}/>
    <Bar axis={axis} window={it.window}/>
  } else {
    <line class="no-start" x2={seen_at} y1="35" y2="35"/>
  }
  <circle
    class="first-seen"
    cx={seen_at}
    cy="35"
    r="4.5"
    data-tip="First seen {words.day(came.spring, came.first_seen)}"
  />
}

// The entries in a legend that explain how these arrivals are drawn.
pub view ArrivalKeys(arrivals: List<Arrival>) {
  <li><i class="key window"></i>"Likely arrival"</li>
  if arrivals.any(it => it.estimate is none) {
    <li><i class="key no-start"></i>"Came by then, start unknown"</li>
  }
  <li><i class="key first-seen"></i>"First sighting"</li>
}

// A bar for each walk, as tall as it was long, up to three hours.
pub view Effort(axis: Axis, walks: List<Walk>) {
  for at, walk in walks key at {
    day = axis.season.day_of(walk.date) else continue
    if not axis.has(day) { continue }
    height = 4 + min(walk.minutes, 180) / 6
    <rect
      class="effort"
      class.incomplete={not walk.is_complete}
      x={place(axis.start(day))}
      width={place(70.0 / F64(axis.size()))}
      y={38 - height}
      height={height}
      data-tip={describe(walk)}
    />
  }
}

pub fn describe(walk: Walk) -> Text {
  kind = if walk.is_complete { "complete" } else { "incomplete" }
  "{words.short_date(walk.date)}, {words.length(walk.minutes)}, {kind} list"
}
