// A bird's springs, one above another, each with the walks that its window rests on.
import time { Date }
import ../drawing/axis { Axis }
import ../drawing/track { ArrivalKeys, Arrived, Awaited, Ruler, Track, place }
import ../notebook
import ../rules/report { Report }
import ../rules/spring { Spring }
import ../rules/walk { Outcome, Walk }
import ../words

const most_winter_dates = 3

// How a walk is drawn. The last two are for those before the bird's start date.
table Mark | meaning: Str {
  found    | "Found"
  unsure   | "Not sure"
  missed   | "Missed"
  unlisted | "Incomplete list"
  winter   | "Winter sighting"
  early    | "Before its start date"
}

table mark_for(outcome: Outcome, is_before_start: Bool) -> Mark {
  :found    | true  => :winter
  _         | true  => :early
  :found    | false => :found
  :unsure   | false => :unsure
  :missed   | false => :missed
  :unlisted | false => :unlisted
}

fn mark_of(walk: Walk, bird: Text) -> Mark {
  mark_for(walk.outcome(bird), notebook.current.is_before_start(bird, walk.date))
}

fn axis_for(report: Report) -> Axis {
  var days = report.arrivals.flat_map(it => it.extent())
  for _, walk in notebook.current.walks {
    day = Spring { ..notebook.season, year: walk.date.year }.day_of(walk.date) else continue
    if mark_of(walk, report.bird) == :winter { days.push(day) }
  }

  if report.outlook is :awaited(ahead) { days += [ahead.window.first, ahead.window.last] }
  axis.around(notebook.season, days)
}

pub view History(report: Report) {
  live shared_axis = axis_for(report)
  live has_winter = notebook.current.is_before_start(report.bird, notebook.season.first_date())

  <section class="timeline history sheet">
    <div class="lane heading"><h2>"Spring by spring"</h2><Ruler axis={@shared_axis}/></div>
    for season in notebook.current.springs(notebook.today).reversed() key season.year {
      <SpringLane report={report} axis={Axis { ..@shared_axis, season }}/>
    }
    <ul class="legend">
      <ArrivalKeys arrivals={report.arrivals}/>
      for mark in Mark.all {
        if mark is (:winter | :early) and not @has_winter { continue }
        <li><i class="key outcome" data-outcome={mark.name}></i>{mark.meaning}</li>
      }
      if notebook.is_sample {
        <li><i class="key truth"></i>"True arrival, known only in the sample"</li>
      }
    </ul>
  </section>
}

view SpringLane(report: Report, axis: Axis) {
  live season = axis.season
  live walks = notebook.current.walks_in(@season).filter(walk => walk.date <= notebook.today)
  live arrival = report.arrivals.first_where(it => it.spring == @season)
  live winter = @walks.filter(walk => mark_of(walk, report.bird) == :winter).map(walk => walk.date)
  live true_day = notebook.true_arrival(report.bird, @season)
  live ahead = if @season == notebook.season and report.outlook is :awaited(it) { it } else { none }

  <div
    class="lane year"
    data-year={@season.year}
    data-standing={if @ahead is some(it) { it.stage.name }}
  >
    <div class="label">
      <b>"{@season.year}"</b>
      <div>
        if @arrival is some(came) {
          <strong>{words.when_it_came(came)}</strong>
          <small>"first seen {words.day(@season, came.first_seen)}"</small>
        } else {
          <strong>
            if @ahead is not none {
              "Not seen yet"
            } else if @winter.is_empty() {
              "No sighting"
            } else {
              "No spring sighting"
            }
          </strong>
          <small>"searched {words.length(minutes_missed(@walks, report.bird))}"</small>
        }
        <WinterSightings dates={@winter}/>
        if @true_day is some(day) {
          <small class="truth">"really came {words.day(@season, day)}"</small>
        }
      </div>
    </div>
    <Track axis={axis} today={@season.day_of(notebook.today).map(day => Int(day))}>
      if @arrival is some(came) { <Arrived axis={axis} came={came}/> }
      if @ahead is some(it) { <Awaited axis={axis} ahead={it}/> }
      <Outcomes axis={axis} walks={@walks} bird={report.bird}/>
      if @true_day is some(day) {
        <text
          class="truth"
          x={place(axis.middle(day))}
          y="30"
          data-tip="Really came {words.day(@season, day)}"
        >
          "▼"
        </text>
      }
    </Track>
  </div>
}

fn minutes_missed(walks: [Walk], bird: Text) -> Int {
  walks.filter(walk => mark_of(walk, bird) == :missed).sum(walk => Int(walk.minutes))
}

// The dates are oldest first. Any that aren't written still have their dots. A line never breaks
// inside a span.
view WinterSightings(dates: List<Date>) {
  days = dates.map(words.short_date)
  first = days.first() else return
  last = days.last() else return

  <small class="winter">
    if days.size > most_winter_dates {
      "{days.size} winter sightings, " <span>"{first} – {last}"</span>
    } else {
      if days.size == 1 { "winter sighting " } else { "winter sightings " }
      for at, day in days key at {
        if at > 0 {
          if at == days.size - 1 { " and " } else { ", " }
        }
        <span>{day}</span>
      }
    }
  </small>
}

view Outcomes(axis: Axis, walks: List<Walk>, bird: Text) {
  for at, walk in walks key at {
    day = axis.season.day_of(walk.date) else continue
    if not axis.has(day) { continue }
    mark = mark_of(walk, bird)
    <circle
      class="outcome"
      data-outcome={mark.name}
      cx={place(axis.middle(day))}
      cy="48"
      r="3"
      data-tip="{mark.meaning}: {words.short_date(walk.date)}, {words.length(walk.minutes)}"
    />
  }
}
