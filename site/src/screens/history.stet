// A bird's springs, one above another, each with the walks that its window rests on.
import ../drawing/axis { Axis }
import ../drawing/track { ArrivalKeys, Arrived, Awaited, Ruler, Track, place }
import ../notebook
import ../rules/report { Report }
import ../rules/walk { Outcome, Walk }
import ../words

table meaning(outcome: Outcome) -> Str {
  :found    => "Found"
  :missed   => "Missed"
  :unsure   => "Not sure"
  :unlisted => "Incomplete list"
}

fn axis_for(found: Report) -> Axis {
  var days = found.arrivals.flat_map(it => it.extent())
  if found.outlook is :awaited(ahead) { days += [ahead.window.first, ahead.window.last] }
  axis.around(notebook.season, days)
}

pub view History(found: Report) {
  live shared_axis = axis_for(found)

  <section class="timeline history sheet">
    <div class="lane heading"><h2>"Spring by spring"</h2><Ruler axis={@shared_axis}/></div>
    for season in notebook.current.springs(notebook.today).reversed() key season.year {
      <SpringLane found={found} axis={Axis { ..@shared_axis, season }}/>
    }
    <ul class="legend">
      <ArrivalKeys arrivals={found.arrivals}/>
      for outcome in Outcome.all {
        <li><i class="key outcome" data-outcome={outcome.name}></i>{meaning(outcome)}</li>
      }
      if notebook.is_sample {
        <li><i class="key truth"></i>"True arrival, known only in the sample"</li>
      }
    </ul>
  </section>
}

view SpringLane(found: Report, axis: Axis) {
  live season = axis.season
  live walks = notebook.current.walks_in(@season).filter(walk => walk.date <= notebook.today)
  live arrival = found.arrivals.first_where(it => it.spring == @season)
  live true_day = notebook.true_arrival(found.bird, @season)
  live ahead = if @season == notebook.season and found.outlook is :awaited(it) { it } else { none }

  <div
    class="lane year"
    data-year={@season.year}
    data-standing={if @ahead is some(it) { it.stage.name }}
  >
    <div class="label">
      <b>"{@season.year}"</b>
      <div>
        if @arrival is some(came) {
          <strong>{words.when_it_came(came)}</strong>
          <small>"first seen {words.day(@season, came.first_seen)}"</small>
        } else {
          <strong>
            if @ahead is none { "No sighting" } else { "Not seen yet" }
          </strong>
          <small>"searched {words.length(minutes_missed(@walks, found.bird))}"</small>
        }
        if @true_day is some(day) {
          <small class="truth">"really came {words.day(@season, day)}"</small>
        }
      </div>
    </div>
    <Track axis={axis} today={@season.day_of(notebook.today).map(day => Int(day))}>
      if @arrival is some(came) { <Arrived axis={axis} came={came}/> }
      if @ahead is some(it) { <Awaited axis={axis} ahead={it}/> }
      <Outcomes axis={axis} walks={@walks} bird={found.bird}/>
      if @true_day is some(day) {
        <text
          class="truth"
          x={place(axis.middle(day))}
          y="30"
          data-tip="Really came {words.day(@season, day)}"
        >
          "▼"
        </text>
      }
    </Track>
  </div>
}

fn minutes_missed(walks: [Walk], bird: Text) -> Int {
  walks.filter(walk => walk.outcome(bird) == :missed).sum(walk => Int(walk.minutes))
}

view Outcomes(axis: Axis, walks: List<Walk>, bird: Text) {
  for at, walk in walks key at {
    day = axis.season.day_of(walk.date) else continue
    if not axis.has(day) { continue }
    <circle
      class="outcome"
      data-outcome={walk.outcome(bird).name}
      cx={place(axis.middle(day))}
      cy="48"
      r="3"
      data-tip="{meaning(walk.outcome(bird))}: {words.short_date(walk.date)}, {words.length(walk.minutes)}"
    />
  }
}
