// One spring's walks and arrivals, with a lane for each bird.
import icons { Icon }
import time { Date }
import ../drawing/axis { Axis }
import ../drawing/portrait { Portrait }
import ../drawing/track { ArrivalKeys, Arrived, Awaited, Effort, Ruler, Track }
import ../notebook
import ../rules/report { Report }
import ../rules/spring { Spring }
import ../words
import ./bird_link { BirdLink }
import ./standing { Badge }

// An axis with room for this spring's windows and sightings, and for each bird's usual day.
pub fn axis_for(season: Spring, reports: [Report]) -> Axis {
  var days = reports.filter_map(it => it.typical_day()).map(day => Int(day))
  for report in reports {
    match report.outlook {
      :arrived(arrival) => days += arrival.extent()
      :awaited(ahead) => days += [ahead.window.first, ahead.window.last]
      :not_found | :unknown => {}
    }
  }

  axis.around(season, days)
}

pub view Timeline(reports: List<Report>, axis: Axis, today: Date) {
  live day = axis.season.day_of(today).map(it => Int(it))
  live walks = notebook.current.walks_in(axis.season).filter(walk => walk.date <= today)
  live arrivals = reports.filter_map(it => if it.outlook is :arrived(came) { came } else { none })

  <section class="timeline sheet" aria-label="Arrivals">
    <div class="lane heading"><span></span><Ruler axis={axis}/></div>
    <div class="lane walks">
      <div class="label">
        <span class="portrait"><Icon name={icons.footprints}/></span>
        <div>
          <strong>"Your walks"</strong>
          <small>
            "{@walks.size.with_noun("walk", "walks")}, {words.length(@walks.sum(it => Int(it.minutes)))}"
          </small>
        </div>
      </div>
      <Track axis={axis} today={@day}><Effort axis={axis} walks={@walks}/></Track>
    </div>
    for report in reports { <BirdLane report={report} axis={axis} today={@day}/> }
    <ul class="legend">
      <ArrivalKeys arrivals={@arrivals}/>
      <li><i class="key forecast"></i>"Usual dates"</li>
      <li><i class="key effort"></i>"Complete list"</li>
      <li><i class="key effort incomplete"></i>"Incomplete list"</li>
    </ul>
  </section>
}

view BirdLane(report: Report, axis: Axis, today: Int?) {
  <div class="lane bird" data-bird={report.bird} data-standing={standing.of(report.outlook).name}>
    <div class="label">
      <Portrait bird={report.bird}/>
      <div>
        <strong><BirdLink bird={report.bird}/></strong>
        <small>
          <Badge outlook={report.outlook}/>" {standing.dates(report.outlook, axis.season)}"
        </small>
      </div>
    </div>
    <Track axis={axis} today={today}>
      match report.outlook {
        :arrived(arrival) => <Arrived axis={axis} came={arrival}/>
        :awaited(ahead) => <Awaited axis={axis} ahead={ahead}/>
        :not_found | :unknown => {}
      }
    </Track>
  </div>
}
