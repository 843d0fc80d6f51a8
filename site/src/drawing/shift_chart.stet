// A bird's arrivals across the years, with the years running to the right and later dates upward.
import ../rules/arrival { Arrival }
import ../rules/line { Line }
import ../rules/report { Report }
import ../words
import ./axis { Axis }
import ./track { ArrivalKeys, place }

data Frame { first_year: Int, last_year: Int, dates: Axis }

fn Frame.x(self, year: Int) -> Text {
  place((F64(year - @first_year) + 0.5) * 100.0 / F64(@last_year - @first_year + 1))
}

// The height of the middle of a day, which needn't be a whole one.
fn Frame.y(self, day: F64) -> Text {
  place(100.0 - (day + 0.5 - F64(@dates.first)) * 100.0 / F64(@dates.size()))
}

fn frame_for(arrivals: [Arrival]) -> Frame? {
  (oldest, newest) = (try arrivals.first(), try arrivals.last())
  days = arrivals.flat_map(it => it.extent())
  Frame {
    first_year: oldest.spring.year,
    last_year: newest.spring.year,
    dates: axis.around(newest.spring, days),
  }
}

pub view ShiftChart(report: Report) {
  frame = frame_for(report.arrivals) else return

  <div class="chart">
    <svg
      role="img"
      aria-label="Arrivals of {report.bird} from {frame.first_year} to {frame.last_year}"
    >
      for tick in frame.dates.ticks() {
        y = frame.y(F64(tick.day))
        <line class="grid" x2="100%" y1={y} y2={y}/>
        <text class="side" x="-6" y={y}>{tick.label}</text>
      }
      for year in Set.of([frame.first_year, frame.last_year]) {
        <text class="foot" x={frame.x(year)} y="100%" dy="14">"{year}"</text>
      }
      // This inner drawing cuts off a line that runs out of the chart.
      <svg>
        if report.notebook_line() is some(naive) {
          <Trend frame={frame} line={naive} over={report.arrivals} class="notebook"/>
        }
        if report.shift is some(shift) {
          watched = report.arrivals.filter(it => it.was_watched)
          <Trend frame={frame} line={shift.line} over={watched} class="trend"/>
        }
      </svg>
      for arrival in report.arrivals key arrival.spring.year {
        <Year frame={frame} came={arrival}/>
      }
    </svg>
  </div>
}

// A trend is drawn only over the springs that it rests on.
view Trend(frame: Frame, line: Line, over: List<Arrival>, ...line) {
  (first, last) = (over[0].spring.year, over[over.size - 1].spring.year)

  <line
    x1={frame.x(first)}
    y1={frame.y(line.day_in(first))}
    x2={frame.x(last)}
    y2={frame.y(line.day_in(last))}
    ...
  />
}

view Year(frame: Frame, came: Arrival) {
  season = came.spring
  (x, y) = (frame.x(season.year), frame.y(F64(came.first_seen)))

  <g data-tip="{season.year}: came {words.when_it_came(came)}, first seen {words.day(season, came.first_seen)}">
    if came.estimate is some(it) {
      <line
        class="window"
        x1={x}
        x2={x}
        y1={frame.y(F64(it.window.first) - 0.5)}
        y2={frame.y(F64(it.window.last))}
      />
    } else {
      <line class="no-start" x1={x} x2={x} y1={y} y2="100%"/>
    }
    <circle class="first-seen" cx={x} cy={y} r="3"/>
  </g>
}

pub view ShiftLegend(arrivals: List<Arrival>) {
  <ul class="legend">
    <ArrivalKeys arrivals={arrivals}/>
    <li><i class="key trend"></i>"Trend in arrivals"</li>
    <li><i class="key notebook"></i>"Trend in first sightings"</li>
  </ul>
}
