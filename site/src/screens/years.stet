// How each bird's arrival has shifted over the years, beside how much she went out.
import ../drawing/portrait { Portrait }
import ../drawing/shift_chart { ShiftChart, ShiftLegend }
import ../notebook
import ../rules/evidence
import ../rules/pattern
import ../rules/report { Report }
import ../words
import ./bird_link { BirdLink }
import ./news

pub view Years() {
  live seen = notebook.reports.filter(it => not it.arrivals.is_empty())

  <title>"Over the years · Spring Arrival Diary"</title>
  <hgroup>
    <p>"Over the years"</p>
    <h1>{news.shift_headline(@seen)}</h1>
  </hgroup>
  if @seen.is_empty() {
    <p class="empty">"Once you've logged a bird in spring, its arrivals are charted here."</p>
  } else {
    <TimeOut/>
    <ShiftLegend arrivals={@seen.flat_map(it => it.arrivals)}/>
    <div class="shifts">
      for report in @seen {
        <article class="sheet" data-bird={report.bird}>
          <header><Portrait bird={report.bird}/><h2><BirdLink bird={report.bird}/></h2></header>
          <Shift report={report}/>
        </article>
      }
    </div>
  }
}

view TimeOut() {
  live springs = notebook.current.springs(notebook.today)
  live minutes = @springs.map(it => notebook.current.walks_in(it).sum(walk => Int(walk.minutes)))
  live most = max(@minutes.max() else 0, 1)

  <section class="time-out sheet">
    <div>
      <h2>"Hours out each spring"</h2>
      <p class="muted">
        "The more you're out, the sooner you meet each bird, so first sightings can creep earlier while the birds stay the same. The arrival windows allow for that."
      </p>
    </div>
    <ol>
      for at, season in @springs key season.year {
        <li>
          <b>"{(@minutes[at] + 30) / 60}"</b>
          <span style.height="{@minutes[at] * 48 / @most}px"></span>
          <small>"{season.year}"</small>
        </li>
      }
    </ol>
  </section>
}

pub view Shift(report: Report) {
  <div class="shift" data-direction={report.shift?.direction.name}>
    <p class="verdict">{verdict(report)}</p>
    if report.shift is none {
      <small class="muted">
        "A spring is watched if a complete list missed the bird in the {evidence.watch_days} days before you first saw it."
      </small>
    } else if report.shift is some(shift) and leaning(shift) is some(side) {
      <small class="muted">
        "It leans {side.name}, but the odds are short of the 19 to 1 that a clear shift needs."
      </small>
    }
    <ShiftChart report={report}/>
    if report.notebook_line() is some(naive) {
      <dl>
        if report.shift is some(shift) {
          <div>
            <dt>"Arrivals, days a year"</dt>
            <dd>"{words.slope(shift.least)} to {words.slope(shift.most)}"</dd>
          </div>
        }
        <div>
          <dt>
            "First sightings alone" if report.shift is none { ", days a year" }
          </dt>
          <dd>{words.slope(naive.slope)}</dd>
        </div>
      </dl>
    }
  </div>
}

// The range has only four fifths of the odds, so it can be all on one side of an unclear shift.
fn leaning(shift: pattern.Shift) -> pattern.Direction? {
  if shift.direction != :unclear { return none }
  if shift.most < 0.0 { :earlier } else if shift.least > 0.0 { :later } else { none }
}

fn verdict(report: Report) -> Text {
  missing = pattern.springs_for_a_shift - report.arrivals.count(it => it.was_watched)
  shift = report.shift
    else return "Needs {missing.with_noun("more watched spring", "more watched springs")} to show a shift"
  if shift.direction == :unclear { return "No clear shift" }
  "About {shift.line.slope.abs().to_fixed(1)} days {shift.direction.name} each year"
}
