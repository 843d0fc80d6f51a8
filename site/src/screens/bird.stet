// One bird: where it stands, how readily she finds it, and what each spring's walks say.
import ../drawing/finding_chart { FindingChart }
import ../drawing/portrait { Portrait }
import ../drawing/shift_chart { ShiftLegend }
import ../notebook
import ../rules/detection { Detection }
import ../rules/diary { BirdChoices }
import ../rules/report { Report }
import ../words
import ./choices { KindChoice, StartDate }
import ./history { History }
import ./lookout { Chances }
import ./news
import ./standing { Badge }
import ./years { Shift }

pub view Bird(name: Str) {
  live report = notebook.reports.first_where(it => it.bird == name)

  <title>"{name} · Spring Arrival Diary"</title>
  if @report is some(report) {
    <Introduction report={report}/>
  } else {
    <h1>"This diary doesn't follow that bird."</h1>
    <p><a href="?show=spring">"See this spring's birds"</a></p>
  }

  // These stay when she stops following the bird, so that she can change her mind.
  if notebook.birds.has(name) { <Choices bird={name}/> }
  if @report is some(report) {
    <History report={report}/>
    <div class="halves">
      <Finding detection={report.detection} choices={notebook.current.choices_for(name)}/>
      <section class="sheet">
        <h2>"Is it shifting?"</h2>
        <Shift report={report}/>
        if report.notebook_line() is not none { <ShiftLegend arrivals={report.arrivals}/> }
      </section>
    </div>
  }
}

view Choices(bird: Str) {
  <div class="choices">
    <label>"Follow {bird}" <KindChoice bird={bird}/></label>
    if notebook.current.choices_for(bird).is_followed {
      <label>"Start date" <StartDate bird={bird}/></label>
    }
  </div>
}

view Introduction(report: Report) {
  <div class="introduction" data-standing={standing.of(report.outlook).name}>
    <Portrait bird={report.bird}/>
    <div>
      <h1>{report.bird}</h1>
      <p>
        <Badge outlook={report.outlook}/>
        " · {news.summary(report, notebook.season, notebook.today)}"
      </p>
    </div>
    if report.outlook is :awaited(ahead) { <Chances ahead={ahead} detection={report.detection}/> }
  </div>
}

view Finding(detection: Detection, choices: BirdChoices) {
  <section class="sheet finding">
    <h2>"How readily you find it"</h2>
    <p>
      "Once it's here, an hour's walk has a chance of "
      <strong>{words.percent(detection.chance_of_finding(60))}</strong>
      ". It takes "
      <strong>{words.length(detection.minutes_needed())}</strong>
      " to find it nine times in ten."
    </p>
    <FindingChart detection={detection}/>
    <small class="muted">{basis(detection, choices.passes_through)}</small>
  </section>
}

fn basis(detection: Detection, passes_through: Bool) -> Text {
  span = if passes_through { "seven days" } else { "six weeks" }
  if detection.searches == 0 {
    return "This is only a starting guess. It's learned from complete lists in the {span} after a first sighting."
  }

  lists = detection.searches.with_noun("complete list", "complete lists")
  "It was on {detection.finds} of {lists} in the {span} after a first sighting."
}
