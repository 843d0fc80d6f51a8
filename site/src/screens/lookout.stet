// The cards for the birds that she hasn't yet seen this spring.
import ../drawing/portrait { Portrait }
import ../rules/detection { Detection }
import ../rules/forecast { Forecast }
import ../rules/report { Report }
import ../rules/spring { Day, Spring }
import ../words
import ./bird_link { BirdLink }
import ./news
import ./standing { Badge }

pub view Lookout(reports: List<Report>, season: Spring, today: Day) {
  <section class="lookout" aria-label="Birds to look out for">
    for report in reports {
      :awaited(ahead) = report.outlook else continue
      <article
        class="sheet"
        data-bird={report.bird}
        data-standing={standing.of(report.outlook).name}
      >
        <header>
          <Portrait bird={report.bird}/>
          <h2><BirdLink bird={report.bird}/></h2>
          <Badge outlook={report.outlook}/>
        </header>
        <p>{news.advice(ahead, report.detection, season, today)}</p>
        <Chances ahead={ahead} detection={report.detection}/>
      </article>
    }
  </section>
}

pub view Chances(ahead: Forecast, detection: Detection) {
  <dl class="chances">
    if ahead.basis is :learned(_, some(chance_here)) {
      <Chance label="Here already, unseen" chance={chance_here}/>
    }
    <Chance label="If here, found in an hour" chance={detection.chance_of_finding(60)}/>
  </dl>
}

view Chance(label: Str, chance: F64) {
  <div>
    <dt>{label}</dt>
    <dd>
      <span class="meter"><span style.width="{(chance * 100.0).round()}%"></span></span>
      {words.percent(chance)}
    </dd>
  </div>
}
