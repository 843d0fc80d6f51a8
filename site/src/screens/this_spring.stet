// The first screen: who is back, and who is still to come.
import ../drawing/portrait { Portrait }
import ../notebook
import ../words
import ./lookout { Lookout }
import ./news
import ./timeline { Timeline }
import ./walk_form

pub view ThisSpring() {
  live to_look_for = news.to_look_for(notebook.reports)

  <title>"Spring Arrival Diary"</title>
  if notebook.current.walks.is_empty() and notebook.reports.is_empty() {
    <Welcome/>
  } else {
    <hgroup>
      <p>{words.long_date(notebook.today)}</p>
      <h1>{news.headline(notebook.reports)}</h1>
    </hgroup>
    <div class="board">
      if notebook.season.day_of(notebook.today) is some(day) and not @to_look_for.is_empty() {
        <Lookout reports={@to_look_for} season={notebook.season} today={day}/>
      }
      <Timeline
        reports={notebook.reports}
        axis={timeline.axis_for(notebook.season, notebook.reports)}
        today={notebook.today}
      />
    </div>
  }
}

view Welcome() {
  <section class="welcome sheet">
    <div class="flock">
      for bird in ["Wheatear", "Swallow", "Yellow Wagtail"] { <Portrait bird={bird}/> }
    </div>
    <h1>"When did they really arrive?"</h1>
    <p>
      "The first swallow in a notebook may only mark the first sunny weekend. Log each walk, even one that finds nothing, and this diary works out when each bird really came. It all stays in this browser."
    </p>
    <div class="row">
      <button class="primary" on.click={walk_form.begin()}>"Log my first walk"</button>
      <button on.click={notebook.open(:sample)}>"See the sample"</button>
    </div>
  </section>
}
