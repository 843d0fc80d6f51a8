// The first screen: who is back, and who is still to come.
import time { Date }
import ../drawing/portrait { Portrait }
import ../notebook
import ../rules/report { Report }
import ../rules/spring { Spring }
import ../words
import ./lookout { Lookout }
import ./news
import ./suggestions { Suggestions }
import ./timeline { Timeline }
import ./walk_form

pub view ThisSpring() {
  <title>"Spring Arrival Diary"</title>
  if notebook.current.walks.is_empty() and notebook.reports.is_empty() {
    <Welcome/>
  } else {
    <Board key={notebook.book}/>
  }
}

view Board() {
  // This is none unless she is looking back at an earlier day.
  var earlier: Date? = none

  live date = @earlier else notebook.today
  live season = spring.latest(@date, notebook.season.hemisphere)
  live reports = reports_on(@date)
  live to_look_for = news.to_look_for(@reports)

  // The axis fits the whole spring, so that it holds still while she slides through it.
  live end = if @season == notebook.season { notebook.today } else { @season.last_date() }
  live axis = timeline.axis_for(@season, reports_on(@end))

  <div class="masthead">
    <p>{words.long_date(@date)}</p>
    <Rewind
      date={@date}
      season={@season}
      on.move={@earlier = if value < notebook.today { value } else { none }}
    />
    <h1>{news.headline(@reports)}</h1>
  </div>
  <Suggestions/>
  <div class="board">
    if @season.day_of(@date) is some(day) and not @to_look_for.is_empty() {
      <Lookout reports={@to_look_for} season={@season} today={day}/>
    }
    <Timeline reports={@reports} axis={@axis} today={@date}/>
  </div>
  if notebook.current.springs(notebook.today).size == 1 { <FirstSpringHint/> }
}

fn reports_on(date: Date) -> List<Report> {
  if date == notebook.today {
    notebook.reports
  } else {
    notebook.current.reports(date, wants_shift: false)
  }
}

view Rewind(date: Date, season: Spring, on.move: Date) {
  live last = season.day_of(notebook.today) else season.last_day()
  live day = Int(season.day_of(date) else @last)

  fn choose_year(year: Int) {
    chosen = Spring { ..season, year }
    on.move(if chosen == notebook.season { notebook.today } else { chosen.last_date() })
  }

  <div class="rewind">
    <label for="rewind">"Look back"</label>
    <input
      id="rewind"
      type="range"
      min="0"
      max={@last}
      aria-valuetext={words.long_date(date)}
      value={@day}
      on.input={on.move(season.date_on(value))}
    />
    <select aria-label="Spring" value={Int(season.year)} on.change={choose_year(value)}>
      for other in notebook.current.springs(notebook.today).reversed() key other.year {
        <option value="{other.year}">"{other.year}"</option>
      }
    </select>
    <button disabled={date == notebook.today} on.click={on.move(notebook.today)}>"Today"</button>
  </div>
}

view FirstSpringHint() {
  <p class="muted">
    "In a first spring the windows are wide, and they narrow as you log more walks. Under "
    <a href="?show=birds">"your birds"</a>
    " you can leave out residents, and say when you expect the rest."
  </p>
}

view Welcome() {
  <section class="welcome sheet">
    <div class="flock">
      for bird in ["Wheatear", "Swallow", "Yellow Wagtail"] { <Portrait bird={bird}/> }
    </div>
    <h1>"When did they really arrive?"</h1>
    <p>
      "The first swallow in a notebook may only mark the first sunny weekend. Log each walk, even one that finds nothing, and this diary works out when each bird really came. It all stays in this browser."
    </p>
    <div class="row">
      <button class="primary" on.click={walk_form.begin()}>"Log my first walk"</button>
      <button on.click={notebook.open(:sample)}>"See the sample"</button>
    </div>
  </section>
}
