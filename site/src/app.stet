// The frame around every screen.
import icons { Icon }
import site
import widgets/tooltips
import ./notebook
import ./screens/this_spring { ThisSpring }

const config = site.Config { base: "./" }

view Page() {
  <div class="shell">
    <header>
      <a class="brand" href="?"><Icon name={icons.bird}/>"Spring Arrival Diary"</a>
    </header>
    <main class="flow">
      if notebook.is_sample { <SampleNotice/> }
      if notebook.is_loading { <p class="muted">"Opening your diary…"</p> } else { <ThisSpring/> }
    </main>
  </div>
  <tooltips.Tooltips/>
}

view SampleNotice() {
  <aside class="sample-notice">
    <p>
      <strong>"This is a sample diary. "</strong>
      "It's made up, and what you change in it isn't saved."
    </p>
    <button class="small" on.click={notebook.show_sample(false)}>
      if notebook.own_walk_count == 0 { "Start my own diary" } else { "Back to my diary" }
    </button>
  </aside>
}
