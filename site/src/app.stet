// The frame around every screen.
import icons { Icon }
import site
import widgets/dialog
import widgets/toasts
import widgets/tooltips
import ./notebook
import ./screens/this_spring { ThisSpring }
import ./screens/walk_form

const config = site.Config { base: "./" }

view Page() {
  <div class="shell">
    <header>
      <a class="brand" href="?"><Icon name={icons.bird}/>"Spring Arrival Diary"</a>
      <div class="row">
        <button class="primary" on.click={walk_form.begin()}>
          <Icon name={icons.plus}/>"Log a walk"
        </button>
      </div>
    </header>
    <main class="flow">
      if notebook.is_sample { <SampleNotice/> }
      if notebook.is_loading { <p class="muted">"Opening your diary…"</p> } else { <ThisSpring/> }
    </main>
  </div>
  <walk_form.WalkDialog/>
  <dialog.ConfirmDialog/>
  <toasts.ToastList/>
  <tooltips.Tooltips/>
}

view SampleNotice() {
  <aside class="sample-notice">
    <p>
      <strong>"This is a sample diary. "</strong>
      "It's made up, and what you change in it isn't saved."
    </p>
    <button class="small" on.click={notebook.open(:own)}>
      if notebook.own_walk_count == 0 { "Start my own diary" } else { "Back to my diary" }
    </button>
  </aside>
}
