// The frame around every screen. Addresses are query strings, so the page works from any folder of
// any host.
import icons { Icon }
import router
import site
import widgets/dialog
import widgets/toasts
import widgets/tooltips
import ./notebook
import ./rules/diary { Diary }
import ./screens/bird { Bird }
import ./screens/birds { Birds }
import ./screens/method { Method }
import ./screens/this_spring { ThisSpring }
import ./screens/walk_form
import ./screens/walks { Walks }
import ./screens/years { Years }
import ./wall_clock { BrowserClock, WallClock }

with WallClock = BrowserClock {}

const config = site.Config { base: "./" }

// No walk is saved or imported until she has said yes to a question with each of its new names.
claim before notebook.save_walk(_, _, walk) {
  any Diary.new_names(_, checked) returned names {
    checked.has(walk) and every name in names {
      any dialog.confirm(_, detail) returned true { detail.contains(name) }
    }
  }
}

// None of those names has a comma in it.
claim before notebook.save_walk(_, _, walk) {
  any Diary.new_names(_, checked) returned names {
    checked.has(walk) and every name in names { not name.has(',') }
  }
}

// Only undoing a deletion goes round that, and renaming a bird, where the name is what she
// confirms.
claim never uses notebook.put_walk except [
  notebook.save_walk,
  notebook.restore_walk,
  notebook.rename,
  notebook.undo_renaming,
]

// No walk is saved or imported without a fresh look at the date, since timers stop in a sleep.
claim before notebook.save_walk(_, _, _) { BrowserClock.today called }

type Screen = spring | years | walks | birds | bird | method

live screen = Screen.from_name(router.query("show") else "") else :spring

view Page() {
  <div class="shell">
    <header>
      <a class="brand" href="?show=spring"><Icon name={icons.bird}/>"Spring Arrival Diary"</a>
      <nav>
        <NavLink to={:spring}><Icon name={icons.sprout}/>"This spring"</NavLink>
        <NavLink to={:years}><Icon name={icons.trending_down}/>"Years"</NavLink>
        <NavLink to={:walks}><Icon name={icons.footprints}/>"Walks"</NavLink>
        <NavLink to={:birds}><Icon name={icons.feather}/>"Birds"</NavLink>
      </nav>
      <div class="row">
        <button class="primary" on.click={walk_form.begin()}>
          <Icon name={icons.plus}/>"Log a walk"
        </button>
      </div>
    </header>
    <main class="flow">
      if notebook.is_sample { <SampleNotice/> }
      if notebook.trouble is some(message) { <p class="alert danger" role="alert">{message}</p> }
      if notebook.is_loading {
        <p class="muted">"Opening your diary…"</p>
      } else {
        <CurrentScreen/>
      }
      <Colophon/>
    </main>
  </div>
  <walk_form.WalkDialog/>
  <dialog.ConfirmDialog/>
  <toasts.ToastList/>
  <tooltips.Tooltips/>
}

view NavLink(to: Screen, children: view()) {
  <a href="?show={to.name}" aria-current={if to == @screen { "page" }}>
    children()
  </a>
}

view CurrentScreen() {
  match @screen {
    :spring => <ThisSpring/>
    :years => <Years/>
    :method => <Method/>
    :birds => <Birds/>
    :bird => <Bird name={router.query("name") else ""}/>
    :walks => <Walks/>
  }
}

view SampleNotice() {
  <aside class="sample-notice">
    <p>
      <strong>"This is a sample diary. "</strong>
      "From a made-up birdwatcher's walks, it works out when each migrant really arrived. "
      <a href="?show=method">"See how"</a>
    </p>
    <button class="small" on.click={notebook.open(:own)}>
      if notebook.own_walk_count == 0 { "Start my own diary" } else { "Back to my diary" }
    </button>
  </aside>
}

view Colophon() {
  <footer class="colophon">
    <a href="?show=method">"How it works"</a>
    if not notebook.is_sample {
      <button class="link" on.click={notebook.open(:sample)}>"See the sample diary"</button>
      <span>"Your diary is kept only in this browser, so export your walks now and then."</span>
    }
  </footer>
}
