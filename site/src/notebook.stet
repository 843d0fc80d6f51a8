// The diary that's open, which is either her own, saved in this browser, or the sample. The sample
// can be changed too, but only until the page is reloaded.
import storage
import time { Date }
import ./rules/bird_names
import ./rules/diary { Diary, Kind, Settings }
import ./rules/renaming { Renamed }
import ./rules/sample
import ./rules/spring { Day, Hemisphere, Spring }
import ./rules/suggestion { Confirmed }
import ./rules/walk { Walk }
import ./wall_clock { WallClock }

pub type Book = own | sample

live saved_walks = storage.records<Walk>("walks")
live saved_settings = storage.slot("settings", Settings {})

// This is read only once, so that another tab can't swap the diary under a half-written walk.
pub var book: Book = if Storage.get(:local, "book") == "own" { :own } else { :sample }

var example = sample.make(sample.usual_seed)
var real_date = WallClock.today()

pub live is_sample = @book == :sample
pub live is_loading = not @is_sample and @saved_walks.is_loading
pub live own_walk_count = @saved_walks.all.size

// Walks that can't be read would otherwise pass for days at home.
pub live trouble: Text? = if @is_sample {
  none
} else if @saved_walks.is_unavailable {
  "This browser wouldn't open your saved walks, so some may be missing."
} else if @saved_walks.has_failed {
  "Your latest change couldn't be saved in this browser. Export your walks to keep them."
} else if not @saved_walks.unreadable.is_empty() {
  "{@saved_walks.unreadable.size.with_noun("saved walk", "saved walks")} couldn't be read, and the estimates do without."
} else {
  none
}

live own_diary = Diary { walks: @saved_walks.all, settings: @saved_settings.value }
pub live current = if @is_sample { @example.diary } else { @own_diary }
pub live today = if @is_sample { sample.today } else { @real_date }
pub live season = spring.latest(@today, @current.settings.hemisphere)
pub live birds = @current.birds()
pub live known_names = bird_names.known(@birds)
pub live reports = @current.reports(@today)

// Timers stop while the computer sleeps, so whatever acts on `today` calls this first.
pub fn check_the_date() {
  date = WallClock.today()
  if date != @real_date { @real_date = date }
}

// A page that's left open overnight moves on to the new day.
task follow_the_date {
  loop {
    await sleep(1m)
    check_the_date()
  }
}

pub fn open(chosen: Book) {
  @book = chosen
  _ = Storage.set(:local, "book", chosen.name)
}

// She has to have agreed to any new name on it, as app.stet claims.
pub fn save_walk(chosen: Book, id: Str, walk: Walk) { put_walk(chosen, id, walk) }

fn put_walk(chosen: Book, id: Str, walk: Walk) {
  match chosen {
    :own => @saved_walks.set(id, walk)
    :sample => @example.diary.walks[id] = walk
  }
}

// Puts back a deleted walk, unless another tab has saved it again since.
pub fn restore_walk(chosen: Book, id: Str, walk: Walk) {
  if chosen == :sample or not @saved_walks.all.has(id) { put_walk(chosen, id, walk) }
}

pub fn remove_walk(chosen: Book, id: Str) {
  match chosen {
    :own => @saved_walks.remove(id)
    :sample => _ = @example.diary.walks.swap_remove(id)
  }
}

// Only the sample knows when its birds really came, and it doesn't tell what's still to come.
pub fn true_arrival(bird: Text, year: Spring) -> Day? {
  if not @is_sample or year.hemisphere != :north { return none }
  day = try @example.arrivals.get((bird, year.year))
  if year.date_on(day) <= sample.today { day } else { none }
}

fn change_settings<R: Owned>(chosen: Book, make_change: pure fn(edit Settings) -> R) -> R {
  match chosen {
    :own => @saved_settings.change(make_change)
    :sample => make_change(edit @example.diary.settings)
  }
}

pub fn follow(bird: Str) { change_settings(@book, it => it.follow(bird)) }

pub fn forget(bird: Str) { change_settings(@book, it => it.set_choices(bird, none)) }

pub fn set_kind(bird: Str, kind: Kind) { change_settings(@book, it => it.set_kind(bird, kind)) }

pub fn set_start_date(bird: Str, date: Date?) {
  change_settings(@book, it => it.set_start_date(bird, date))
}

pub fn set_usual_date(bird: Str, date: Date?) {
  change_settings(@book, it => it.set_usual_date(bird, date))
}

pub fn set_hemisphere(hemisphere: Hemisphere) {
  change_settings(@book, it => it.hemisphere = hemisphere)
}

pub fn confirm_suggestions(listed: [Text], unticked: Set<Text>) -> Confirmed {
  change_settings(@book, it => suggestion.confirm(edit it, listed, unticked))
}

pub fn undo_suggestions(chosen: Book, done: Confirmed) {
  change_settings(chosen, it => suggestion.undo(edit it, done))
}

// Saves the settings, and just those walks that the change alters.
fn change_diary<R: Owned>(chosen: Book, make_change: pure fn(edit Diary) -> R) -> R {
  walks = copy (if chosen == :own { @saved_walks.all } else { @example.diary.walks })
  (outcome, walks_now) = change_settings(chosen, settings => {
    var draft = Diary { walks, settings }
    made = make_change(edit draft)
    settings = draft.settings
    (made, draft.walks)
  })

  for id, walk in walks_now {
    if walks.get(id) != walk { put_walk(chosen, id, walk) }
  }

  outcome
}

pub fn rename(from: Text, to: Text) -> Renamed {
  done = change_diary(@book, it => renaming.rename(edit it, from, to))
  swap_true_arrivals(@book, done)
  done
}

// Returns false, and changes nothing, if that diary has had another renaming since.
pub fn undo_renaming(chosen: Book, done: Renamed) -> Bool {
  was_undone = change_diary(chosen, it => renaming.undo(edit it, done))
  if was_undone { swap_true_arrivals(chosen, done) }
  was_undone
}

fn swap_true_arrivals(chosen: Book, done: Renamed) {
  if chosen == :sample and not done.is_merger { @example.swap_arrivals(done.from, done.to) }
}
