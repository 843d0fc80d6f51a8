// The offer to sort out the birds that she finds in winter, and the list that does it.
import widgets/dialog
import widgets/toasts
import ../notebook
import ../rules/spring { Hemisphere }
import ../rules/suggestion
import ../words

live suggested = suggestion.birds(notebook.current)

table opening_months(hemisphere: Hemisphere) -> Str {
  :north => "January or February"
  :south => "July or August"
}

// Undo goes to the diary that was sorted, even if another is open by then.
action confirm(listed: List<Text>, unticked: Set<Text>) {
  overlap if running

  book = copy notebook.book
  done = notebook.confirm_suggestions(listed, unticked)
  changed = done.birds.count(bird => not unticked.has(bird))
  if await toasts.show_with_button("Changed {changed.with_noun("bird", "birds")}.", "Undo") {
    notebook.undo_suggestions(book, done)
  }
}

pub view Suggestions() {
  var is_open = false

  if not @suggested.is_empty() {
    <aside class="suggestions">
      <p>
        <strong>"{@suggested.size.with_noun("bird", "birds")} may be here in winter."</strong>
        " You've found {if @suggested.size == 1 { "it" } else { "them" }} in {opening_months(notebook.season.hemisphere)}."
      </p>
      <button class="small" on.click={@is_open = true}>"See suggestions"</button>
    </aside>
  }
  if @is_open { <SuggestionList on.close={@is_open = false}/> }
}

view SuggestionList(on.close) {
  // Another tab can take birds off the list, but can't add one that she might not notice.
  var at_first = @suggested
  var unticked = Set<Text>()

  live listed = @at_first.filter(bird => @suggested.has(bird))

  fn tick(bird: Str, is_ticked: Bool) {
    if is_ticked { _ = @unticked.swap_remove(bird) } else { @unticked.add(bird) }
  }

  fn submit() {
    confirm(@listed, @unticked)
    on.close()
  }

  <dialog.AlertDialog class="suggestion-list" aria-label="Suggestions" on.close={on.close()}>
    <form on.submit={submit()}>
      <h2>"Are these here in winter?"</h2>
      <p>
        "Untick any that should stay as they are. Once you confirm, none of these is suggested again."
      </p>
      <ul>
        for bird in @listed {
          <li>
            <label>
              <input
                type="checkbox"
                checked={not @unticked.has(bird)}
                on.change={tick(bird, checked)}
              />
              <span>"{bird} " <small>{effect_on(bird, not @unticked.has(bird))}</small></span>
            </label>
          </li>
        }
      </ul>
      <footer>
        <button type="button" autofocus on.click={on.close()}>"Cancel"</button>
        <button class="primary" disabled={@listed.is_empty()}>"Confirm"</button>
      </footer>
    </form>
  </dialog.AlertDialog>
}

fn effect_on(bird: Text, is_ticked: Bool) -> Text {
  if not is_ticked { return "stays as it is" }
  match suggestion.start_date_for(bird, notebook.season.hemisphere) {
    some(date) => "gets the start date {words.short_date(date)}"
    none => "stops being followed"
  }
}
