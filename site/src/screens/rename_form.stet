// The dialog for giving a bird its right name.
import router
import text_search
import widgets/combobox { Combobox }
import widgets/dialog
import widgets/toasts
import ../field_guide
import ../notebook
import ../rules/bird_names

// What confirming would do. Another tab can change that while the dialog is open.
type Effect = refused(reason: Text) | nothing | renamed(to: Text)

fn effect_of(bird: Text, typed: Str) -> Effect {
  if not notebook.birds.has(bird) { return :refused("{bird} is no longer in your diary.") }
  to = bird_names.right_name(bird, typed, notebook.known_names) catch refusal {
    return :refused(refusal.message)
  }

  if to == bird { :nothing } else { :renamed(to) }
}

fn describe(effect: Effect, bird: Text) -> Text {
  match effect {
    :refused(reason) => reason
    :nothing => "That comes out as {bird} again, so nothing will change."
    :renamed(to) if notebook.birds.has(to) => "{to} is already in your diary, so the two will become one bird, with the choices and usual date of {to}."
    :renamed(to) if field_guide.names().has(to) => "{bird} will become {to}, and keep its choices."
    :renamed(to) => "{bird} will become {to}, and keep its choices. That name is new to your diary and the field guide."
  }
}

// Undo goes to the diary that the bird was renamed in, even if another is open by then. The next
// renaming withdraws it.
action rename(from: Text, to: Text) {
  restart if running

  book = copy notebook.book
  done = notebook.rename(from, to)
  walks = done.walks_changed().with_noun("walk", "walks")
  if not await toasts.show_with_button("Renamed {from} to {to}. {walks} changed.", "Undo") {
    return
  }

  if not notebook.undo_renaming(book, done) {
    toasts.show("Nothing was undone, because another tab has renamed a bird since.", kind: :warning)
  }
}

pub view RenameForm(bird: Text, on.close) {
  var typed = ""
  var has_tried = false

  live effect = effect_of(bird, @typed)
  live has_begun = @has_tried or not @typed.is_blank()
  live is_refused = @has_begun and @effect is :refused(_)
  live matches =
    notebook.known_names.filter(name => name != bird and text_search.contains(name, @typed))

  task guard_the_name {
    run while not @typed.is_blank()

    await router.ask_before_leaving("Leave without renaming this bird?")
  }

  fn submit() {
    @has_tried = true
    if @effect is :refused(_) { return }
    if @effect is :renamed(to) { rename(bird, to) }
    on.close()
  }

  <dialog.AlertDialog class="rename-form" aria-label="Rename a bird" on.close={on.close()}>
    <form on.submit={submit()}>
      <h2>"Rename {bird}"</h2>
      // This is above the field, where the list of names won't hide it as she confirms.
      <p
        class="effect"
        class.refused={@is_refused}
        role={if @is_refused { "alert" } else { "status" }}
      >
        if @has_begun {
          {describe(@effect, bird)}
        } else {
          "Type its right name, or pick a known one."
        }
      </p>
      <Combobox
        aria-label="Right name"
        placeholder="Right name"
        autofocus
        no_options=""
        popup_class="right-names"
        text={@typed}
        options={@matches}
        on.input={@typed = value}
        on.pick={@typed = value}
      >
        view row(name) { {name} }
      </Combobox>
      <footer>
        <button type="button" on.click={on.close()}>"Cancel"</button>
        <button class="primary">"Confirm"</button>
      </footer>
    </form>
  </dialog.AlertDialog>
}
