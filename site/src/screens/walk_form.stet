// The dialog for logging a walk, or correcting one.
import page
import router
import time
import widgets/dialog
import widgets/toasts
import ../notebook
import ../rules/entry { Entry, Problem }
import ../rules/walk { Walk }
import ../words
import ./before_saving { Prompt }
import ./bird_picker { BirdPicker }

// `start` is the entry as the dialog opened, which tells whether it has changed, here or elsewhere.
data Editing { id: Text, is_new: Bool, start: Entry }

var editing: Editing? = none

pub fn begin() {
  notebook.check_the_date()
  @editing = Editing { id: page.uuid(), is_new: true, start: Entry { date: notebook.today } }
}

pub fn correct(id: Str) {
  notebook.check_the_date()
  walk = notebook.current.walks.get(id) else return
  @editing = Editing { id, is_new: false, start: entry.of(walk) }
}

fn was_changed_elsewhere(target: Editing) -> Bool {
  notebook.current.walks.get(target.id) is some(saved) and entry.of(saved) != target.start
}

fn prompt_for(target: Editing) -> Prompt {
  if not was_changed_elsewhere(target) {
    return Prompt { accept: "Save as written", decline: "Keep writing" }
  }

  Prompt {
    title: "Replace what another tab has saved?",
    warnings: ["This walk was changed there after you opened it here."],
    accept: "Replace it",
    decline: "Keep writing",
    is_destructive: true,
  }
}

action save(target: Editing, written: Walk) {
  skip if running

  walks = await before_saving.agree([written], () => prompt_for(target)) else return
  walk = walks[0]
  firsts = if target.is_new { notebook.current.firsts_on(walk) } else { [] }
  notebook.save_walk(notebook.book, target.id, walk)
  @editing = none
  done = if notebook.is_sample { "Walk put in the sample." } else { "Walk saved." }
  news = if firsts.is_empty() { "" } else { " First {words.list(firsts)} of the spring!" }
  toasts.show("{done}{news}", kind: :success)
}

action give_up(has_changes: Bool) {
  skip if running

  if has_changes {
    is_sure = await dialog.confirm(
      "Discard what you've written?",
      accept: "Discard",
      decline: "Keep writing",
      is_destructive: true,
    )

    if not is_sure { return }
  }

  @editing = none
}

pub view WalkDialog() {
  if @editing is some(target) { <WalkForm key={target.id} target={target}/> }
}

view WalkForm(target: Editing) {
  var draft = target.start
  var typed_name = ""
  var has_tried = false

  live title = if target.is_new { "Log a walk" } else { "Edit this walk" }

  // A listed name that's put back in the field is no change until she alters it.
  live has_typed_name = not @typed_name.is_blank() and not @draft.has(@typed_name)
  live has_changes = @draft != target.start or @has_typed_name
  live problem = if @has_tried { problem_with(@draft, notebook.today) } else { none }

  task guard_the_draft {
    run while @has_changes

    await router.ask_before_leaving("Leave without saving this walk?")
  }

  fn submit() {
    @has_tried = true
    notebook.check_the_date()
    save(target, @draft.to_walk(notebook.today) catch _ { return })
  }

  <dialog.AlertDialog class="walk-form" aria-label={@title} on.close={give_up(@has_changes)}>
    <form novalidate on.submit={submit()}>
      <h2>{@title}</h2>
      if notebook.is_sample {
        <p class="alert warning">
          "This goes in the sample diary, which is forgotten on a reload."
        </p>
      }
      <div class="pair">
        <label>
          "Date"
          <input
            type="date"
            max="{notebook.today}"
            value={edit @draft.date}
            on.focus={notebook.check_the_date()}
          />
        </label>
        <label>
          "Minutes out"
          <input inputmode="numeric" autofocus value={edit @draft.minutes}/>
        </label>
      </div>
      <BirdPicker draft={edit @draft} search={edit @typed_name}/>
      <ListKind is_complete={edit @draft.is_complete}/>
      // An imported note may have line breaks, which an input would drop.
      if target.start.note.has('\n') or target.start.note.has('\r') {
        <label>"Note" <textarea value={edit @draft.note}></textarea></label>
      } else {
        <label>"Note" <input placeholder="Where, and the weather" value={edit @draft.note}/></label>
      }
      if @problem is some(problem) { <p class="alert danger" role="alert">{problem.message}</p> }
      <footer>
        <button type="button" on.click={give_up(@has_changes)}>"Cancel"</button>
        <button class="primary">"Save walk"</button>
      </footer>
    </form>
  </dialog.AlertDialog>
}

fn problem_with(draft: Entry, today: time.Date) -> Problem? {
  _ = draft.to_walk(today) catch problem { return problem }
  none
}

view ListKind(edit is_complete: Bool?) {
  <fieldset class="list-kind">
    <legend>"Is this everything that you found?"</legend>
    <label>
      <input
        type="radio"
        name="kind"
        aria-label="Complete list"
        checked={@is_complete == true}
        on.change={@is_complete = true}
      />
      <span>
        "Complete list" <small>"A bird that isn't on it is one that I didn't find."</small>
      </span>
    </label>
    <label>
      <input
        type="radio"
        name="kind"
        aria-label="Incomplete list"
        checked={@is_complete == false}
        on.change={@is_complete = false}
      />
      <span>
        "Incomplete list" <small>"Only the highlights. It says nothing of the rest."</small>
      </span>
    </label>
  </fieldset>
}
