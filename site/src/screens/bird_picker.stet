// The part of the walk form that lists the birds.
import widgets/combobox { MultiSelect, Option }
import ../notebook
import ../rules/bird_names
import ../rules/entry { Entry }

const most_regulars = 18
const most_options = 30

fn option(bird: Str) -> Option { Option { value: bird, label: bird } }

// No bird's name has this in it.
const notice_mark = ";"

// Enter picks the first option, and the field hides those that are chosen. So where Enter should
// add no bird, the first is a notice, which is marked to keep it from being hidden.
fn options_for(typed: Str, draft: Entry) -> List<Option> {
  var options = bird_names.offered_for(typed, draft.birds(), notebook.known_names).map(option)
  options.truncate(most_options)
  if typed.is_blank() {
    options.insert(0, Option { value: notice_mark, label: "Type a name, or choose one below" })
  } else if edit options.first() is some(best) and draft.has(best.value) {
    best = Option { value: "{notice_mark}{best.value}", label: "{best.label} is already listed" }
  } else if edit options.first() is some(best) and not notebook.known_names.has(best.value) {
    best.label = "{best.label}, as a new bird"
  }

  options
}

// `search` is what she has typed but not yet entered.
pub view BirdPicker(edit draft: Entry, edit search: Text) {
  live regulars = notebook.current.regulars(most_regulars)

  fn choose(chosen: [Option]) {
    names = chosen.map(it => Text(it.value.strip_prefix(notice_mark) else it.value))
    @draft.relist(names, notebook.known_names)
  }

  fn toggle(bird: Str) {
    if @draft.has(bird) {
      @draft.remove(bird)
    } else {
      @draft.add_if_new(bird, notebook.known_names)
    }
  }

  fn toggle_doubt(bird: Str) {
    for edit listed in @draft.list {
      if listed.bird == bird { listed.is_sure = not listed.is_sure }
    }
  }

  <div class="bird-picker">
    <label for="birds">"Birds found"</label>
    if not @regulars.is_empty() {
      <div class="regulars" role="group" aria-label="Your regulars">
        for bird in @regulars {
          <button type="button" aria-pressed={@draft.has(bird)} on.click={toggle(bird)}>
            {bird}
          </button>
        }
      </div>
    }
    <MultiSelect
      id="birds"
      placeholder="Type a bird's name"
      allows_custom={true}
      no_options="Press Enter to add this bird."
      chosen={@draft.list.map(listed => option(listed.bird))}
      options={options_for(@search, @draft)}
      on.search={@search = value}
      on.change={choose(value)}
    >
      view buttons(chip) {
        <button
          type="button"
          class="doubt"
          aria-label="Not sure of {chip.label}"
          aria-pressed={@draft.list.any(it => it.bird == chip.value and not it.is_sure)}
          on.click={toggle_doubt(chip.value)}
        >
          "?"
        </button>
      }
    </MultiSelect>
    <small class="muted">
      "Press ? beside a bird that you aren't sure of. It then counts as neither found nor missed."
    </small>
  </div>
}
