// The part of the walk form that lists the birds.
import widgets/combobox { MultiSelect, Option }
import ../notebook
import ../rules/entry { Entry }

const most_regulars = 18
const most_suggestions = 30

fn option(bird: Str) -> Option { Option { value: bird, label: bird } }

pub view BirdPicker(edit draft: Entry) {
  var search = ""

  live regulars = notebook.current.regulars(most_regulars)
  live matches = entry.suggestions(@search, notebook.known_names)

  fn choose(chosen: [Option]) {
    @draft.list.retain(listed => chosen.any(it => it.value == listed.bird))
    for it in chosen {
      if not @draft.has(it.value) { @draft.add(it.value, notebook.known_names) }
    }
  }

  fn toggle(bird: Str) {
    if @draft.has(bird) { @draft.remove(bird) } else { @draft.add(bird, notebook.known_names) }
  }

  fn toggle_doubt(bird: Str) {
    for edit listed in @draft.list {
      if listed.bird == bird { listed.is_sure = not listed.is_sure }
    }
  }

  <div class="bird-picker">
    <label for="birds">"Birds found"</label>
    if not @regulars.is_empty() {
      <div class="regulars" role="group" aria-label="Your regulars">
        for bird in @regulars {
          <button type="button" aria-pressed={@draft.has(bird)} on.click={toggle(bird)}>
            {bird}
          </button>
        }
      </div>
    }
    <MultiSelect
      id="birds"
      placeholder="Type a bird's name"
      allows_custom={true}
      no_options="Press Enter to add this bird."
      chosen={@draft.list.map(listed => option(listed.bird))}
      options={@matches[..min(@matches.size, most_suggestions)].map(option)}
      on.search={@search = value}
      on.change={choose(value)}
    >
      view buttons(chip) {
        <button
          type="button"
          class="doubt"
          aria-label="Not sure of {chip.label}"
          aria-pressed={@draft.list.any(it => it.bird == chip.value and not it.is_sure)}
          on.click={toggle_doubt(chip.value)}
        >
          "?"
        </button>
      }
    </MultiSelect>
    <small class="muted">
      "Press ? beside a bird that you aren't sure of. It then counts as neither found nor missed."
    </small>
  </div>
}
