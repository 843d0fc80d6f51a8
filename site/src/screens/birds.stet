// Her birds: which to follow, when to expect them, and which half of the year is spring.
import fields
import router
import text_search
import time { Date }
import extra/data_table
import widgets/combobox { Combobox }
import ../drawing/portrait { Portrait }
import ../notebook
import ../rules/diary { BirdNote }
import ../rules/entry
import ../rules/spring { Hemisphere, Spring }
import ../words
import ./bird_link { BirdLink }

// A usual date is kept in a fixed year, so that it still matches its option in later ones.
const any_common_year = 2001

data Row { bird: Text, walks: Int, is_followed: Bool, usual_date: Date? }

Row is fields.Fields

fn row_for(bird: Text) -> Row {
  note = notebook.current.note_on(bird)
  Row {
    bird,
    walks: notebook.current.walks.count((_, walk) => walk.outcome(bird) is :found | :unsure),
    is_followed: note.is_followed,
    usual_date: if notebook.current.usual_day(bird, notebook.season) is none {
      none
    } else {
      note.usual_date
    },
  }
}

pub view Birds() {
  live rows = notebook.birds.map(row_for)
  live columns = [
    data_table.column("bird", "Bird"),
    data_table.column("walks", "Walks"),
    data_table.column("is_followed", "Follow"),
    data_table.column("usual_date", "Usually arrives", sortable: false),
    data_table.actions_column("Remove"),
  ]

  live table = data_table.table(@rows, row => row.bird, @columns)

  <title>"Birds · Spring Arrival Diary"</title>
  <hgroup>
    <h1>"Birds"</h1>
    <p>
      "Stop following a resident or a one-off, and it stays on your lists but gets no estimates. Give a usual date, from a bird report or from memory, and a bird can be due in your very first spring."
    </p>
  </hgroup>
  <div class="sheet stack">
    <div class="bird-tools"><AddBird/><SpringChoice/></div>
    <data_table.Table
      table={@table}
      label="Birds"
      empty="No birds yet. Add one that you're waiting for."
    >
      view cell(row, field) { <Cell row={row} field={field}/> }
    </data_table.Table>
    <data_table.Footer table={@table}/>
  </div>
}

view Cell(row: Row, field: Str) {
  match field {
    "bird" => <span class="named">
      <Portrait bird={row.bird}/>
      if row.is_followed { <BirdLink bird={row.bird}/> } else { {row.bird} }
    </span>
    "walks" => "{row.walks}"
    "is_followed" => <input
      type="checkbox"
      role="switch"
      aria-label="Follow {row.bird}"
      checked={row.is_followed}
      on.change={notebook.follow(row.bird, checked)}
    />
    "usual_date" => if row.is_followed { <UsualDate row={row}/> }
    else => if row.walks == 0 {
      <button
        class="ghost icon"
        aria-label="Remove {row.bird}"
        on.click={notebook.set_note(row.bird, none)}
      >
        "×"
      </button>
    }
  }
}

// A usual date is a rough one, so a few in each month are enough to choose from.
view UsualDate(row: Row) {
  live year = Spring { ..notebook.season, year: any_common_year }
  live choices = @year.first_date().through(@year.last_date()).filter(it => it.day % 5 == 0)

  <select
    aria-label="{row.bird} usually arrives"
    value={row.usual_date}
    on.change={notebook.set_note(row.bird, BirdNote { usual_date: value })}
  >
    <option value="">"Learn from my walks"</option>
    for date in @choices key "{date}" {
      <option value="{date}">"About {words.short_date(date)}"</option>
    }
  </select>
}

view AddBird() {
  var typed = ""

  live matches = notebook.known_names.filter(name => {
    not notebook.birds.has(name) and text_search.contains(name, @typed)
  })

  task guard_the_name {
    run while not @typed.is_blank()

    await router.ask_before_leaving("Leave without adding this bird?")
  }

  fn add(name: Str) {
    bird = entry.spelling(name, notebook.known_names) else return
    notebook.follow(bird, true)
    @typed = ""
  }

  <form on.submit={add(copy @typed)}>
    <Combobox
      aria-label="A bird to wait for"
      placeholder="A bird to wait for"
      no_options=""
      text={@typed}
      options={@matches}
      on.input={@typed = value}
      on.pick={add(value)}
    >
      view row(name) { {name} }
    </Combobox>
    <button disabled={@typed.is_blank()}>"Add"</button>
  </form>
}

view SpringChoice() {
  <select
    aria-label="Hemisphere"
    value={notebook.season.hemisphere}
    on.change={notebook.set_hemisphere(value)}
  >
    <option value={Hemisphere.north.name}>"Northern spring, January to June"</option>
    <option value={Hemisphere.south.name}>"Southern spring, July to December"</option>
  </select>
}
